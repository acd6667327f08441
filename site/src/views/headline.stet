// The answer in one sentence, and the ranges of the usual percentiles.
import ../rules/bounds { Share, percentile }
import ../rules/bucket { Span }
import ../wording { exact_time, outward, range_text, read_share, share_number, share_text }
import ../workspace

pub const usual_shares: List<Share> = [50_000, 90_000, 99_000, 99_900]

pub view Headline(range: Span) {
  shown = outward(range)
  (low, high) = (exact_time(shown.low), exact_time(shown.high))

  <h2 class="headline">
    "The time that {share_text(workspace.share)} of uploads beat "
    if range.is_open_ended() and range.low == 0 {
      "could be anything."
    } else if range.is_open_ended() {
      "is " <mark>"over {low}"</mark> ", with no upper limit."
    } else if range.low == 0 {
      "is " <mark>"{high} or less"</mark> "."
    } else {
      "is " <mark>"between {low} and {high}"</mark> "."
    }
  </h2>
}

pub view Percentiles() {
  var typed = if usual_shares.has(workspace.share) { "" } else { share_number(workspace.share) }
  live own_share = read_share(@typed)

  fn ask_typed() {
    if @own_share is some(share) { workspace.ask_about(share) }
  }

  <div class="percentiles" role="group" aria-label="Percentiles">
    for share in usual_shares {
      <button
        class="plain tile"
        aria-pressed={share == workspace.share}
        on.click={workspace.ask_about(share)}
      >
        <span class="name">"p{share_number(share)} "</span>
        <Range share={share}/>
      </button>
    }
    <label class="tile own" class.chosen={@own_share == workspace.share}>
      <span class="name">
        "p"
        <input
          aria-label="Another percentile"
          inputmode="decimal"
          placeholder="95"
          value={edit @typed}
          on.input={ask_typed()}
          on.click={ask_typed()}
        />
      </span>
      if @own_share is some(share) {
        <Range share={share}/>
      } else if @typed.is_blank() {
        <small>"Try another"</small>
      } else {
        <small class="danger">"0.001 to 100"</small>
      }
    </label>
  </div>
}

view Range(share: Share) {
  if percentile(workspace.buckets, share) is some(range) { <b>{range_text(range)}</b> }
}
