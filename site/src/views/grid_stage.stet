import ../stages/common_edges { GridKind, read_own_edges }
import ../workspace
import ./stage { Stage }

pub view GridStage() {
  <Stage
    id="grid"
    number={5}
    title="Carry onto common buckets"
    outcome={workspace.combined.common.size.with_noun("bucket")}
  >
    <div class="segmented" role="group" aria-label="Common edges">
      for kind in GridKind.all {
        <button aria-pressed={kind == workspace.grid_kind} on.click={workspace.choose_grid(kind)}>
          {kind.label}
        </button>
      }
    </div>
    if workspace.grid_kind == :own {
      <input
        aria-label="My own edges"
        placeholder="300ms 1s 3s"
        value={workspace.own_edges}
        on.input={workspace.set_own_edges(value)}
      />
      if mistake_in(workspace.own_edges) is some(mistake) {
        <small class="danger mistake">"{mistake} Until then, the edges are round ones."</small>
      }
    }
    <small class="muted">
      "{workspace.grid_kind.hint} Percentiles and targets don't depend on this."
    </small>
  </Stage>
}

fn mistake_in(own_edges: Str) -> Text? {
  _ = read_own_edges(own_edges) catch e { return e.message }
  none
}
