// The band in which the true distribution lies, over the buckets that it came from.
import ../charts/axes { TimeAxis, share_ticks, share_y }
import ../charts/band { band }
import ../rules/bucket { Nanos, Span, possibly_within, surely_within }
import ../wording { exact_time, percent_range, range_text, share_number, share_text }
import ../workspace
import ./lanes { Lanes }
import ./pins { Pins }

pub view Chart(range: Span) {
  var pointed: Nanos? = none
  live axis = TimeAxis(workspace.buckets)

  <figure>
    <figcaption>
      <b>"Share of uploads finished within each time"</b>
      <span class="keys">
        <span class="key doubt">"The truth is in here"</span>
        <span class="key met">"Surely reached"</span>
        <span class="key missed">"Surely not"</span>
      </span>
    </figcaption>
    <div
      class="plot"
      on.pointermove={@pointed = @axis.time_at(100.0 * event.x / event.width)}
      on.pointerleave={@pointed = none}
    >
      <Band axis={@axis}/>
      <Gridlines axis={@axis}/>
      <Bracket axis={@axis} range={range}/>
      <Pins axis={@axis}/>
      if @pointed is some(time) { <Readout x={@axis.x(time)} time={time}/> }
    </div>
    <Lanes axis={@axis} range={range}/>
  </figure>
}

view Band(axis: TimeAxis) {
  live shapes = band(workspace.buckets, axis)

  <svg
    viewBox="0 0 100 100"
    preserveAspectRatio="none"
    role="img"
    aria-label="Bounds on the distribution"
  >
    <path class="met" d={@shapes.met}/>
    <path class="missed" d={@shapes.missed}/>
    <path class="doubt" d={@shapes.doubt}/>
  </svg>
}

view Gridlines(axis: TimeAxis) {
  live ticks = axis.ticks()

  <div aria-hidden="true" class.crowded={@ticks.size > 5}>
    for time in @ticks {
      <div class="time-tick" style.left="{axis.x(time)}%"><span>{exact_time(time)}</span></div>
    }
    for share in share_ticks {
      <div class="share-tick" style.top="{share_y(share)}%"><span>{share_text(share)}</span></div>
    }
  </div>
}

// The chosen percentile's range is where its level crosses the band.
view Bracket(axis: TimeAxis, range: Span) {
  (left, right) = (axis.x(range.low), axis.x(range.high))

  <div
    class="bracket"
    class.open-ended={range.is_open_ended()}
    class.label-after={left < 35.0}
    class.label-below={share_y(workspace.share) < 12.0}
    style.left="{left}%"
    style.width="{right - left}%"
    style.top="{share_y(workspace.share)}%"
  >
    <span>"p{share_number(workspace.share)}: {range_text(range)}"</span>
  </div>
}

view Readout(x: F64, time: Nanos) {
  least = surely_within(workspace.buckets, time)
  most = possibly_within(workspace.buckets, time)

  <div class="readout" class.on-left={x > 50.0} style.left="{x}%">
    <span><b>{percent_range(least, most, workspace.accepted)}</b>" within {exact_time(time)}"</span>
  </div>
}
