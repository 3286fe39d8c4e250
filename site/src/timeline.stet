// Draws one flood: when each crossing was closed, when that blocked its route, and when every route
// was blocked at once.
import ../../share/cut_off { RouteRecord }
import ../../share/floods { Axis, Flood }
import ../../share/oman_time
import ../../share/spans { Span }

pub view Timeline(flood: Flood, routes: List<RouteRecord>) {
  live axis = floods.axis_for(flood.span)

  <div class="timeline">
    <div class="backdrop" aria-hidden="true">
      for tick in @axis.ticks {
        <span class="rule" style.left="{@axis.percent(tick).round_to(2)}%"></span>
      }
      for period in flood.cut_off key period.start {
        <Bar covers={period} axis={@axis} class="shade"/>
      }
    </div>
    for i, route in routes key i {
      <div class="route">
        <Lane
          kind="blocked"
          label={route.name}
          bars={spans.merged(route.closures(), flood.span)}
          axis={@axis}
        />
        for j, crossing in route.crossings key j {
          closed = spans.merged(crossing.closures, flood.span)
          if not closed.is_empty() {
            <Lane kind="closed" label={crossing.name} bars={closed} axis={@axis}/>
          }
        }
      </div>
    }
    if not flood.cut_off.is_empty() {
      <Lane kind="cut-off" label="No road out" bars={flood.cut_off} axis={@axis}/>
    }
    <div class="ticks" aria-hidden="true">
      for i, tick in @axis.ticks key tick {
        <span style.left="{@axis.percent(tick).round_to(2)}%">
          {oman_time.format("%H:%M", tick)}
          if i == 0 or oman_time.day_of(@axis.ticks[i - 1]) != oman_time.day_of(tick) {
            <b>{oman_time.format("%-d %b", tick)}</b>
          }
        </span>
      }
    </div>
  </div>
  <p class="legend">
    <span class="closed"><i></i>"Crossing closed"</span>
    <span><i></i>"Route blocked"</span>
    <span class="cut-off"><i></i>"Every route blocked"</span>
  </p>
}

view Lane(kind: Literal, label: Str, bars: List<Span>, axis: Axis) {
  <div class="lane {kind}">
    <span class="label"><bdi>{label}</bdi></span>
    <div class="track">
      for span in bars key span.start {
        words = "{oman_time.text(span.start)} to {oman_time.text(span.end)}"
        <Bar
          covers={span}
          axis={axis}
          class="bar"
          role="img"
          aria-label="{label}: {words}"
          data-tip={words}
        />
      }
      if bars.is_empty() { <span class="open">"Stayed open"</span> }
    </div>
  </div>
}

view Bar(covers: Span, axis: Axis, ...span) {
  live left = axis.percent(covers.start)

  <span
    style.left="{@left.round_to(2)}%"
    style.width="{(axis.percent(covers.end) - @left).round_to(2)}%"
    ...
  ></span>
}
