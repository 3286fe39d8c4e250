// Draws the time around one flood: when each crossing was closed, when that blocked its route, and
// when every route in use was blocked at once.
import ../../share/cut_off { RouteRecord }
import ../../share/findings { Findings }
import ../../share/floods { Axis, Chart }
import ../../share/oman_time
import ../../share/period
import ../../share/route_dates
import ../../share/spans { Span }

pub view Timeline(chart: Chart, found: Findings) {
  live axis = chart.axis
  live cut_off = spans.merged(found.tally.periods, chart.drawn())
  live has_unused = found.routes.any(route => route.dates.within(@axis.span) != @axis.span)

  <div class="timeline">
    <div class="backdrop" aria-hidden="true">
      for tick in @axis.ticks {
        <span class="rule" style.left="{@axis.percent(tick).round_to(2)}%"></span>
      }
      for span in @cut_off key span.start {
        <Bar covers={span} axis={@axis} class="shade"/>
      }
    </div>
    for i, route in found.routes key i {
      <RouteLanes route={route} chart={chart}/>
    }
    if not @cut_off.is_empty() {
      <Lane kind="cut-off" label="No road out" bars={@cut_off} axis={@axis}/>
    }
    <div class="ticks" aria-hidden="true">
      for i, tick in @axis.ticks key tick {
        <span style.left="{@axis.percent(tick).round_to(2)}%">
          {oman_time.format("%H:%M", tick)}
          if i == 0 or oman_time.day_of(@axis.ticks[i - 1]) != oman_time.day_of(tick) {
            <b>{oman_time.format("%-d %b", tick)}</b>
          }
        </span>
      }
    </div>
  </div>
  <p class="legend">
    <span class="closed"><i></i>"Crossing closed"</span>
    <span><i></i>"Route blocked"</span>
    if @has_unused {
      <span><i class="unused"></i>"Route not in use"</span>
      <span class="cut-off"><i></i>"Every route in use blocked"</span>
    } else {
      <span class="cut-off"><i></i>"Every route blocked"</span>
    }
  </p>
}

// While a route isn't in use it's neither open nor blocked, so only its hatching is drawn there.
view RouteLanes(route: RouteRecord, chart: Chart) {
  live axis = chart.axis

  <div class="route">
    if route.dates.within(chart.drawn()) is some(in_use) {
      <Lane
        kind="blocked"
        label={route.name}
        bars={route.blocked(in_use)}
        axis={@axis}
        open={route.dates.within(@axis.span)}
      />
      for i, crossing in route.crossings key i {
        closed = spans.merged(crossing.closures, in_use)
        if not closed.is_empty() {
          <Lane kind="closed" label={crossing.name} bars={closed} axis={@axis}/>
        }
      }
    } else {
      <Lane kind="blocked" label={route.name} bars={[]} axis={@axis}/>
    }
    for span in route_dates.unused([route.dates], @axis.span) key span.start {
      words = "not in use on {period.days_of(span).label()}"
      has_room = span.minutes() * 3 >= @axis.span.minutes()
      <div class="over-lanes">
        <Bar
          covers={span}
          axis={@axis}
          caption={if has_room { "Not in use" } else { "" }}
          class="unused"
          role="img"
          aria-label="{route.name}: {words}"
          data-tip="This route was {words}."
        />
      </div>
    }
  </div>
}

// `open` is where to say that it was open, if it has no bars.
view Lane(kind: Literal, label: Str, bars: List<Span>, axis: Axis, open: Span? = none) {
  <div class="lane {kind}">
    <span class="label"><bdi>{label}</bdi></span>
    <div class="track">
      for span in bars key span.start {
        words = "{oman_time.text(span.start)} to {oman_time.text(span.end)}"
        <Bar
          covers={span}
          axis={axis}
          class="bar"
          role="img"
          aria-label="{label}: {words}"
          data-tip={words}
        />
      }
      if bars.is_empty() and open is some(span) {
        caption = if span == axis.span { "Stayed open" } else { "Open" }
        <Bar covers={span} axis={axis} caption={caption} class="open"/>
      }
    </div>
  </div>
}

view Bar(covers: Span, axis: Axis, caption: Str = "", ...span) {
  live left = axis.percent(covers.start)

  <span
    style.left="{@left.round_to(2)}%"
    style.width="{(axis.percent(covers.end) - @left).round_to(2)}%"
    ...
  >
    if not caption.is_empty() { <span>{caption}</span> }
  </span>
}
