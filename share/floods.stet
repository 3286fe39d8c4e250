// Sorts a site's closures into floods, each of which is short enough to draw on one time line.
import ./findings { Findings }
import ./oman_time { Minute }
import ./period { Period }
import ./spans { Span }

// A closure that begins this soon after the last one ended belongs to the same flood.
const longest_lull = 12 * 60

// `span` runs from when a route in use was first blocked to when one last was.
pub data Flood { span: Span, cut_off: List<Span> }

// Gives them oldest first. It includes those that left a route open.
pub fn floods(found: Findings) -> List<Flood> {
  closures = found.routes.flat_map(route => route.blocked(found.period.span()))
  var joined = List<Span>()
  for closed in spans.merged(closures, found.period.span()) {
    if joined.last() is some(last) and closed.start - last.end <= longest_lull {
      joined[joined.size - 1] = Span { start: last.start, end: closed.end }
    } else {
      joined.push(closed)
    }
  }

  joined.map(span => Flood { span, cut_off: found.tally.periods.filter(it => it.overlaps(span)) })
}

// Findings leave out the closures before their days, so one of those may belong to this flood.
pub fn Flood.may_begin_before(self, days: Period) -> Bool {
  days.first > oman_time.first_day and @span.start - days.span().start <= longest_lull
}

// What one time line covers. It draws all that's on its axis, unless it's on a statement from
// before time lines were exact. That has to go on drawing just its own flood, and leaving the rest
// blank.
pub data Chart { axis: Axis, only_flood: Span? = none }

// The time in which closures and periods are drawn.
pub fn Chart.drawn(self) -> Span { @only_flood else @axis.span }

// An axis is rounded outward, so it can reach into another flood, or past the days, of which the
// findings know nothing.
pub fn chart_for(flood: Flood, found: Findings) -> Chart {
  spec days = found.period.span()
  claim if found.has_exact_time_lines {
    result.drawn() == result.axis.span
      and days.start <= result.drawn().start
      and result.drawn().end <= days.end
  }

  rounded = axis_for(flood.span)
  if not found.has_exact_time_lines { return Chart { axis: rounded, only_flood: flood.span } }
  Chart { axis: rounded.within(found.period.span()) }
}

// The scale that a flood is drawn on. It begins and ends on a tick.
pub data Axis { span: Span, ticks: List<Minute> }

const most_steps = 5
const usual_steps = [60, 2 * 60, 3 * 60, 6 * 60, 12 * 60, 24 * 60]

fn axis_for(flood: Span) -> Axis {
  step = usual_steps.first_where(it => it * most_steps >= flood.minutes())
    else (flood.minutes().ceil_div(most_steps * 24 * 60) * 24 * 60)
  (first, last) = (flood.start.floor_div(step), flood.end.ceil_div(step))
  Axis {
    span: Span { start: first * step, end: last * step },
    ticks: List.filled_by(last - first + 1, i => (first + i) * step),
  }
}

// The last step takes up what's left over, so that no two ticks are too close to read.
fn Axis.within(self, days: Span) -> Axis {
  span = Span { start: max(@span.start, days.start), end: min(@span.end, days.end) }
  step = @ticks[1] - @ticks[0]
  var ticks: List<Minute> = List.filled_by(span.minutes() / step, i => span.start + i * step)
  ticks.push(span.end)
  Axis { span, ticks }
}

// How far along the axis a minute is, from 0 to 100.
pub fn Axis.percent(self, minute: Minute) -> F64 {
  100.0 * F64(minute - @span.start) / F64(@span.minutes())
}
