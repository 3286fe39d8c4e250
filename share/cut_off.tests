import time
import ./spans { span }

const window = Span { start: 0, end: 100 }

// Takes each crossing's closures.
pub fn route(crossings: [List<Span>]) -> RouteRecord {
  RouteRecord {
    name: "Route",
    crossings: crossings.map(closures => CrossingRecord { name: "Crossing", closures }),
  }
}

test "a site is cut off only while both of its routes are blocked" {
  north = route([[span(10, 30)], [span(25, 50)]])
  south = route([[span(0, 15), span(40, 90)]])
  expect tally([north, south], window)
    == Tally { periods: [span(10, 15), span(40, 50)], minutes: 15 }
}

test "overlapping closures count once, even on a crossing that two routes share" {
  shared: List<Span> = [span(10, 30), span(20, 40), span(10, 30)]
  routes = [route([shared, [span(15, 35)]]), route([shared])]
  expect tally(routes, window) == Tally { periods: [span(10, 40)], minutes: 30 }
}

test "a route that reopens in the minute that the other closes leaves no cut-off" {
  expect tally([route([[span(10, 20)]]), route([[span(20, 30)]])], window) == Tally {}
}

test "a site with no routes, or with one that has no crossings, is never cut off" {
  expect tally([], window) == Tally {}
  expect tally([route([[window]]), route([])], window) == Tally {}
}

type Start = Int where -10 <= it <= 110
type Length = Int where 1 <= it <= 60

test "the tally matches a count of one minute at a time" (drawn: List<List<(Start, Length)>>) {
  set_time_limit(2m)
  routes = drawn.map(closures => {
    route(closures.map(((start, length)) => List.filled(1, span(start, start + length))))
  })

  found = tally(routes, window)
  var count = 0
  for minute in 0..100 {
    has_way_out = drawn.any(closures => closures.all(it => minute < it.0 or minute >= it.0 + it.1))
    is_stuck = not drawn.is_empty() and not has_way_out
    expect found.periods.count(period => period.has(minute)) == if is_stuck { 1 } else { 0 }
    if is_stuck { count += 1 }
  }

  expect found.minutes == count
}

// The window has the days 1 to 4 of these, which are counted from the start of 1970.
pub type Day = Int where 0 <= it <= 5
type Hour = Int where 0 <= it <= 140

pub fn dates_from(first: Day?, last: Day?) -> Dates {
  Dates {
    first: first.map(it => time.Date.from_day_number(it)),
    last: last.map(it => time.Date.from_day_number(it)),
  }
}

data Drawn { first: Day?, last: Day?, closures: List<(Hour, Length)> }

test "with dates, the tally matches a count of one hour at a time" (drawn: List<Drawn>) {
  set_time_limit(2m)
  routes = drawn.map(it => {
    closures = it.closures.map(((start, length)) => span(start * 60, (start + length) * 60))
    RouteRecord { ..route([closures]), dates: dates_from(it.first, it.last) }
  })

  found = tally(routes, span(24 * 60, 120 * 60))
  var count = 0
  for hour in 24..120 {
    in_use = drawn.filter(it => (it.first else 0) <= hour / 24 <= (it.last else 5))
    is_stuck = not in_use.is_empty()
      and in_use.all(it => it.closures.any(((start, length)) => start <= hour < start + length))
    expect found.periods.count(period => period.has(hour * 60)) == if is_stuck { 1 } else { 0 }
    if is_stuck { count += 60 }
  }

  expect found.minutes == count
}
