// What the time lines draw, read back from where their bars and ticks are.
import random
import test_tabs { BrowserTab, css }
import server/scenarios
import ../share/oman_time { Minute, at }
import ../share/spans { Span }
import ./main { play }
import ./statements { issue_as }
import ./storm { february_storm }
import ./valley { Valley, bridge }

with scenarios, test_tabs

// `open` has where each route is said to be open, in words.
pub data Drawing { span: Span, bars: List<(Text, Span)>, open: List<(Text, Span)> = [] }

const lanes: List<Text> = ["Road", "Ford", "Track", "Gully", "No road out"]

// Takes times in 2026, as in "04-14T18:00".
pub fn between(start: Str, end: Str) -> Span {
  Span { start: at("2026-{start}"), end: at("2026-{end}") }
}

// Takes a tick's words, as in "18:00" and "14 Apr".
fn tick_at(time: Str, day: Str) -> Minute {
  midnights = List.filled_by(365, i => at("2026-01-01T00:00") + i * 24 * 60)
  midnight = midnights.first_where(it => oman_time.format("%-d %b", it) == day) else panic("a day")
  midnight + (time.first_bytes(2).to_int() else panic("an hour")) * 60
}

// Gives where the one thing that matches is drawn on its time line, as in "left: 0% width: 50%".
fn place_of(tab: BrowserTab, selector: Str) -> Text {
  (tab.attribute(css(selector), "style") else "").replace(".0%", "%").replace("%;", "%")
}

// The time that something is drawn over, to the nearest hour.
fn covered_by(tab: BrowserTab, selector: Str, axis: Span) -> Span {
  [left, width] = place_of(tab, selector)
      .replace("%", "")
      .split(' ')
      .list()
      .filter_map(it => it.to_float())
    else panic("it has a place")
  [start, end] = [left, left + width].map(percent => {
    axis.start
      + ((percent * F64(axis.minutes()) / 6000.0).round().to_int() else panic("hours")) * 60
  }) else panic("there are two")

  Span { start, end }
}

fn drawing_in(tab: BrowserTab, part: Str) -> Drawing {
  (times, days) = (tab.texts(css("{part} .ticks span")), tab.texts(css("{part} .ticks b")))
  span = Span {
    start: tick_at(times[0], days[0]),
    end: tick_at(times[times.size - 1], days[days.size - 1]),
  }

  var drawing = Drawing { span, bars: [] }
  for lane in lanes {
    bar = "{part} .bar[aria-label^='{lane}:']"
    for i in 1..=tab.count(css(bar)) {
      drawing.bars.push((lane, covered_by(tab, "{bar}:nth-child({i})", span)))
    }
  }

  for i, route in tab.texts(css("{part} .blocked .label")) {
    words = "{part} .route:nth-child({i + 2}) .open"
    if tab.count(css(words)) > 0 { drawing.open.push((route, covered_by(tab, words, span))) }
  }

  drawing
}

// Those of a request or a statement, oldest first.
pub fn drawings(tab: BrowserTab) -> List<Drawing> {
  first = 1 + tab.count(css(".letterhead, .overrun"))
  List.filled_by(tab.count(css(".timeline")), i => {
    drawing_in(tab, ".keep-together:nth-of-type({first + i})")
  })
}

// Those of a site's screen, oldest first.
fn flood_drawings(tab: BrowserTab) -> List<Drawing> {
  newest_first = List.filled_by(tab.count(css(".flood")), i => {
    if i > 0 { tab.click(css(".flood:nth-of-type({i + 1}) summary")) }
    drawing_in(tab, ".flood:nth-of-type({i + 1})")
  })

  newest_first.reversed()
}

// Looks at a request for those days of 2026, and then at its statement, on screen and on paper.
fn expect_drawn(valley: Valley, first: Str, last: Str, hours: Str, expected: [Drawing]) {
  id = valley.request(first, last)
  tab = valley.ann.open_tab("/statements/{id}")
  expect drawings(tab) == expected
  issue_as(valley.officer, id)
  tab.reload()
  expect tab.texts(css(".verdict strong")) == [hours] and drawings(tab) == expected
  tab.set_printing(true)
  expect drawings(tab) == expected
}

// The axis runs for 30 hours, from 06:00 on the 9th.
test "the time line draws each bar where its hours are" {
  play(() => {
    storm = february_storm()
    tab = storm.ann.open_tab("/sites/{storm.farm}")
    bars: [(Str, Str, Str)] = [
      ("Route 1: 9 Feb 2027, 10:00 to 10 Feb 2027, 04:00", "13.33%", "60"),
      ("Ford: 9 Feb 2027, 10:00 to 9 Feb 2027, 16:00", "13.33%", "20"),
      ("Dip: 9 Feb 2027, 14:00 to 10 Feb 2027, 04:00", "26.67%", "46.67"),
      ("Route 2: 9 Feb 2027, 22:30 to 10 Feb 2027, 10:00", "55", "38.33"),
      ("No road out: 9 Feb 2027, 12:00 to 9 Feb 2027, 20:00", "20", "26.67"),
      ("No road out: 9 Feb 2027, 22:30 to 10 Feb 2027, 04:00", "55", "18.33"),
    ]

    for (label, left, width) in bars {
      style = tab.attribute(css(".bar[aria-label='{label}']"), "style") else ""
      expect style.contains("left: {left}") and style.contains("width: {width}")
    }

    expect tab.count(css(".shade")) == 2
    expect tab.attribute(css(".shade:last-child"), "style")
      == tab.attribute(css(".cut-off .bar:last-child"), "style")
    expect tab.count(css(".bar")) == 9 and tab.count(css(".unused")) == 0
    expect tab.texts(css(".ticks b")) == ["9 Feb", "10 Feb"]
  })
}

// The axis runs for 10 hours, from 20:00 on the 14th.
test "a time line marks when a route wasn't in use, and only says that it was open when it was" {
  play(() => {
    valley = Valley()
    valley.approve([valley.road(), valley.track(first: "04-15"), bridge("09-01")])
    _ = valley.close(valley.ford, "04-14T20:00", "04-15T06:00")
    _ = valley.close(valley.gully, "04-14T10:00", "04-14T22:00")
    tab = valley.ann.open_tab("/sites/{valley.farm}")
    expect tab.texts(css(".route .label")) == ["Road", "Ford", "Track", "Bridge"]
    expect tab.texts(css(".timeline .unused")) == ["Not in use", "Not in use"]
    expect place_of(tab, "[aria-label='Track: not in use on 14 Apr 2026']") == "left: 0% width: 40%"
    expect place_of(tab, "[aria-label='Bridge: not in use on 14–15 Apr 2026']")
      == "left: 0% width: 100%"
    expect tab.texts(css(".open")) == ["Open"] and place_of(tab, ".open") == "left: 40% width: 60%"
    expect place_of(tab, ".cut-off .bar") == "left: 0% width: 40%"
    expect tab.has_text(css(".legend"), "Route not in use")
  })
}

// The axis runs for 8 hours, from 20:00 on the 14th.
test "a statement across a change of routes draws each only while it was in use" {
  play(() => {
    valley = Valley()
    valley.approve([valley.road(last: "04-14"), valley.track(first: "04-15")])
    _ = valley.close(valley.ford, "04-14T20:00", "04-15T09:00")
    _ = valley.close(valley.gully, "04-14T10:00", "04-15T03:00")
    tab = valley.ann.open_tab("/statements/{valley.issue("04-14", "04-15")}")
    (before, after) = ("left: 0% width: 50%", "left: 50% width: 50%")
    expect place_of(tab, "[aria-label='Track: not in use on 14 Apr 2026']") == before
    expect place_of(tab, "[aria-label='Road: not in use on 15 Apr 2026']") == after
    expect place_of(tab, ".bar[aria-label^='Ford']") == before
    expect place_of(tab, ".bar[aria-label^='Track']") == "left: 50% width: 37.5%"
  })
}

test "a time line stops at the ends of the days that were asked for" {
  set_time_limit(2m)
  play(() => {
    valley = Valley.with_road([("04-05T18:00", "04-25T06:00")])
    six_days = between("04-10T00:00", "04-16T00:00")
    expect_drawn(valley, "04-10", "04-15", "144 h", [
      Drawing {
        span: six_days,
        bars: [("Road", six_days), ("Ford", six_days), ("No road out", six_days)],
      },
    ])

    valley.approve([valley.road(), valley.track()])
    _ = valley.close(valley.gully, "04-08T00:00", "04-09T22:00")
    week = between("04-10T00:00", "04-17T00:00")
    id = valley.issue("04-10", "04-16")
    tab = valley.ann.open_tab("/statements/{id}")
    expect tab.texts(css(".open")) == ["Stayed open"]
    expect drawings(tab)
      == [Drawing { span: week, bars: [("Road", week), ("Ford", week)], open: [("Track", week)] }]
  })
}

// A scene's 12 months begin on 2 March 2026.
test "a time line on a site's screen stops at the start of the range" {
  play(() => {
    valley = Valley.with_road()
    _ = valley.close(valley.ford, "02-20T18:00", "03-{each("09", "14", "19", "24")}T06:00")
    tab = valley.ann.open_tab("/sites/{valley.farm}")
    expect flood_drawings(tab).map(it => it.span.start) == [at("2026-03-02T00:00")]
  })
}

test "a time line that reaches into another flood draws that too" {
  set_time_limit(2m)
  play(() => {
    valley = Valley()
    valley.approve([valley.road(), valley.track()])
    _ = valley.close(valley.ford, "06-01T06:00", "06-04T02:00")
    _ = valley.close(valley.ford, "06-04T16:00", "06-04T23:00")
    _ = valley.close(valley.gully, "06-04T15:00", "06-04T22:00")
    (first, second) = (between("06-01T06:00", "06-04T02:00"), between("06-04T16:00", "06-04T23:00"))
    gully = between("06-04T15:00", "06-04T22:00")
    evening: List<(Text, Span)> = [
      ("Track", gully),
      ("Gully", gully),
      ("No road out", between("06-04T16:00", "06-04T22:00")),
    ]
    twice: List<(Text, Span)> = [
      ("Road", first),
      ("Road", second),
      ("Ford", first),
      ("Ford", second),
    ]
    once: List<(Text, Span)> = [("Road", second), ("Ford", second)]
    expected = [
      Drawing { span: between("06-01T00:00", "06-05T00:00"), bars: twice + evening },
      Drawing { span: between("06-04T14:00", "06-05T00:00"), bars: once + evening },
    ]

    expect_drawn(valley, "06-01", "06-04", "6 h", expected)
    tab = valley.ann.open_tab("/sites/{valley.farm}")
    expect flood_drawings(tab) == expected
    expect tab.texts(css("summary .badge")) == ["Cut off for 6 h", "Never cut off"]
    expect tab.texts(css(".flood")).map(it => it.contains("belongs to another flood"))
      == [false, true]
  })
}

// ## Any log, routes and days

// Closures and days are drawn from this time on. A site's 12 months begin five days later.
const first_midnight = at("2026-02-25T00:00")

fn day_name(day: Int) -> Text { oman_time.format("%m-%d", first_midnight + day * 24 * 60) }

fn whole_days(first: Int, last: Int) -> Span {
  Span { start: first_midnight + first * 24 * 60, end: first_midnight + (last + 1) * 24 * 60 }
}

// A route over one crossing.
data Way { route: Text, crossing: Text, in_use: Span, closures: List<Span> }

fn Way.is_closed(self, minute: Minute) -> Bool { @closures.any(it => it.has(minute)) }

fn close_at_random(valley: Valley, crossing_id: Str, edit dice: random.Rng) -> List<Span> {
  var closures = List<Span>(), start: Minute = first_midnight
  for _ in 0..dice.below(6) {
    start += (1 + dice.below([30, 150][dice.below(2)])) * 60
    end = start + (1 + dice.below([10, 300][dice.below(2)])) * 60
    _ = valley.close(
      crossing_id,
      oman_time.format("%m-%dT%H:%M", start),
      oman_time.format("%m-%dT%H:%M", end),
    )
    closures.push(Span { start, end })
    if dice.below(4) > 0 { start = end }  // Otherwise the next may overlap it.
  }

  closures
}

fn expect_true_each_hour(drawing: Drawing, ways: [Way], days: Span) {
  expect days.start <= drawing.span.start and drawing.span.end <= days.end
  for minute in drawing.span.start..drawing.span.end by 60 {
    in_use = ways.filter(it => it.in_use.has(minute))
    var filled = List<Text>()
    for way in in_use {
      if way.is_closed(minute) { filled.extend([way.route, way.crossing]) }
    }

    if not in_use.is_empty() and in_use.all(it => it.is_closed(minute)) {
      filled.push("No road out")
    }

    expect drawing.bars.filter(it => it.1.has(minute)).map(it => it.0) == filled
    for (route, span) in drawing.open {
      if span.has(minute) {
        expect in_use.any(it => it.route == route and not it.is_closed(minute))
      }
    }
  }
}

test "every time line is within its days, and true for each hour that it covers" {
  set_time_limit(2m)
  play(() => {
    valley = Valley()
    var dice = random.new(each(0..40))
    (road_ends, track_begins) = (12 + dice.below(20), dice.below(14))
    valley.approve([
      valley.road(last: day_name(road_ends)),
      valley.track(first: day_name(track_begins)),
    ])
    ways = [
      Way {
        route: "Road",
        crossing: "Ford",
        in_use: whole_days(0, road_ends),
        closures: close_at_random(valley, valley.ford, edit dice),
      },
      Way {
        route: "Track",
        crossing: "Gully",
        in_use: whole_days(track_begins, 999),
        closures: close_at_random(valley, valley.gully, edit dice),
      },
    ]

    tab = valley.ann.open_tab("/sites/{valley.farm}")
    past_year = Span { start: at("2026-03-02T00:00"), end: at("2027-03-02T00:00") }
    for drawing in flood_drawings(tab) { expect_true_each_hour(drawing, ways, past_year) }

    first = dice.below(12)
    last = first + dice.below(13)
    id = valley.request(day_name(first), day_name(last))
    tab.visit("/statements/{id}")
    requested = drawings(tab)
    for drawing in requested {
      expect_true_each_hour(drawing, ways, whole_days(first, last))
    }

    issue_as(valley.officer, id)
    tab.reload()
    expect tab.count(css(".paper")) == 1 and drawings(tab) == requested
  })
}
