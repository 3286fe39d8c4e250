import ./cut_off { route }
import ./oman_time { at }
import ./period { days }
import ./spans { span }

test "closures up to 12 hours apart are one flood, whether or not it cut the site off" {
  period = days("1970-01-01", "1970-01-03")
  routes = [route([[span(0, 100), span(820, 900), span(1621, 1700)]]), route([[span(50, 60)]])]
  found = Findings {
    site: "Farm",
    kind: :farm,
    place: "Rustaq",
    period,
    approved_by: "Huda",
    approved_at: 0,
    routes,
    tally: cut_off.tally(routes, period.span()),
  }

  expect floods(found) == [
    Flood { span: span(0, 900), cut_off: [span(50, 60)] },
    Flood { span: span(1621, 1700), cut_off: [] },
  ]
}

test "no flood began before the records do" {
  flood = Flood { span: span(at("2000-01-01T00:00"), at("2000-01-02T09:00")), cut_off: [] }
  expect not flood.may_begin_before(days("2000-01-01", "2000-01-31"))
}

test "an axis has round ticks" {
  axis = axis_for(span(at("2027-02-09T10:00"), at("2027-02-10T10:00")))
  expect axis.ticks.map(it => oman_time.format("%H", it)) == ["06", "12", "18", "00", "06", "12"]
  expect axis.percent(at("2027-02-09T12:00")) == 20.0
}

type Minutes = Int where 1 <= it <= 50_000_000

test "an axis holds its flood, with few enough ticks to read" (start: Minutes, length: Minutes) {
  axis = axis_for(span(start, start + length))
  expect axis.span.start <= start and start + length <= axis.span.end
  expect 2 <= axis.ticks.size <= 7
}

test "an axis that's cut to some days has a tick at each end, and none closer than before" (
  start: Minutes,
  length: Minutes,
) {
  flood = span(start, start + length)
  rounded = axis_for(flood)
  Axis { span: cut, ticks } = rounded.within(period.days_of(flood).span())
  expect cut.start <= flood.start and flood.end <= cut.end
  expect ticks.first() == cut.start and ticks.last() == cut.end
  for i in 1..ticks.size {
    expect ticks[i] - ticks[i - 1] >= rounded.ticks[1] - rounded.ticks[0]
  }
}
