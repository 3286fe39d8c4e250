import ./cut_off { Day, dates_from }
import ./period { days }

// `flips` only changes the order of its crossings.
data Drawn { first: Day?, last: Day?, has_ford: Bool, has_dip: Bool, flips: Bool }

fn filing_from(drawn: [Drawn]) -> Filing {
  routes = drawn.map(it => {
    var ids = List<Text>()
    if it.has_ford { ids.push("ford") }
    if it.has_dip { ids.push("dip") }
    if it.flips { ids.reverse() }
    Route { id: 0, name: "Route", crossing_ids: ids, dates: dates_from(it.first, it.last) }
  })

  Filing { name: "Farm", place: "Rustaq", routes }
}

fn sets_on(day: Int, drawn: [Drawn]) -> Set<(Bool, Bool)> {
  in_use = drawn.filter(it => (it.first else 0) <= day <= (it.last else 5))
  Set.of(in_use.map(it => (it.has_ford, it.has_dip)))
}

// The two lists share some routes, so that they often agree.
test "comparing two lists matches a comparison of one day at a time" (
  shared: List<Drawn>,
  only_a: Drawn?,
  only_b: Drawn?,
) {
  (a, b) = (shared + [only_a].filter_map(it => it), [only_b].filter_map(it => it) + shared)
  are_same = [1, 2, 3, 4].all(day => sets_on(day, a) == sets_on(day, b))
  expect filing_from(a).has_same_routes(filing_from(b), days("1970-01-02", "1970-01-05"))
    == are_same
}
