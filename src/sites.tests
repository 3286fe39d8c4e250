import random
import tasks
import test_tabs { BrowserTab, css, role }
import server/scenarios { TestClient, anonymous, becomes_true, wait }
import ../share/filing { Route }
import ../share/route_dates { dates }
import ./account { joined, signed_in }
import ./crossings { add_crossing }
import ./main { play }
import ./people { invited }
import ./site_lists
import ./valley { Valley, bridge }

with scenarios

// A route whose dates are written as in the form, where either may be blank.
pub fn route(name: Str, crossing_ids: [Text], first: Str = "", last: Str = "") -> Route {
  Route { id: 0, name, crossing_ids, dates: dates(first, last) }
}

// Takes the ids of each route's crossings. The routes are called "Route 1" and so on.
pub fn routes_over(crossing_ids: [List<Text>]) -> List<Route> {
  List.filled_by(crossing_ids.size, i => route("Route {i + 1}", crossing_ids[i]))
}

pub fn filing_of(name: Str, routes: [Route]) -> Filing {
  numbered = List.filled_by(routes.size, i => Route { ..routes[i], id: i })
  Filing { name, place: "Rustaq", routes: numbered }
}

pub fn add_site(client: TestClient, name: Str, crossing_ids: [List<Text>]) -> Text {
  client.send(Server.sites.add(filing_of(name, routes_over(crossing_ids))))
}

pub fn approved_site(
  client: TestClient,
  officer: TestClient,
  name: Str,
  crossing_ids: [List<Text>],
) -> Text {
  id = add_site(client, name, crossing_ids)
  officer.send(Server.sites.approve(site_seen_by(officer, id)))
  id
}

pub fn site_seen_by(viewer: TestClient, id: Str) -> Seen<SiteVersion> {
  Seen.of(viewer.send(Server.sites.one(id)).version)
}

pub fn send_routes(client: TestClient, id: Str, routes: [Route]) {
  filing = client.send(Server.sites.one(id)).filing
  _ = client.send(Server.sites.update(id, Edit.of(filing, filing_of(filing.name, routes))))
}

test "a site needs a route, and each route is a set of crossings from the register" {
  play(() => {
    (ann, ford) = (joined("ann"), add_crossing(signed_in("admin"), "Ford"))
    too_many: List<List<Text>> = List.filled(13, List.filled(1, ford))
    expect add_site(ann, "Farm", []) fails e and e.message.contains("at least one route")
    expect add_site(ann, "Farm", too_many) fails e and e.message.contains("up to 12 routes")
    expect add_site(ann, "Farm", [["nowhere"]]) fails e
      and e.message.contains("isn't in the register")
    id = add_site(ann, "Farm", too_many[..12])
    expect send_routes(ann, id, routes_over([[ford, ford]])) fails e
      and e.message.contains("same crossing twice")
  })
}

test "a date before 2000, or a last day before the first, is refused with the route's name" {
  play(() => {
    (ann, road) = (joined("ann"), route("Road", []))
    id = add_site(ann, "Farm", [[]])
    refusals: [(Str, Str, Str)] = [
      ("2026-04-15", "2026-04-14", "“Track” has a last day that's before its first."),
      ("1999-12-31", "", "“Track” has a date before 2000. Check the year."),
      ("", "1999-12-31", "“Track” has a date before 2000. Check the year."),
    ]

    for (first, last, message) in refusals {
      routes = [copy road, route("Track", [], first: first, last: last)]
      expect ann.send(Server.sites.add(filing_of("Farm", routes))) fails e and e.message == message
      expect send_routes(ann, id, routes) fails e and e.message == message
    }

    accepted: [(Str, Str)] = [
      ("2026-04-14", "2026-04-14"), ("2030-01-01", ""), ("2000-01-01", "9999-12-31"),
    ]
    for (first, last) in accepted {
      send_routes(ann, id, [route("Track", [], first: first, last: last)])
      expect ann.send(Server.sites.one(id)).filing.routes[0].dates == dates(first, last)
    }
  })
}

test "routes that have ended count toward the limit" {
  play(() => {
    routes = List.filled(12, route("Track", [], last: "2001-01-01")) + [route("Road", [])]
    expect joined("ann").send(Server.sites.add(filing_of("Farm", routes))) fails e
      and e.message.contains("up to 12 routes")
  })
}

test "a client can have 50 sites" {
  play(() => {
    ann = joined("ann")
    for _ in 0..50 { _ = add_site(ann, "Farm", [[]]) }
    expect add_site(ann, "Farm", [[]]) fails e and e.message.contains("up to 50 sites")
    _ = add_site(joined("bo"), "Farm", [[]])
  })
}

test "another client can't see or change a site, and an officer can't rewrite it" {
  play(() => {
    (officer, ann, bo) = (signed_in("admin"), joined("ann"), joined("bo"))
    id = add_site(ann, "Farm", [[]])
    (seen, filing) = (site_seen_by(ann, id), filing_of("Farm", routes_over([[]])))
    renaming = Server.sites.update(id, Edit.of(filing, filing_of("Mine", routes_over([[]]))))
    expect anonymous().send(Server.sites.one(id)) fails e and e.kind is :signed_out
    expect bo.send(Server.sites.one(id)) fails e and e.kind is :not_found
    expect bo.send(renaming) fails e and e.kind is :not_found
    expect bo.send(Server.sites.remove(seen)) fails e and e.kind is :not_found
    expect officer.send(renaming) fails e and e.message == "Only the client can do that."
    expect officer.send(Server.sites.remove(seen)) fails e and e.kind is :forbidden
  })
}

test "nobody decides on their own site, even once they're an officer" {
  play(() => {
    (admin, (ann, ann_id)) = (signed_in("admin"), invited("ann"))
    id = add_site(ann, "Farm", [[]])
    expect ann.send(Server.sites.approve(site_seen_by(ann, id))) fails e and e.kind is :forbidden
    admin.send(Server.people.set_role(ann_id, :officer))
    expect not ann.send(Server.sites.one(id)).may_decide
    expect ann.send(Server.sites.approve(site_seen_by(ann, id))) fails e
      and e.message.contains("another officer has to decide")
  })
}

test "an officer can't approve a list that has changed since they saw it" {
  play(() => {
    (officer, ann) = (signed_in("admin"), joined("ann"))
    (ford, dip) = (add_crossing(officer, "Ford"), add_crossing(officer, "Dip"))
    id = add_site(ann, "Farm", [[ford], [dip]])
    seen = site_seen_by(officer, id)
    send_routes(ann, id, routes_over([[ford]]))
    expect officer.send(Server.sites.approve(seen)) fails e and e.code == "changed_elsewhere"
    expect ann.send(Server.sites.one(id)).approval is none
  })
}

test "an approval lasts while a change waits or is sent back, until it's withdrawn" {
  play(() => {
    (officer, ann) = (signed_in("admin"), joined("ann"))
    (ford, dip) = (add_crossing(officer, "Ford"), add_crossing(officer, "Dip"))
    id = approved_site(ann, officer, "Farm", [[ford], [dip]])
    send_routes(ann, id, routes_over([[ford]]))
    expect ann.send(Server.sites.one(id)).review is :waiting
    officer.send(
      Server.sites.send_back(site_seen_by(officer, id), "The other road is still there.")
    )
    file = ann.send(Server.sites.one(id))
    expect file.review is :sent_back and file.approval?.filing.routes.size == 2
    expect officer.send(Server.sites.approve(site_seen_by(officer, id))) fails e
      and e.message.contains("already been reviewed")

    send_routes(ann, id, routes_over([[ford], [dip]]))
    expect ann.send(Server.sites.one(id)).review is :approved
    officer.send(Server.sites.withdraw_approval(site_seen_by(officer, id), "There's a new bridge."))
    expect ann.send(Server.sites.one(id)).approval is none
    expect officer.send(Server.sites.withdraw_approval(site_seen_by(officer, id), "Again")) fails e
      and e.message.contains("no approval to withdraw")
  })
}

test "of two officers who decide at once, one is refused" {
  play(() => {
    officers = [signed_in("admin"), invited("huda", :officer).0]
    seen = site_seen_by(officers[0], add_site(joined("ann"), "Farm", [[]]))
    decisions = [Server.sites.approve(seen), Server.sites.send_back(seen, "A road is missing.")]
    replies = simulate(only: [], () => tasks.map_index(2, i => officers[i].post_call(decisions[i])))
    expect replies.count(reply => reply.status() == 200) == 1
  })
}

test "if a client changes their list as it's approved, the new one isn't approved" {
  play(() => {
    (officer, ann) = (signed_in("admin"), joined("ann"))
    (ford, dip) = (add_crossing(officer, "Ford"), add_crossing(officer, "Dip"))
    (shown, changed) =
      (filing_of("Farm", routes_over([[ford], [dip]])), filing_of("Farm", routes_over([[ford]])))
    id = ann.send(Server.sites.add(shown))
    (approving, changing) = (
      Server.sites.approve(site_seen_by(officer, id)),
      Server.sites.update(id, Edit.of(shown, changed)),
    )
    replies = simulate(only: [], () => tasks.map_index(2, i => if i == 0 {
      officer.post_call(approving)
    } else {
      ann.post_call(changing)
    }))

    file = ann.send(Server.sites.one(id))
    expect file.filing == changed and file.review is :waiting
    expect file.approval?.filing == if replies[0].status() == 200 { some(shown) } else { none }
  })
}

test "if a client sends a list as its approval is withdrawn, no reason is lost" {
  play(() => {
    (officer, ann) = (signed_in("admin"), joined("ann"))
    id = approved_site(ann, officer, "Farm", [[]])
    send_routes(ann, id, routes_over([[], []]))
    officer.send(Server.sites.send_back(site_seen_by(officer, id), "First"))
    filing = ann.send(Server.sites.one(id)).filing
    withdrawing = Server.sites.withdraw_approval(site_seen_by(officer, id), "Second")
    replies = simulate(only: [], () => tasks.map_index(2, i => if i == 0 {
      officer.post_call(withdrawing)
    } else {
      ann.post_call(Server.sites.update(id, Edit.of(filing, filing)))
    }))

    expect replies[1].status() == 200
    given = if replies[0].status() == 200 { "First Second" } else { "First" }
    expect ann.send(Server.sites.one(id)).objections.map(it => it.reason).join(" ") == given
  })
}

// ## Through the page

pub fn pick_crossing(tab: BrowserTab, route_number: Int, name: Str) {
  tab.type("Crossings on route {route_number}", name)
  tab.click(role(:option, name: name))
}

test "a client lists a site, an officer sends it back, and approves it once it's mended"
    with test_tabs {
  play(() => {
    officer = signed_in("admin")
    for name in ["Ford", "Dip", "Culvert"] { _ = add_crossing(officer, name) }
    tab = joined("ann").open_tab("/new-site")
    tab.type("Site name", "Date farm")
    tab.type("Village and wilayat", "Amq, Rustaq")
    tab.type("Name of route 1", "North track")
    pick_crossing(tab, 1, "Ford")
    pick_crossing(tab, 1, "Dip")
    tab.click("Send for approval")
    expect tab.is_visible("Waiting for approval") and tab.is_visible("Farm · Amq, Rustaq · ann")
    expect not tab.is_visible("Approve these routes")

    office = officer.open_tab(tab.address())
    expect office.texts(css("#unapproved .crossing")) == ["Ford", "Dip"]
    expect not office.is_visible("Change routes")
    office.click("Send back")
    office.type("Reason", "The south road is missing.")
    office.click("Send them back")
    expect becomes_true(
      15s,
      () => tab.is_visible("Admin wrote on 1 Mar 2027, 13:00: “The south road is missing.”"),
    )

    tab.click("Change routes")
    tab.click("Add a route")
    tab.type("Name of route 2", "South road")
    pick_crossing(tab, 2, "Culvert")
    tab.click("Send for approval")
    office.reload()
    office.click("Approve these routes")
    expect becomes_true(15s, () => tab.count(css("#unapproved")) == 0)
    expect tab.texts(css("#approved strong, #approved .crossing"))
      == ["North track", "Ford", "Dip", "South road", "Culvert"]
  })
}

test "an officer is stopped once if the list changes while it's on their screen" with test_tabs {
  play(() => {
    (officer, ann) = (signed_in("admin"), joined("ann"))
    (ford, dip) = (add_crossing(officer, "Ford"), add_crossing(officer, "Dip"))
    id = add_site(ann, "Farm", [[ford], [dip]])
    office = officer.open_tab("/sites/{id}")
    send_routes(ann, id, routes_over([[ford]]))
    expect becomes_true(15s, () => office.texts(css(".crossing")) == ["Ford"])
    office.click("Approve these routes")
    expect office.has_text(css("body"), "has changed since")
    expect ann.send(Server.sites.one(id)).approval is none
    office.click("Approve these routes")
    expect ann.send(Server.sites.one(id)).review is :approved
  })
}

test "an officer is stopped if another decides while they type a reason, which is kept"
    with test_tabs {
  play(() => {
    valley = Valley.with_road()
    valley.send([valley.track()])
    office = valley.officer.open_tab("/sites/{valley.farm}")
    is_sending_back = each(true, false)
    office.click(if is_sending_back { "Send back" } else { "Withdraw approval" })
    office.type("Reason", "Mine")
    if is_sending_back {
      valley.approve([valley.track()])
    } else {
      valley.withdraw_approval("Theirs")
    }

    wait(15s)
    office.click(if is_sending_back { "Send them back" } else { "Withdraw it" })
    expect office.has_text(css("dialog"), "has changed since") and office.value("Reason") == "Mine"
    expect not valley.ann.send(Server.sites.one(valley.farm)).objections
      .any(it => it.reason == "Mine")
  })
}

test "an officer is shown a change beside what's approved, including a new name" with test_tabs {
  play(() => {
    (officer, ann) = (signed_in("admin"), joined("ann"))
    (ford, dip) = (add_crossing(officer, "Ford"), add_crossing(officer, "Dip"))
    id = approved_site(ann, officer, "Farm", [[ford], [dip]])
    tab = ann.open_tab("/sites/{id}/edit")
    tab.type("Site name", "Quarry")
    tab.type("Kind of site", "work_site")
    tab.click("Remove route 1")
    tab.click("Send for approval")

    office = officer.open_tab("/sites/{id}")
    expect office.texts(css("h1")) == ["Farm"]
    expect office.is_visible("The site's details change too, to: Quarry · Work site · Rustaq")
    expect office.texts(css("#unapproved .crossing")) == ["Dip"]
    expect office.texts(css("#approved .crossing")) == ["Ford", "Dip"]
    office.click("Withdraw approval")
    office.type("Reason", "Wrong place")
    office.click("Withdraw it")
    expect office.count(css("#approved")) == 0 and office.is_visible("Sent back")
  })
}

test "a client gives routes dates and clears one, and each list shows its own" with test_tabs {
  play(() => {
    (officer, ann) = (signed_in("admin"), joined("ann"))
    id = approved_site(ann, officer, "Farm", [[], []])
    tab = ann.open_tab("/sites/{id}/edit")
    expect tab.has_text(css("form"), "If a road has gone, give it a last day, and don't remove it")
    tab.type("Last day of route 1", "2026-04-14")
    tab.type("First day of route 2", "2026-04-15")
    tab.type("Last day of route 2", "2026-04-14")
    tab.click("Send for approval")
    expect tab.is_visible("“Route 2” has a last day that's before its first.")
    tab.type("Last day of route 2", "2030-01-01")
    tab.click("Send for approval")

    office = officer.open_tab("/sites/{id}")
    (listed, approved) = (css("#unapproved .route-dates"), css("#approved .route-dates"))
    both: List<Text> = [
      "In use up to and including 14 Apr 2026",
      "In use from 15 Apr 2026 to 1 Jan 2030",
    ]
    expect office.texts(listed) == both and office.texts(approved).is_empty()
    office.click("Approve these routes")

    tab.visit("/sites/{id}/edit")
    expect tab.value("Last day of route 1") == "2026-04-14"
    tab.type("Last day of route 2", "")
    tab.click("Send for approval")
    expect tab.texts(listed) == [both[0], "In use from 15 Apr 2026"] and tab.texts(approved) == both
  })
}

test "a client removes a site that they added by mistake" with test_tabs {
  play(() => {
    ann = joined("ann")
    id = add_site(ann, "Farm", [[]])
    tab = ann.open_tab("/sites/{id}")
    expect tab.is_visible("No crossings, so always open")
    tab.click("Remove")
    tab.click("Remove it")
    expect tab.address() == "/"
    expect ann.send(Server.sites.one(id)) fails e and e.kind is :not_found
  })
}

test "a route with too many crossings is explained, and can be mended" with test_tabs {
  play(() => {
    (officer, ann) = (signed_in("admin"), joined("ann"))
    fords = List.filled_by(20, i => add_crossing(officer, "Ford {i}"))
    _ = add_crossing(officer, "Dip")
    id = add_site(ann, "Farm", [fords])
    tab = ann.open_tab("/sites/{id}/edit")
    pick_crossing(tab, 1, "Dip")
    tab.click("Send for approval")
    expect tab.has_text(css("main"), "A route can have up to 20 crossings.")
    tab.click(css(".chip:first-child .chip-remove"))
    tab.click("Send for approval")
    crossings = tab.texts(css(".crossing"))
    expect crossings.size == 20 and crossings[0] == "Ford 1" and crossings[19] == "Dip"
  })
}

// ## The reasons that officers give

const reasons = css("#objections li")

test "each reason stays on a site's screen until a list is approved" with test_tabs {
  play(() => {
    (valley, (huda, _)) = (Valley.with_road(), invited("huda", :officer))
    Valley { ann, farm, .. } = valley
    valley.withdraw_approval("Leaves out the bridge")
    wait(1h)
    tab = ann.open_tab("/sites/{farm}/edit")
    tab.click("Send for approval")
    office = huda.open_tab("/sites/{farm}")
    first = "Admin wrote on 1 Mar 2027, 13:00: “Leaves out the bridge”"
    for it in [tab, office] {
      expect it.has_text(css("main"), "Leaves out the bridge")
      expect it.texts(reasons) == [first] and it.is_visible("Waiting for approval")
    }

    office.click("Send back")
    office.type("Reason", "Still no bridge")
    office.click("Send them back")
    valley.send([valley.road(), bridge("04-16")])
    for it in [tab, office] {
      it.reload()
      expect it.texts(reasons) == [first, "huda wrote on 1 Mar 2027, 14:00: “Still no bridge”"]
    }

    office.click("Approve these routes")
    tab.reload()
    for it in [tab, office] { expect it.count(css("#objections")) == 0 }
  })
}

test "a reason stays if the client goes back to the approved list, or that's withdrawn"
    with test_tabs {
  play(() => {
    valley = Valley.with_road()
    Valley { ann, farm, .. } = valley
    valley.send([valley.track()])
    valley.send_back("The road is still there")
    if each(true, false) {
      valley.send([valley.road()])
    } else {
      valley.withdraw_approval("So is the track")
    }

    expect ann.open_tab("/sites/{farm}").has_text(css("main"), "The road is still there")
  })
}

test "a site that was sent back can be removed, and its reason goes with it" with test_tabs {
  play(() => {
    valley = Valley()
    valley.send([valley.road()])
    valley.send_back("Leaves out the bridge")
    tab = valley.ann.open_tab("/sites/{valley.farm}")
    expect tab.count(reasons) == 1
    tab.click("Remove")
    tab.click("Remove it")
    expect tab.address() == "/"

    tab.visit("/sites/{valley.ann.send(Server.sites.add(filing_of("Farm", [valley.road()])))}")
    expect tab.is_visible("Waiting for approval") and tab.count(css("#objections")) == 0
  })
}

// ## A crossing that's typed and not picked

const pick_or_clear = "Pick the crossing from the list, or clear the text."

// The form is still there, with the message at just these routes' fields.
fn expect_stopped_at(tab: BrowserTab, route_numbers: [Int]) {
  expect tab.is_visible("Send for approval")
  expect tab.count(css(".field-error, .form-error")) == route_numbers.size
  for number in route_numbers {
    expect tab.texts(css(".field:has(#crossings-{number}) .field-error")) == [pick_or_clear]
  }
}

test "a new site isn't sent until a crossing that's typed has been picked" with test_tabs {
  set_time_limit(2m)
  play(() => {
    (valley, bo) = (Valley(), joined("bo"))
    _ = valley.close(valley.gully, "04-14T06:00", "04-14T18:00")
    tab = bo.open_tab("/new-site")
    tab.type("Site name", "Orchard")
    tab.type("Village and wilayat", "Amq")
    tab.type("Name of route 1", "Road")
    pick_crossing(tab, 1, "Ford")
    tab.type("Crossings on route 1", "Gully")
    if each(false, true) { tab.press("tab") }
    tab.click("Send for approval")
    expect bo.send(Server.site_lists.all()).is_empty()
    expect_stopped_at(tab, [1])
    fields = ["Site name", "Village and wilayat", "Name of route 1", "Crossings on route 1"]
    expect fields.map(it => tab.value(it)) == ["Orchard", "Amq", "Road", "Gully"]

    pick_crossing(tab, 1, "Gully")
    tab.click("Send for approval")
    office = valley.officer.open_tab(tab.address())
    office.click("Approve these routes")
    expect office.texts(css("#approved .crossing")) == ["Ford", "Gully"]
    expect office.texts(css("summary span")) == ["Flood of 14 Apr 2026", "Cut off for 12 h"]
  })
}

test "a change isn't sent while any route's crossing field has text" with test_tabs {
  set_time_limit(2m)
  play(() => {
    valley = Valley.with_road()
    tab = valley.ann.open_tab("/sites/{valley.farm}/edit")
    number = each(1, 2)
    if number == 2 {
      tab.click("Add a route")
      tab.type("Name of route 2", "Track")
    }

    for typed in ["Gully", "Gul", "Nowhere"] {
      tab.type("Crossings on route {number}", typed)
      tab.click("Send for approval")
      expect_stopped_at(tab, [number])
      expect valley.ann.send(Server.sites.one(valley.farm)).review is :approved
    }

    tab.type("Crossings on route {number}", each("", "  "))
    tab.click("Send for approval")
    expect tab.address() == "/sites/{valley.farm}"
    expect valley.ann.send(Server.sites.one(valley.farm)).filing.routes.size == number
  })
}

fn chips_of(route_number: Int) -> Text { css(".field:has(#crossings-{route_number}) .chip") }

// Each route's crossings as its client sees them: the chips, and then any text beside them.
fn crossings_on_form(tab: BrowserTab) -> List<List<Text>> {
  List.filled_by(tab.count(css(".route-card")), i => {
    shown = tab.texts(chips_of(i + 1)) + [tab.value("Crossings on route {i + 1}")]
    shown.map(it => Text(it.replace("×", "").trim())).filter(it => not it.is_empty())
  })
}

type FormStep = typing | clearing | pressing | picking | adding_route | removing_route | reloading

fn take_random_step(tab: BrowserTab, edit dice: random.Rng) {
  count = tab.count(css(".route-card"))
  number = 1 + dice.below(count)
  (field, name) = ("Crossings on route {number}", ["Ford", "Gully"][dice.below(2)])
  match FormStep.all[dice.below(FormStep.all.size)] {
    :typing => tab.type(field, [name, "Gul", "Nowhere", "  "][dice.below(4)])
    :clearing => tab.type(field, "")
    :pressing => tab.press_in(field, ["tab", "escape", "backspace", "down"][dice.below(4)])
    :picking => if tab.count(chips_of(number), showing: name) == 0 {
      pick_crossing(tab, number, name)
    }
    :adding_route => if count < 3 {
      tab.press_in("Add a route", "enter")
      tab.type("Name of route {count + 1}", "Lane")
    }
    :removing_route => if count > 1 { tab.press_in("Remove route {number}", "enter") }
    :reloading => tab.reload()
  }
}

// This needs Chromium, which is slow to start, so it takes a few long walks.
test "each route is saved with just the crossings that its form shows, or nothing is sent"
    with test_tabs {
  set_time_limit(5m)
  play(() => {
    valley = Valley()
    valley.approve([valley.road(), route("Track", [])])
    (tab, saved) = (valley.ann.open_tab("/sites/{valley.farm}/edit"), Server.sites.one(valley.farm))
    var dice = random.new(each(0..3))
    for _ in 0..15 {
      for _ in 0..3 { take_random_step(tab, edit dice) }
      (before, shown) = (valley.ann.send(saved), crossings_on_form(tab))
      unpicked = List
        .filled_by(shown.size, i => i + 1)
        .filter(number => not tab.value("Crossings on route {number}").is_blank())
      tab.press_in("Send for approval", "enter")
      if unpicked.is_empty() {
        expect shown == valley.ann.send(saved).filing.routes.map(it => {
          it.crossing_ids.map(id => Text(if id == valley.ford { "Ford" } else { "Gully" }))
        })

        tab.click("Change routes")
      } else {
        expect valley.ann.send(saved) == before and crossings_on_form(tab) == shown
        expect_stopped_at(tab, unpicked)
      }
    }
  })
}
