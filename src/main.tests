// Scenes run the real main on a simulated network, disk and clock.
import calls { Edit }
import test_tabs { BrowserTab, css, open_tab }
import server/scenarios { TestClient, anonymous, becomes_true, checkpoint }
import ../share/filing { Filing, Route }
import ../share/oman_time { day, local }

// `joined` is for stet eval.
import ./account { join_by_form, joined, mailed_code, sign_in_by_form, signed_in }
import ./closures { Report, report }
import ./confirming { checked, enter_code }
import ./crossings { Details }
import ./requests { Wanted }
import ./reset
import ./roles { Role }
import ./sites { pick_crossing, site_seen_by }
import ./statements { code_of, issue_as }

// Starts the server and runs a scene.
pub fn play(scene: fn()) {
  settings: [Str] = [
    "ADMIN_EMAIL=admin@example.com",
    "ADMIN_PASSWORD=a-password",
    "SMTP={scenarios.mail_relay_address("smtp")}",
    "MAIL_FROM=app@example.com",
    "SITE_URL=https://app.example",
  ]

  scenarios.run(main, settings: settings, scene)
}

test "the example in README.md goes from an empty server to a checked code"
    with scenarios, test_tabs {
  set_time_limit(2m)
  play(() => {
    office = open_tab("/")
    sign_in_by_form(office, "admin", "a-password")
    office.click("Crossings")
    for name in ["Ford", "Gully"] {
      office.click("Add a crossing")
      office.type("Name", name)
      office.type("Wadi", "Wadi Far")
      office.type("Wilayat", "Rustaq")
      office.click("Save")
    }

    office.click("Closures")
    closures: [(Str, Str, Str)] = [
      ("Ford", "2026-04-14T06:00", "2026-04-14T18:00"),
      ("Ford", "2026-04-14T16:00", "2026-04-14T21:00"),
      ("Gully", "2026-04-14T12:00", "2026-04-15T03:00"),
    ]
    for (crossing, closed, reopened) in closures {
      office.click("Record a closure")
      office.type(css("#crossing"), crossing)
      office.type("Closed at", closed)
      office.type("Reopened at", reopened)
      office.click("Record")
    }

    tab = open_tab("/", browser: "client")
    join_by_form(tab, "ann")
    tab.click("Add a site")
    tab.type("Site name", "Date farm")
    tab.type("Village and wilayat", "Amq, Rustaq")
    tab.type("Name of route 1", "Road")
    pick_crossing(tab, 1, "Ford")
    tab.click("Add a route")
    tab.type("Name of route 2", "Track")
    pick_crossing(tab, 2, "Gully")
    tab.click("Send for approval")

    office.click("Desk")
    office.click(css("#routes a"))
    office.click("Approve these routes")

    expect becomes_true(15s, () => tab.is_visible("Request a statement"))
    tab.click("Request a statement")
    tab.type("First day", "2026-04-14")
    tab.type("Last day", "2026-04-14")
    tab.type(css("textarea"), "A missed delivery")
    tab.click("Send the request")

    office.click("Desk")
    office.click(css("#requests a"))
    office.click("Issue the statement")
    office.click("Issue it")

    expect becomes_true(15s, () => tab.texts(css("h1")) == ["Statement S-00001"])
    visitor = checked(tab.texts(css(".code"))[0])
    expect tab.texts(css(".verdict strong")) == ["9 h"] and visitor.texts(css("dd"))[3] == "9 h"
    for it in [tab, visitor] {
      expect it.texts(css(".periods td")) == ["14 Apr 2026, 12:00", "14 Apr 2026, 21:00", "9 h"]
      expect it.count(css(".overrun, .alert:not(.success)")) == 0
    }
  })
}

// Every text that's typed in the next test has this word in it.
const arabic = "وادي"

// A browser draws Arabic from right to left, together with the digits and marks around it. A <bdi>
// keeps that to the typed text, and puts the text's own parts in order.
fn expect_typed_text_apart(tab: BrowserTab) {
  in_all = tab.texts(css("body")).join(" ").split_text(arabic).list().size - 1
  apart = tab.texts(css("bdi")).join(" ").split_text(arabic).list().size - 1
  expect in_all > 0 and (tab.address(), apart) == (tab.address(), in_all)
}

test "whatever people type is drawn in its own direction, on every screen"
    with scenarios, test_tabs {
  play(() => {
    (huda, ann) = (invited_in_arabic("huda", :officer), invited_in_arabic("ann", :client))
    ford = huda.send(Server.crossings.add(Details { name: arabic, wadi: arabic, wilayat: arabic }))
    flood = Report { ..report("2027-02-09T10:00", "2027-02-09T16:00"), source: arabic }
    closure = huda.send(Server.closures.record(ford, flood))
    longer = Report { ..flood, reopened: local("2027-02-09T17:00") }
    _ = huda.send(Server.closures.correct(closure, Edit.of(flood, longer), arabic))

    route = Route { id: 1, name: arabic, crossing_ids: [copy ford] }
    filing = Filing { name: arabic, place: arabic, routes: [route] }
    (farm, _) = (ann.send(Server.sites.add(filing)), ann.send(Server.sites.add(filing)))
    huda.send(Server.sites.approve(site_seen_by(huda, farm)))
    _ = ann.send(Server.sites.update(farm, Edit.of(filing, Filing { ..filing, kind: :work_site })))
    huda.send(Server.sites.send_back(site_seen_by(huda, farm), arabic))

    wanted = Wanted { first: day("2027-02-09"), last: day("2027-02-09"), purpose: arabic }
    issued = ann.send(Server.requests.make(farm, wanted))
    issue_as(huda, issued)
    declined = ann.send(Server.requests.make(farm, wanted))
    huda.send(Server.requests.decline(declined, arabic))
    waiting = ann.send(Server.requests.make(farm, wanted))

    // This one is shown with the closure that its own client recorded.
    yard = huda.send(Server.sites.add(filing))
    signed_in("admin").send(Server.sites.approve(site_seen_by(huda, yard)))
    warned = huda.send(Server.requests.make(yard, wanted))

    own = ann.open_tab("/")
    expect_typed_text_apart(own)
    own.visit("/check")
    enter_code(own, code_of(ann, issued))
    expect_typed_text_apart(own)

    office = huda.open_tab("/")
    expect_typed_text_apart(office)
    for list in ["sites", "statements", "closures", "crossings", "people"] {
      office.visit("/{list}")
      expect_typed_text_apart(office)
    }

    for id in [issued, declined, waiting, warned] {
      office.visit("/statements/{id}")
      expect_typed_text_apart(office)
    }

    office.visit("/sites/{farm}")
    expect_typed_text_apart(office)
    office.visit("/closures/{closure}")
    expect_typed_text_apart(office)
  })
}

fn invited_in_arabic(login: Str, role: Role) -> TestClient {
  since = checkpoint()
  signed_in("admin").send(Server.people.invite(arabic, "{login}@example.com", role))
  anonymous().send(Server.reset.set_password(mailed_code(login, since), "a-password"))
  signed_in(login)
}
