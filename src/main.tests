// Scenes run the real main on a simulated network, disk and clock.
import calls { Edit }
import test_tabs { BrowserTab, css }
import server/scenarios { TestClient, anonymous, checkpoint }
import ../share/filing { Filing, Route }
import ../share/oman_time { day, local }
import ./account { joined, mailed_code, signed_in }  // `joined` is for stet eval.
import ./closures { Report, report }
import ./confirming { enter_code }
import ./crossings { Details }
import ./requests { Wanted }
import ./reset
import ./roles { Role }
import ./sites { site_seen_by }
import ./statements { code_of, issue_as }

// Starts the server and runs a scene.
pub fn play(scene: fn()) {
  settings: [Str] = [
    "ADMIN_EMAIL=admin@example.com",
    "ADMIN_PASSWORD=a-password",
    "SMTP={scenarios.mail_relay_address("smtp")}",
    "MAIL_FROM=app@example.com",
    "SITE_URL=https://app.example",
  ]

  scenarios.run(main, settings: settings, scene)
}

// Every text that's typed in the next test has this word in it.
const arabic = "وادي"

// A browser draws Arabic from right to left, together with the digits and marks around it. A <bdi>
// keeps that to the typed text, and puts the text's own parts in order.
fn expect_typed_text_apart(tab: BrowserTab) {
  in_all = tab.texts(css("body")).join(" ").split_text(arabic).list().size - 1
  apart = tab.texts(css("bdi")).join(" ").split_text(arabic).list().size - 1
  expect in_all > 0 and (tab.address(), apart) == (tab.address(), in_all)
}

test "whatever people type is drawn in its own direction, on every screen"
    with scenarios, test_tabs {
  play(() => {
    (huda, ann) = (invited_in_arabic("huda", :officer), invited_in_arabic("ann", :client))
    ford = huda.send(Server.crossings.add(Details { name: arabic, wadi: arabic, wilayat: arabic }))
    flood = Report { ..report("2027-02-09T10:00", "2027-02-09T16:00"), source: arabic }
    closure = huda.send(Server.closures.record(ford, flood))
    longer = Report { ..flood, reopened: local("2027-02-09T17:00") }
    _ = huda.send(Server.closures.correct(closure, Edit.of(flood, longer), arabic))

    route = Route { id: 1, name: arabic, crossing_ids: [copy ford] }
    filing = Filing { name: arabic, place: arabic, routes: [route] }
    (farm, _) = (ann.send(Server.sites.add(filing)), ann.send(Server.sites.add(filing)))
    huda.send(Server.sites.approve(site_seen_by(huda, farm)))
    _ = ann.send(Server.sites.update(farm, Edit.of(filing, Filing { ..filing, kind: :work_site })))
    huda.send(Server.sites.send_back(site_seen_by(huda, farm), arabic))

    wanted = Wanted { first: day("2027-02-09"), last: day("2027-02-09"), purpose: arabic }
    issued = ann.send(Server.requests.make(farm, wanted))
    issue_as(huda, issued)
    declined = ann.send(Server.requests.make(farm, wanted))
    huda.send(Server.requests.decline(declined, arabic))
    waiting = ann.send(Server.requests.make(farm, wanted))

    // This one is shown with the closure that its own client recorded.
    yard = huda.send(Server.sites.add(filing))
    signed_in("admin").send(Server.sites.approve(site_seen_by(huda, yard)))
    warned = huda.send(Server.requests.make(yard, wanted))

    own = ann.open_tab("/")
    expect_typed_text_apart(own)
    own.visit("/check")
    enter_code(own, code_of(ann, issued))
    expect_typed_text_apart(own)

    office = huda.open_tab("/")
    expect_typed_text_apart(office)
    for list in ["sites", "statements", "closures", "crossings", "people"] {
      office.visit("/{list}")
      expect_typed_text_apart(office)
    }

    for id in [issued, declined, waiting, warned] {
      office.visit("/statements/{id}")
      expect_typed_text_apart(office)
    }

    office.visit("/sites/{farm}")
    expect_typed_text_apart(office)
    office.visit("/closures/{closure}")
    expect_typed_text_apart(office)
  })
}

fn invited_in_arabic(login: Str, role: Role) -> TestClient {
  since = checkpoint()
  signed_in("admin").send(Server.people.invite(arabic, "{login}@example.com", role))
  anonymous().send(Server.reset.set_password(mailed_code(login, since), "a-password"))
  signed_in(login)
}
