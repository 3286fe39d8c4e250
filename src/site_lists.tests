import test_tabs { css }
import server/scenarios { becomes_true, wait }
import ./account { joined, signed_in }
import ./closures { add_closure }
import ./main { play }
import ./requests { request_days }
import ./sites { add_site, routes_over, send_routes }
import ./statements { issue_as }
import ./storm { february_storm }

with scenarios, test_tabs

test "a client's first screen has their own sites, with the past year's hours" {
  play(() => {
    (storm, bo) = (february_storm(), joined("bo"))
    expect bo.open_tab("/").is_visible("Start by adding your farm or work site")
    _ = add_site(bo, "Quarry", [[storm.dip]])
    _ = add_site(storm.ann, "Dairy", [[storm.ford]])
    issue_as(storm.officer, storm.request())
    for crossing in [storm.ford, storm.culvert] {
      _ = add_closure(storm.officer, crossing, "2026-03-01T08:00", "2026-03-01T23:00")
    }

    tab = storm.ann.open_tab("/")
    expect tab.texts(css(".site-card h2, .site-card .badge"))
      == ["Date farm", "Approved", "Dairy", "Waiting for approval"]
    expect tab.texts(css(".figure")) == ["13 h 30 min"] and tab.is_visible("Last on 9–10 Feb 2027")
    expect tab.is_visible("2 routes") and tab.is_visible("Issued S-00001")
    expect not tab.is_visible("People")
    tab.visit("/sites")
    expect tab.texts(css("tbody a")) == ["Dairy", "Date farm"]
    expect not tab.received_text().contains("Quarry")
  })
}

test "an officer's desk has what's waiting, oldest first, and follows what clients send" {
  play(() => {
    storm = february_storm()
    issue_as(storm.officer, storm.request())
    office = storm.officer.open_tab("/")
    expect office.is_visible("No requests are waiting.")
      and office.is_visible("No routes are waiting.")

    _ = add_site(joined("bo"), "Quarry", [[storm.dip]])
    for day in ["10", "09"] {
      _ = request_days(storm.ann, storm.farm, "2027-02-{day}", "2027-02-{day}")
    }

    wait(2m)
    send_routes(storm.ann, storm.farm, routes_over([[storm.ford]]))
    expect becomes_true(
      15s,
      () => office.texts(css(".columns h2"))
        == ["Statements to issue (2)", "Routes to approve (2)"],
    )
    expect office.texts(css("#requests a")) == ["Date farm, 10 Feb 2027", "Date farm, 9 Feb 2027"]
    expect office.texts(css("#routes a")) == ["Quarry, Rustaq", "Date farm, Rustaq"]

    office.click("Sites")
    expect office.texts(css("tbody td"))[..6]
      == ["Date farm", "ann", "Rustaq", "Farm", "Waiting for approval", "2"]
  })
}

test "an officer records a closure from their desk, which lists the latest" {
  play(() => {
    (office, lengths) = (february_storm().officer.open_tab("/"), css("#closures strong"))
    expect office.texts(lengths) == ["11 h 30 min", "14 h", "8 h", "6 h"]
    office.click("Record a closure")
    office.type(css("#crossing"), "Dip")
    office.type("Closed at", "2027-02-20T06:00")
    office.type("Reopened at", "2027-02-20T06:45")
    office.click("Record")
    expect office.texts(lengths) == ["45 min", "11 h 30 min", "14 h", "8 h", "6 h"]
    expect office.texts(css("#closures li a")) == ["Dip", "Culvert", "Dip", "Culvert", "Ford"]
  })
}

test "the first link in the header goes back to the first screen" {
  play(() => {
    for (person, link) in [(signed_in("admin"), "Desk"), (joined("ann"), "My sites")] {
      tab = person.open_tab("/closures")
      tab.click(link)
      expect tab.address() == "/" and tab.texts(css("h1")) == [link]
    }
  })
}
