import test_tabs { css, open_tab }
import server/scenarios { anonymous }
import ../share/filing { Route }
import ./closures { withdraw_closure }
import ./main { play }
import ./requests { request_days }
import ./sites { routes_over, send_routes, site_seen_by }
import ./statements { issue_as, statement_for }
import ./storm { february_storm }
import ./valley { Valley, bridge }

with scenarios

test "a visitor confirms a statement by its code, and isn't shown its routes or purpose"
    with test_tabs {
  play(() => {
    storm = february_storm()
    issue_as(storm.officer, request_days(storm.ann, storm.farm, "2027-02-10", "2027-02-10"))
    id = storm.request()
    issue_as(storm.officer, id)
    code = storm.ann.open_tab("/statements/{id}").texts(css(".code"))[0]

    tab = open_tab("/", browser: "buyer")
    tab.click("Check a statement")
    tab.type("Check code", code.lower_ascii().replace("-", " "))
    tab.click("Check")
    expect tab.has_text(css("main"), "issued statement S-00002")
    expect tab.texts(css("dd")) == ["ann", "Date farm, Rustaq", "9–10 Feb 2027", "13 h 30 min"]
    expect tab.texts(css(".periods td:last-child")) == ["8 h", "5 h 30 min"]
    expect not tab.has_text(css("main"), "corrected")
    expect not tab.received_text().contains("Missed deliveries")
    expect not tab.received_text().contains("Culvert")

    withdraw_closure(storm.officer, storm.culvert_closure)
    tab.click("Check")
    expect tab.has_text(css("main"), "corrected since") and tab.is_visible("13 h 30 min")

    tab.type("Check code", "0000-0000-0000-0000")
    tab.click("Check")
    expect tab.has_text(css("main"), "No statement has that code") and tab.count(css("dd")) == 0
  })
}

test "nothing but its whole code finds a statement" {
  play(() => {
    storm = february_storm()
    id = storm.request()
    issue_as(storm.officer, id)
    code = statement_for(storm.ann, id).document.code
    guesses: [Str] = ["", "-", "S-00001", id, code.first_bytes(18)]
    for guess in guesses {
      expect anonymous().send(Server.confirming.by_code(guess)) fails e and e.kind is :invalid
    }
  })
}

test "whoever checks a statement is warned if its routes lose their approval" with test_tabs {
  play(() => {
    storm = february_storm()
    (officer, farm, id) = (storm.officer, storm.farm, storm.request())
    issue_as(officer, id)
    tab = open_tab("/check", browser: "buyer")
    tab.type("Check code", statement_for(storm.ann, id).document.code)

    // These are the same routes, in another order.
    send_routes(storm.ann, farm, routes_over([[storm.culvert], [storm.dip, storm.ford]]))
    officer.send(Server.sites.approve(site_seen_by(officer, farm)))
    tab.click("Check")
    expect tab.texts(css(".alert")).size == 1

    officer.send(
      Server.sites.withdraw_approval(site_seen_by(officer, farm), "A road was left out.")
    )
    tab.click("Check")
    warning = "The routes in this statement are no longer the site's approved routes."
    expect tab.is_visible(warning) and storm.ann.open_tab("/statements/{id}").is_visible(warning)
  })
}

test "routes that group the same crossings in another way have changed" {
  play(() => {
    storm = february_storm()
    (officer, ann, id) = (storm.officer, storm.ann, storm.request())
    issue_as(officer, id)
    checking = Server.confirming.by_code(statement_for(ann, id).document.code)
    send_routes(ann, storm.farm, routes_over([[storm.ford], [storm.dip, storm.culvert]]))
    expect not anonymous().send(checking).have_routes_changed
    expect not statement_for(ann, id).have_routes_changed

    officer.send(Server.sites.approve(site_seen_by(officer, storm.farm)))
    expect anonymous().send(checking).have_routes_changed
    expect statement_for(ann, id).have_routes_changed
  })
}

test "a statement is only flagged if its own days have other routes in use" {
  play(() => {
    valley = Valley()
    valley.approve([valley.road(), valley.track(first: "04-16")])
    id = valley.issue("04-14", "04-16")
    checking = Server.confirming.by_code(statement_for(valley.ann, id).document.code)
    (road, track) = (valley.road(), valley.track(first: "04-16"))
    lists: [(List<Route>, Bool)] = [
      ([road, track, bridge("04-17")], false),
      ([road, track, bridge("04-16")], true),
      ([road, road, track], false),
      ([valley.road(last: "04-14"), valley.road(first: "04-15"), track], false),
      ([valley.road(last: "04-14"), valley.road(first: "04-16"), track], true),
      ([valley.road(first: "04-14", last: "04-16"), track], false),
      ([valley.road(first: "04-15"), track], true),
      ([road, valley.track(first: "04-15")], true),
      ([road], true),
      ([road, track, valley.track(last: "04-13")], false),
    ]

    for (routes, is_flagged) in lists {
      valley.approve(routes)
      expect statement_for(valley.ann, id).have_routes_changed == is_flagged
      expect anonymous().send(checking).have_routes_changed == is_flagged
    }
  })
}
