import calls { Edit }
import test_tabs { css }
import server/scenarios
import ../share/filing { Filing }
import ./account { joined }
import ./closures { withdraw_closure }
import ./main { play }
import ./requests { request_days }
import ./sites { approved_site, site_seen_by }
import ./statements { issue_as }
import ./storm { february_storm }
import ./valley { Valley }

with scenarios, test_tabs

test "a client's lists have their own requests, and an officer's has everyone's" {
  play(() => {
    (storm, bo) = (february_storm(), joined("bo"))
    (officer, ann) = (storm.officer, storm.ann)
    expect bo.open_tab("/statements").is_visible("No statement has been requested yet.")
    issue_as(officer, storm.request())
    officer.send(
      Server.requests.decline(request_days(ann, storm.farm, "2027-01-01", "2027-01-31"), "No")
    )
    _ = request_days(
      bo,
      approved_site(bo, officer, "Quarry", [[storm.dip]]),
      "2027-02-10",
      "2027-02-10",
    )
    withdraw_closure(officer, storm.culvert_closure)

    (tab, badges, sites) = (ann.open_tab("/statements"), css("tbody .badge"), css("tbody a"))
    expect tab.texts(badges) == ["Declined", "Issued S-00001", "Log corrected since"]
    expect tab.is_visible("13 h 30 min") and not tab.received_text().contains("Quarry")
    tab.visit("/sites/{storm.farm}")
    expect tab.texts(css(".requests a, .requests strong"))
      == ["Date farm, 1–31 Jan 2027", "Date farm, 9–10 Feb 2027", "13 h 30 min"]
    expect bo.open_tab("/statements").texts(sites) == ["Quarry"]
    expect bo.send(Server.request_lists.of_site(storm.farm)) fails e and e.kind is :not_found

    office = officer.open_tab("/statements")
    expect office.texts(sites) == ["Quarry", "Date farm", "Date farm"]
    office.visit("/statements?filter=status:waiting")
    expect office.texts(sites) == ["Quarry"]
    office.visit("/statements?search=S-00001")
    expect office.texts(badges) == ["Issued S-00001", "Log corrected since"]
    office.visit("/statements?sort=days")
    expect office.texts(badges) == ["Declined", "Issued S-00001", "Log corrected since", "Waiting"]
  })
}

test "a statement is listed and found under its own site name, whatever the site is called now" {
  play(() => {
    storm = february_storm()
    (officer, ann, farm) = (storm.officer, storm.ann, storm.farm)
    issue_as(officer, storm.request())
    _ = request_days(ann, farm, "2027-01-01", "2027-01-31")

    // A site with no approval goes by whatever its client calls it.
    filing = ann.send(Server.sites.one(farm)).filing
    _ = ann.send(Server.sites.update(farm, Edit.of(filing, Filing { ..filing, name: "Quarry" })))
    seen = site_seen_by(officer, farm)
    officer.send(
      if each(true, false) {
        Server.sites.approve(seen)
      } else {
        Server.sites.withdraw_approval(seen, "Wrong place")
      }
    )

    (office, sites) = (officer.open_tab("/statements"), css("tbody a"))
    expect office.texts(sites) == ["Quarry", "Date farm"]
    office.visit("/statements?search=Date")
    expect office.texts(css("tbody .badge")) == ["Issued S-00001"]
    office.visit("/sites/{farm}")
    expect office.texts(css(".requests a")) == ["Quarry, 1–31 Jan 2027", "Date farm, 9–10 Feb 2027"]
  })
}

// Digits that follow Arabic join its right-to-left run, unless the name is in a <bdi>.
test "a site's Arabic name doesn't draw the days into it" {
  play(() => {
    storm = february_storm()
    farm = approved_site(storm.ann, storm.officer, "مزرعة النخيل", [[storm.ford]])
    _ = request_days(storm.ann, farm, "2027-02-09", "2027-02-10")
    office = storm.officer.open_tab("/")
    expect office.texts(css(".requests a")) == ["مزرعة النخيل, 9–10 Feb 2027"]
    expect office.texts(css(".requests a bdi")) == ["مزرعة النخيل"]
  })
}

test "on a phone, a statement's marks leave room for its name" {
  set_time_limit(2m)
  play(() => {
    valley = Valley.with_road()
    closure = valley.close(valley.ford, "04-14T18:00", "04-16T06:00")
    _ = valley.issue("04-15", "04-15")
    withdraw_closure(valley.officer, closure)
    tab = valley.ann.open_tab("/")
    tab.resize(390, 800)
    expect tab.texts(css(".badges .badge"))
      == ["Issued S-00001", "Log corrected since", "Time before or after changed"]
    expect tab.bounding_box(css(".requests li > div")).width >= 120.0
    expect not tab.overflows_horizontally(css("main"))
  })
}
