import test_tabs { css }
import server/scenarios { TestClient, wait }
import ../share/oman_time { day }
import ./account { joined }
import ./main { play }
import ./sites { add_site, site_seen_by }
import ./storm { Storm, february_storm }
import ./valley { Valley }

with scenarios

pub fn request_days(client: TestClient, site_id: Str, first: Str, last: Str) -> Text {
  wanted = Wanted { first: day(first), last: day(last), purpose: "Missed deliveries" }
  client.send(Server.requests.make(site_id, wanted))
}

// A scene starts just after 13:00 on 1 March 2027, in Oman.
test "a request is for days that have ended in Oman" {
  play(() => {
    Storm { ann, farm, .. } = february_storm()
    refusals: [(Str, Str, Str)] = [
      ("2027-02-09", "2027-03-01", "days that have ended"),
      ("2027-02-09", "9999-12-31", "days that have ended"),
      ("2027-02-09", "2027-02-08", "before the first"),
      ("1999-12-31", "2027-02-08", "Check the year"),
    ]

    for (first, last, words) in refusals {
      expect request_days(ann, farm, first, last) fails e and e.message.contains(words)
    }

    wait(11h)  // It's past midnight in Oman, though not in UTC.
    _ = request_days(ann, farm, "2027-03-01", "2027-03-01")
  })
}

test "only a site's client can make a request, and only once it's approved" {
  play(() => {
    Storm { officer, ann, farm, ford, .. } = february_storm()
    expect request_days(joined("bo"), farm, "2027-02-09", "2027-02-10") fails e
      and e.kind is :not_found
    expect request_days(officer, farm, "2027-02-09", "2027-02-10") fails e and e.kind is :forbidden
    expect request_days(ann, add_site(ann, "New", [[ford]]), "2027-02-09", "2027-02-10") fails e
      and e.message.contains("approve this site's routes first")
  })
}

test "the same days can't be waiting twice, and a site can have ten requests waiting" {
  play(() => {
    storm = february_storm()
    first = storm.request()
    expect storm.request() fails e and e.message.contains("already asked")
    for number in 11..20 {
      _ = request_days(storm.ann, storm.farm, "2027-02-09", "2027-02-{number}")
    }

    expect request_days(storm.ann, storm.farm, "2027-02-09", "2027-02-20") fails e
      and e.message.contains("10 requests waiting")
    storm.officer.send(Server.requests.decline(first, "The records aren't complete."))
    _ = storm.request()
  })
}

test "only its client can cancel a request, and only an officer can decline it" {
  play(() => {
    (storm, bo) = (february_storm(), joined("bo"))
    id = storm.request()
    (cancelling, declining) = (Server.requests.cancel(id), Server.requests.decline(id, "No"))
    expect bo.send(Server.requests.one(id)) fails e and e.kind is :not_found
    expect bo.send(cancelling) fails e and e.kind is :not_found
    expect storm.officer.send(cancelling) fails e and e.kind is :forbidden
    expect storm.ann.send(declining) fails e and e.kind is :forbidden

    storm.officer.send(declining)
    expect storm.ann.send(Server.requests.one(id)).objection?.reason == "No"
    expect storm.ann.send(cancelling) fails e and e.message.contains("already been answered")
    expect storm.officer.send(declining) fails e and e.message.contains("already been answered")
  })
}

test "a site can't be removed while it has a request" {
  play(() => {
    storm = february_storm()
    (id, removing) = (storm.request(), Server.sites.remove(site_seen_by(storm.ann, storm.farm)))
    expect not storm.ann.send(Server.sites.one(storm.farm)).may_remove
    expect storm.ann.send(removing) fails e and e.message.contains("has to stay on file")
    storm.ann.send(Server.requests.cancel(id))
    expect storm.officer.send(Server.requests.decline(id, "No")) fails e
      and e.message.contains("may have been cancelled")
    storm.ann.send(removing)
  })
}

test "a declined request keeps its reason to itself, and its site on file" with test_tabs {
  play(() => {
    valley = Valley.with_road()
    Valley { officer, ann, farm, .. } = valley
    officer.send(
      Server.requests.decline(valley.request("04-14", "04-14"), "The log isn't complete")
    )
    tab = ann.open_tab("/sites/{farm}")
    expect tab.is_visible("Declined") and not tab.has_text(css("main"), "The log isn't complete")
    expect not tab.is_visible("Remove")
    expect ann.send(Server.sites.remove(site_seen_by(ann, farm))) fails e
      and e.message.contains("has to stay on file")
    _ = valley.request("04-14", "04-14")
  })
}
