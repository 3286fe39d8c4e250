// A scene with one flood already in the log, whose hours were worked out by hand.
import calls { Edit }
import server/scenarios { TestClient }
import ../share/oman_time { day }
import ./account { joined, signed_in }
import ./closures { add_closure }
import ./crossings { Details, add_crossing }
import ./hours
import ./requests { request_days }
import ./site_lists
import ./sites { approved_site }

pub data Storm {
  officer: TestClient,
  ann: TestClient,
  farm: Text,
  ford: Text,
  dip: Text,
  culvert: Text,
  culvert_closure: Text,  // the one from 12:00 to 20:00
}

// Ann's farm has one route over the ford and the dip, and another over the culvert.
//
//     Ford     9 Feb 10:00 to 16:00
//     Dip      9 Feb 14:00 to 10 Feb 04:00
//     Culvert  9 Feb 12:00 to 20:00, and 22:30 to 10 Feb 10:00
//
// So it's cut off from 12:00 to 20:00, and from 22:30 to 04:00, which comes to 13 h 30 min.
pub fn february_storm() -> Storm {
  (officer, ann) = (signed_in("admin"), joined("ann"))
  (ford, dip) = (add_crossing(officer, "Ford"), add_crossing(officer, "Dip"))
  culvert = add_crossing(officer, "Culvert")
  _ = add_closure(officer, ford, "2027-02-09T10:00", "2027-02-09T16:00")
  _ = add_closure(officer, dip, "2027-02-09T14:00", "2027-02-10T04:00")
  _ = add_closure(officer, culvert, "2027-02-09T22:30", "2027-02-10T10:00")
  culvert_closure = add_closure(officer, culvert, "2027-02-09T12:00", "2027-02-09T20:00")
  farm = approved_site(ann, officer, "Date farm", [[ford, dip], [culvert]])
  Storm { officer, ann, farm, ford, dip, culvert, culvert_closure }
}

// Each of these queries works the hours out for itself, and they have to agree.
pub fn Storm.minutes(self) -> Int? {
  found = @ann.send(Server.hours.of_site(@farm, :past_year))?.tally
  expect @ann.send(Server.hours.between(@farm, day("2027-02-09"), day("2027-02-10")))?.tally
    == found
  expect @ann.send(Server.site_lists.mine())[0].past_year == found
  found?.minutes
}

// Ann asks for both days of the storm.
pub fn Storm.request(self) -> Text { request_days(@ann, @farm, "2027-02-09", "2027-02-10") }

pub fn Storm.rename_ford(self) {
  details = Details { name: "Ford", wadi: "Wadi Sahtan", wilayat: "Rustaq" }
  renaming = Edit.of(details, Details { ..details, name: "Old ford" })
  _ = @officer.send(Server.crossings.update(@ford, renaming))
}
