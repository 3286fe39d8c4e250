import server/access_test { Customer }
import server/scenarios { TestClient, anonymous }
import server/two_worlds
import ../share/oman_time { day }
import ./account { joined, signed_in }
import ./closures { add_closure }
import ./confirming
import ./crossings { add_crossing }
import ./hours { Range }
import ./main { play }
import ./people { invited }
import ./requests { request_days }
import ./site_lists
import ./sites { add_site, approved_site, filing_of, routes_over, site_seen_by }
import ./statements { code_of, issue_as }
import ./storm { Storm, february_storm }

// This fails if a user can see or change what's another's, or use what's only for staff. It finds
// each export by itself. What the app is meant to share is listed here.
test "each export keeps users apart" with scenarios {
  set_time_limit(5m)
  access_test.run(play, set_up_users, [
    :shared("/_calls/account/join"),
    :shared("/_calls/reset/*"),
    :shared("/_calls/crossings/list"),
    :shared("/_calls/closures/list"),
    :shared("/_calls/closures/one"),
    // A check code works for whoever has it, even with no account.
    :shared_input("POST /_calls/confirming/by_code", "code"),
    :outlives_removal("POST /_calls/confirming/by_code"),
    // Every client picks their crossings from the same register.
    :shared_input("POST /_calls/sites/add", "crossing_ids"),
    :shared_input("POST /_calls/sites/update", "crossing_ids"),
  ])
}

// The test above lets a `:shared` export send anything. The next ones play a scene twice, changing
// only a secret, and fail if any export then sends an outsider something different.
test "only officers can tell what a client's email address is" with scenarios {
  set_time_limit(5m)
  two_worlds.run(play, worlds => {
    (storm, (bo, _)) = (february_storm(), invited("bo"))
    (admin, code) = (storm.officer, give_statement(bo, storm))
    _ = worlds.secretly_either(
      owner: admin,
      outsiders: [bo, anonymous()],
      () => admin.post_call(Server.people.invite("Amy", "amy@example.com", :client)),
      () => admin.post_call(Server.people.invite("Amy", "ana@example.com", :client)),
    )
    call_by_hand(bo, code)
  })
}

test "nobody but its client and the officers can tell that a site has a statement" with scenarios {
  set_time_limit(5m)
  two_worlds.run(play, worlds => {
    (storm, (bo, _)) = (february_storm(), invited("bo"))
    code = give_statement(bo, storm)
    var site_id = ""
    _ = worlds.secretly(owner: storm.ann, outsiders: [bo, anonymous()], () => {
      site_id = approved_site(storm.ann, storm.officer, "Secret quarry", [[storm.dip]])
      issue_as(storm.officer, request_days(storm.ann, site_id, "2027-02-09", "2027-02-10"))
      storm.ann.post_call(Server.sites.add(filing_of("Secret yard", routes_over([[storm.ford]]))))
    })

    for outsider in [copy bo, anonymous()] {
      for range in Range.all {
        expect outsider.send(Server.hours.of_site(site_id, range)) fails _
      }
    }

    call_by_hand(bo, code)
  })
}

// Gives an outsider rows of their own to make calls with, and returns their statement's code.
fn give_statement(outsider: TestClient, storm: Storm) -> Text {
  site_id = approved_site(outsider, storm.officer, "Orchard", [[storm.dip]])
  id = request_days(outsider, site_id, "2027-02-09", "2027-02-09")
  issue_as(storm.officer, id)
  code_of(outsider, id)
}

// These are the calls that two_worlds can't make up for itself.
fn call_by_hand(client: TestClient, code: Str) {
  seen = site_seen_by(client, client.send(Server.site_lists.all())[0].id)
  for outsider in [copy client, anonymous()] {
    _ = outsider.send(Server.confirming.by_code(code))
    expect outsider.send(Server.sites.withdraw_approval(seen, "No")) fails _
  }
}

const only_for_officers: List<Text> = [
  "/_calls/people/*",
  "/_calls/crossings/add",
  "/_calls/crossings/update",
  "/_calls/closures/record",
  "/_calls/closures/correct",
  "/_calls/closures/withdraw",
  "/_calls/requests/decline",
  "/_calls/route_changes/effect",
  "/_calls/statements/issue",
  "/_calls/sites/approve",
  "/_calls/sites/send_back",
  "/_calls/sites/withdraw_approval",
]

// List what a lower role may use after `except`, so that an export that's added later is refused.
const only_for_admins = """
  /_calls/people/* except /_calls/people/list /_calls/people/invite /_calls/people/withdraw
  /_calls/people/set_disabled /_calls/people/confirmed_email
  """

// This is called for each of two users, on one server. If the test can't make an export work, it
// prints a line to add here, and a release waits for that.
fn set_up_users(name: Str) -> Customer {
  (user, signed_out, admin) = (joined(name), joined("old-{name}"), signed_in("admin"))
  expect signed_out.post("/_calls/sign_out", "").status() == 204
  ((clerk, _), (leaver, leaver_id)) =
    (invited("clerk-{name}", :officer), invited("left-{name}", :officer))
  ford = add_crossing(admin, "Ford {name}")
  yard = approved_site(user, admin, "Yard {name}", [[ford, add_crossing(admin, "Dip {name}")]])
  _ = add_site(user, "Farm {name}", [[ford]])
  _ = add_closure(admin, ford, "2027-02-09T10:00", "2027-02-09T18:00")
  issue_as(admin, request_days(user, yard, "2027-02-09", "2027-02-09"))
  _ = request_days(user, yard, "2027-02-09", "2027-02-10")
  _ = user.send(Server.hours.between(yard, day("2027-02-09"), day("2027-02-10")))
  Customer {
    people: [user],
    staff: [copy admin, copy clerk],  // They may see every user's data.
    staff_only: only_for_officers,
    refused: [(signed_out, "/_calls/account/my_name"), (clerk, only_for_admins)],
    leavers: [(leaver, admin.new_call(Server.people.set_disabled(leaver_id, true)))],
  }
}
