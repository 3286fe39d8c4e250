import server/access_test { Customer }
import server/scenarios { anonymous }
import server/two_worlds
import ./account { joined, signed_in }
import ./closures { add_closure }
import ./crossings { add_crossing }
import ./main { play }
import ./people { invited }
import ./requests { request_days }
import ./sites { add_site, approved_site }
import ./statements { issue_as }

// This fails if a user can see or change what's another's, or use what's only for staff. It finds
// each export by itself. What the app is meant to share is listed here.
test "each route keeps users apart" with scenarios {
  set_time_limit(5m)
  access_test.run(play, set_up_users, [
    :shared("/_calls/account/join"),
    :shared("/_calls/reset/*"),
    :shared("/_calls/crossings/list"),
    :shared("/_calls/closures/list"),
    :shared("/_calls/closures/one"),
    // A check code works for whoever has it, even with no account.
    :shared_input("POST /_calls/confirming/by_code", "code"),
    :outlives_removal("POST /_calls/confirming/by_code"),
    // Every client picks their crossings from the same register.
    :shared_input("POST /_calls/sites/add", "crossing_ids"),
    :shared_input("POST /_calls/sites/update", "crossing_ids"),
  ])
}

// The test above lets a `:shared` route send anything. This one plays a scene twice, changing only
// a secret, and fails if any route then sends an outsider something different. Copy it for each
// thing that your app hides, such as a private title or a bid.
test "only staff can tell what a member's email address is" with scenarios {
  set_time_limit(5m)
  two_worlds.run(play, worlds => {
    (admin, (bo, _)) = (signed_in("admin"), invited("bo"))
    _ = worlds.secretly_either(
      owner: admin,
      outsiders: [bo, anonymous()],
      () => admin.post_call(Server.people.invite("Ann", "ann@example.com", :client)),
      () => admin.post_call(Server.people.invite("Ann", "amy@example.com", :client)),
    )
  })
}

const only_for_officers: List<Text> = [
  "/_calls/people/*",
  "/_calls/crossings/add",
  "/_calls/crossings/update",
  "/_calls/closures/record",
  "/_calls/closures/correct",
  "/_calls/closures/withdraw",
  "/_calls/requests/decline",
  "/_calls/statements/issue",
  "/_calls/sites/approve",
  "/_calls/sites/send_back",
  "/_calls/sites/withdraw_approval",
]

// List what a lower role may use after `except`, so that a route that's added later is refused too.
const only_for_admins = """
  /_calls/people/* except /_calls/people/list /_calls/people/invite /_calls/people/withdraw
  /_calls/people/set_disabled
  """

// This is called for each of two users, on one server. If the test can't make an export work, it
// prints a line to add here, and a release waits for that.
fn set_up_users(name: Str) -> Customer {
  (user, signed_out, admin) = (joined(name), joined("old-{name}"), signed_in("admin"))
  expect signed_out.post("/_calls/sign_out", "").status() == 204
  ((clerk, _), (leaver, leaver_id)) =
    (invited("clerk-{name}", :officer), invited("left-{name}", :officer))
  ford = add_crossing(admin, "Ford {name}")
  yard = approved_site(user, admin, "Yard {name}", [[ford, add_crossing(admin, "Dip {name}")]])
  _ = add_site(user, "Farm {name}", [[ford]])
  _ = add_closure(admin, ford, "2027-02-09T10:00", "2027-02-09T18:00")
  issue_as(admin, request_days(user, yard, "2027-02-09", "2027-02-09"))
  _ = request_days(user, yard, "2027-02-09", "2027-02-10")
  Customer {
    people: [user],
    staff: [copy admin, copy clerk],  // They may see every user's data.
    staff_only: only_for_officers,
    refused: [(signed_out, "/_calls/account/my_name"), (clerk, only_for_admins)],
    leavers: [(leaver, admin.new_call(Server.people.set_disabled(leaver_id, true)))],
  }
}
