import server/scenarios { checkpoint, last_as_reply, wait }
import ./main { play }
import ./requests
import ./sites { routes_over, send_routes, site_seen_by }
import ./statements { issue_as }
import ./storm { february_storm }

with scenarios

// Runs `decide`, and returns the one mail that Ann gets for it.
fn mail_after(decide: fn()) -> Text {
  wait(20s)
  since = checkpoint()
  decide()
  wait(20s)
  mails = since.outgoing_calls("MAIL ann@example.com")
  expect mails.size == 1
  last_as_reply(mails).body
}

fn is_notice(body: Str, words: Str, path: Str) -> Bool {
  body.contains(words) and body.contains("https://app.example{path}")
}

test "a client is mailed a link after each decision" {
  play(() => {
    storm = february_storm()
    (officer, farm, site_path) = (storm.officer, storm.farm, "/sites/{storm.farm}")
    first = storm.request()
    declined = mail_after(() => officer.send(Server.requests.decline(first, "Too soon")))
    expect is_notice(declined, "declined", "/statements/{first}")
    second = storm.request()
    expect is_notice(mail_after(() => issue_as(officer, second)), "ready", "/statements/{second}")

    send_routes(storm.ann, farm, routes_over([[storm.ford]]))
    sending_back = Server.sites.send_back(site_seen_by(officer, farm), "A road is missing.")
    expect is_notice(mail_after(() => officer.send(sending_back)), "sent back", site_path)
    send_routes(storm.ann, farm, routes_over([[storm.ford], [storm.dip]]))
    approving = Server.sites.approve(site_seen_by(officer, farm))
    expect is_notice(mail_after(() => officer.send(approving)), "been approved", site_path)
    withdrawing = Server.sites.withdraw_approval(site_seen_by(officer, farm), "A new bridge")
    expect is_notice(mail_after(() => officer.send(withdrawing)), "no longer approved", site_path)
  })
}
