import test_tabs { css }
import server/scenarios { TestClient, anonymous, checkpoint, wait }
import ./account { mailed_code, signed_in }
import ./confirming { checked }
import ./crossings { add_crossing }
import ./main { play }
import ./people
import ./requests { request_days }
import ./reset
import ./roles { Role }
import ./sites { add_site, approved_site, site_seen_by }
import ./statements { code_of, issue_as, statement_for }
import ./storm { february_storm }
import ./valley { Valley }

// Returns someone whom the admin has invited, and their account's id.
pub fn invited(name: Str, role: Role = :client) -> (TestClient, Text) {
  (admin, since) = (signed_in("admin"), checkpoint())
  admin.send(Server.people.invite(name, "{name}@example.com", role))
  anonymous().send(Server.reset.set_password(mailed_code(name, since), "a-password"))
  (signed_in(name), id_of(admin, name))
}

fn id_of(staff: TestClient, name: Str) -> Text {
  everyone = staff.send(Server.people.list())
  copy (everyone.first_where(it => it.email == "{name}@example.com") else panic("not listed")).id
}

test "an admin invites someone as an officer, demotes them, and disables them"
    with scenarios, test_tabs {
  play(() => {
    (office, since) = (signed_in("admin").open_tab("/"), checkpoint())
    office.click("People")
    office.type("Their name", "ann")
    office.type("Their email", "ann@example.com")
    office.type("Their role", "officer")
    office.click("Invite")
    anonymous().send(Server.reset.set_password(mailed_code("ann", since), "a-password"))

    ann = signed_in("ann")
    expect ann.send(Server.people.list()).size == 2
    office.click("Change ann@example.com")
    office.click("Make client")
    expect ann.send(Server.people.list()) fails e and e.kind is :forbidden
    office.click("Change ann@example.com")
    office.click("Disable")
    expect ann.send(Server.people.list()) fails e and e.kind is :signed_out
  })
}

test "an officer can't give a role, or change their equals or an admin" with scenarios {
  play(() => {
    ((ann, _), _) = (invited("ann", :officer), invited("bo", :officer))
    inviting = Server.people.invite("cy", "cy@example.com", :officer)
    expect ann.send(inviting) fails e and e.kind is :forbidden
    for person in ann.send(Server.people.list()) {
      expect ann.send(Server.people.set_disabled(person.id, true)) fails e and e.kind is :forbidden
    }
  })
}

test "an admin can disable another, even the first, but not themselves" with scenarios {
  play(() => {
    ((ann, ann_id), first) = (invited("ann", :admin), signed_in("admin"))
    ann.send(Server.people.set_disabled(id_of(ann, "admin"), true))
    expect first.send(Server.people.list()) fails e and e.kind is :signed_out
    expect ann.send(Server.people.set_disabled(ann_id, true)) fails e and e.kind is :forbidden
  })
}

test "a disabled client's request can be issued and checked, but they aren't mailed or let in"
    with scenarios, test_tabs {
  play(() => {
    valley = Valley.with_road([("04-14T06:00", "04-14T18:00")])
    (officer, id) = (valley.officer, valley.request("04-14", "04-14"))
    wait(20s)  // for the mail about their routes
    officer.send(Server.people.set_disabled(id_of(officer, "ann"), true))
    since = checkpoint()
    issue_as(officer, id)
    wait(1m)
    expect since.outgoing_calls("MAIL ann@example.com").is_empty()
    expect statement_for(valley.ann, id) fails e and e.kind is :signed_out

    office = officer.open_tab("/statements/{id}")
    expect office.texts(css(".paper dd"))[0] == "ann"
    expect office.texts(css(".verdict strong")) == ["12 h"]
    visitor = checked(code_of(officer, id))
    expect visitor.count(css(".alert.success")) == 1 and visitor.count(css(".alert")) == 1
  })
}

// ## A client's address

fn joined_as_dairy(login: Str) -> TestClient {
  (email, since) = ("{login}@example.com", checkpoint())
  _ = anonymous().post_call(Server.account.join("Batinah Dairy", email, "a-password", none))
  code = mailed_code(login, since)
  anonymous().send(Server.account.join("Batinah Dairy", email, "a-password", code))
  signed_in(login)
}

test "an officer tells two clients of one name apart by addresses that nobody else is sent"
    with scenarios, test_tabs {
  play(() => {
    (officer, _) = invited("huda", :officer)
    (one, two) = (joined_as_dairy("one"), joined_as_dairy("two"))
    (ford, office) = (add_crossing(officer, "Ford"), officer.open_tab("/"))
    for (client, other, email) in [(one, two, "one@example.com"), (two, one, "two@example.com")] {
      farm = approved_site(client, officer, "Farm", [[ford]])
      id = request_days(client, farm, "2026-04-14", "2026-04-14")
      office.visit("/sites/{farm}")
      expect office.texts(css("hgroup p"))[0] == "Farm · Rustaq · Batinah Dairy {email}"
      office.visit("/statements/{id}")
      expect office.texts(css(".facts dd"))[0] == "Batinah Dairy {email}"

      asking = Server.people.confirmed_email(client.send(Server.sites.one(farm)).client_id)
      expect other.send(asking) fails e and e.kind is :forbidden
      expect anonymous().send(asking) fails e and e.kind is :signed_out
      own = client.open_tab("/sites/{farm}")
      expect own.texts(css("hgroup p"))[0] == "Farm · Rustaq · Batinah Dairy"
      own.visit("/statements/{id}")
      expect own.texts(css(".facts dd"))[0] == "Batinah Dairy"

      office.click("Issue the statement")
      office.click("Issue it")
      expect office.count(css(".paper")) == 1 and not office.screen().contains("@")
      confirming = Server.confirming.by_code(code_of(client, id))
      reply = anonymous().post_call(confirming)
      expect reply.contains("Batinah Dairy") and not reply.contains("@")
      expect not own.received_text().contains("@example.com")
    }
  })
}

test "an address is shown while a request waits, and only for as long as they're an officer"
    with scenarios, test_tabs {
  play(() => {
    (storm, (huda, huda_id)) = (february_storm(), invited("huda", :officer))
    id = storm.request()
    huda.send(Server.sites.withdraw_approval(site_seen_by(huda, storm.farm), "A new bridge"))
    office = huda.open_tab("/statements/{id}")
    expect office.texts(css(".client-email")) == ["ann@example.com"]
    huda.send(Server.requests.decline(id, "No routes"))
    wait(15s)
    expect office.count(css(".client-email")) == 0

    office.visit("/sites/{add_site(huda, "Yard", [[]])}")
    expect office.texts(css(".client-email")) == ["huda@example.com"]
    storm.officer.send(Server.people.set_role(huda_id, :client))
    wait(15s)
    expect office.texts(css("h1")) == ["Yard"] and office.count(css(".client-email, .alert")) == 0
  })
}

test "the first admin's address counts as confirmed, and an unknown account has none"
    with scenarios {
  play(() => {
    admin = signed_in("admin")
    expect admin.send(Server.people.confirmed_email(id_of(admin, "admin"))) == "admin@example.com"
    expect admin.send(Server.people.confirmed_email("nobody")) is none
  })
}
