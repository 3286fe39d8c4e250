import test_tabs { css }
import server/scenarios { TestClient, anonymous }
import ./account { joined, signed_in }
import ./main { play }

with scenarios

pub fn add_crossing(officer: TestClient, name: Name) -> Text {
  officer.send(Server.crossings.add(Details { name, wadi: "Wadi Sahtan", wilayat: "Rustaq" }))
}

test "an officer adds and renames a crossing, and a client reads the register" with test_tabs {
  play(() => {
    officer = signed_in("admin")
    _ = add_crossing(officer, "Tabaqah ford")
    tab = officer.open_tab("/crossings")
    tab.click("Add a crossing")
    tab.type("Name", " tabaqah FORD")
    tab.type("Wadi", "Wadi Far")
    tab.type("Wilayat", "Al Awabi")
    tab.click("Save")
    expect tab.is_visible("There's already a crossing with that name.")
    tab.type("Name", "Mill dip")
    tab.click("Save")
    tab.click("Edit Mill dip")
    tab.type("Name", "Market dip")
    tab.click("Save")

    client_tab = joined("ann").open_tab("/crossings")
    expect client_tab.texts(css("tbody td:first-child")) == ["Market dip", "Tabaqah ford"]
    expect client_tab.is_visible("Wadi Far") and client_tab.is_visible("Al Awabi")
    expect not client_tab.is_visible("Add a crossing") and not client_tab.is_visible("Edit")
  })
}

test "a client can't change the register, and a visitor can't read it" {
  play(() => {
    (officer, ann) = (signed_in("admin"), joined("ann"))
    id = add_crossing(officer, "Ford")
    details = copy ann.send(Server.crossings.list())[0].details
    renaming = Server.crossings.update(id, Edit.of(details, Details { ..details, name: "Mine" }))
    expect add_crossing(ann, "Dip") fails e and e.kind is :forbidden
    expect ann.send(renaming) fails e and e.kind is :forbidden
    expect anonymous().send(Server.crossings.list()) fails e and e.kind is :signed_out
  })
}

test "a second space doesn't make a new name" {
  play(() => {
    officer = signed_in("admin")
    _ = add_crossing(officer, "Al Hoqain ford")
    expect add_crossing(officer, "Al  Hoqain ford") fails e
      and e.message.contains("already a crossing")
  })
}

// Text that's pasted from a message or a PDF often has these.
test "no crossing can be added or renamed so that it reads like another" {
  play(() => {
    officer = signed_in("admin")
    (first, second) = each(("Old", "ford"), ("معبر", "الحوقين"))
    _ = add_crossing(officer, "{first} {second}")
    run_together = add_crossing(officer, "{first}{second}")

    space = each(" ", "  ", "\t", "\u{A0}", " \u{2009}")
    unseen = each("", "\u{200F}", "\u{61C}", "\u{200B}", "\u{AD}", "\u{2067}")
    twin = "{unseen}{first}{unseen}{space}{unseen}{second}{unseen}"
    expect add_crossing(officer, twin) fails e and e.message.contains("already a crossing")
    details = Details { name: "{first}{second}", wadi: "Wadi Sahtan", wilayat: "Rustaq" }
    renaming = Edit.of(details, Details { ..details, name: twin })
    expect officer.send(Server.crossings.update(run_together, renaming)) fails e
      and e.message.contains("already a crossing")
  })
}
