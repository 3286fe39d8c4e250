import test_tabs { BrowserTab, css, open_tab }
import server/scenarios { anonymous }
import ./closures { withdraw_closure }
import ./main { play }
import ./requests { request_days }
import ./statements { code_of, issue_as }
import ./storm { february_storm }

with scenarios

// The tab has to be at /check.
pub fn enter_code(tab: BrowserTab, code: Str) {
  tab.type("Check code", code)
  tab.click("Check")
}

// A visitor's tab, once they've checked this code.
pub fn checked(code: Str) -> BrowserTab {
  tab = anonymous().open_tab("/check")
  enter_code(tab, code)
  tab
}

test "a visitor confirms a statement by its code, and isn't shown its routes or purpose"
    with test_tabs {
  play(() => {
    storm = february_storm()
    issue_as(storm.officer, request_days(storm.ann, storm.farm, "2027-02-10", "2027-02-10"))
    id = storm.request()
    issue_as(storm.officer, id)
    code = storm.ann.open_tab("/statements/{id}").texts(css(".code"))[0]

    tab = open_tab("/", browser: "buyer")
    tab.click("Check a statement")
    enter_code(tab, code.lower_ascii().replace("-", " "))
    expect tab.has_text(css("main"), "issued statement S-00002")
    expect tab.texts(css("dd")) == ["ann", "Date farm, Rustaq", "9–10 Feb 2027", "13 h 30 min"]
    expect tab.texts(css(".periods td:last-child")) == ["8 h", "5 h 30 min"]
    expect not tab.has_text(css("main"), "corrected")
    expect not tab.received_text().contains("Missed deliveries")
    expect not tab.received_text().contains("Culvert")

    withdraw_closure(storm.officer, storm.culvert_closure)
    tab.click("Check")
    expect tab.has_text(css("main"), "corrected since") and tab.is_visible("13 h 30 min")

    enter_code(tab, "0000-0000-0000-0000")
    expect tab.has_text(css("main"), "No statement has that code") and tab.count(css("dd")) == 0
  })
}

test "nothing but its whole code finds a statement" {
  play(() => {
    storm = february_storm()
    id = storm.request()
    issue_as(storm.officer, id)
    code = code_of(storm.ann, id)
    guesses: [Str] = ["", "-", "S-00001", id, code.first_bytes(18)]
    for guess in guesses {
      expect anonymous().send(Server.confirming.by_code(guess)) fails e and e.kind is :invalid
    }
  })
}
