// An employee's own screen. Each figure here was worked out by hand.
import test_tabs { BrowserTab, css, open_tab }
import server/scenarios { becomes_true }
import ./account { join_by_form }
import ./main { play }
import ./office { Worker, hire }

with scenarios, test_tabs

// Ann has 40 hours, and 80 by July, when a trip takes 72. She's back at her ceiling of 85 in March.
pub fn with_july_trip() -> (Worker, Worker) {
  sam = hire("sam", :supervisor)
  ann = hire("ann", boss: sam.id, ceiling: 85)
  sam.accept(ann.ask("2027-07-12", "2027-07-22", "Portugal"))
  (ann, sam)
}

test "a newcomer is told to wait, and a sign-out clears every tab" {
  play(() => {
    tab = open_tab("/")
    join_by_form(tab, "ann")
    expect tab.is_visible("Your leave hasn't been set up yet.")
      and tab.texts(css("nav a")) == ["My leave"]
    open_tab("/").click("Sign out")
    expect tab.is_visible("Sign in") and not tab.is_visible("Welcome, ann")
  })
}

test "the figures show the balance, what's held, what's at risk and the next day off" {
  play(() => {
    (ann, sam) = with_july_trip()
    _ = ann.ask("2027-04-09", "2027-04-09")
    expect ann.client.open_tab("/").texts(css(".stats dd")) == [
      "40 h", "10 h a month, up to 85 h",
      "8 h", "32 h held for later leave",
      "3 h", "Lost to the ceiling from Mar 2028",
      "Jul 12", "In 133 days",
    ]
    expect sam.client.open_tab("/").texts(css(".stats dd")) == [
      "40 h", "10 h a month, up to 100 h",
      "40 h", "Nothing is held for later",
      "60 h", "Lost to the ceiling from Oct 2027",
      "None yet", "No accepted leave ahead",
    ]
  })
}
