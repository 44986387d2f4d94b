// What an admin does on the page.
import test_tabs { css }
import server/scenarios
import ./account { joined, signed_in }
import ./main { play }
import ./office { hire, type_dates, with_july_trip }

with scenarios, test_tabs

test "an admin sets up a newcomer who works short Fridays" {
  play(() => {
    (_, ann) = (hire("sam", :supervisor), joined("ann"))
    tab = signed_in("admin").open_tab("/people")
    tab.click("Set up leave for ann")
    tab.type("Balance today, in hours", "12.5")
    tab.type("Hours earned each month", "1333")
    tab.type("Fri", "4")
    tab.type("Supervisor", "sam")
    tab.click("Set up leave")
    expect tab.is_visible("Enter from 0 to 200 hours.")
    tab.type("Hours earned each month", "13.33")
    tab.click("Set up leave")
    expect tab.is_visible("Allowance for ann")

    hers = ann.open_tab("/")
    expect hers.is_visible("Today is Mar 1, 2027. Your requests go to sam.")
    type_dates(hers, "2027-04-02", "2027-04-05")
    expect hers.is_visible("Up to 25.83 h could be taken in one break")
    expect hers.has_text(css(".verdict"), "2 days (12 h) fits.")
  })
}

test "an admin is told when a ceiling would undermine a trip, and then corrects a balance" {
  play(() => {
    (ann, _) = with_july_trip()
    tab = signed_in("admin").open_tab("/people/{ann.id}")
    tab.type("Ceiling, in hours", "60")
    tab.click("Save")
    expect tab.is_visible(
      "The balance would go below zero on Jul 21, 2027, and be 12 h short at its lowest."
    )
    tab.type("Ceiling, in hours", "72")
    tab.click("Save")
    expect ann.balance_on("2027-07-22") == 0 and ann.overview().supervisor == "sam"

    tab.type("Hours to add", "-2.5")
    tab.type("Reason", "Left early")
    tab.click("Correct")
    expect tab.is_visible("It's 37.5 h today.")
    hers = ann.client.open_tab("/")
    expect hers.is_visible("Admin, Mar 1, 2027") and hers.is_visible("−2.5 h")
  })
}
