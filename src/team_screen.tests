// A supervisor's view of their team.
import test_tabs { css }
import server/scenarios
import ./main { play }
import ./office { ann_and_sam, hire, with_july_trip }

with scenarios, test_tabs

test "the team's screen shows each person's figures and who is away, and opens their forecast" {
  play(() => {
    (_, sam) = with_july_trip()
    bo = hire("bo", boss: sam.id, opening: 20)
    sam.accept(bo.ask("2027-03-31", "2027-04-01"))
    _ = bo.ask("2027-04-05", "2027-04-05")
    tab = sam.client.open_tab("/team")
    expect tab.texts(css(".balances td:not(:first-child)"))
      == ["40 h", "8 h", "3 h", "Jul 12, 2027", "20 h", "12 h", "24 h", "Mar 31, 2027"]
    expect tab.attribute(css(".off"), "title") == "Mar 31: 8 h" and tab.count(css(".asked")) == 0

    tab.click("Next month")
    expect tab.is_visible("Away in April 2027")
      and tab.attribute(css(".off"), "title") == "Apr 1: 8 h"
    expect tab.attribute(css(".asked:nth-of-type(5)"), "title") == "Apr 5: 8 h, waiting"

    tab.click("ann")
    expect tab.is_visible("Up to 8 h could be taken in one break")
      and tab.is_visible("9 days (72 h) · Portugal")
    expect tab.count(css(".requests button")) == 0
  })
}

test "an employee who types in a supervisor's address is told why it's closed" {
  play(() => {
    (ann, sam) = with_july_trip()
    expect ann.client.open_tab("/team").is_visible("That's only for supervisors.")
    expect ann.client.open_tab("/team/{sam.id}").is_visible("That person isn't on your team.")
  })
}

test "the calendar has a change's old days as accepted, and just its added days as waiting" {
  play(() => {
    (ann, sam) = ann_and_sam()
    _ = ann.change(ann.book(sam, "2027-03-08", "2027-03-10"), "2027-03-09", "2027-03-11")
    tab = sam.client.open_tab("/team")
    expect tab.count(css(".off")) == 3
      and tab.attribute(css(".off:nth-of-type(8)"), "title") == "Mar 8: 8 h"
    expect tab.attribute(css(".asked"), "title") == "Mar 11: 8 h, waiting"
  })
}
