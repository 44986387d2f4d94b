// Changing accepted leave on the page.
import calls { Seen }
import test_tabs { css }
import server/scenarios { wait }
import ./decisions
import ./main { play }
import ./office { ann_and_sam }

with scenarios, test_tabs

test "a waiting change is listed under its leave, until it's withdrawn or the leave is canceled" {
  play(() => {
    (ann, sam) = ann_and_sam()
    _ = ann.change(ann.book(sam, "2027-07-12", "2027-07-16"), "2027-09-13", "2027-09-14")
    _ = ann.ask("2027-08-02", "2027-08-02")
    tab = ann.client.open_tab("/")
    expect tab.texts(css(".requests b"))
      == ["Jul 12–16, 2027", "Change to Sep 13–14, 2027", "Aug 2, 2027"]
    expect tab.texts(css(".requests .badge")) == ["Accepted", "Waiting", "Waiting"]
    expect tab.texts(css(".under-leave small")) == ["In place of Jul 12–16, 2027", "2 days (16 h)"]
    if each(true, false) {
      tab.click("Withdraw the change to Sep 13–14, 2027")
      expect tab.texts(css(".requests b")) == ["Jul 12–16, 2027", "Aug 2, 2027"]
    } else {
      tab.click("Cancel Jul 12–16, 2027")
      expect tab.has_text(css("dialog"), "Your change to Sep 13–14, 2027 is withdrawn too.")
      tab.click("Cancel leave")
      expect tab.texts(css(".requests b")) == ["Aug 2, 2027"]
    }
  })
}

test "a returned change stays on record, and so do the old dates of one that's accepted" {
  play(() => {
    (ann, sam) = ann_and_sam()
    trip = ann.book(sam, "2027-07-12", "2027-07-16")
    refused = ann.change(trip, "2027-09-13", "2027-09-14")
    sam.client.send(Server.decisions.send_back(Seen.of(refused), "Audit"))
    sam.accept(ann.change(trip, "2027-07-19", "2027-07-23"))
    tab = ann.client.open_tab("/")
    expect tab.texts(css(".requests b")) == ["Jul 19–23, 2027", "Change to Sep 13–14, 2027"]
    expect tab.texts(css(".requests .badge")) == ["Accepted", "Returned"]
    expect tab.is_visible("sam: “Audit”") and tab.count(css(".band")) == 1
    tab.click("Past and canceled (1)")
    expect tab.texts(css("details :is(b, small, .badge)"))
      == ["Jul 12–16, 2027", "5 days (40 h)", "Changed"]
  })
}

test "a change stays in view once its leave is over, and is marked when it's too late" {
  play(() => {
    (ann, sam) = ann_and_sam()
    _ = ann.change(ann.book(sam, "2027-03-01", "2027-03-02"), "2027-03-01", "2027-03-05")
    wait(48h)
    tab = ann.client.open_tab("/")
    expect tab.texts(css(".requests .badge")) == ["Taken", "Waiting"]
    wait(24h)
    tab.reload()
    expect tab.texts(css(".requests .badge")) == ["Taken", "Not decided in time"]
  })
}
