// Changing accepted leave on the page.
import test_tabs { css }
import server/scenarios { wait }
import ../share/samples { date }
import ./account { signed_in }
import ./main { play }
import ./office { ann_and_sam, hire, listed, type_dates }
import ./workplace

with scenarios, test_tabs

test "a waiting change is listed under its leave, until it's withdrawn or the leave is canceled" {
  play(() => {
    (ann, sam) = ann_and_sam()
    _ = ann.change(ann.book(sam, "2027-07-12", "2027-07-16"), "2027-09-13", "2027-09-14")
    _ = ann.ask("2027-08-02", "2027-08-02")
    tab = ann.client.open_tab("/")
    expect tab.texts(css(".requests b"))
      == ["Jul 12–16, 2027", "Change to Sep 13–14, 2027", "Aug 2, 2027"]
    expect tab.texts(css(".requests .badge")) == ["Accepted", "Waiting", "Waiting"]
    expect tab.texts(css(".under-leave small")) == ["In place of Jul 12–16, 2027", "2 days (16 h)"]
    expect not tab.is_visible("Change Jul 12–16, 2027")
    if each(true, false) {
      tab.click("Withdraw the change to Sep 13–14, 2027")
      expect tab.texts(css(".requests b")) == ["Jul 12–16, 2027", "Aug 2, 2027"]
    } else {
      tab.click("Cancel Jul 12–16, 2027")
      expect tab.has_text(css("dialog"), "Your change to Sep 13–14, 2027 is withdrawn too.")
      tab.click("Cancel leave")
      expect tab.texts(css(".requests b")) == ["Aug 2, 2027"]
    }
  })
}

test "a returned change stays on record, and so do the old dates of one that's accepted" {
  play(() => {
    (ann, sam) = ann_and_sam()
    trip = ann.book(sam, "2027-07-12", "2027-07-16")
    refused = ann.change(trip, "2027-09-13", "2027-09-14")
    sam.send_back(refused, "Audit")
    sam.accept(ann.change(trip, "2027-07-19", "2027-07-23"))
    tab = ann.client.open_tab("/")
    expect tab.texts(css(".requests b")) == ["Jul 19–23, 2027", "Change to Sep 13–14, 2027"]
    expect tab.texts(css(".requests .badge")) == ["Accepted", "Returned"]
    expect tab.is_visible("sam: “Audit”") and tab.count(css(".band")) == 1
    tab.click("Past and canceled (1)")
    expect tab.texts(css("details :is(b, small, .badge)"))
      == ["Jul 12–16, 2027", "5 days (40 h)", "Changed"]
  })
}

test "a change stays in view once its leave is over, and is marked when it's too late" {
  play(() => {
    (ann, sam) = ann_and_sam()
    _ = ann.change(ann.book(sam, "2027-03-01", "2027-03-02"), "2027-03-01", "2027-03-05")
    wait(48h)
    tab = ann.client.open_tab("/")
    expect tab.texts(css(".requests .badge")) == ["Taken", "Waiting"]
    wait(24h)
    tab.reload()
    expect tab.texts(css(".requests .badge")) == ["Taken", "Not decided in time"]
  })
}

test "the form opens with the leave, tries a change in its place, and sends it once" {
  play(() => {
    (ann, sam) = ann_and_sam()
    _ = ann.book(sam, "2027-07-12", "2027-07-23", "Portugal")
    tab = ann.client.open_tab("/")
    tab.click(css(".requests button", text: "Change"))
    expect [
      tab.value("First day"), tab.value("Last day"), tab.value("Hours each day"), tab.value("Note"),
    ] == ["2027-07-12", "2027-07-23", "", "Portugal"]
    expect tab.is_focused("First day") and tab.count(css(".trial-line")) == 0
    tab.click("Send change")
    expect tab.is_visible("The leave already has those dates and hours a day.")

    type_dates(tab, "2027-06-14", "2027-06-25")
    expect tab.texts(css(".verdict p"))[1]
      == "It doesn't fit. The balance would go below zero on Jun 24, 2027, and be 10 h short at its lowest."
    type_dates(tab, "2027-07-19", "2027-07-30")
    expect tab.texts(css(".verdict p")) == [
      "It would cost 10 days (80 h) in place of 10 days (80 h). The ceiling would swallow no more and no less in the next year.",
      "It fits. From then on, your lowest balance is 0 h. Your leave stays as it is until this is accepted.",
    ]

    expect tab.attribute(css(".trial-line"), "d")?.contains("H122V80 H140V72 ") == true
    tab.set_network(each(:ok, :lost_reply(1)))
    tab.click("Send change")
    wait(45s)
    expect tab.is_visible("Send request")
      and tab.value("First day") == ""
      and tab.value("Note") == ""
    expect tab.texts(css(".requests b")) == ["Jul 12–23, 2027", "Change to Jul 19–30, 2027"]
    expect ann.newest().note == "Portugal"
  })
}

test "the preview says how much more or less the ceiling would swallow" {
  play(() => {
    sam = hire("sam", :supervisor)
    ann = hire("ann", boss: sam.id, opening: 100)
    _ = ann.book(sam, "2027-03-08", "2027-03-12")
    tab = ann.client.open_tab("/")
    tab.click(css(".requests button", text: "Change"))
    tab.type("Last day", "2027-03-15")
    expect tab.texts(css(".verdict p"))[0]
      == "It would cost 6 days (48 h) in place of 5 days (40 h). The ceiling would swallow 8 h less in the next year."
    tab.type("Last day", "2027-03-10")
    expect tab.texts(css(".verdict p")) == [
      "It would cost 3 days (24 h) in place of 5 days (40 h). The ceiling would swallow 16 h more in the next year.",
      "It fits. From then on, your lowest balance is 76 h. It only gives time back, so it takes effect at once.",
    ]

    expect tab.texts(css(".loss"))[0] == "6"
    tab.click("Send change")
    expect tab.is_visible("Your leave has been changed.")
    expect tab.texts(css(".requests :is(b, small)"))
      == ["Mar 8–10, 2027", "3 days (24 h)", "Accepted by sam"]
  })
}

test "a change can pass a holiday in its own leave, but not a day in another request" {
  play(() => {
    (ann, sam) = ann_and_sam()
    _ = ann.change(ann.book(sam, "2027-04-05", "2027-04-07"), "2027-04-05", "2027-04-07", 3.5)
    _ = ann.ask("2027-04-09", "2027-04-09")
    signed_in("admin").send(Server.workplace.add_holiday(date("2027-04-06"), "Fair"))
    tab = ann.client.open_tab("/")
    tab.click(css(".requests button", text: "Change"))
    expect tab.value("Hours each day") == "3.50"
    tab.type("Last day", "2027-04-08")
    expect tab.has_text(css(".verdict"), "It would cost 3 days (10.5 h) in place of 2 days (7 h).")
    expect tab.is_visible("Apr 6 is Fair, which costs nothing.")
    tab.type("Last day", "2027-04-09")
    expect tab.texts(css(".verdict p")) == ["You've already asked for Apr 9, 2027."]
  })
}

test "on its last date, leave can still be changed, but only its last day" {
  play(() => {
    (ann, sam) = ann_and_sam()
    _ = ann.book(sam, "2027-03-01", "2027-03-02")
    wait(24h)
    tab = ann.client.open_tab("/")
    tab.click(css(".requests button", text: "Change"))
    expect tab.is_disabled("First day")
      and tab.is_disabled("Hours each day")
      and tab.is_focused("Last day")
    tab.type("Last day", "2027-03-03")
    tab.click("Send change")
    expect tab.is_visible("Your change has been sent.")
    expect listed(ann) == ["Mar 1–2, 2027: accepted, 16 h", "Mar 1–3, 2027: waiting, 24 h"]
  })
}

test "a change that's left unsent never becomes a new request" {
  play(() => {
    (ann, sam) = ann_and_sam()
    trip = ann.book(sam, "2027-07-12", "2027-07-16", "Portugal")
    tab = ann.client.open_tab("/")
    tab.click(css(".requests button", text: "Change"))
    type_dates(tab, "2027-08-02", "2027-08-03")
    match each(0..3) {
      0 => tab.click("Keep it as it is")
      1 => tab.reload()
      else => {
        ann.cancel(trip)
        wait(15s)
        expect tab.texts(css(".verdict p")) == ["That leave can't be changed now."]
        tab.click("Send change")
        tab.click("Keep it as it is")
      }
    }

    expect tab.value("First day") == ""
      and tab.value("Note") == ""
      and tab.count(css(".trial-line")) == 0
    expect listed(ann).size == 1
  })
}

test "a change fits a phone, as it's typed, listed and decided" {
  set_time_limit(2m)
  play(() => {
    (ann, sam) = ann_and_sam()
    _ = ann.book(sam, "2027-07-12", "2027-07-16")
    _ = ann.change(ann.book(sam, "2027-12-27", "2028-01-03"), "2027-12-28", "2028-01-04", 7.75)
    (hers, his) = (ann.client.open_tab("/"), sam.client.open_tab("/requests"))
    hers.click(css(".requests button", text: "Change"))
    hers.type("Last day", "2027-07-19")
    for tab in [hers, his] {
      tab.resize(390, 800)
      expect not tab.overflows_horizontally(css("html"))
    }
  })
}

test "on a phone, all of a note can be read, and Change and Cancel can still be pressed" {
  set_time_limit(2m)
  play(() => {
    (ann, sam) = ann_and_sam()
    note = each<Text>("Portugal with the family, back late on the Sunday", "W".repeat(300))
    _ = ann.book(sam, "2027-07-12", "2027-07-23", note)
    tab = ann.client.open_tab("/")
    tab.resize(390, 800)
    line = css(".requests small", text: "10 days (80 h) · {note}")
    expect not tab.overflows_horizontally(line) and not tab.overflows_horizontally(css("html"))
    expect tab.bounding_box(line).width > 300

    tab.click("Change Jul 12–23, 2027")
    expect tab.value("Last day") == "2027-07-23"
    tab.click("Cancel Jul 12–23, 2027")
    tab.click("Cancel leave")
    tab.click("Past and canceled (1)")
    expect not tab.overflows_horizontally(css("details small"))
  })
}
