// An employee's own screen. Each figure here was worked out by hand.
import test_tabs { css, open_tab }
import server/scenarios { wait }
import ../share/allowance { Terms }
import ../share/outlook { Wish }
import ../share/samples { date }
import ../share/wording { date_text, day_text }
import ./account { join_by_form, signed_in }
import ./allowances { Arrangement }
import ./main { play }
import ./office { Worker, ann_and_sam, hire, type_dates, usual, with_july_trip }
import ./people { invited }
import ./requests
import ./workplace

with scenarios, test_tabs

test "a newcomer is told to wait, and a sign-out clears every tab" {
  play(() => {
    tab = open_tab("/")
    join_by_form(tab, "ann")
    expect tab.is_visible("Your leave hasn't been set up yet.")
      and tab.texts(css("nav a")) == ["My leave"]
    open_tab("/").click("Sign out")
    expect tab.is_visible("Sign in") and not tab.is_visible("Welcome, ann")
  })
}

test "the figures show the balance, what's held, what's at risk and the next day off" {
  play(() => {
    (ann, sam) = with_july_trip()
    _ = ann.ask("2027-04-09", "2027-04-09")
    expect ann.client.open_tab("/").texts(css(".stats dd")) == [
      "40 h", "10 h a month, up to 85 h",
      "8 h", "32 h held for later leave",
      "3 h", "Lost to the ceiling from Mar 2028",
      "Jul 12", "In 133 days",
    ]
    expect sam.client.open_tab("/").texts(css(".stats dd")) == [
      "40 h", "10 h a month, up to 100 h",
      "40 h", "Nothing is held for later",
      "60 h", "Lost to the ceiling from Oct 2027",
      "None yet", "No accepted leave ahead",
    ]
  })
}

test "the chart steps up each month and down each day off, and marks what the ceiling swallows" {
  play(() => {
    sam = hire("sam", :supervisor)
    ann = hire("ann", boss: sam.id, opening: 20, ceiling: 105)
    sam.accept(ann.ask("2027-03-05", "2027-03-08"))
    _ = ann.ask("2027-04-09", "2027-04-09")
    tab = ann.client.open_tab("/")

    // H is a count of days from March 1, and V is the balance from then on.
    expect tab.attribute(css(".balance-line"), "d")
      == "M0 20 H4V12 H7V4 H31V14 H61V24 H92V34 H122V44 H153V54 H184V64 H214V74 H245V84 H275V94 H306V104 H337V105 H397"
    expect tab.texts(css(".loss")) == ["9", "10"] and tab.is_visible("Ceiling 105 h")
    expect tab.attribute(css(".loss", text: "9"), "title") == "9 h lost in Feb 2028"
    expect tab.attribute(css(".band.accepted"), "title") == "Mar 5–8, 2027"
    expect tab.attribute(css(".band.waiting"), "title") == "Apr 9, 2027"

    // The chart is 397 days wide and 125 hours high.
    expect tab.attribute(css(".plot svg"), "viewBox") == "0 -125 397 125"
    for (mark, place) in [
      (css(".band.accepted"), "left: 1.00"),
      (css(".band.accepted"), "width: 1.00"),
      (css(".plot .ceiling"), "bottom: 84%"),
      (css(".loss", text: "9"), "left: 84.88"),
      (css(".loss", text: "9"), "bottom: 84%"),
      (css(".loss", text: "9"), "height: 7.2%"),
      (css(".marker i"), "bottom: 16%"),
    ] {
      expect (tab.attribute(mark, "style") else "").contains(place)
    }
  })
}

test "a chosen date shows the most that could be taken, and why" {
  play(() => {
    tab = with_july_trip().0.client.open_tab("/")
    tab.type("On this date", "2027-04-10")
    expect tab.texts(css(".readout output > *")) == [
      "Up to 8 h could be taken in one break",
      "That covers 1 working day, through Mon, Apr 12. There's no room on Tue, Apr 13.",
      "The balance is 50 h, but later leave needs 42 h of it.",
    ]

    // Two days fit in August, and September's hours pay for a third.
    tab.type("On this date", "2027-08-30")
    expect tab.texts(css(".readout output > *")) == [
      "Up to 28 h could be taken in one break",
      "That covers 3 working days, through Wed, Sep 1. There's room for just 4 h on Thu, Sep 2.",
      "The balance is 18 h. More is earned before the break ends.",
    ]

    tab.type("On this date", "2027-07-12")
    expect tab.texts(css(".readout output > *")) == [
      "Up to 0 h could be taken in one break",
      "Mon, Jul 12 is already asked for.",
      "The balance is 72 h, but later leave needs 64 h of it.",
    ]

    tab.type("On this date", each("2027-02-28", "2028-03-02", ""))
    expect tab.is_visible("Choose a date from Mar 1, 2027 to Mar 1, 2028.")
  })
}

test "the most for a date names the day that's asked for, or the last that can be planned" {
  play(() => {
    (ann, sam) = ann_and_sam()
    half_day = Wish { first: date("2027-03-09"), last: date("2027-03-09"), hours_a_day: 4 }
    ann.client.send(Server.requests.send(half_day, ""))
    sam.accept(ann.newest())
    tab = ann.client.open_tab("/")
    for (day, most, why) in [
      ("2027-03-09", "0 h", "Tue, Mar 9 is already asked for."),
      (
        "2027-03-08",
        "8 h",
        "That covers 1 working day, through Mon, Mar 8. Tue, Mar 9 is already asked for.",
      ),
      (
        "2028-02-29",
        "16 h",
        "That covers 2 working days, through Wed, Mar 1. Leave can be planned through Mar 1, 2028.",
      ),
    ] {
      tab.type("On this date", day)
      lines = tab.texts(css(".readout output > *"))
      expect lines[0] == "Up to {most} could be taken in one break" and lines[1] == why
    }
  })
}

test "with hours to spare, what's said to stop a break is what stops a longer request" {
  play(() => {
    (admin, sam) = (signed_in("admin"), hire("sam", :supervisor))
    ann = hire("ann", boss: sam.id, opening: 5_000)
    sam.accept(ann.ask("2027-03-04", "2027-03-08"))
    _ = (ann.ask("2027-03-11", "2027-03-11"), ann.ask("2027-03-16", "2027-03-17"))
    for day in ["2027-03-02", "2027-03-11", "2027-03-17"] {
      admin.send(Server.workplace.add_holiday(date(day), "Fair"))
    }

    (tab, ahead) = (ann.client.open_tab("/"), ann.overview().outlook)
    for first in date("2027-03-01").through(date("2027-03-21")) {
      tab.type("On this date", "{first}")
      why = copy tab.texts(css(".readout output > *"))[1]
      if ahead.judge(Wish { first, last: date("2028-03-01") }) is :bad_dates(problem) {
        named = first.through(date("2027-03-31")).filter(day => problem.contains(date_text(day)))
        expect why.ends_with(", {day_text(named[0])} is already asked for.")
      } else {
        expect why.ends_with("Leave can be planned through Mar 1, 2028.")
      }
    }
  })
}

test "the most for a date agrees with the form when a break runs into the next month" {
  play(() => {
    (sam, (client, id)) = (hire("sam", :supervisor), invited("ann"))
    arrangement = Arrangement { ..usual(sam.id), terms: Terms { monthly: 16, ceiling: 80 } }
    signed_in("admin").send(Server.allowances.set_up(id, arrangement, 80))
    sam.accept(Worker { client, id }.ask("2027-07-12", "2027-07-23"))
    tab = client.open_tab("/")

    // June and August each have 16 hours to spare. But July has none, and September brings more.
    for (first, most, last, fitting, day_after) in [
      ("2027-06-30", "8 h", "2027-06-30", "1 day (8 h) fits.", "2027-07-01"),
      ("2027-08-30", "32 h", "2027-09-02", "4 days (32 h) fits.", "2027-09-03"),
    ] {
      type_dates(tab, first, last)
      expect tab.is_visible("Up to {most} could be taken in one break")
      expect tab.has_text(css(".verdict"), fitting)
      tab.type("Last day", day_after)
      expect tab.has_text(css(".verdict"), "is too much.")
    }
  })
}

test "the statement has each month's hours, and earlier months on request" {
  play(() => {
    _ = with_july_trip()
    wait(24h * 62)
    tab = signed_in("ann").open_tab("/")
    cells = tab.texts(css(".statement td")).chunks(5).map(row => row.join(" "))
    expect cells.size == 13
      and cells[0] == "May 2027 10 – – 60"
      and cells[2] == "Jul 2027 10 – 72 8"
    expect cells[10] == "Mar 2028 7 3 – 85" and cells[12] == "May 2028 – 10 – 85"
    tab.click("Earlier months")
    expect tab.texts(css(".statement td"))[..5].join(" ") == "Mar 2027 – – – 40"
  })
}

test "a press on the chart picks that day, and a request can start from it" {
  play(() => {
    tab = with_july_trip().0.client.open_tab("/")
    tab.click(css(".plot"))
    expect tab.value("On this date") == "2027-09-15"
      and tab.is_visible("Up to 28 h could be taken in one break")
    tab.click("Start from this day")
    expect tab.value("First day") == "2027-09-15" and tab.value("Last day") == "2027-09-15"
  })
}

test "every screen fits a phone" {
  set_time_limit(2m)
  play(() => {
    ((ann, _), ada) = (with_july_trip(), hire("ada", :admin))
    _ = ann.ask("2027-03-09", "2027-03-09", "x".repeat(300))
    tab = ada.client.open_tab("/")
    tab.resize(390, 800)
    paths: List<Text> = [
      "/",
      "/requests",
      "/team",
      "/team/{ann.id}",
      "/people",
      "/people/{ann.id}",
      "/workplace",
    ]
    for path in paths {
      tab.visit(path)
      expect not tab.overflows_horizontally(css("html"))
    }
  })
}

test "once their days have passed, leave shows as taken and a waiting request as missed" {
  play(() => {
    (ann, sam) = with_july_trip()
    sam.accept(ann.ask("2027-03-01", "2027-03-01"))
    _ = sam.ask("2027-03-01", "2027-03-01")
    wait(24h)
    tab = ann.client.open_tab("/")
    tab.click("Past and canceled (1)")
    expect tab.texts(css(".records .badge")) == ["Accepted", "Taken"]
      and tab.is_visible("In 132 days")
    expect sam.client.open_tab("/").texts(css(".records .badge")) == ["Not decided in time"]
  })
}
