import test_tabs { css }
import server/scenarios { wait }
import ../share/samples { date }
import ./account { signed_in }
import ./allowances
import ./main { play }
import ./office { ann_and_sam, canceling, hire, listed, mail_after, type_dates }
import ./team

with scenarios

test "today is the date in the workplace's time zone" {
  play(() => {
    admin = signed_in("admin")
    _ = admin.send(Server.workplace.set_zone(Edit<Text?>.of("UTC", "Pacific/Honolulu")))
    ann = hire("ann")
    expect ann.overview().outlook.today == date("2027-02-28")
    _ = admin.send(Server.workplace.set_zone(Edit<Text?>.of("Pacific/Honolulu", "UTC")))
    expect ann.overview().outlook.today == date("2027-03-01")
    expect admin.send(Server.workplace.set_zone(Edit<Text?>.of("UTC", "Mars"))) fails e
      and e.message == "Choose a time zone from the list."
  })
}

test "a zone where it's still yesterday can be chosen once today has begun there" {
  play(() => {
    (admin, _) = (signed_in("admin"), hire("ann"))
    moving = Server.workplace.set_zone(Edit<Text?>.of("UTC", "Pacific/Honolulu"))
    expect admin.send(moving) fails e and e.message.starts_with("That would turn today back.")
    expect admin.send(Server.workplace.zone()) == "UTC"
    wait(1h)
    expect admin.send(moving) == "Pacific/Honolulu"
  })
}

test "a clock that's set back to before an opening loses no correction and breaks no page"
    with test_tabs {
  play(() => {
    (admin, ann) = (signed_in("admin"), hire("ann"))
    scenarios.move_clock(-10h)
    expect ann.overview().outlook.today == date("2027-02-28")
    admin.send(Server.allowances.correct(ann.id, 2, "Overtime"))
    expect ann.client.open_tab("/").is_visible("Up to 42 h could be taken in one break")
    expect admin.send(Server.team.standings())[0].free == 42
  })
}

test "an admin can't get back a day that they've taken by moving to a zone where it's yesterday" {
  play(() => {
    (ada, bea) = (hire("ada", :admin), hire("bea", :admin))
    bea.accept(ada.ask("2027-03-02", "2027-03-02"))
    wait(24h)
    _ = ada.client.post_call(Server.workplace.set_zone(Edit<Text?>.of("UTC", "Pacific/Honolulu")))
    _ = ada.client.post_call(canceling(ada.newest()))
    expect ada.balance_on("2027-03-31") == 32
  })
}

test "a new holiday gives its day back, and removing it charges that again" {
  play(() => {
    (admin, (ann, sam)) = (signed_in("admin"), ann_and_sam())
    sam.accept(ann.ask("2027-03-08", "2027-03-12"))
    adding = Server.workplace.add_holiday(date("2027-03-10"), "Founders' Day")
    admin.send(adding)
    expect ann.balance_on("2027-03-12") == 8
    expect admin.send(adding) fails e and e.message == "That day is already a holiday."
    admin.send(Server.workplace.remove_holiday(date("2027-03-10")))
    expect ann.balance_on("2027-03-12") == 0
  })
}

test "a holiday that someone's leave depends on can't be removed" {
  play(() => {
    (admin, (ann, sam)) = (signed_in("admin"), ann_and_sam())
    admin.send(Server.workplace.add_holiday(date("2027-03-10"), "Founders' Day"))
    sam.accept(ann.ask("2027-03-08", "2027-03-15"))
    expect admin.send(Server.workplace.remove_holiday(date("2027-03-10"))) fails e
      and e.message == "ann has leave then, and too few hours to cover that day as well."
    expect admin.send(Server.workplace.coming_holidays()).size == 1
  })
}

test "a request that's sent from a holiday begins on its first charged day" {
  play(() => {
    (ann, sam) = ann_and_sam()
    signed_in("admin").send(Server.workplace.add_holiday(date("2027-03-08"), "Fair"))
    expect mail_after(() => { _ = ann.ask("2027-03-08", "2027-03-12") })
      == ["sam: ann has asked for Mar 9–12, 2027."]
    expect listed(ann) == ["Mar 9–12, 2027: waiting, 32 h"]
    wait(24h * 8)
    if each(true, false) {
      expect sam.accept(ann.newest()) succeeds
    } else {
      wait(24h)
      expect sam.accept(ann.newest()) fails e and e.message.starts_with("Its first day has passed")
    }
  })
}

test "two requests can meet at a holiday, and neither gains it if it's removed" {
  play(() => {
    (admin, (ann, sam)) = (signed_in("admin"), ann_and_sam())
    admin.send(Server.workplace.add_holiday(date("2027-03-10"), "Fair"))
    sam.accept(ann.ask("2027-03-09", "2027-03-10"))
    sam.accept(ann.ask("2027-03-10", "2027-03-11"))
    both: List<Text> = ["Mar 9, 2027: accepted, 8 h", "Mar 11, 2027: accepted, 8 h"]
    expect listed(ann) == both and ann.balance_on("2027-03-31") == 24
    admin.send(Server.workplace.remove_holiday(date("2027-03-10")))
    expect listed(ann) == both and ann.balance_on("2027-03-31") == 24
  })
}

test "a holiday that's added later doesn't move a request's dates, or block the day after" {
  play(() => {
    ann = hire("ann")
    _ = ann.ask("2027-03-09", "2027-03-10")
    signed_in("admin").send(Server.workplace.add_holiday(date("2027-03-10"), "Fair"))
    expect ann.overview().outlook.longest_break(date("2027-03-10")).hours() == 40
    _ = ann.ask("2027-03-10", "2027-03-11")
    expect listed(ann) == ["Mar 9–10, 2027: waiting, 8 h", "Mar 11, 2027: waiting, 8 h"]
  })
}

test "holidays can't be changed for today or earlier" {
  play(() => {
    today = date("2027-03-01")
    call =
      each(Server.workplace.add_holiday(today, "Snow day"), Server.workplace.remove_holiday(today))
    expect signed_in("admin").send(call) fails e
      and e.message == "Only days after today can be changed."
  })
}

test "an admin sets the time zone and a holiday, which an employee then isn't charged for"
    with test_tabs {
  play(() => {
    (admin, hers) = (signed_in("admin"), hire("ann").client.open_tab("/"))
    tab = admin.open_tab("/workplace")
    tab.type(css("[role=combobox]"), "new york")
    tab.click("America/New York")
    tab.click("Save")
    expect admin.send(Server.workplace.zone()) == "America/New_York"

    tab.type("Holiday", "Founders' Day")
    tab.type("Date", "2027-03-10")
    tab.click("Add holiday")
    expect tab.is_visible("Wed, Mar 10, 2027")
    hers.reload()
    expect hers.is_visible("Wed, Mar 10, 2027")
    type_dates(hers, "2027-03-08", "2027-03-12")
    expect hers.has_text(css(".verdict"), "4 days (32 h) fits.")
    expect hers.is_visible("Mar 10 is Founders' Day, which costs nothing.")

    tab.click("Remove Founders' Day")
    tab.click("Remove it")
    expect tab.is_visible("There are no holidays ahead.")
  })
}
