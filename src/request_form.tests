// Asking for leave on the page, and taking it back.
import random
import test_tabs { BrowserTab, css }
import server/scenarios { becomes_true, wait }
import ../share/samples { date }
import ./main { play }
import ./office { ann_and_sam, hire, type_dates, with_july_trip }

with scenarios, test_tabs

test "the form warns that a spring break would undermine the summer, and the server refuses it" {
  play(() => {
    (ann, _) = with_july_trip()
    tab = ann.client.open_tab("/")
    type_dates(tab, "2027-04-09", "2027-04-12")
    refusal = "The balance would go below zero on Jul 22, 2027, and be 8 h short at its lowest."
    expect tab.texts(css(".verdict p")) == ["2 days (16 h) is too much. {refusal}"]
    expect tab.attribute(css(".trial-line"), "d")?.contains("H143V-8 ") == true
    tab.click("Send request")
    expect tab.is_visible(refusal) and tab.value("Last day") == "2027-04-12"
    expect ann.overview().requests.size == 1
  })
}

test "half days are sent once whatever the network does, listed, and withdrawn" {
  play(() => {
    tab = with_july_trip().0.client.open_tab("/")
    type_dates(tab, "2027-04-09", "2027-04-12")
    tab.type("Hours each day", "3.5")
    tab.type("Note", "Dentist")
    expect tab.texts(css(".verdict p")) == [
      "2 days (7 h) fits. From then on, your lowest balance is 1 h. It saves 3 h from the ceiling.",
    ]

    expect tab.count(css(".loss")) == 0
    tab.set_network(each(:ok, :lost_reply(1)))
    tab.click("Send request")
    wait(45s)
    expect tab.value("First day") == "" and tab.value("Note") == ""
    expect tab.texts(css(".requests b")) == ["Apr 9–12, 2027", "Jul 12–22, 2027"]
    expect tab.texts(css(".requests .badge")) == ["Waiting", "Accepted"]
    expect tab.is_visible("2 days (7 h) · Dentist")

    crowded = "There isn't enough for both this and all that's still waiting."
    type_dates(tab, "2027-05-03", "2027-05-03")
    expect tab.is_visible(crowded)
    tab.click("Withdraw Apr 9–12, 2027")
    expect tab.texts(css(".requests b")) == ["Jul 12–22, 2027"] and not tab.is_visible(crowded)
  })
}

test "canceling first says what the ceiling would swallow, and then redraws the year" {
  play(() => {
    tab = with_july_trip().0.client.open_tab("/")
    tab.click("Cancel Jul 12–22, 2027")
    expect tab.is_visible(
      "You'd get back 72 h. The ceiling would then swallow 72 h more in the next year."
    )
    tab.click("Keep it")
    expect tab.texts(css(".loss")) == ["3"]
    tab.click("Cancel Jul 12–22, 2027")
    tab.click("Cancel leave")
    expect tab.texts(css(".loss")) == ["5", "10", "10", "10", "10", "10", "10", "10"]
    expect tab.is_visible("Nothing is planned yet.") and tab.is_visible("Past and canceled (1)")
  })
}

test "leave that has begun offers back only the days after today" {
  play(() => {
    (ann, sam) = ann_and_sam()
    sam.accept(ann.ask("2027-03-01", "2027-03-03"))
    tab = ann.client.open_tab("/")
    tab.click("Cancel Mar 1–3, 2027")
    expect tab.has_text(css("dialog"), "You'd get back 16 h.")
    tab.click("Cancel leave")
    expect tab.texts(css(".requests b")) == ["Mar 1, 2027"]
      and tab.texts(css(".requests button")) == ["Change"]
  })
}

test "an open page shows that a request was returned, and why" {
  play(() => {
    (ann, sam) = ann_and_sam()
    (request, tab) = (ann.ask("2027-04-09", "2027-04-09"), ann.client.open_tab("/"))
    sam.send_back(request, "That's audit week")
    expect becomes_true(15s, () => tab.is_visible("sam: “That's audit week”"))
    expect tab.texts(css(".requests .badge")) == ["Returned"] and tab.count(css(".band")) == 0
  })
}

test "a page that was left open overnight can't ask for yesterday" {
  play(() => {
    ann = hire("ann")
    tab = ann.client.open_tab("/")
    type_dates(tab, "2027-03-01", "2027-03-02")
    tab.hide()
    wait(24h)
    tab.show()
    expect becomes_true(15s, () => tab.is_visible("Leave can't begin before Mar 2, 2027."))
    tab.click("Send request")
    expect ann.overview().requests.is_empty()
  })
}

test "a waiting change crowds a new request by just what the swap would add" {
  play(() => {
    (ann, sam) = ann_and_sam()
    _ = ann.change(ann.book(sam, "2027-07-12", "2027-07-16"), "2027-07-12", "2027-07-22")
    tab = ann.client.open_tab("/")
    crowded = "There isn't enough for both this and all that's still waiting."
    type_dates(tab, "2027-04-09", "2027-04-09")
    expect not tab.is_visible(crowded)
    tab.type("Last day", "2027-04-12")
    expect tab.is_visible(crowded)
  })
}

// ## Typing a first day

// Types over the first day key by key, with the month first, and then leaves the field.
fn key_in_first_day(tab: BrowserTab, digits: Str) {
  tab.focus("First day")
  for digit in digits.chars { tab.press("{digit}") }
  tab.focus("Note")
}

fn dates_in(tab: BrowserTab) -> (Text, Text) { (tab.value("First day"), tab.value("Last day")) }

test "the days that a first day passes through as it's typed don't move the last day" {
  play(() => {
    tab = hire("ann").client.open_tab("/")
    key_in_first_day(tab, "09062027")
    expect dates_in(tab) == ("2027-09-06", "2027-09-06")

    type_dates(tab, "2027-09-27", "2027-10-08")
    key_in_first_day(tab, "1004")
    expect dates_in(tab) == ("2027-10-04", "2027-10-08")
    expect tab.has_text(css(".verdict"), "5 days (40 h) fits")

    type_dates(tab, "2028-01-03", "2028-01-07")
    key_in_first_day(tab, "12302027")
    expect dates_in(tab) == ("2027-12-30", "2028-01-07")
  })
}

test "a day off that's changed to a later day, key by key, is still one day" {
  play(() => {
    (ann, sam) = ann_and_sam()
    _ = ann.book(sam, "2027-04-26", "2027-04-26")
    tab = ann.client.open_tab("/")
    tab.click("Change Apr 26, 2027")
    key_in_first_day(tab, "0503")
    expect dates_in(tab) == ("2027-05-03", "2027-05-03")
  })
}

test "whatever first day is typed over whatever dates, the last day is the later of the two" {
  set_time_limit(3m)
  play(() => {
    tab = hire("ann").client.open_tab("/")
    for (old_first, old_last) in [("2027-03-31", "2027-03-31"), ("2027-09-27", "2028-01-07")] {
      type_dates(tab, old_first, old_last)
      var last = date(old_last)
      var dice = random.new(u32(last.day))

      // Each is typed over what the one before it left, and they tend to get later.
      for round in 1..=10 {
        first = date("2027-03-01").plus_days(dice.below(36 * round)) else panic("it's in range")
        key_in_first_day(tab, "{first.month.zero_pad(2)}{first.day.zero_pad(2)}{first.year}")
        last = max(last, first)
        expect dates_in(tab) == ("{first}", "{last}")
      }
    }
  })
}

test "Enter in the first day sends the dates that she ended up with, and the next form starts afresh" {
  play(() => {
    ann = hire("ann")
    tab = ann.client.open_tab("/")
    type_dates(tab, "2027-09-27", "2027-10-08")
    tab.focus("First day")
    for key in ["1", "0", "0", "4", "enter"] { tab.press(key) }
    expect (ann.newest().leave.first, ann.newest().leave.last)
      == (date("2027-10-04"), date("2027-10-08"))

    tab.type("First day", "2027-09-06")
    tab.press("enter")
    expect (ann.newest().leave.first, ann.newest().leave.last)
      == (date("2027-09-06"), date("2027-09-06"))
  })
}

test "a first day that's corrected before she leaves the field leaves no trace in a blank last day" {
  play(() => {
    tab = hire("ann").client.open_tab("/")
    tab.type("First day", "2027-09-26")
    day = each("2027-09-06", "")
    tab.type("First day", day)
    tab.focus("Note")
    expect dates_in(tab) == (day, day)
  })
}
