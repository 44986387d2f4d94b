// What a new working week does to leave that's booked. Each figure here was worked out by hand.
import calls { Edit }
import tasks
import test_tabs { css }
import server/scenarios { kill, start, wait }
import ../share/calendar { Week }
import ../share/outlook { Wish }
import ../share/samples { date }
import ./account { signed_in }
import ./allowances { Arrangement }
import ./main { play }
import ./office { accepting, ann_and_sam, hire, listed, mail_after, usual }
import ./requests
import ./team
import ./workplace

with scenarios

const three_days = Week { thursday: 0, friday: 0 }

test "a shorter week makes booked leave cheaper, and the old week brings its cost back" {
  play(() => {
    (ann, sam) = ann_and_sam()
    sam.accept(ann.ask("2027-07-12", "2027-07-16"))
    expect ann.balance_on("2027-07-31") == 40
    ann.set_week(three_days)
    expect listed(ann) == ["Jul 12–16, 2027: accepted, 24 h"]
    expect ann.newest().decided_by == "sam" and ann.balance_on("2027-07-31") == 56

    kill()
    start([])
    ann.set_week(Week {})
    expect listed(ann) == ["Jul 12–16, 2027: accepted, 40 h"] and ann.balance_on("2027-07-31") == 40
  })
}

test "a longer week charges its new days" {
  play(() => {
    (ann, sam) = ann_and_sam()
    ann.set_week(three_days)
    sam.accept(ann.ask("2027-07-12", "2027-07-21"))
    expect listed(ann) == ["Jul 12–21, 2027: accepted, 48 h"]
    ann.set_week(Week {})
    expect listed(ann) == ["Jul 12–21, 2027: accepted, 64 h"] and ann.balance_on("2027-07-31") == 16
  })
}

test "a week that would take the balance below zero is refused, with all that came with it" {
  play(() => {
    (ann, sam) = ann_and_sam()
    ann.set_week(three_days)
    sam.accept(ann.ask("2027-03-08", "2027-03-16"))
    before = ann.overview()
    edited = Edit.of(Arrangement { ..usual(sam.id), week: three_days }, usual(none, ceiling: 200))
    expect signed_in("admin").send(Server.allowances.rearrange(ann.id, edited)) fails e
      and e.message
        == "The balance would go below zero on Mar 15, 2027, and be 16 h short at its lowest."
    expect ann.overview() == before and listed(ann) == ["Mar 8–16, 2027: accepted, 40 h"]
  })
}

test "a waiting request doesn't stop a new week, but may no longer fit" {
  play(() => {
    (ann, sam) = ann_and_sam()
    ann.set_week(three_days)
    as_sent = ann.ask("2027-03-08", "2027-03-16")
    ann.set_week(Week {})
    expect listed(ann) == ["Mar 8–16, 2027: waiting, 56 h"]
    expect sam.accept(as_sent) fails e and e.code == "changed_elsewhere"
    expect sam.accept(ann.newest()) fails e and e.message.contains("below zero on Mar 15, 2027")
  })
}

test "days through today stay as they are, and so does the rest if it's canceled" {
  play(() => {
    (ann, sam) = ann_and_sam()
    sam.accept(ann.ask("2027-03-08", "2027-03-12"))
    wait(24h * 9)
    short_days = Week { monday: 6, tuesday: 6, wednesday: 6, thursday: 6, friday: 6 }
    if each(false, true) {
      ann.cancel(ann.newest())
      split: List<Text> = ["Mar 8–10, 2027: accepted, 24 h", "Mar 11–12, 2027: canceled, 16 h"]
      expect listed(ann) == split
      ann.set_week(short_days)
      expect listed(ann) == split
    } else {
      ann.set_week(short_days)
      expect listed(ann) == ["Mar 8–12, 2027: accepted, 36 h"]
      expect ann.balance_on("2027-03-10") == 16 and ann.balance_on("2027-03-12") == 4
    }
  })
}

test "a week that would put a day in two requests is refused, until one of them is canceled" {
  play(() => {
    (ann, sam) = ann_and_sam()
    sam.accept(ann.ask("2027-07-14", "2027-07-14"))
    ann.set_week(Week { wednesday: 0 })
    wednesday = ann.newest()
    _ = ann.ask("2027-07-13", "2027-07-15")
    expect listed(ann) == ["Jul 13–15, 2027: waiting, 16 h", "Jul 14, 2027: accepted, 0 h"]
    expect ann.set_week(Week {}) fails e
      and e.message == "With that week, Jul 14, 2027 would be in two requests."
    ann.cancel(wednesday)
    ann.set_week(Week {})
    expect listed(ann) == ["Jul 13–15, 2027: waiting, 24 h", "Jul 14, 2027: canceled, 0 h"]
  })
}

test "part days keep their hours a day, and whole days stay whole" {
  play(() => {
    (ann, _) = ann_and_sam()
    halves = Wish { first: date("2027-04-05"), last: date("2027-04-09"), hours_a_day: 4 }
    ann.client.send(Server.requests.send(halves, ""))
    _ = ann.ask("2027-04-12", "2027-04-16")
    ann.set_week(Week { monday: 10, tuesday: 10, wednesday: 10, thursday: 3, friday: 0 })
    expect listed(ann) == ["Apr 5–9, 2027: waiting, 15 h", "Apr 12–16, 2027: waiting, 33 h"]
  })
}

// ## Where it meets the other rules

test "the admin is told of a shared day or a shortfall, whichever comes first" {
  play(() => {
    (ann, sam) = ann_and_sam()
    (tuesday, wednesday, thursday, named) = each(
      ("2027-03-02", "2027-03-03", "2027-03-04", "Mar 3, 2027 would be in two requests"),
      ("2027-07-13", "2027-07-14", "2027-07-15", "below zero on Mar 15, 2027"),
    )

    _ = ann.ask(wednesday, wednesday)
    ann.set_week(Week { wednesday: 0 })
    _ = ann.ask(tuesday, thursday)
    sam.accept(ann.ask("2027-03-08", "2027-03-15"))
    expect ann.set_week(Week {}) fails e and e.message.contains(named)
  })
}

test "a new week mails nobody, charges no holiday and leaves a returned request alone" {
  play(() => {
    (admin, (ann, sam)) = (signed_in("admin"), ann_and_sam())
    admin.send(Server.workplace.add_holiday(date("2027-07-15"), "Fair"))
    ann.set_week(three_days)
    sam.send_back(ann.ask("2027-05-05", "2027-05-10"), "No")
    sam.accept(ann.ask("2027-07-14", "2027-07-19"))
    expect mail_after(() => ann.set_week(Week {})) == []
    expect listed(ann) == ["May 5–10, 2027: returned, 16 h", "Jul 14–19, 2027: accepted, 24 h"]
    admin.send(Server.workplace.remove_holiday(date("2027-07-15")))
    expect listed(ann)[1] == "Jul 14–19, 2027: accepted, 32 h"
  })
}

test "leave that's canceled with no working day left isn't charged again by a later week" {
  play(() => {
    (ann, sam) = ann_and_sam()
    sam.accept(ann.ask("2027-03-01", "2027-03-05"))
    ann.set_week(three_days)
    wait(48h)
    ann.cancel(ann.newest())
    ann.set_week(Week {})
    expect listed(ann) == ["Mar 1–3, 2027: accepted, 24 h", "Mar 4–5, 2027: canceled, 0 h"]
  })
}

test "leave that has cost nothing so far is canceled whole, and mailed as that" {
  play(() => {
    (ann, sam) = ann_and_sam()
    sam.accept(ann.ask("2027-03-02", "2027-03-03"))
    ann.set_week(Week { tuesday: 0 })
    wait(24h)
    expect mail_after(() => ann.cancel(ann.newest()))
      == ["sam: ann has canceled their leave for Mar 2–3, 2027."]
    expect listed(ann) == ["Mar 2–3, 2027: canceled, 8 h"]
  })
}

test "a request is too late after its first date, even if that's no longer worked" {
  play(() => {
    (ann, sam) = ann_and_sam()
    _ = ann.ask("2027-03-02", "2027-03-04")
    ann.set_week(Week { tuesday: 0 })
    wait(48h)
    expect sam.client.send(Server.team.waiting())[0].effect is :too_late
    expect sam.accept(ann.newest()) fails e and e.message.starts_with("Its first day has passed")
    ann.set_week(Week { thursday: 5 })
    expect listed(ann) == ["Mar 2–4, 2027: waiting, 13 h"]
  })
}

test "an admin's own leave follows the week that they give themselves" {
  play(() => {
    (ada, bea) = (hire("ada", :admin), hire("bea", :admin))
    bea.accept(ada.ask("2027-07-16", "2027-07-19"))
    edited = Edit.of(usual(none), Arrangement { ..usual(none), week: Week { saturday: 4 } })
    _ = ada.client.send(Server.allowances.rearrange(ada.id, edited))
    expect listed(ada) == ["Jul 16–19, 2027: accepted, 20 h"] and ada.newest().decided_by == "bea"
  })
}

test "of an acceptance and a week that don't fit together, only one is saved, even at one moment" {
  play(() => {
    (admin, (ann, sam)) = (signed_in("admin"), ann_and_sam())
    ann.set_week(three_days)
    request = ann.ask("2027-03-08", "2027-03-16")
    edited = Edit.of(Arrangement { ..usual(sam.id), week: three_days }, usual(sam.id))
    replies = simulate(only: [], () => {
      tasks.map_index(2, i => if i == 0 {
        sam.client.post_call(accepting(request))
      } else {
        admin.post_call(Server.allowances.rearrange(ann.id, edited))
      })
    })

    expect replies.count(reply => reply.status() < 300) == 1
    outcome = if replies[0].status() < 300 { "accepted, 40 h" } else { "waiting, 56 h" }
    expect listed(ann) == ["Mar 8–16, 2027: {outcome}"]
  })
}

test "the page lists a request at 0 h, and tells the admin which day stops a week" with test_tabs {
  play(() => {
    (ann, sam) = ann_and_sam()
    sam.accept(ann.ask("2027-07-14", "2027-07-14"))
    tab = signed_in("admin").open_tab("/people/{ann.id}")
    tab.type("Wed", "0")
    tab.click("Save")
    _ = ann.ask("2027-07-13", "2027-07-15")
    hers = ann.client.open_tab("/")
    expect hers.texts(css(".requests b")) == ["Jul 13–15, 2027", "Jul 14, 2027"]
    expect hers.texts(css(".requests small"))
      == ["2 days (16 h)", "0 days (0 h)", "Accepted by sam"]

    tab.type("Wed", "8")
    tab.click("Save")
    expect tab.is_visible("With that week, Jul 14, 2027 would be in two requests.")
    hers.click("Cancel Jul 14, 2027")
    hers.click("Cancel leave")
    tab.click("Save")
    hers.reload()
    expect hers.texts(css(".requests small")) == ["3 days (24 h)"]
  })
}
