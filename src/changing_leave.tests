// Changing accepted leave. Each figure here was worked out by hand.
import tasks
import server/scenarios { kill, start, wait }
import ../share/calendar { Week }
import ../share/hours { Hours }
import ../share/room { Shortfall }
import ../share/samples { date }
import ./account { signed_in }
import ./balances
import ./main { play }
import ./office { Worker, accepting, ann_and_sam, canceling, changing, hire, listed, mail_after }
import ./team
import ./workplace

with scenarios

const six_hour_days = Week { monday: 6, tuesday: 6, wednesday: 6, thursday: 6, friday: 6 }

// Ann is in the middle of Apr 5–7, and her days have just become shorter.
fn on_april_6() -> (Worker, Worker) {
  (ann, sam) = ann_and_sam()
  _ = ann.book(sam, "2027-04-05", "2027-04-07")
  wait(24h * 36)
  ann.set_week(six_hour_days)
  (Worker { ..ann, client: signed_in("ann") }, Worker { ..sam, client: signed_in("sam") })
}

test "giving time back takes effect at once, and keeps who accepted the leave" {
  play(() => {
    (ann, sam) = ann_and_sam()
    trip = ann.book(sam, "2027-07-12", "2027-07-23")
    expect mail_after(() => { _ = ann.change(trip, "2027-07-14", "2027-07-21") }) == [
      "sam: ann has changed their leave from Jul 12–23, 2027 to Jul 14–21, 2027. It has taken effect, with nothing to decide.",
    ]

    expect listed(ann) == ["Jul 12–23, 2027: changed, 80 h", "Jul 14–21, 2027: accepted, 48 h"]
    shorter = ann.newest()
    expect shorter.decided_by == "sam" and ann.balance_on("2027-07-31") == 32
    expect sam.client.send(Server.team.waiting()).is_empty()
    expect ann.change(shorter, "2027-07-14", "2027-07-21") fails e
      and e.message == "The leave already has those dates and hours a day."
    expect ann.ask("2027-07-22", "2027-07-23").status is :waiting
  })
}

test "leave that has begun can end sooner, and its days through today keep their cost" {
  play(() => {
    (ann, _) = on_april_6()
    trip = ann.newest()
    expect listed(ann) == ["Apr 5–7, 2027: accepted, 22 h"]
    for call in [
      changing(trip, "2027-04-06", "2027-04-07"),
      changing(trip, "2027-04-05", "2027-04-05"),
      changing(trip, "2027-04-05", "2027-04-07", 4),
    ] {
      expect ann.client.send(call) fails e and e.message.starts_with("That leave has begun")
    }

    _ = ann.change(trip, "2027-04-05", "2027-04-06")
    expect listed(ann) == ["Apr 5–7, 2027: changed, 22 h", "Apr 5–6, 2027: accepted, 16 h"]
    expect ann.balance_on("2027-04-30") == 34
  })
}

test "only someone's own accepted leave can be changed, as it stands, through its last date" {
  play(() => {
    (ann, sam) = ann_and_sam()
    trip = ann.book(sam, "2027-03-02", "2027-03-04")
    for other in [copy sam, hire("ada", :admin)] {
      _ = other.ask("2027-03-02", "2027-03-04")
      expect other.change(trip, "2027-03-02", "2027-03-03") fails e
        and e.code == "changed_elsewhere"
    }

    shorter = ann.change(trip, "2027-03-02", "2027-03-03")
    expect ann.change(trip, "2027-03-04", "2027-03-04") fails e and e.code == "changed_elsewhere"
    for request in [ann.overview().requests[0], ann.ask("2027-03-08", "2027-03-09")] {
      expect ann.change(request, "2027-03-09", "2027-03-09") fails e
        and e.message == "Only accepted leave can be changed."
    }

    wait(72h)
    expect ann.change(shorter, "2027-03-02", "2027-03-04") fails e
      and e.message == "That leave has already been taken."
  })
}

test "each change counts toward the 100 requests a day" {
  set_time_limit(3m)
  play(() => {
    (ann, sam) = ann_and_sam()
    var leave = ann.book(sam, "2027-03-09", "2027-03-09")
    for i in 0..99 {
      leave = ann.change(leave, "2027-03-09", "2027-03-09", Hours.units(800 - i))
    }

    too_many = "You've sent 100 requests today. You can send more tomorrow."
    expect ann.change(leave, "2027-03-09", each("2027-03-09", "2027-03-10"), 1) fails e
      and e.message == too_many
    expect ann.ask("2027-03-10", "2027-03-10") fails e and e.message == too_many
  })
}

// ## Changes that wait

test "a change waits beside its leave, until it's accepted, returned or withdrawn" {
  play(() => {
    (ann, sam) = ann_and_sam()
    trip = ann.book(sam, "2027-07-12", "2027-07-23", "Surgery")
    expect ann.change(trip, "2027-06-14", "2027-06-25") fails e
      and e.message
        == "The balance would go below zero on Jun 24, 2027, and be 10 h short at its lowest."

    both = "from Jul 12–23, 2027 to Jul 19–30, 2027"
    expect mail_after(() => { _ = ann.change(trip, "2027-07-19", "2027-07-30") })
      == ["sam: ann has asked to change their leave {both}."]
    expect ann.balance_on("2027-07-16") == 40
    expect ann.ask("2027-07-26", "2027-07-26") fails e
      and e.message == "You've already asked for Jul 26, 2027."
    expect ann.change(trip, "2027-07-12", "2027-07-13") fails e
      and e.message == "A change to that leave is already waiting."

    kill()
    start([])
    change = ann.newest()
    match each(:accept, :send_back, Ending.withdraw) {
      :accept => {
        expect mail_after(() => sam.accept(change)) == ["ann: Your change {both} was accepted."]
        expect listed(ann) == ["Jul 12–23, 2027: changed, 80 h", "Jul 19–30, 2027: accepted, 80 h"]
        expect ann.balance_on("2027-07-16") == 80 and ann.balance_on("2027-07-31") == 0
        return
      }
      :send_back => {
        expect mail_after(() => sam.send_back(change, "Audit"))
          == ["ann: Your change {both} was returned."]
        expect listed(ann)[1] == "Jul 19–30, 2027: returned, 80 h"
          and ann.newest().reason == "Audit"
      }
      :withdraw => {
        ann.withdraw(change)
        expect listed(ann).size == 1
      }
    }

    expect ann.overview().requests[0] == trip and ann.balance_on("2027-07-16") == 40
    expect ann.change(trip, "2027-07-26", "2027-07-27").status is :waiting
  })
}

type Ending = accept | send_back | withdraw

test "a change that costs the same is refused if the ceiling would swallow what's earned meanwhile" {
  play(() => {
    sam = hire("sam", :supervisor)
    ann = hire("ann", boss: sam.id, opening: 100)
    spring = ann.book(sam, "2027-03-08", "2027-03-12")
    _ = ann.book(sam, "2027-07-12", "2027-07-27")
    expect ann.balance_on("2027-07-31") == 4
    expect ann.change(spring, "2027-06-07", "2027-06-11") fails e
      and e.message
        == "The balance would go below zero on Jul 22, 2027, and be 26 h short at its lowest."
  })
}

test "a cheaper change still waits if it adds a date, and then shows who accepted it" {
  play(() => {
    ((ann, sam), ada) = (ann_and_sam(), hire("ada", :admin))
    shorter = ann.change(ann.book(sam, "2027-07-12", "2027-07-23"), "2027-07-14", "2027-07-21")
    halves = ann.change(shorter, "2027-07-14", "2027-07-22", 4)
    expect listed(ann)[1..] == ["Jul 14–21, 2027: accepted, 48 h", "Jul 14–22, 2027: waiting, 28 h"]
    expect halves.decided_by is none
    ada.accept(halves)
    last = ann.change(ann.newest(), "2027-07-14", "2027-07-14", 4)
    expect last.decided_by == "ada" and ann.balance_on("2027-07-31") == 76
    ann.cancel(last)
    expect ann.balance_on("2027-07-31") == 80
  })
}

test "more hours a day wait for someone else, even for an admin, and no colleague sees them" {
  play(() => {
    sam = hire("sam", :supervisor)
    (ann, bo) = (hire("ann", each(:employee, :admin), boss: sam.id), hire("bo", boss: sam.id))
    half = ann.change(ann.book(sam, "2027-03-09", "2027-03-09"), "2027-03-09", "2027-03-09", 4)
    expect mail_after(() => { _ = ann.change(half, "2027-03-09", "2027-03-09") }) == [
      "sam: ann has asked to change their leave from Mar 9, 2027 to Mar 9, 2027 (with other hours a day).",
    ]

    whole = ann.newest()
    expect ann.accept(whole) fails e and e.kind is :forbidden
    expect bo.accept(whole) fails e and e.kind is :not_found
    expect bo.client.send(Server.balances.of_person(ann.id)) fails e and e.kind is :not_found
    expect bo.client.send(Server.team.waiting()).is_empty() and ann.balance_on("2027-03-09") == 36
    sam.accept(whole)
    expect ann.balance_on("2027-03-09") == 32
  })
}

test "leave that has begun can be made longer, through the first day that's added" {
  play(() => {
    (ann, sam) = on_april_6()
    longer = ann.change(ann.newest(), "2027-04-05", "2027-04-12")
    expect listed(ann) == ["Apr 5–7, 2027: accepted, 22 h", "Apr 5–12, 2027: waiting, 40 h"]
    wait(48h)
    if each(true, false) {
      sam.accept(longer)
      expect ann.balance_on("2027-04-12") == 10
    } else {
      wait(24h)
      expect sam.accept(longer) fails e and e.message.starts_with("It's too late")
      expect ann.balance_on("2027-04-12") == 28
      sam.send_back(longer, "Sorry")
    }
  })
}

test "a change is too late on the first day that it takes hours from, which a holiday isn't" {
  play(() => {
    (ann, sam) = ann_and_sam()
    _ = ann.change(ann.book(sam, "2027-03-08", "2027-03-10"), "2027-03-09", "2027-03-11")
    (days_later, is_holiday) = each((6, false), (7, false), (7, true))
    if is_holiday {
      signed_in("admin").send(Server.workplace.add_holiday(date("2027-03-08"), "Fair"))
    }

    wait(24h * days_later)
    if days_later == 7 and not is_holiday {
      expect sam.accept(ann.newest()) fails e and e.message.starts_with("It's too late")
      expect listed(ann) == ["Mar 8–10, 2027: accepted, 24 h", "Mar 9–11, 2027: waiting, 24 h"]
    } else {
      sam.accept(ann.newest())
      expect ann.balance_on("2027-03-08") == 40 and ann.balance_on("2027-03-11") == 16
    }
  })
}

test "a waiting change holds no hours, and frees none" {
  play(() => {
    (ann, sam) = ann_and_sam()
    longer = ann.change(ann.book(sam, "2027-07-12", "2027-07-16"), "2027-07-12", "2027-07-23")
    _ = ann.book(sam, "2027-04-09", "2027-04-09")
    expect sam.client.send(Server.team.waiting())[0].effect
      == :falls_short(Shortfall { date: date("2027-07-23"), lowest: -8 })
    expect sam.accept(longer) fails e
      and e.message
        == "The balance would go below zero on Jul 23, 2027, and be 8 h short at its lowest."
    expect listed(ann)[1..] == ["Jul 12–16, 2027: accepted, 40 h", "Jul 12–23, 2027: waiting, 80 h"]

    bo = hire("bo", boss: sam.id)
    later = bo.change(bo.book(sam, "2027-07-12", "2027-07-23"), "2027-09-13", "2027-09-24")
    expect bo.ask("2027-04-09", "2027-04-09") fails e and e.message.contains("below zero on Jul 23")
    sam.accept(later)
    expect bo.ask("2027-04-09", "2027-04-09").status is :waiting
  })
}

test "a change follows a new week and holidays, and goes if its leave is canceled" {
  play(() => {
    (admin, (ann, sam)) = (signed_in("admin"), ann_and_sam())
    _ = ann.change(ann.book(sam, "2027-07-12", "2027-07-16"), "2027-07-14", "2027-07-20")
    ann.set_week(Week { thursday: 0, friday: 0 })
    expect listed(ann) == ["Jul 12–16, 2027: accepted, 24 h", "Jul 14–20, 2027: waiting, 24 h"]
    admin.send(Server.workplace.add_holiday(date("2027-07-20"), "Fair"))
    expect listed(ann)[1] == "Jul 14–20, 2027: waiting, 16 h"
    if each(true, false) {
      sam.accept(ann.newest())
      expect ann.balance_on("2027-07-31") == 64
      admin.send(Server.workplace.remove_holiday(date("2027-07-20")))
      expect ann.balance_on("2027-07-31") == 56
      ann.set_week(Week {})
      expect listed(ann) == ["Jul 12–16, 2027: changed, 24 h", "Jul 14–20, 2027: accepted, 40 h"]
    } else {
      ann.cancel(ann.overview().requests[0])
      expect listed(ann) == ["Jul 12–16, 2027: canceled, 24 h"]
      expect sam.client.send(Server.team.waiting_count()) == 0
        and ann.balance_on("2027-07-31") == 80
    }
  })
}

test "a screen that's behind can't accept a change whose old leave has come to cost less" {
  play(() => {
    (ann, sam) = ann_and_sam()
    as_sent = ann.change(ann.book(sam, "2027-07-12", "2027-07-16"), "2027-07-19", "2027-07-23")
    signed_in("admin").send(Server.workplace.add_holiday(date("2027-07-12"), "Fair"))
    expect sam.accept(as_sent) fails e and e.code == "changed_elsewhere"
  })
}

test "a holiday or a week that alters neither cost doesn't put the decider's screen behind" {
  play(() => {
    (admin, (ann, sam)) = (signed_in("admin"), ann_and_sam())
    _ = ann.book(sam, "2027-07-12", "2027-07-16")
    admin.send(Server.workplace.add_holiday(date("2027-07-16"), "Fair"))
    as_sent = ann.change(ann.newest(), "2027-07-15", "2027-07-21")
    for day in ["2027-07-17", "2027-07-22"] {
      admin.send(Server.workplace.add_holiday(date(day), "Fair"))
    }

    expect sam.send_back(as_sent, "Audit") succeeds

    // The old leave's only Friday is the holiday, and this change has none.
    again = ann.change(ann.overview().requests[0], "2027-07-19", "2027-07-21")
    ann.set_week(Week { friday: each(0, 4) })
    expect sam.accept(again) succeeds
  })
}

test "a day that a change would share with another request stops a new week" {
  play(() => {
    (ann, sam) = ann_and_sam()
    _ = ann.ask("2027-07-14", "2027-07-14")
    ann.set_week(Week { wednesday: 0 })
    _ = ann.change(ann.book(sam, "2027-07-12", "2027-07-13"), "2027-07-12", "2027-07-15")
    expect ann.set_week(Week {}) fails e
      and e.message == "With that week, Jul 14, 2027 would be in two requests."
  })
}

test "of accepting a change and canceling its leave, only one is saved, even at one moment" {
  play(() => {
    (ann, sam) = ann_and_sam()
    trip = ann.book(sam, "2027-07-12", "2027-07-23")
    change = ann.change(trip, "2027-07-19", "2027-07-30")
    replies = simulate(only: [], () => {
      tasks.map_index(2, i => if i == 0 {
        sam.client.post_call(accepting(change))
      } else {
        ann.client.post_call(canceling(trip))
      })
    })

    expect replies.count(reply => reply.status() < 300) == 1
    if replies[0].status() < 300 {
      expect listed(ann) == ["Jul 12–23, 2027: changed, 80 h", "Jul 19–30, 2027: accepted, 80 h"]
    } else {
      expect listed(ann) == ["Jul 12–23, 2027: canceled, 80 h"]
    }
  })
}

test "the old leave or the new is charged, even if the server crashes or its disk fails" {
  play(() => {
    (ann, sam) = ann_and_sam()
    change = ann.change(ann.book(sam, "2027-03-08", "2027-03-09"), "2027-03-09", "2027-03-11")
    same_call = sam.client.with_header("idempotency-key", "k1")
    _ = simulate(() => same_call.post_call(accepting(change)))
    expect (ann.balance_on("2027-03-08"), ann.balance_on("2027-03-31"))
      == if ann.newest().status is :waiting { (32, 24) } else { (40, 16) }
    same_call.send(accepting(change))
    expect ann.balance_on("2027-03-31") == 16
  })
}
