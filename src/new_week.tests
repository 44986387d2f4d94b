// What a new working week does to leave that's booked. Each figure here was worked out by hand.
import calls { Edit, Seen }
import server/scenarios { kill, start, wait }
import ../share/calendar { Week }
import ../share/hours { hours_text }
import ../share/outlook { Wish }
import ../share/plan { date }
import ../share/wording { span_text }
import ./account { signed_in }
import ./allowances { Arrangement }
import ./main { play }
import ./office { Worker, ann_and_sam, usual }
import ./requests

with scenarios

const three_days = Week { thursday: 0, friday: 0 }

fn cancel(worker: Worker, request: requests.ShownRequest) {
  worker.client.send(Server.requests.cancel(Seen.of(request)))
}

fn listed(worker: Worker) -> List<Text> {
  worker.overview().requests.map(it => {
    "{span_text(it.first, it.last)}: {it.status.name}, {hours_text(calendar.total(it.days))}"
  })
}

test "a shorter week makes booked leave cheaper, and the old week brings its cost back" {
  play(() => {
    (ann, sam) = ann_and_sam()
    sam.accept(ann.ask("2027-07-12", "2027-07-16"))
    expect ann.balance_on("2027-07-31") == 40
    ann.set_week(three_days)
    expect listed(ann) == ["Jul 12–16, 2027: accepted, 24 h"]
    expect ann.newest().decided_by == "sam" and ann.balance_on("2027-07-31") == 56

    kill()
    start([])
    ann.set_week(Week {})
    expect listed(ann) == ["Jul 12–16, 2027: accepted, 40 h"] and ann.balance_on("2027-07-31") == 40
  })
}

test "a longer week charges its new days" {
  play(() => {
    (ann, sam) = ann_and_sam()
    ann.set_week(three_days)
    sam.accept(ann.ask("2027-07-12", "2027-07-21"))
    expect listed(ann) == ["Jul 12–21, 2027: accepted, 48 h"]
    ann.set_week(Week {})
    expect listed(ann) == ["Jul 12–21, 2027: accepted, 64 h"] and ann.balance_on("2027-07-31") == 16
  })
}

test "a week that would take the balance below zero is refused, with all that came with it" {
  play(() => {
    (ann, sam) = ann_and_sam()
    ann.set_week(three_days)
    sam.accept(ann.ask("2027-03-08", "2027-03-16"))
    before = ann.overview()
    change = Edit.of(Arrangement { ..usual(sam.id), week: three_days }, usual(none, ceiling: 200))
    expect signed_in("admin").send(Server.allowances.rearrange(ann.id, change)) fails e
      and e.message
        == "The balance would go below zero on Mar 15, 2027, and be 16 h short at its lowest."
    expect ann.overview() == before and listed(ann) == ["Mar 8–16, 2027: accepted, 40 h"]
  })
}

test "a waiting request doesn't stop a new week, but may no longer fit" {
  play(() => {
    (ann, sam) = ann_and_sam()
    ann.set_week(three_days)
    as_sent = ann.ask("2027-03-08", "2027-03-16")
    ann.set_week(Week {})
    expect listed(ann) == ["Mar 8–16, 2027: waiting, 56 h"]
    expect sam.accept(as_sent) fails e and e.code == "changed_elsewhere"
    expect sam.accept(ann.newest()) fails e and e.message.contains("below zero on Mar 15, 2027")
  })
}

test "days through today stay as they are, and so does the rest if it's canceled" {
  play(() => {
    (ann, sam) = ann_and_sam()
    sam.accept(ann.ask("2027-03-08", "2027-03-12"))
    wait(24h * 9)
    short_days = Week { monday: 6, tuesday: 6, wednesday: 6, thursday: 6, friday: 6 }
    if each(false, true) {
      cancel(ann, ann.newest())
      split: List<Text> = ["Mar 8–10, 2027: accepted, 24 h", "Mar 11–12, 2027: canceled, 16 h"]
      expect listed(ann) == split
      ann.set_week(short_days)
      expect listed(ann) == split
    } else {
      ann.set_week(short_days)
      expect listed(ann) == ["Mar 8–12, 2027: accepted, 36 h"]
      expect ann.balance_on("2027-03-10") == 16 and ann.balance_on("2027-03-12") == 4
    }
  })
}

test "a week that would put a day in two requests is refused, until one of them is canceled" {
  play(() => {
    (ann, sam) = ann_and_sam()
    sam.accept(ann.ask("2027-07-14", "2027-07-14"))
    ann.set_week(Week { wednesday: 0 })
    wednesday = ann.newest()
    _ = ann.ask("2027-07-13", "2027-07-15")
    expect listed(ann) == ["Jul 13–15, 2027: waiting, 16 h", "Jul 14, 2027: accepted, 0 h"]
    expect ann.set_week(Week {}) fails e
      and e.message == "With that week, Jul 14, 2027 would be in two requests."
    cancel(ann, wednesday)
    ann.set_week(Week {})
    expect listed(ann) == ["Jul 13–15, 2027: waiting, 24 h", "Jul 14, 2027: canceled, 0 h"]
  })
}

test "part days keep their hours a day, and whole days stay whole" {
  play(() => {
    (ann, _) = ann_and_sam()
    halves = Wish { first: date("2027-04-05"), last: date("2027-04-09"), hours_a_day: 4 }
    ann.client.send(Server.requests.send(halves, ""))
    _ = ann.ask("2027-04-12", "2027-04-16")
    ann.set_week(Week { monday: 10, tuesday: 10, wednesday: 10, thursday: 3, friday: 0 })
    expect listed(ann) == ["Apr 5–9, 2027: waiting, 15 h", "Apr 12–16, 2027: waiting, 33 h"]
  })
}
