// Changing accepted leave. Each figure here was worked out by hand.
import calls { Seen }
import server/scenarios { wait }
import ../share/calendar { Week }
import ../share/hours { Hours }
import ./account { signed_in }
import ./main { play }
import ./new_week { listed }
import ./notices { mail_after }
import ./office { Worker, ann_and_sam, asking, changing, hire }
import ./requests
import ./team

with scenarios

const six_hour_days = Week { monday: 6, tuesday: 6, wednesday: 6, thursday: 6, friday: 6 }

// Ann is in the middle of Apr 5–7, and her days have just become shorter.
fn on_april_6() -> (Worker, Worker) {
  (ann, sam) = ann_and_sam()
  _ = ann.book(sam, "2027-04-05", "2027-04-07")
  wait(24h * 36)
  ann.set_week(six_hour_days)
  (Worker { ..ann, client: signed_in("ann") }, Worker { ..sam, client: signed_in("sam") })
}

test "giving time back takes effect at once, and keeps who accepted the leave" {
  play(() => {
    (ann, sam) = ann_and_sam()
    trip = ann.book(sam, "2027-07-12", "2027-07-23")
    wait(20s)
    expect mail_after(() => { _ = ann.change(trip, "2027-07-14", "2027-07-21") }) == [
      "sam: ann has changed their leave from Jul 12–23, 2027 to Jul 14–21, 2027. It has taken effect, with nothing to decide.",
    ]

    expect listed(ann) == ["Jul 12–23, 2027: changed, 80 h", "Jul 14–21, 2027: accepted, 48 h"]
    shorter = ann.newest()
    expect shorter.decided_by == "sam" and ann.balance_on("2027-07-31") == 32
    expect sam.client.send(Server.team.waiting()).is_empty()
    expect ann.change(shorter, "2027-07-14", "2027-07-21") fails e
      and e.message == "The leave already has those dates and hours a day."
    expect ann.ask("2027-07-22", "2027-07-23").status is :waiting
  })
}

test "leave that has begun can end sooner, and its days through today keep their cost" {
  play(() => {
    (ann, _) = on_april_6()
    trip = ann.newest()
    expect listed(ann) == ["Apr 5–7, 2027: accepted, 22 h"]
    for call in [
      changing(trip, "2027-04-06", "2027-04-07"),
      changing(trip, "2027-04-05", "2027-04-05"),
      changing(trip, "2027-04-05", "2027-04-07", 4),
    ] {
      expect ann.client.send(call) fails e and e.message.starts_with("That leave has begun")
    }

    _ = ann.change(trip, "2027-04-05", "2027-04-06")
    expect listed(ann) == ["Apr 5–7, 2027: changed, 22 h", "Apr 5–6, 2027: accepted, 16 h"]
    expect ann.balance_on("2027-04-30") == 34
  })
}

test "only someone's own accepted leave can be changed, as it stands, through its last date" {
  play(() => {
    (ann, sam) = ann_and_sam()
    trip = ann.book(sam, "2027-03-02", "2027-03-04")
    for other in [copy sam, hire("ada", :admin)] {
      _ = other.ask("2027-03-02", "2027-03-04")
      expect other.change(trip, "2027-03-02", "2027-03-03") fails e
        and e.code == "changed_elsewhere"
    }

    shorter = ann.change(trip, "2027-03-02", "2027-03-03")
    expect ann.change(trip, "2027-03-04", "2027-03-04") fails e and e.code == "changed_elsewhere"
    for request in [ann.overview().requests[0], ann.ask("2027-03-08", "2027-03-09")] {
      expect ann.change(request, "2027-03-09", "2027-03-09") fails e
        and e.message == "Only accepted leave can be changed."
    }

    wait(72h)
    expect ann.change(shorter, "2027-03-02", "2027-03-04") fails e
      and e.message == "That leave has already been taken."
  })
}

test "each change counts toward the 100 requests a day" {
  set_time_limit(3m)
  play(() => {
    (ann, sam) = ann_and_sam()
    var leave = ann.book(sam, "2027-03-09", "2027-03-09")
    for i in 0..99 {
      leave = ann.change(leave, "2027-03-09", "2027-03-09", Hours.units(800 - i))
    }

    for call in [
      changing(leave, "2027-03-09", "2027-03-09", 1),
      asking("2027-03-10", "2027-03-10"),
    ] {
      expect ann.client.send(call) fails e and e.message.starts_with("You've sent 100 requests")
    }
  })
}
