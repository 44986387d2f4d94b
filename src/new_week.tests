// What a new working week does to leave that's booked. Each figure here was worked out by hand.
import server/scenarios { kill, start }
import ../share/calendar { Week }
import ../share/hours { hours_text }
import ../share/wording { span_text }
import ./main { play }
import ./office { Worker, ann_and_sam }

with scenarios

const three_days = Week { thursday: 0, friday: 0 }

fn listed(worker: Worker) -> List<Text> {
  worker.overview().requests.map(it => {
    "{span_text(it.first, it.last)}: {it.status.name}, {hours_text(calendar.total(it.days))}"
  })
}

test "a shorter week makes booked leave cheaper, and the old week brings its cost back" {
  play(() => {
    (ann, sam) = ann_and_sam()
    sam.accept(ann.ask("2027-07-12", "2027-07-16"))
    expect ann.balance_on("2027-07-31") == 40
    ann.set_week(three_days)
    expect listed(ann) == ["Jul 12–16, 2027: accepted, 24 h"]
    expect ann.newest().decided_by == "sam" and ann.balance_on("2027-07-31") == 56

    kill()
    start([])
    ann.set_week(Week {})
    expect listed(ann) == ["Jul 12–16, 2027: accepted, 40 h"] and ann.balance_on("2027-07-31") == 40
  })
}
