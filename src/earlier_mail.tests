import server/saved_state
import ../share/calendar { Week }
import ../share/samples { date, sample_plan }
import ./ledger { Ledger }

test "mail that an earlier release had queued joins its line, in order" {
  var db = State {}
  db.put_ledger("ann", Ledger { allowance: sample_plan(16, 100, []).allowance, week: Week {} })
  var tx = saved_state.fake_tx("", date("2027-03-01").start_of_day())
  notice = Notice { reader_id: "sam", person_id: "ann", subject: "Leave", text: "Asked" }
  Notices {}.add(edit tx, "ann", notice)
  Notices {}.add(edit tx, "ann", Notice { ..notice, reader_id: "ann", text: "Accepted" })
  Notices {}.add(edit tx, "ann", Notice { ..notice, text: "Canceled" })
  move_to_outbox(edit db, edit tx)
  expect Notices {}.count_for(tx, "ann") == 0
  for (reader_id, texts) in [("ann", "Accepted"), ("sam", "Asked, Canceled")] {
    letters = db.outbox.all().under((reader_id, "ann")).values()
    expect letters.map(it => it.text).join(", ") == texts and letters.all(it => it.queued == tx.now)
  }
}
