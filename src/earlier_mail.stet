// Takes over the mail that an earlier release had queued, before there was an outbox.
import json { Json }
import server/backend { Tx }
import server/jobs
import server/rules
import ./outbox { Letter, Line }
import ./state { database, State }

// A notice that was saved without `person_id` only reaches admins.
data Notice { reader_id: Text, person_id: Text = "", subject: Text, text: Text }

Notice is Json { is_saved = true }

// Each job's owner is the person whose leave it's about.
data Notices {}

Notices is jobs.Queue {
  name = "notices"
  Value = Notice
}

// Call this before serving, so that no new mail gets ahead of it.
pub fn adopt() {
  database.change(rules.no_caller(), (db, tx) => move_to_outbox(edit db, edit tx))
}

fn move_to_outbox(edit db: State, edit tx: Tx) {
  claim identical(db, State { ..old db, outbox: db.outbox })

  var held = List<jobs.Job<Notice>>()
  for person_id in db.ledgers.all().keys() {
    while Notices {}.first_for(tx, person_id) is some(job) {
      Notices {}.cancel(edit tx, job)
      held.push(job)
    }

    Notices {}.remove_for(edit tx, person_id)  // those that had been given up
  }

  for job in held.sorted_by(it => it.added_at) {
    Notice { reader_id, person_id, subject, text } = job.value
    letter = Letter { subject, text, queued: job.added_at }
    outbox.add(edit db, edit tx, Line { reader_id, person_id }, letter)
  }
}
