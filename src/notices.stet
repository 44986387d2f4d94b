// Mail that tells a supervisor and their deputy of a request, and an employee of the decision. Each
// is queued in the change that causes it. None has a balance, a note or a reason in it.
import json { Json }
import server/backend { Tx }
import server/jobs
import server/rules
import ../share/wording { span_text }
import ./access
import ./account { name_of }
import ./ledger { Ledger, Request }
import ./outbox { Letter, Line }
import ./roles { Role }
import ./state { database, State }

pub fn requested(edit db: State, edit tx: Tx, person_id: Str, request: Request) {
  text: Text = "{name_of(db, person_id)} has asked for {dates(request)}."
  tell_deciders(edit db, edit tx, person_id, "A request for leave", text)
}

pub fn changed(edit db: State, edit tx: Tx, person_id: Str, was: Request, change: Request) {
  (name, both) = (name_of(db, person_id), old_and_new(was, change))
  if change.status is :waiting {
    text: Text = "{name} has asked to change their leave {both}."
    tell_deciders(edit db, edit tx, person_id, "A request to change leave", text)
  } else {
    text: Text =
      "{name} has changed their leave {both}. It has taken effect, with nothing to decide."
    tell_deciders(edit db, edit tx, person_id, "Leave has been changed", text)
  }
}

pub fn canceled(edit db: State, edit tx: Tx, person_id: Str, request: Request) {
  part = if request.has_begun(db.today(tx.now)) { "the rest of " } else { "" }
  text: Text = "{name_of(db, person_id)} has canceled {part}their leave for {dates(request)}."
  tell_deciders(edit db, edit tx, person_id, "Leave has been canceled", text)
}

pub fn decided(edit db: State, edit tx: Tx, person_id: Str, theirs: Ledger, request: Request) {
  (kind, which): (Str, Text) = match theirs.replaced_by(request) {
    some(was) => ("change", old_and_new(was, request))
    none => ("request", "for {dates(request)}")
  }

  outbox.add(
    edit db,
    edit tx,
    Line { reader_id: person_id, person_id },
    Letter {
      subject: "Your {kind} was {request.status.name}",
      text: "Your {kind} {which} was {request.status.name}.",
      queued: tx.now,
    },
  )
}

fn dates(request: Request) -> Text { span_text(request.first, request.last) }

fn old_and_new(was: Request, change: Request) -> Text {
  hours = if change.hours_a_day == was.hours_a_day { "" } else { " (with other hours a day)" }
  "from {dates(was)} to {dates(change)}{hours}"
}

fn tell_deciders(edit db: State, edit tx: Tx, person_id: Str, subject: Str, text: Str) {
  for reader_id in deciders(db, tx, person_id) {
    outbox.add(
      edit db,
      edit tx,
      Line { reader_id, person_id },
      Letter { subject, text, queued: tx.now },
    )
  }
}

fn deciders(db: State, tx: Tx, person_id: Str) -> List<Text> {
  var ids = supervisor_or_admins(db, tx, person_id)
  if access.deputy_for(db, person_id) is some(id) and not ids.has(id) { ids.push(id) }
  ids
}

fn supervisor_or_admins(db: State, tx: Tx, person_id: Str) -> List<Text> {
  if db.supervisors.get(person_id) is some(id)
      and tx.members.get(id) is some(member)
      and access.may_be_mailed(db, member, person_id) {
    return [id]
  }

  tx.members.list().items
    .filter(it => it.role >= Role.admin.rank() and it.id != person_id)
    .map(it => it.id)
}

// ## Mail that an earlier release had queued

// A notice that was saved without `person_id` only reaches admins.
data Notice { reader_id: Text, person_id: Text = "", subject: Text, text: Text }

Notice is Json { is_saved = true }

// Each job's owner is the person whose leave it's about.
data Notices {}

Notices is jobs.Queue {
  name = "notices"
  Value = Notice
}

// Call this before serving, so that no new mail gets ahead of it.
pub fn adopt_earlier_mail() {
  database.change(rules.no_caller(), (db, tx) => move_to_outbox(edit db, edit tx))
}

fn move_to_outbox(edit db: State, edit tx: Tx) {
  claim identical(db, State { ..old db, outbox: db.outbox })

  var held = List<jobs.Job<Notice>>()
  for person_id in db.ledgers.all().keys() {
    while Notices {}.first_for(tx, person_id) is some(job) {
      Notices {}.cancel(edit tx, job)
      held.push(job)
    }

    Notices {}.remove_for(edit tx, person_id)  // those that had been given up
  }

  for job in held.sorted_by(it => it.added_at) {
    Notice { reader_id, person_id, subject, text } = job.value
    letter = Letter { subject, text, queued: job.added_at }
    outbox.add(edit db, edit tx, Line { reader_id, person_id }, letter)
  }
}
