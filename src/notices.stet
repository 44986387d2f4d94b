// Mail that tells a supervisor and their deputy of a request, and an employee of the decision. Each
// is queued in the change that causes it. None has a balance, a note or a reason in it.
import json { Json }
import server/backend { Tx, User }
import server/jobs
import server/rules
import ../share/wording { span_text }
import ./access
import ./account { name_of }
import ./ledger { Ledger, Request }
import ./outbox { Letter, Line }
import ./roles { Role }
import ./state { database, State }

pub fn requested(edit db: State, edit tx: Tx, person_id: Str, request: Request) {
  tell_deciders(edit db, edit tx, person_id, request_letter(db, tx, person_id, request))
}

pub fn changed(edit db: State, edit tx: Tx, person_id: Str, was: Request, change: Request) {
  tell_deciders(edit db, edit tx, person_id, change_letter(db, tx, person_id, was, change))
}

pub fn canceled(edit db: State, edit tx: Tx, person_id: Str, request: Request) {
  part = if request.has_begun(db.today(tx.now)) { "the rest of " } else { "" }
  text: Text = "{name_of(db, person_id)} has canceled {part}their leave for {dates(request)}."
  letter = Letter { subject: "Leave has been canceled", text, queued: tx.now }
  tell_deciders(edit db, edit tx, person_id, letter)
}

pub fn decided(edit db: State, edit tx: Tx, person_id: Str, theirs: Ledger, request: Request) {
  claim identical(db, State { ..old db, outbox: db.outbox })

  (kind, which): (Str, Text) = match theirs.replaced_by(request) {
    some(was) => ("change", old_and_new(was, request))
    none => ("request", "for {dates(request)}")
  }

  outbox.add(
    edit db,
    edit tx,
    Line { reader_id: person_id, person_id },
    Letter {
      subject: "Your {kind} was {request.status.name}",
      text: "Your {kind} {which} was {request.status.name}.",
      queued: tx.now,
    },
  )
}

fn request_letter(db: State, tx: Tx, person_id: Str, request: Request) -> Letter {
  text: Text = "{name_of(db, person_id)} has asked for {dates(request)}."
  Letter { subject: "A request for leave", text, queued: tx.now }
}

fn change_letter(db: State, tx: Tx, person_id: Str, was: Request, change: Request) -> Letter {
  (name, both) = (name_of(db, person_id), old_and_new(was, change))
  if change.status is :waiting {
    text: Text = "{name} has asked to change their leave {both}."
    Letter { subject: "A request to change leave", text, queued: tx.now }
  } else {
    text: Text =
      "{name} has changed their leave {both}. It has taken effect, with nothing to decide."
    Letter { subject: "Leave has been changed", text, queued: tx.now }
  }
}

fn dates(request: Request) -> Text { span_text(request.first, request.last) }

fn old_and_new(was: Request, change: Request) -> Text {
  hours = if change.hours_a_day == was.hours_a_day { "" } else { " (with other hours a day)" }
  "from {dates(was)} to {dates(change)}{hours}"
}

fn tell_deciders(edit db: State, edit tx: Tx, person_id: Str, letter: Letter) {
  claim identical(db, State { ..old db, outbox: db.outbox })

  for reader_id in deciders(db, tx, person_id) {
    outbox.add(edit db, edit tx, Line { reader_id, person_id }, letter)
  }
}

fn deciders(db: State, tx: Tx, person_id: Str) -> List<Text> {
  var ids = supervisor_or_admins(db, tx, person_id)
  if access.deputy_for(db, person_id) is some(id) and not ids.has(id) { ids.push(id) }
  ids
}

fn supervisor_or_admins(db: State, tx: Tx, person_id: Str) -> List<Text> {
  if db.supervisors.get(person_id) is some(id)
      and tx.members.get(id) is some(member)
      and access.may_be_mailed(db, member, person_id) {
    return [id]
  }

  tx.members.list().items
    .filter(it => it.role >= Role.admin.rank() and it.id != person_id)
    .map(it => it.id)
}

// ## Requests that change hands

// Whom one person's requests go to.
pub type Routing { person_id: Text, reader_ids: List<Text> }

// Call this before a change that may give these people's requests to someone else, and pass its
// result to `handed_over` afterwards.
pub fn routings(db: State, tx: Tx, person_ids: [Text]) -> List<Routing> {
  person_ids.map(id => Routing { person_id: id, reader_ids: deciders(db, tx, id) })
}

// Mails each waiting request and change to those whom a new one would go to now, and didn't before.
pub fn handed_over(edit db: State, edit tx: Tx, admin: User, before: [Routing]) {
  claim identical(db, State { ..old db, outbox: db.outbox })

  for was in before {
    person_id = was.person_id
    letters = waiting_letters(db, tx, admin, person_id)
    if letters.is_empty() or tx.members.get(person_id)?.disabled != false { continue }
    for reader_id in deciders(db, tx, person_id).filter(id => not was.reader_ids.has(id)) {
      for letter in letters {
        outbox.add(edit db, edit tx, Line { reader_id, person_id }, letter)
      }
    }
  }
}

// These are in the order that the requests were sent.
fn waiting_letters(db: State, tx: Tx, admin: User, person_id: Str) -> List<Letter> {
  theirs = access.ledger_of(db, admin, person_id)
  theirs.requests.keys().sorted().filter_map(id => {
    request = theirs.requests[id]
    if request.status is not :waiting { return none }
    was = theirs.replaced_by(request) else return request_letter(db, tx, person_id, request)
    change_letter(db, tx, person_id, was, request)
  })
}

// ## Mail that an earlier release had queued

// A notice that was saved without `person_id` only reaches admins.
data Notice { reader_id: Text, person_id: Text = "", subject: Text, text: Text }

Notice is Json { is_saved = true }

// Each job's owner is the person whose leave it's about.
data Notices {}

Notices is jobs.Queue {
  name = "notices"
  Value = Notice
}

// Call this before serving, so that no new mail gets ahead of it.
pub fn adopt_earlier_mail() {
  database.change(rules.no_caller(), (db, tx) => move_to_outbox(edit db, edit tx))
}

fn move_to_outbox(edit db: State, edit tx: Tx) {
  claim identical(db, State { ..old db, outbox: db.outbox })

  var held = List<jobs.Job<Notice>>()
  for person_id in db.ledgers.all().keys() {
    while Notices {}.first_for(tx, person_id) is some(job) {
      Notices {}.cancel(edit tx, job)
      held.push(job)
    }

    Notices {}.remove_for(edit tx, person_id)  // those that had been given up
  }

  for job in held.sorted_by(it => it.added_at) {
    Notice { reader_id, person_id, subject, text } = job.value
    letter = Letter { subject, text, queued: job.added_at }
    outbox.add(edit db, edit tx, Line { reader_id, person_id }, letter)
  }
}
