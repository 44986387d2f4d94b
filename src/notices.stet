// Mail that tells a supervisor and their deputy of a request, and an employee of the decision. Each
// is queued in the change that causes it. None has a balance, a note or a reason in it.
import error
import json { Json }
import smtp
import server/backend { Tx }
import server/jobs
import server/mail
import ../share/plain_text { made_plain }
import ../share/wording { span_text }
import ./access
import ./account { name_of }
import ./ledger { Ledger, Request }
import ./mail_settings { Mailer }
import ./roles { Role }
import ./state { database, State }

// `person_id` says whose leave it's about. A notice that was saved without it only reaches admins.
data Notice { reader_id: Text, person_id: Text = "", subject: Text, text: Text }

Notice is Json { is_saved = true }

// An earlier release may have saved a name with a line break, or queued a notice with one.
fn Notice.body(self, site_url: Href) -> Text { "{made_plain(@text)}\n\n{site_url}\n" }

data Notices {}

Notices is jobs.Queue {
  name = "notices"
  Value = Notice
}

pub fn requested(db: State, edit tx: Tx, person_id: Str, request: Request) {
  text: Text = "{name_of(db, person_id)} has asked for {dates(request)}."
  tell_deciders(db, edit tx, person_id, "A request for leave", text)
}

pub fn changed(db: State, edit tx: Tx, person_id: Str, was: Request, change: Request) {
  (name, both) = (name_of(db, person_id), old_and_new(was, change))
  if change.status is :waiting {
    text: Text = "{name} has asked to change their leave {both}."
    tell_deciders(db, edit tx, person_id, "A request to change leave", text)
  } else {
    text: Text =
      "{name} has changed their leave {both}. It has taken effect, with nothing to decide."
    tell_deciders(db, edit tx, person_id, "Leave has been changed", text)
  }
}

pub fn canceled(db: State, edit tx: Tx, person_id: Str, request: Request) {
  part = if request.has_begun(db.today(tx.now)) { "the rest of " } else { "" }
  text: Text = "{name_of(db, person_id)} has canceled {part}their leave for {dates(request)}."
  tell_deciders(db, edit tx, person_id, "Leave has been canceled", text)
}

pub fn decided(edit tx: Tx, person_id: Str, theirs: Ledger, request: Request) {
  (kind, which): (Str, Text) = match theirs.replaced_by(request) {
    some(was) => ("change", old_and_new(was, request))
    none => ("request", "for {dates(request)}")
  }

  Notices {}.add(edit tx, person_id, Notice {
    reader_id: person_id,
    person_id,
    subject: "Your {kind} was {request.status.name}",
    text: "Your {kind} {which} was {request.status.name}.",
  })
}

fn dates(request: Request) -> Text { span_text(request.first, request.last) }

fn old_and_new(was: Request, change: Request) -> Text {
  hours = if change.hours_a_day == was.hours_a_day { "" } else { " (with other hours a day)" }
  "from {dates(was)} to {dates(change)}{hours}"
}

fn tell_deciders(db: State, edit tx: Tx, person_id: Str, subject: Str, text: Str) {
  for reader_id in deciders(db, tx, person_id) {
    Notices {}.add(edit tx, person_id, Notice { reader_id, person_id, subject, text })
  }
}

fn deciders(db: State, tx: Tx, person_id: Str) -> List<Text> {
  var ids = supervisor_or_admins(db, tx, person_id)
  if access.deputy_for(db, person_id) is some(id) and not ids.has(id) { ids.push(id) }
  ids
}

fn supervisor_or_admins(db: State, tx: Tx, person_id: Str) -> List<Text> {
  if db.supervisors.get(person_id) is some(id)
      and tx.members.get(id) is some(member)
      and access.may_be_mailed(db, member, person_id) {
    return [id]
  }

  tx.members.list().items
    .filter(it => it.role >= Role.admin.rank() and it.id != person_id)
    .map(it => it.id)
}

// Runs until the server stops. `account_mail.send_links` logs what's wrong with the settings.
pub fn send_all() {
  (mailer, site_url) = (mail_settings.mailer(), mail_settings.site_url()) catch _ { return }
  Notices {}.run_calls(database, :one_peer, job => send(mailer, site_url, job))
}

// If this fails, it's called again later, by when the reader may have lost their role or their
// team.
fn send(mailer: Mailer, site_url: Href, job: jobs.Job<Notice>) {
  reader = database.members().get(job.value.reader_id) else return
  if not access.may_be_mailed(database.state(), reader, job.value.person_id) { return }
  address = smtp.Address.parse_international(reader.name)
    else fail jobs.give_up(error.other("that isn't an email address"))

  message = smtp.Mail {
    sender: smtp.Mailbox { name: "Leave Not Yet Earned", address: mailer.sender },
    to: [smtp.Mailbox { name: "", address }],
    subject: job.value.subject,
    text: job.value.body(site_url),
  }

  jobs.require_sent(mail.try_send_smtp(mailer.relay, job.idempotency_key, message))
}
