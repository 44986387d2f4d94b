// Mail about leave that hasn't gone out yet. One reader's letters about one person are a line. A
// line has one job, which sends its oldest letter, so no letter overtakes another in its line, and
// no line waits for another.
import json { Json }
import logging
import smtp
import server/backend { Tx }
import server/jobs
import server/mail
import ../share/plain_text { made_plain }
import ./access
import ./mail_settings { Mailer }
import ./state { database, State }

const give_up_after = 72h

pub data Letter { subject: Text, text: Text, queued: Moment }

// An earlier release may have saved a name with a line break, or queued a notice with one.
fn Letter.body(self, site_url: Href) -> Text { "{made_plain(@text)}\n\n{site_url}\n" }

// `person_id` says whose leave it's about.
pub data Line { reader_id: Text, person_id: Text }

pub Line is Json { is_saved = true }

data Lines {}

Lines is jobs.Queue {
  name = "mail_lines"
  Value = Line
}

pub fn add(edit db: State, edit tx: Tx, line: Line, letter: Letter) {
  claim identical(db, State { ..old db, outbox: db.outbox })

  if oldest(db, line) is none {
    Lines {}.add(edit tx, line.owner(), line)
  } else {
    Lines {}.retry_now_for(edit tx, line.owner())  // The relay may have recovered.
  }

  db.outbox.insert((line.reader_id, line.person_id, tx.new_id()), letter)
}

fn remove(edit db: State, edit tx: Tx, line: Line, id: Text) {
  db.outbox.remove((line.reader_id, line.person_id, id))
  if oldest(db, line) is not none { Lines {}.add(edit tx, line.owner(), line) }
}

fn Line.owner(self) -> Text { "{@reader_id} {@person_id}" }

// Gives the letter and its id.
fn oldest(db: State, line: Line) -> (Text, Letter)? {
  (key, letter) =
    try db.outbox.all().under((line.reader_id, line.person_id)).limit(1).to_list().first()
  (key.2, letter)
}

// Runs until the server stops. `account_mail.send_links` logs what's wrong with the settings.
pub fn send_all() {
  (mailer, site_url) = (mail_settings.mailer(), mail_settings.site_url()) catch _ { return }

  // A letter is given up, but never its line's job, which the later letters need.
  options = jobs.Options { give_up: :not_ever }
  Lines {}.run(
    database,
    :one_peer,
    job => send_oldest(mailer, site_url, job.value),
    remove,
    options: options,
  )
}

// Gives the id of the letter, once it has been sent, dropped or given up.
fn send_oldest(mailer: Mailer, site_url: Href, line: Line) -> Text {
  (id, letter) = oldest(database.state(), line) else panic("a line with a job has a letter")
  if Clock.now() - letter.queued >= give_up_after {
    logging.error("gave up on mail {id} after three days")
  } else {
    send(mailer, site_url, line, id, letter)
  }

  id
}

// If this fails, it's called again later, by when the reader may have lost their role or their
// team.
fn send(mailer: Mailer, site_url: Href, line: Line, id: Str, letter: Letter) {
  reader = database.members().get(line.reader_id) else return
  if not access.may_be_mailed(database.state(), reader, line.person_id) { return }
  address = smtp.Address.parse_international(reader.name)
    else return logging.error("gave up on mail {id}, since its reader has no email address")

  message = smtp.Mail {
    sender: smtp.Mailbox { name: "Leave Not Yet Earned", address: mailer.sender },
    to: [smtp.Mailbox { name: "", address }],
    subject: letter.subject,
    text: letter.body(site_url),
  }

  verdict = mail.try_send_smtp(mailer.relay, id, message)
  match verdict {
    :give_up(refusal, _) => logging.error("gave up on mail {id}: {refusal}")

    // The queue would take a failure for the relay's, and slow down for every reader.
    :retry(deferral) if deferral.wait() > 0s => {
      logging.warn("mail {id} will be tried again: {deferral}")
      fail jobs.again_in(deferral.wait())
    }
    else => jobs.require_sent(verdict)
  }
}
