// The words of the mail about leave. None has a balance, a note or a reason in it.
import time { Date }
import ../share/wording { span_text }
import ./ledger { Ledger, Request }
import ./outbox { Letter }

pub fn requested(name: Str, request: Request, queued: Moment) -> Letter {
  Letter { subject: "A request for leave", text: "{name} has asked for {dates(request)}.", queued }
}

pub fn changed(name: Str, was: Request, change: Request, queued: Moment) -> Letter {
  both = old_and_new(was, change)
  if change.status is :waiting {
    text: Text = "{name} has asked to change their leave {both}."
    Letter { subject: "A request to change leave", text, queued }
  } else {
    text: Text =
      "{name} has changed their leave {both}. It has taken effect, with nothing to decide."
    Letter { subject: "Leave has been changed", text, queued }
  }
}

pub fn canceled(name: Str, request: Request, today: Date, queued: Moment) -> Letter {
  part = if request.has_begun(today) { "the rest of " } else { "" }
  text: Text = "{name} has canceled {part}their leave for {dates(request)}."
  Letter { subject: "Leave has been canceled", text, queued }
}

pub fn decided(theirs: Ledger, request: Request, queued: Moment) -> Letter {
  (kind, which): (Str, Text) = match theirs.replaced_by(request) {
    some(was) => ("change", old_and_new(was, request))
    none => ("request", "for {dates(request)}")
  }

  Letter {
    subject: "Your {kind} was {request.status.name}",
    text: "Your {kind} {which} was {request.status.name}.",
    queued,
  }
}

fn dates(request: Request) -> Text { span_text(request.first, request.last) }

fn old_and_new(was: Request, change: Request) -> Text {
  hours = if change.hours_a_day == was.hours_a_day { "" } else { " (with other hours a day)" }
  "from {dates(was)} to {dates(change)}{hours}"
}
