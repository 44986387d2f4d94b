// What the server saves. Rows are held in memory, and each save is synced to a log on disk before
// the reply is sent.
part rules

import calls
import time { Date }
import tzdata
import server/members
import server/private_rows { Private }
import server/saved_state
import server/store
import ../share/allowance { Correction }
import ../share/calendar { Holiday, Week }
import ../share/outlook { shortfall_text }
import ../share/plain_text { is_plain }
import ../share/room
import ./ledger { Ledger }
import ./outbox { Letter }
import ./past
import ./request_rules {
  Requests, accepts_by_first_day, asks_within_a_year, changes_wait_alone, decides_nothing,
  keeps_leave_meanwhile, keeps_taken_leave, only_decides, only_follows, signs_decisions,
  swaps_spare_the_past, swaps_whole,
}
import ./roles { Role }

// A form shows the message that follows each `where`.
pub type UserName = Text
  where not it.is_blank() and it.char_count() <= 100, "Enter a name of up to 100 characters."

pub type State {
  // By user id. Show these to others, and not email addresses.
  pub names: store.Table<Text, UserName> = store.Table(),
  pub ledgers: store.Table<Text, Private<Ledger>> = store.Table(),  // by user id
  // from a user's id to their supervisor's
  pub supervisors: store.Table<Text, Text> = store.Table(),
  // from a supervisor's id to their deputy's
  pub deputies: store.Table<Text, Text> = store.Table(),
  // by the reader's id, the id of the person whom it's about, and then its own, which is in order
  pub outbox: store.Table<(Text, Text, Text), Letter> = store.Table(),
  pub zone: Text = "UTC",
  pub holidays: List<Holiday> = [],  // in order
}

pub State is store.Tables

pub fn State.today(self, now: Moment) -> Date {
  tzdata.load(@zone)?.to_local(now).date else panic("only a known time zone is saved")
}

// Every ledger that's saved comes through here, and is tested against the whole future balance.
pub fn State.put_ledger(edit self, person_id: Str, take saved: Ledger) {
  claim succeeds == saved.plan(@holidays).is_covered()
  claim identical(self, State { ..old self, ledgers: @ledgers })
  claim @ledgers.differs_only_at(old @ledgers, person_id)
  claim if succeeds {
    identical(@ledgers.row(person_id), some(Private(person_id, saved)))
  }

  if room.shortfall(saved.plan(@holidays)) is some(short) {
    fail calls.invalid(shortfall_text(short))
  }

  @ledgers.put(person_id, Private(person_id, saved))
}

pub const database = saved_state.Database<State>.new()

// Users sign in with an email address that they've shown is theirs. Their session is in a cookie.
pub const store_options: saved_state.Options = saved_state.Options {
  members: members.Options {
    token_transport: :cookie,
    names: :confirmed_emails,
    // So that an admin who leaves can be removed by another. Any admin can then demote or disable
    // the rest.
    top_role: Role.admin.rank(),
  },
}
