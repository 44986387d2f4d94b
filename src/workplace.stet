// What's the same for everyone: the time zone and the holidays.
import calls { Edit }
import time { Date }
import tzdata
import server/backend { Now, Staff, Tx, User }
import ../share/calendar { Holiday, HolidayName }
import ./access
import ./account { name_of }
import ./state { State }

export query zone_names(_: Staff) -> List<Text> { tzdata.names() }

export query zone(_: Staff, db: State) -> Text { db.zone }

export mutation set_zone(_: Staff, edit db: State, edit tx: Tx, change: Edit<Text?>) -> Text? {
  name = change.over(db.zone) else ""
  if tzdata.load(name) is none { fail calls.invalid("Choose a time zone from the list.") }
  today = db.today(tx.now)
  db.zone = name
  if db.today(tx.now) < today and db.ledgers.size() > 0 {
    fail calls.invalid(
      "That would turn today back. Change it at an hour when both zones have the same date."
    )
  }

  name
}

export query coming_holidays(_: Staff, db: State, now: Now) -> List<Holiday> {
  today = db.today(now)
  db.holidays.filter(holiday => holiday.date > today)
}

export mutation add_holiday(_: Staff, edit db: State, edit tx: Tx, date: Date, name: HolidayName) {
  check_is_ahead(date, db.today(tx.now))
  if db.holidays.any(holiday => holiday.date == date) {
    fail calls.invalid("That day is already a holiday.", field: "date")
  }

  db.holidays.push(Holiday { date, name })
  db.holidays.sort_by(holiday => holiday.date)
}

// Whoever has leave that day is then charged for it.
export mutation remove_holiday(staff: Staff, edit db: State, edit tx: Tx, date: Date) {
  check_is_ahead(date, db.today(tx.now))
  db.holidays.retain(holiday => holiday.date != date)
  for person_id in db.ledgers.all().keys() {
    if not access.ledger_of(db, User.of_staff(staff), person_id).plan(db.holidays).is_covered() {
      fail calls.invalid(
        "{name_of(db, person_id)} has leave then, and too few hours to cover that day as well."
      )
    }
  }
}

fn check_is_ahead(date: Date, today: Date) {
  if date <= today { fail calls.invalid("Only days after today can be changed.") }
}
