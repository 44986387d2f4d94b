// The people whose requests the user decides. These queries also read the accounts, to leave out
// those who are disabled, so they fetch the State themselves.
import fields
import time { Date, YearMonth }
import server/backend { Now, User }
import ../share/calendar { Holiday }
import ../share/hours { Hours }
import ../share/plan { DayOff }
import ../share/room { Shortfall }
import ../share/shown_request { ShownRequest }
import ./access
import ./account { name_of }
import ./ledger { Ledger }
import ./requests
import ./state { database, State }

data Member { id: Text, name: Text, ledger: Ledger }

fn members(db: State, user: User) -> List<Member> {
  ids = db.ledgers.all()
    .keys()
    .filter(id => access.oversees(db, user, id) and database.members().get(id)?.disabled == false)
  ids
    .map(id => Member { id, name: name_of(db, id), ledger: access.ledger_of(db, user, id) })
    .sorted_by(member => member.name.lower_ascii())
}

// ## Balances

pub data Standing {
  key id: Text,
  name: Text,
  balance: Hours,
  free: Hours,
  at_risk: Hours,
  next_leave: Date?,
}

pub Standing is fields.Fields

export query standings(user: User, now: Now) -> List<Standing> {
  db = database.state()
  today = db.today(now)
  members(db, user).map(member => {
    ahead = member.ledger.outlook(today, db.holidays)
    Standing {
      id: member.id,
      name: member.name,
      balance: ahead.plan.balance_on(today),
      free: ahead.free_today(),
      at_risk: ahead.at_risk(),
      next_leave: ahead.next_leave(),
    }
  })
}

// ## Who is away

pub data Absences { key id: Text, name: Text, accepted: List<DayOff>, waiting: List<DayOff> }

pub data TeamMonth {
  month: YearMonth,
  today: Date,
  holidays: List<Holiday>,
  people: List<Absences>,
}

// Lists only those who have leave in the month, which is this one unless another is given.
export query away(user: User, now: Now, chosen: YearMonth?) -> TeamMonth {
  db = database.state()
  access.check_supervises(user)
  today = db.today(now)
  month = chosen else today.year_month()
  people = members(db, user).map(member => Absences {
    id: member.id,
    name: member.name,
    accepted: charged_in(db, month, member.ledger.days_that_are(:accepted)),
    waiting: charged_in(db, month, member.ledger.days_awaited()),
  })

  TeamMonth {
    month,
    today,
    holidays: db.holidays.filter(holiday => holiday.date.year_month() == month),
    people: people.filter(person => not (person.accepted.is_empty() and person.waiting.is_empty())),
  }
}

fn charged_in(db: State, month: YearMonth, days: [DayOff]) -> List<DayOff> {
  calendar.charged(days.filter(day => day.date.year_month() == month), db.holidays)
}

// ## Requests to decide

// What accepting a request would do. `lowest` is the least balance from its first day on.
pub type Effect = fits(lowest: Hours) | falls_short(Shortfall) | too_late

pub data Waiting { request: ShownRequest, name: Text, effect: Effect, also_away: List<Text> }

// The one that begins soonest comes first.
export query waiting(user: User, now: Now) -> List<Waiting> {
  db = database.state()
  (team, today) = (members(db, user), db.today(now))
  var found = List<Waiting>()
  for member in team {
    for id, saved in member.ledger.requests {
      if saved.status is not :waiting { continue }
      request = requests.shown(db, member.id, member.ledger, id, saved)
      effect = effect_of(db, member, request, today)
      found.push(Waiting {
        request,
        name: member.name,
        effect,
        also_away: away_during(team, request),
      })
    }
  }

  found.sorted_by(it => soonest_day(it.request))
}

// A change counts from its old first day, if that's sooner.
fn soonest_day(request: ShownRequest) -> Date {
  was = request.replaces else return request.leave.first
  min(request.leave.first, was.dates.first)
}

export query waiting_count(user: User) -> Int {
  db = database.state()
  members(db, user).sum(member => member.ledger.requests.count((_, it) => it.status is :waiting))
}

fn effect_of(db: State, member: Member, request: ShownRequest, today: Date) -> Effect {
  if request.is_too_late(today) { return :too_late }
  fuller =
    member.ledger.plan(db.holidays).swapping(request.replaces?.charged else [], request.charged())
  short = room.shortfall(fuller) else return :fits(room.lowest_from(fuller, request.leave.first))
  :falls_short(short)
}

fn away_during(team: [Member], request: ShownRequest) -> List<Text> {
  charged = request.charged()
  team.filter_map(other => {
    if other.id == request.person_id { return none }
    is_away = other.ledger.requests.any((_, theirs) => {
      theirs.status is :accepted
        and theirs.last >= request.leave.first
        and theirs.days.any(day => charged.any(asked => asked.date == day.date))
    })

    if is_away { some(copy other.name) } else { none }
  })
}
