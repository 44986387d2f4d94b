// Plays about a year of drawn events through the real server and through paper_office.tests. They
// have to allow and refuse the same things, for the same reasons, and then show the same figures.
import calls { Edit, ExportCall, Seen }
import random
import time { Date }
import server/scenarios { kill, start, wait }
import ../share/allowance { Terms }
import ../share/calendar { Week }
import ../share/hours { Hours }
import ../share/leave { Status }
import ../share/months { month_of }
import ../share/outlook { Wish }
import ../share/plan { DayHours }
import ../share/room { Shortfall }
import ../share/samples { date }
import ../share/shown_request { ShownRequest }
import ../share/wording { date_text }
import ./account { signed_in }
import ./allowances { Arrangement }
import ./decisions
import ./main { play }
import ./office { Worker, hire }
import ./paper_office { Card, Office, Refusal, later, whole_days }
import ./requests
import ./team { Effect }
import ./workplace

with scenarios

test "the server agrees with an office on paper" (seed: u32) {
  set_time_limit(3m)
  play(() => { _ = run(seed, 250) })
}

// Without this, an edit to the draws could leave the comparison with nothing hard to compare.
test "a long run lasts for years, and has every event and every refusal" {
  set_time_limit(5m)
  play(() => {
    ended = run(3, 1000)
    expect ended.paper.today.year >= 2030
    expect Event.all.filter(event => not ended.done.has(event)) == []
    expect Refusal.all.filter(refusal => not ended.refusals.has(refusal)) == []
  })
}

table Event      | weight: Int {
  ask            | 10
  ask_on_friday  | 3
  change         | 10
  accept         | 11
  send_back      | 1
  withdraw       | 1
  cancel         | 3
  rearrange      | 4
  correct        | 2
  set_deputy     | 1
  add_holiday    | 3
  remove_holiday | 3
  pass_time      | 4
  crash          | 1
}

// Positions in `Run.people`. Ann reports to Sam, and Ada is an admin. Tess takes no leave, and is
// sometimes Sam's deputy.
const ann = 0
const sam = 1
const ada = 2
const tess = 3

type Run {
  dice: random.Rng,
  people: List<Worker>,
  paper: Office,
  sams_deputy: Int? = none,
  done: Set<Event> = Set(),
  refusals: Set<Refusal> = Set(),
}

fn run(seed: u32, length: Int) -> Run {
  boss = hire("sam", :supervisor, opening: 0)
  people: List<Worker> = [
    hire("ann", boss: boss.id, ceiling: 45),
    copy boss,
    hire("ada", :admin, opening: 90, ceiling: 60),
    hire("tess", :supervisor),
  ]
  cards: List<Card> = [
    Card { hours: 40, monthly: 10, ceiling: 45 },
    Card { hours: 0, monthly: 10, ceiling: 100 },
    Card { hours: 90, monthly: 10, ceiling: 60 },
  ]

  var state = Run {
    dice: random.new(seed),
    people,
    paper: Office { today: date("2027-03-01"), cards },
  }

  events = Event.all.flat_map(event => List.filled(event.weight, event))
  for _ in 0..length {
    (event, person) = (state.one_of(events), state.one_of([ann, ann, ann, ann, sam, ada]))
    {
      if state.play(event, person) { _ = state.done.add(event) }
    } catch Refusal(refusal) {
      _ = state.refusals.add(refusal)
    }

    state.compare(person)
  }

  for person in [ann, sam, ada] { state.compare(person) }
  state
}

// ## Events

// Returns false if there was nothing to act on, and fails if both sides refused.
fn Run.play(edit self, event: Event, person: Int) -> Bool {
  match event {
    :ask => @ask(person, @some_day(person), @one_of([0, 1, 2, 4, 7, 11]))
    :ask_on_friday => @ask_on_friday(person)
    :change => return @change(person)
    :accept | :send_back => return @decide(person, event is :accept)
    :withdraw => {
      (at, seen) = @some_request(person, :waiting) else return false
      @both(person, Server.requests.withdraw(seen), paper => paper.withdraw(person, at))
    }
    :cancel => {
      (at, seen) = @some_request(person, :accepted) else return false
      @both(person, Server.requests.cancel(seen), paper => paper.cancel(person, at))
    }
    :rearrange => @rearrange(person)
    :correct => @correct(person)
    :set_deputy => {
      @sams_deputy = @one_of<Int?>([tess, tess, ada, none])
      @people[sam].set_deputy(@sams_deputy.map(deputy => copy @people[deputy].id))
    }
    :add_holiday => @add_holiday(person)
    :remove_holiday => return @remove_holiday(person)
    :pass_time => @pass_time(person)
    :crash => {
      kill()
      start([])
    }
  }

  true
}

fn Run.both<T: Owned>(
  edit self,
  caller: Int,
  call: ExportCall<T>,
  on_paper: fn(edit Office) fails Refusal,
) {
  var tried = copy @paper
  on_paper(edit tried) catch refusal {
    expect @people[caller].client.send(call) fails e and e.message.contains(refusal.words)
    fail refusal
  }

  _ = @people[caller].client.send(call)
  @paper = tried
}

// Fridays come and go with the week. So this asks for one alone, or for the days around a request
// that has been left with no working day.
fn Run.ask_on_friday(edit self, person: Int) {
  emptied = @paper.cards[person].slips.first_where(
    slip => slip.status is :waiting | :accepted
      and slip.days.is_empty()
      and slip.first > @paper.today
  )?.first
  if emptied is some(day) { return @ask(person, later(day, -1), 4) }
  @ask(person, later(@paper.today.monday(), 11 + 7 * @dice.below(50)), 0)
}

fn Run.ask(edit self, person: Int, first: Date, more_days: Int) {
  last = later(first, more_days)
  hours_a_day: DayHours? = if @dice.below(4) == 0 { 3.75 } else { none }
  @both(
    person,
    Server.requests.send(Wish { first, last, hours_a_day }, ""),
    paper => paper.ask(person, first, last, hours_a_day else whole_days),
  )
}

// This mostly moves either end by a few days, and sometimes moves all of it.
fn Run.change(edit self, person: Int) -> Bool {
  (at, seen) = @some_request(person, :accepted) else return false
  leave = seen.value.leave
  start = if @dice.below(6) == 0 { @some_day(person) } else { leave.first }
  first = later(start, @one_of([0, 0, 0, 0, 1, 3, -1, -3]))
  length = time.days_between(leave.first, leave.last)
  last = max(first, later(start, length + @one_of([0, 0, -1, -2, 1, 4])))
  hours_a_day = if @dice.below(4) == 0 {
    @one_of<DayHours?>([none, 2, 3.75, 24])
  } else {
    leave.hours_a_day
  }

  @both(
    person,
    Server.requests.change(seen, Wish { first, last, hours_a_day }, ""),
    paper => paper.change(person, at, first, last, hours_a_day else whole_days),
  )

  true
}

fn Run.decide(edit self, person: Int, accepts: Bool) -> Bool {
  (at, seen) = @some_request(person, :waiting) else return false
  if person != ada and seen.value.status is :waiting { @compare_effect(person, at) }
  decider = @one_of([ann, sam, sam, tess, tess, ada, ada, ada])
  is_theirs = decider == ada or (person == ann and (decider == sam or @sams_deputy == decider))
  call = if accepts {
    Server.decisions.accept(seen)
  } else {
    Server.decisions.send_back(seen, "No")
  }

  @both(decider, call, paper => {
    if decider == person { fail Refusal.own_request }
    if not is_theirs { fail Refusal.other_team }
    paper.decide(person, at, if accepts { :accepted } else { :returned })
  })

  true
}

fn Run.rearrange(edit self, person: Int) {
  id = copy @people[person].id
  was = @people[ada].client.send(Server.allowances.arrangement_of(id)) else panic("they were hired")
  monthly = @one_of<Hours>([0, 8, 13.33, 16, 24])
  ceiling = @one_of<Hours>([16, 40, 45.5, 80])
  (friday, saturday) = (@one_of<Hours>([0, 3.5, 8]), @one_of<Hours>([0, 0, 6]))
  now = Arrangement {
    ..was,
    terms: Terms { monthly, ceiling },
    week: Week { monday: 7.5, friday, saturday },
  }

  call = Server.allowances.rearrange(id, Edit.of(was, now))
  week: List<Hours> = [7.5, 8, 8, 8, friday, saturday, 0]
  var tried = copy @paper
  tried.rearrange(person, monthly, ceiling, week) catch _ {
    (day, _) = tried.first_trouble(person) else panic("it was refused")
    expect @people[ada].client.send(call) fails e and e.message.contains(date_text(day))
  }

  @both(ada, call, paper => paper.rearrange(person, monthly, ceiling, week))
}

// This often takes away all that's said to be free, or a hundredth of an hour more.
fn Run.correct(edit self, person: Int) {
  free = @people[person].overview().outlook.free_today()
  choices: List<Hours> = [20, -4, -free, -free, -free - 0.01]
  hours = @one_of(choices.filter(choice => choice != 0))
  var tried = copy @paper
  expect (tried.correct(person, hours) succeeds) == (hours >= -free)
  @correct_by(person, hours)
}

fn Run.correct_by(edit self, person: Int, hours: Hours) {
  @both(
    ada,
    Server.allowances.correct(@people[person].id, hours, "A slip"),
    paper => paper.correct(person, hours),
  )
}

// This usually falls in someone's next leave.
fn Run.add_holiday(edit self, person: Int) {
  any_day = @some_day(person)
  leave = @people[person].overview().outlook.plan.leave.map(it => it.date)
  next = leave.filter(it => it > @paper.today).min() else any_day
  day = @one_of([next, next, next, any_day, @paper.holidays.last() else any_day])
  @both(ada, Server.workplace.add_holiday(day, "Fair"), paper => paper.add_holiday(day))
}

fn Run.remove_holiday(edit self, person: Int) -> Bool {
  if @paper.holidays.is_empty() { return false }
  any_holiday = @one_of(copy @paper.holidays)
  in_leave = @booked(person).filter(it => it > @paper.today and @paper.holidays.has(it))
  day = @one_of(in_leave + [any_holiday])

  // This uses up the hours that the holiday gave back.
  free = @people[person].overview().outlook.free_today()
  if in_leave.has(day) and free > 0 and @dice.below(2) == 0 { @correct_by(person, -free) }
  @both(ada, Server.workplace.remove_holiday(day), paper => paper.remove_holiday(day))
  true
}

// This often stops on someone's next day of leave.
fn Run.pass_time(edit self, person: Int) {
  next = @booked(person).filter(day => day > @paper.today).min() else later(@paper.today, 1)
  day_count = @one_of([1, 9, 45, min(45, time.days_between(@paper.today, next))])
  wait(24h * day_count, jumps: 2)
  @paper.pass(day_count)
  for i, name in ["ann", "sam", "ada", "tess"] { @people[i].client = signed_in(name) }
}

// ## Draws

fn Run.one_of<T: Copy>(edit self, choices: [T]) -> T { choices[@dice.below(choices.size)] }

fn Run.booked(self, person: Int) -> List<Date> {
  @paper.cards[person].slips
    .filter(slip => slip.status is :waiting | :accepted)
    .flat_map(slip => slip.days.map(day => day.date))
}

// It leans toward the edges: today, a year from today, a month's end, and leave that's booked.
fn Run.some_day(edit self, person: Int) -> Date {
  today = @paper.today
  soon = later(today, @dice.below(120))
  match @dice.below(8) {
    0 => later(today, @dice.below(3) - 1)
    1 => later(today, 362 + @dice.below(6))
    2 | 3 => soon.with_day(30)
    4 | 5 => @one_of(@booked(person).filter(day => day >= today) + [soon])
    else => soon
  }
}

// Gives its place on the paper card, and how the server shows it. It usually has that status, and
// isn't long over.
fn Run.some_request(edit self, person: Int, status: Status) -> (Int, Seen<ShownRequest>)? {
  (slips, roll, since) = (copy @paper.cards[person].slips, @dice.below(8), later(@paper.today, -2))
  fitting = slips.filter(slip => match roll {
    0 => true
    1 => slip.status == status
    else => slip.status == status and slip.last >= since
  })

  if fitting.is_empty() { return none }
  id = @one_of(fitting).id
  shown = @people[person].overview().requests.first_where(it => it.id == id)
    else panic("the server has lost a request")
  (try slips.find_where(slip => slip.id == id), Seen.of(shown))
}

// ## Comparisons

// This covers every month so far, so it also shows that the past is as it was.
fn Run.compare(self, person: Int) {
  shown = @people[person].overview()
  var card = copy @paper.cards[person]
  (today, months_begun) = (@paper.today, card.losses.size)
  expect shown.outlook.today == today
  expect shown.requests
      .sorted_by(it => it.id)
      .map(it => (it.id, it.status, it.leave.first, it.leave.last, it.charged()))
    == card.slips.map(slip => (slip.id, slip.status, slip.first, slip.last, @paper.charged(slip)))

  evenings = @paper.live_through(edit card, 400)
  lines = shown.outlook.plan.statement(month_of(today) + 12)
  expect evenings.all(hours => hours >= 0)
  expect shown.outlook.plan.balance_on(today) == evenings[0]
  expect lines.map(line => line.closing) == card.closings[..months_begun + 12]
  expect lines.map(line => line.lost) == card.losses[..months_begun + 12]
  expect shown.outlook.at_risk() == card.losses[months_begun..months_begun + 12].sum()
}

// What the screen for deciding says that accepting a request would do.
fn Run.compare_effect(self, person: Int, at: Int) {
  slip = @paper.cards[person].slips[at]
  var accepted = copy @paper
  accepted.stamp(person, at, :accepted)
  evenings = accepted.forecast(person)
  begins = time.days_between(@paper.today, slip.first)

  // A change to leave that has begun may reach back into months that have closed.
  closings = @paper.cards[person].closings
  closed = closings[closings.size - max(0, month_of(@paper.today) - month_of(slip.first))..]
  lowest = (closed + evenings[max(0, begins)..]).min() else panic("the forecast covers all leave")
  is_late = @paper.check_in_time(person, slip) fails _
  expected: Effect = match evenings.find_where(hours => hours < 0) {
    _ if is_late => :too_late
    some(offset) => :falls_short(Shortfall { date: later(@paper.today, offset), lowest })
    none => :fits(lowest)
  }

  listed = @people[ada].client.send(Server.team.waiting())
    .filter(it => it.request.person_id == @people[person].id and it.request.id == slip.id)
  expect listed.map(it => it.effect) == [expected]
}
