// How a clerk would keep leave on paper, written from NOTES.md. It has a running balance for each
// person, which moves a day at a time, and it never goes back over a month that's closed. It must
// call none of the app's arithmetic, since long_run.tests compares the two.
import time { Date }
import ../share/hours { Hours }
import ../share/leave { Status }
import ../share/plan { DayOff }

pub data Slip {
  id: Int = 0,
  first: Date,
  last: Date,
  at_most: Hours = whole_days,
  days: List<DayOff>,
  status: Status,
  clipped_to: Int? = none,  // the id of the leave that it would change, for as long as it waits
}

// This is more than any number of hours a day.
pub const whole_days: Hours = 25

pub data Card {
  hours: Hours,  // this morning's balance
  monthly: Hours,
  ceiling: Hours,
  week: List<Hours> = [8, 8, 8, 8, 8, 0, 0],
  slips: List<Slip> = [],
  slip_count: Int = 0,
  closings: List<Hours> = [],  // for each month that has ended
  losses: List<Hours> = [0],   // for each month that has begun
}

pub data Office { today: Date, cards: List<Card>, holidays: List<Date> = [] }

// `words` are in the server's message.
pub table Refusal | words: Str {
  short           | "below zero"
  in_the_past     | "Leave can't begin before"
  too_far         | "up to a year ahead"
  no_work         | "You already have those days off"
  clash           | "You've already asked for"
  shared_day      | "would be in two requests"
  own_request     | "Someone else has to decide"
  other_team      | "isn't on your team"
  decided         | "has already been decided"
  too_late        | "Its first day has passed"
  not_accepted    | "Only accepted leave"
  taken           | "has already been taken"
  same_dates      | "already has those dates"
  begun           | "only its last day can change"
  second_change   | "is already waiting"
  late_change     | "too late for this change"
  past_holiday    | "Only days after today"
  same_holiday    | "is already a holiday"
  needed_holiday  | "too few hours to cover that day"
}

pub fn later(date: Date, days: Int) -> Date { date.plus_days(days) else panic("it's near") }

// ## Time

pub fn Office.charged(self, slip: Slip) -> List<DayOff> {
  slip.days.filter(day => not @holidays.has(day.date))
}

// Moves a card on from today, and gives its balance at the end of each day.
pub fn Office.live_through(self, edit card: Card, day_count: Int) -> List<Hours> {
  var costs = Map<Date, Hours>(), evenings = List<Hours>()
  for slip in card.slips {
    if slip.status is not :accepted { continue }
    for day in @charged(slip) { costs.get_or_insert(day.date, 0) += day.hours }
  }

  for offset in 0..day_count {
    card.hours -= costs.get(later(@today, offset)) else 0
    evenings.push(card.hours)
    if later(@today, offset + 1).day == 1 { card.begin_month() }
  }

  evenings
}

fn Card.begin_month(edit self) {
  @closings.push(@hours)
  unlimited = @hours + @monthly
  if unlimited <= @ceiling { @hours = unlimited } else if @hours < @ceiling { @hours = @ceiling }
  @losses.push(unlimited - @hours)
}

pub fn Office.pass(edit self, day_count: Int) {
  for person in 0..@cards.size {
    var card = @cards[person]
    _ = @live_through(edit card, day_count)
    @cards[person] = card
  }

  @today = later(@today, day_count)
}

// Each evening's balance if these days were accepted too, until all leave is over.
pub fn Office.forecast(self, person: Int, extra: [DayOff] = []) -> List<Hours> {
  var card = copy @cards[person]
  card.slips.push(Slip { first: @today, last: later(@today, 370), days: extra, status: :accepted })
  @live_through(edit card, 370)
}

fn Office.check_hours(self, person: Int, extra: [DayOff] = []) {
  if @forecast(person, extra).any(hours => hours < 0) { fail Refusal.short }
}

// The first day that's on two slips that aren't clipped together, or that ends below zero.
pub fn Office.first_trouble(self, person: Int) -> (Date, Refusal)? {
  held = @cards[person].slips
    .filter(slip => slip.status is :waiting | :accepted)
    .flat_map(slip => slip.days.map(day => (day.date, slip.clipped_to else slip.id)))
  for offset, hours in @forecast(person) {
    date = later(@today, offset)
    if Set.of(held.filter(it => it.0 == date)).size > 1 { return (date, :shared_day) }
    if hours < 0 { return (date, :short) }
  }

  none
}

// ## What people do. A refusal may leave the office half altered, so try these on a copy.

fn Card.file(edit self, slip: Slip) {
  @slip_count += 1
  @slips.push(Slip { ..slip, id: @slip_count })
}

fn Card.work_between(self, first: Date, last: Date, at_most: Hours) -> List<DayOff> {
  var days = List<DayOff>()
  for date in first.through(last) {
    hours = min(@week[date.weekday() - 1], at_most)
    if hours > 0 { days.push(DayOff { date, hours }) }
  }

  days
}

fn Office.check_horizon(self, last: Date) {
  if (last.year - 1, last.month, last.day) > (Int(@today.year), @today.month, @today.day) {
    fail Refusal.too_far
  }
}

pub fn Office.ask(edit self, person: Int, first: Date, last: Date, at_most: Hours) {
  if first < @today { fail Refusal.in_the_past }
  @check_horizon(last)
  var days = @cards[person].work_between(first, last, at_most)
  if days.all(day => @holidays.has(day.date)) { fail Refusal.no_work }
  while @holidays.has(days[0].date) { _ = days.remove(0) }
  while @holidays.has(days[days.size - 1].date) { _ = days.pop() }
  for slip in @cards[person].slips {
    overlaps = slip.days.any(held => days.any(day => day.date == held.date))
    if overlaps and slip.status is :waiting | :accepted { fail Refusal.clash }
  }

  @check_hours(person, days)
  @cards[person].file(Slip {
    first: days[0].date,
    last: days[days.size - 1].date,
    at_most,
    days,
    status: :waiting,
  })
}

pub fn Office.change(edit self, person: Int, at: Int, first: Date, last: Date, at_most: Hours) {
  (card, leave) = (copy @cards[person], copy @cards[person].slips[at])
  if leave.status is not :accepted { fail Refusal.not_accepted }
  if leave.last < @today { fail Refusal.taken }
  if card.slips.any(slip => slip.clipped_to == leave.id) { fail Refusal.second_change }
  as_it_is = (leave.first, leave.last, leave.at_most)
  if (first, last, at_most) == as_it_is { fail Refusal.same_dates }
  has_come = leave.first <= @today
  if has_come and ((first, at_most) != (leave.first, leave.at_most) or last < @today) {
    fail Refusal.begun
  }

  if not has_come and first < @today { fail Refusal.in_the_past }
  @check_horizon(last)
  var days = leave.days.filter(day => day.date <= @today)
  days.append(card.work_between(if has_come { later(@today, 1) } else { first }, last, at_most))
  if days.all(day => @holidays.has(day.date)) { fail Refusal.no_work }
  while not has_come and @holidays.has(days[0].date) { _ = days.remove(0) }
  while @holidays.has(days[days.size - 1].date) { _ = days.pop() }
  (begins, ends) = (if has_come { first } else { days[0].date }, days[days.size - 1].date)
  if (begins, ends, at_most) == as_it_is { fail Refusal.same_dates }
  for slip in card.slips {
    overlaps = slip.days.any(held => days.any(day => day.date == held.date))
    if overlaps and slip.id != leave.id and slip.status is :waiting | :accepted {
      fail Refusal.clash
    }
  }

  slip = Slip { first: begins, last: ends, at_most, days, status: :accepted }
  @cards[person].slips[at].status = :changed
  @cards[person].file(slip)
  @check_hours(person)

  // It fits. Unless it only gives time back, that was just a trial.
  if begins < leave.first or ends > leave.last or at_most > leave.at_most {
    @cards[person] = card
    @cards[person].file(Slip { ..slip, status: :waiting, clipped_to: leave.id })
  }
}

fn Office.cost_on(self, slip: Slip, date: Date) -> Hours {
  @charged(slip).filter(day => day.date == date).sum(day => day.hours)
}

pub fn Office.check_in_time(self, person: Int, slip: Slip) {
  leave = @cards[person].slips.first_where(it => it.id == slip.clipped_to) else {
    if slip.first < @today { fail Refusal.too_late }
    return
  }

  for date in min(leave.first, slip.first).through(@today) {
    added = @cost_on(slip, date) - @cost_on(leave, date)
    if added < 0 or (added > 0 and date != @today) { fail Refusal.late_change }
  }
}

// This tests nothing.
pub fn Office.stamp(edit self, person: Int, at: Int, status: Status) {
  edit slips = @cards[person].slips
  leave_id = slips[at].clipped_to.take()
  slips[at].status = status
  for edit slip in slips {
    if slip.id == leave_id and status is :accepted { slip.status = :changed }
  }
}

pub fn Office.decide(edit self, person: Int, at: Int, status: Status) {
  slip = copy @cards[person].slips[at]
  if slip.status is not :waiting { fail Refusal.decided }
  if status is :accepted { @check_in_time(person, slip) }
  @stamp(person, at, status)
  @check_hours(person)
}

pub fn Office.withdraw(edit self, person: Int, at: Int) {
  if @cards[person].slips.remove(at).status is not :waiting { fail Refusal.decided }
}

pub fn Office.cancel(edit self, person: Int, at: Int) {
  (slip, today) = (copy @cards[person].slips[at], @today)
  if slip.status is not :accepted { fail Refusal.not_accepted }
  used = slip.days.count(day => day.date <= today)
  if slip.last <= today { fail Refusal.taken }
  edit card = @cards[person]
  if used == 0 {
    card.slips[at].status = :canceled
  } else {
    card.slips[at].days.truncate(used)
    card.slips[at].last = slip.days[used - 1].date
    first = slip.days.get(used)?.date else later(today, 1)
    card.file(Slip { ..slip, first, days: slip.days[used..], status: :canceled })
  }

  card.slips.retain(other => other.clipped_to != slip.id)
}

pub fn Office.rearrange(edit self, person: Int, monthly: Hours, ceiling: Hours, week: [Hours]) {
  (card, today) = (Card { ..@cards[person], monthly, ceiling, week }, @today)
  is_new_week = card.week != @cards[person].week
  @cards[person] = card
  for edit slip in @cards[person].slips {
    if not is_new_week or slip.status is :returned | :canceled | :changed { continue }
    slip.days.retain(day => day.date <= today)
    start = if slip.first > today { slip.first } else { later(today, 1) }
    slip.days.append(card.work_between(start, slip.last, slip.at_most))
  }

  if @first_trouble(person) is some((_, refusal)) { fail refusal }
}

pub fn Office.correct(edit self, person: Int, hours: Hours) {
  @cards[person].hours += hours
  @check_hours(person)
}

pub fn Office.add_holiday(edit self, date: Date) {
  if date <= @today { fail Refusal.past_holiday }
  if @holidays.has(date) { fail Refusal.same_holiday }
  @holidays.push(date)
}

pub fn Office.remove_holiday(edit self, date: Date) {
  if date <= @today { fail Refusal.past_holiday }
  @holidays.retain(other => other != date)
  for person in 0..@cards.size {
    @check_hours(person) catch _ { fail Refusal.needed_holiday }
  }
}
