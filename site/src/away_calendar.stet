// One month, with a strip of days for each person who has leave in it.
import icons { Icon }
import time { Date }
import ../../share/hours { hours_text }
import ../../share/wording { day_text, weekday_name }
import ../../src/team { Absences, TeamMonth }

pub view AwayCalendar(away: TeamMonth) {
  live days = away.month.first_day().through(away.month.last_day())

  <div class="card stack">
    <header class="row">
      <h2>"Away in {time.month_names[away.month.month - 1]} {away.month.year}"</h2>
      if away.month.plus_months(-1) is some(month) {
        <a class="button ghost icon end" href="/team?month={month}" aria-label="Previous month">
          <Icon name={icons.chevron_left}/>
        </a>
      }
      if away.month.plus_months(1) is some(month) {
        <a class="button ghost icon" href="/team?month={month}" aria-label="Next month">
          <Icon name={icons.chevron_right}/>
        </a>
      }
    </header>
    if away.people.is_empty() {
      <p class="empty">"Nobody has leave in this month."</p>
    } else {
      <div class="strips" tabindex="0" role="group" aria-label="Days away">
        <div class="strip dates" aria-hidden="true">
          <b></b>
          for i, day in @days key i {
            <span class.today={day == away.today} class.monday={day.weekday() == 1}>
              {weekday_name(day).first_bytes(1)}<br/>"{day.day}"
            </span>
          }
        </div>
        for person in away.people {
          <div class="strip">
            <b>{person.name}</b>
            for i, day in @days key i { <Day away={away} person={person} day={day}/> }
          </div>
        }
      </div>
      <div class="row">
        <span class="badge success">"Accepted"</span>
        <span class="badge waiting">"Waiting"</span>
        for i, holiday in away.holidays key i {
          <span class="badge">"{day_text(holiday.date)}: {holiday.name}"</span>
        }
      </div>
    }
  </div>
}

view Day(away: TeamMonth, person: Absences, day: Date) {
  if person.accepted.first_where(it => it.date == day) is some(off) {
    label = "{day_text(day)}: {hours_text(off.hours)}"
    <i class="off" role="img" title={label} aria-label={label}></i>
  } else if person.waiting.first_where(it => it.date == day) is some(asked) {
    label = "{day_text(day)}: {hours_text(asked.hours)}, waiting"
    <i class="asked" role="img" title={label} aria-label={label}></i>
  } else {
    <i class.closed={day.weekday() > 5 or away.holidays.any(it => it.date == day)}></i>
  }
}
