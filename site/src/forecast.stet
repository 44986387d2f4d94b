// The chart, and the most that could be taken on a date that's picked on it.
import time { Date }
import ../../share/breaks { Break }
import ../../share/calendar
import ../../share/hours { hours_text }
import ../../share/outlook { Outlook }
import ../../share/room
import ../../share/wording { date_text, day_text, weekday_name }
import ../../src/balances { Overview }
import ./balance_chart { BalanceChart, Trial }

pub view Forecast(
  overview: Overview,
  edit chosen: Date?,
  trial: Trial = Trial {},
  button: view(Date),
) {
  live earliest = overview.outlook.earliest()
  live latest = calendar.horizon(overview.outlook.today)
  live in_range: Date? = if @chosen is some(day) and @earliest <= day <= @latest {
    day
  } else {
    none
  }

  fn pick(day: Date) {
    @chosen = if day < @earliest { @earliest } else if day > @latest { @latest } else { day }
  }

  <div class="card stack forecast">
    <hgroup>
      <h2>"The year ahead"</h2>
      <p>"Pick a day on the chart to see the most that could be taken then."</p>
    </hgroup>
    <BalanceChart overview={overview} trial={trial} chosen={@in_range} on.choose={pick(value)}/>
    <div class="readout">
      <label>
        "On this date"
        <input
          type="date"
          min="{@earliest}"
          max="{@latest}"
          data-never-store=""
          value={edit @chosen}
        />
      </label>
      <output>
        if @in_range is some(day) {
          <Most outlook={overview.outlook} day={day}/>
        } else {
          <span>"Choose a date from {date_text(@earliest)} to {date_text(@latest)}."</span>
        }
      </output>
      if @in_range is some(day) { button(day) }
    </div>
  </div>
}

view Most(outlook: Outlook, day: Date) {
  live longest = outlook.longest_break(day)
  live balance = outlook.plan.balance_on(day)
  live held = @balance - room.most_on(outlook.plan, day)

  <strong>"Up to {hours_text(@longest.hours())} could be taken in one break"</strong>
  <span>{break_text(outlook, day, @longest)}</span>
  <span>
    if @held > 0 {
      "The balance is {hours_text(@balance)}, but later leave needs {hours_text(@held)} of it."
    } else {
      "The balance is {hours_text(@balance)}."
    }
    if @longest.hours() > @balance - @held { " More is earned before the break ends." }
  </span>
}

// Says how far a break goes, and what ends it.
fn break_text(outlook: Outlook, first: Date, longest: Break) -> Text {
  ending: Text = match longest.runs_out {
    some(date) if longest.part > 0 =>
      "There's room for just {hours_text(longest.part)} on {named_day(date)}."
    some(date) => "There's no room on {named_day(date)}."
    none => match outlook.next_booked(first) {
      some(date) => "{named_day(date)} is already asked for."
      none => "Leave can be planned through {date_text(calendar.horizon(outlook.today))}."
    }
  }

  end = longest.days.last() else return ending
  "That covers {longest.days.size.with_noun("working day", "working days")}, through {named_day(end.date)}. {ending}"
}

fn named_day(date: Date) -> Text { "{weekday_name(date)}, {day_text(date)}" }
