// The chart, and the most that could be taken on a date that's picked on it.
import time { Date }
import ../../share/calendar
import ../../share/hours { hours_text }
import ../../share/outlook { Outlook, Wish }
import ../../share/plan { DayOff }
import ../../share/room
import ../../share/wording { date_text, day_text, weekday_name }
import ../../src/balances { Overview }
import ./balance_chart { BalanceChart }

pub view Forecast(
  overview: Overview,
  edit chosen: Date?,
  trial: List<DayOff> = [],
  button: view(Date),
) {
  live earliest = overview.outlook.earliest()
  live latest = calendar.horizon(overview.outlook.today)
  live in_range: Date? = if @chosen is some(day) and @earliest <= day <= @latest {
    day
  } else {
    none
  }

  fn pick(day: Date) {
    @chosen = if day < @earliest { @earliest } else if day > @latest { @latest } else { day }
  }

  <div class="card stack forecast">
    <hgroup>
      <h2>"The year ahead"</h2>
      <p>"Pick a day on the chart to see the most that could be taken then."</p>
    </hgroup>
    <BalanceChart overview={overview} trial={trial} chosen={@in_range} on.choose={pick(value)}/>
    <div class="readout">
      <label>
        "On this date"
        <input
          type="date"
          min="{@earliest}"
          max="{@latest}"
          data-never-store=""
          value={edit @chosen}
        />
      </label>
      <output>
        if @in_range is some(day) {
          <Most outlook={overview.outlook} day={day}/>
        } else {
          <span>"Choose a date from {date_text(@earliest)} to {date_text(@latest)}."</span>
        }
      </output>
      if @in_range is some(day) { button(day) }
    </div>
  </div>
}

view Most(outlook: Outlook, day: Date) {
  live most = room.most_on(outlook.plan, day)
  live balance = outlook.plan.balance_on(day)
  live longest = outlook.longest_break(day)

  <strong>"Up to {hours_text(@most)} could be taken"</strong>
  <span>
    if @most < @balance {
      "The balance is {hours_text(@balance)}, but later leave needs {hours_text(@balance - @most)} of it."
    } else {
      "That's the whole balance."
    }
  </span>
  if @longest.last() is some(end) {
    <span>
      "Longest break: {@longest.size.with_noun("working day", "working days")}, through {weekday_name(end.date)}, {day_text(end.date)}."
    </span>
  }
}
