// The first screen, where someone plans their own leave.
import time { Date }
import ../../share/calendar
import ../../share/outlook { Outlook }
import ../../share/wording { date_text, weekday_name }
import ../../src/account
import ../../src/balances { Overview }
import ./figures { Figures }
import ./forecast { Forecast }
import ./layout { Shell }
import ./request_form { Entry, RequestForm }
import ./request_list { RequestList }
import ./statement { Statement }

view PlannerScreen() at "/" in Shell {
  live mine = await Server.balances.mine()
  live me = await Server.account.me()

  <title>"My leave"</title>
  if @mine is some(overview) {
    <Planner overview={overview}/>
  } else {
    <h1>"Welcome, {@me.name}"</h1>
    <div class="empty">
      <p>"Your leave hasn't been set up yet."</p>
      if @me.is_admin {
        <p>"Set the time zone under Workplace, and then give each person an allowance."</p>
        <a class="button primary" href="/people">"Set up people"</a>
      } else {
        <p>"Ask an admin to do that, and your balance will appear here."</p>
      }
    </div>
  }
}

view Planner(overview: Overview) {
  var chosen: Date? = overview.outlook.earliest()
  var entry = Entry {}
  live trial = @entry.trial(overview.outlook)

  task follow_first_day {
    restart on @entry.first

    if @entry.first is some(day) { @chosen = day }
  }

  <header>
    <hgroup>
      <h1>"My leave"</h1>
      <p>
        "Today is {date_text(overview.outlook.today)}. Your requests go to {overview.supervisor else "an admin"}."
      </p>
    </hgroup>
  </header>
  <Figures outlook={overview.outlook}/>
  <div class="planner">
    <Forecast overview={overview} chosen={edit @chosen} trial={@trial}>
      view button(day) {
        <button on.click={@entry = Entry { first: day, last: day }}>"Start from this day"</button>
      }
    </Forecast>
    <RequestForm overview={overview} entry={edit @entry}/>
  </div>
  <div class="records">
    <div class="stack">
      <RequestList overview={overview} is_own={true}/>
      <Holidays outlook={overview.outlook}/>
    </div>
    <Statement outlook={overview.outlook}/>
  </div>
}

view Holidays(outlook: Outlook) {
  live coming =
    outlook.holidays.filter(it => outlook.today <= it.date <= calendar.horizon(outlook.today))

  if not @coming.is_empty() {
    <section>
      <h2>"Holidays ahead"</h2>
      <ul class="list">
        for i, holiday in @coming key i {
          <li>
            <div>{holiday.name}</div>
            <span class="muted">"{weekday_name(holiday.date)}, {date_text(holiday.date)}"</span>
          </li>
        }
      </ul>
    </section>
  }
}
