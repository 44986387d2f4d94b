// The first screen, where someone plans their own leave.
import time { Date }
import ../../share/calendar
import ../../share/outlook { Outlook }
import ../../share/shown_request { ShownRequest }
import ../../share/wording { date_text, deciders_text, weekday_name }
import ../../src/account
import ../../src/balances { Overview }
import ./change_form { ChangeForm }
import ./figures { Figures }
import ./forecast { Forecast }
import ./layout { Shell }
import ./request_form { Entry, RequestForm }
import ./request_list { RequestList }
import ./statement { Statement }

view PlannerScreen() at "/" in Shell {
  live mine = await Server.balances.mine()
  live me = await Server.account.me()

  <title>"My leave"</title>
  if @mine is some(overview) {
    <Planner overview={overview}/>
  } else {
    <h1>"Welcome, {@me.name}"</h1>
    <div class="empty">
      <p>"Your leave hasn't been set up yet."</p>
      if @me.is_admin {
        <p>"Set the time zone under Workplace, and then give each person an allowance."</p>
        <a class="button primary" href="/people">"Set up people"</a>
      } else {
        <p>"Ask an admin to do that, and your balance will appear here."</p>
      }
    </div>
  }
}

view Planner(overview: Overview) {
  var chosen: Date? = overview.outlook.earliest()
  var entry = Entry {}
  var changing_id: Int? = none
  var change = Entry {}
  live changing = overview.requests.first_where(it => it.id == @changing_id)
  live trial = match @changing {
    some(request) => change_form.trial(overview, request, @change)
    none => @entry.trial(overview.outlook)
  }

  fn begin_change(request: ShownRequest) {
    @changing_id = request.id
    leave = request.leave
    @change = Entry { first: leave.first, last: leave.last, hours_a_day: leave.hours_a_day }
    Window.focus(if leave.first <= overview.outlook.today { "last-day" } else { "first-day" })
  }

  fn start_from(day: Date) {
    @changing_id = none
    @entry = Entry { first: day, last: day }
  }

  task pick_first_day_on_chart {
    restart on @entry.first

    if @entry.first is some(day) { @chosen = day }
  }

  <header>
    <hgroup>
      <h1>"My leave"</h1>
      <p>
        "Today is {date_text(overview.outlook.today)}. Your requests go to {deciders_text(overview.supervisor, overview.deputy)}."
      </p>
    </hgroup>
  </header>
  <Figures outlook={overview.outlook}/>
  <div class="planner">
    <Forecast overview={overview} chosen={edit @chosen} trial={@trial}>
      view button(day) {
        <button on.click={start_from(day)}>"Start from this day"</button>
      }
    </Forecast>
    if @changing is some(request) {
      <ChangeForm
        overview={overview}
        request={request}
        entry={edit @change}
        key={request.id}
        on.close={@changing_id = none}
      />
    } else {
      <RequestForm overview={overview} entry={edit @entry}/>
    }
  </div>
  <div class="records">
    <div class="stack">
      <RequestList overview={overview} is_own={true} on.begin_change={begin_change(value)}/>
      <Holidays outlook={overview.outlook}/>
    </div>
    <Statement outlook={overview.outlook}/>
  </div>
}

view Holidays(outlook: Outlook) {
  live coming =
    outlook.holidays.filter(it => outlook.today <= it.date <= calendar.horizon(outlook.today))

  if not @coming.is_empty() {
    <section>
      <h2>"Holidays ahead"</h2>
      <ul class="list">
        for i, holiday in @coming key i {
          <li>
            <div>{holiday.name}</div>
            <span class="muted">"{weekday_name(holiday.date)}, {date_text(holiday.date)}"</span>
          </li>
        }
      </ul>
    </section>
  }
}
