// The form that asks for leave, and says whether it would fit as the dates are typed.
import time { Date }
import widgets/toasts
import ../../share/calendar
import ../../share/hours { hours_text }
import ../../share/outlook { Outlook, Wish, shortfall_text }
import ../../share/plan { DayHours, DayOff, Plan }
import ../../share/room
import ../../share/wording { cost_text, day_text }
import ../../src/balances { Overview }
import ../../src/requests
import ./balance_chart { Trial }
import ./layout { Field }

// What has been typed so far.
pub data Entry {
  first: Date? = none,
  last: Date? = none,
  hours_a_day: DayHours? = none,

  // What the last day was, even if blank, when they began this edit of the first day.
  last_before_edit: Date?? = none,
}

pub fn Entry.wish(self) -> Wish? {
  Wish { first: try @first, last: try @last, hours_a_day: @hours_a_day }
}

// The days to try on the chart, of which there are none until the dates make sense.
pub fn Entry.trial(self, outlook: Outlook) -> Trial {
  wish = @wish() else return Trial {}
  if outlook.judge(wish) is :bad_dates(_) { return Trial {} }
  Trial { days: outlook.charged_days(wish) }
}

// A date field passes through other dates as it's typed in, so each starts from the same last day.
fn Entry.adjust_last_day(edit self) {
  was = @last_before_edit else @last
  @last_before_edit = some(was)
  @last = if @first is some(day) { max(was else day, day) } else { was }
}

pub view RequestForm(overview: Overview, edit entry: Entry) {
  // allow(unchecked-edit): it only adds a request, and shows nothing that it replaces.
  <form
    class="card"
    aria-label="Request time off"
    on.submit={
      wish = @entry.wish() else return
      await Server.requests.send(wish, form)
      form.reset()
      @entry = Entry {}
      toasts.show("Your request has been sent.", kind: :success)
    }
  >
    <h2>"Request time off"</h2>
    <WishFields outlook={overview.outlook} entry={edit @entry}/>
    <div class="verdict stack" role="status">
      if @entry.wish() is some(wish) {
        <Preview overview={overview} wish={wish}/>
      } else {
        <p class="muted">
          "Choose your dates, and the chart will show what they'd do to your year."
        </p>
      }
    </div>
    <button class="primary">"Send request"</button>
  </form>
}

pub view WishFields(
  outlook: Outlook,
  edit entry: Entry,
  note: Str = "",
  only_last_day: Bool = false,
) {
  live earliest = outlook.earliest()
  live latest = calendar.horizon(outlook.today)

  <div class="pair">
    <Field
      label="First day"
      id="first-day"
      type="date"
      min="{@earliest}"
      max="{@latest}"
      required
      disabled={only_last_day}
      value={edit @entry.first}
      on.focus={@entry.last_before_edit = none}
      on.change={@entry.adjust_last_day()}
    />
    <Field
      label="Last day"
      id="last-day"
      type="date"
      min="{@earliest}"
      max="{@latest}"
      required
      value={edit @entry.last}
    />
  </div>
  <Field
    label="Hours each day"
    inputmode="decimal"
    placeholder="Whole days"
    disabled={only_last_day}
    value={edit @entry.hours_a_day}
  />
  <Field label="Note" name="note" value={note} placeholder="Optional" autocomplete="off"/>
}

view Preview(overview: Overview, wish: Wish) {
  live outlook = overview.outlook
  live verdict = @outlook.judge(wish)

  match @verdict {
    :bad_dates(problem) => <p class="alert warning">{problem}</p>
    :falls_short(short) => <p class="alert danger">
      "{cost_text(@outlook.charged_days(wish))} is too much. {shortfall_text(short)}"
    </p>
    :fits => <GoodFit overview={overview} days={@outlook.charged_days(wish)} first={wish.first}/>
  }
  <FreeHolidays outlook={@outlook} wish={wish}/>
}

pub view FreeHolidays(outlook: Outlook, wish: Wish) {
  for i, holiday in outlook.holidays if wish.first <= holiday.date <= wish.last key i {
    <small class="muted">"{day_text(holiday.date)} is {holiday.name}, which costs nothing."</small>
  }
}

view GoodFit(overview: Overview, days: List<DayOff>, first: Date) {
  live fuller = overview.outlook.plan.plus(days)
  live saved = overview.outlook.at_risk() - Outlook { ..overview.outlook, plan: @fuller }.at_risk()

  <p class="alert success">
    "{cost_text(days)} fits. From then on, your lowest balance is {hours_text(room.lowest_from(@fuller, first))}."
    if @saved > 0 { " It saves {hours_text(@saved)} from the ceiling." }
  </p>
  <Crowding overview={overview} tried={@fuller}/>
}

pub view Crowding(overview: Overview, tried: Plan) {
  live waiting = overview.requests.filter(it => it.status is :waiting)
  live replaced = @waiting.flat_map(it => it.replaces?.charged else [])

  if not tried.swapping(@replaced, @waiting.flat_map(it => it.charged())).is_covered() {
    <p class="alert warning">"There isn't enough for both this and all that's still waiting."</p>
  }
}
