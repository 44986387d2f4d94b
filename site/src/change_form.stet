// The form that changes accepted leave, and tries the change in that leave's place as it's typed.
import calls
import widgets/toasts
import ../../share/calendar
import ../../share/hours { Hours, hours_text }
import ../../share/leave { Leave }
import ../../share/outlook { Outlook, Wish, shortfall_text }
import ../../share/room
import ../../share/shown_request { ShownRequest }
import ../../share/swap
import ../../share/wording { cost_text }
import ../../src/balances { Overview }
import ../../src/requests
import ./balance_chart { Trial }
import ./request_form { Crowding, Entry, FreeHolidays, WishFields }
import ./request_list { can_change }

// What to try on the chart, which is nothing until the dates make sense.
pub fn trial(overview: Overview, request: ShownRequest, entry: Entry) -> Trial {
  if not can_change(overview, request) { return Trial {} }
  wish = entry.wish() else return Trial {}
  now = swap.changed(overview.outlook, request.leave, wish) catch _ { return Trial {} }
  Trial {
    days: calendar.charged(now.days, overview.outlook.holidays),
    in_place_of: request.charged(),
  }
}

pub view ChangeForm(overview: Overview, request: ShownRequest, edit entry: Entry, on.close) {
  live decision = calls.deciding_on(request)

  <form
    class="card"
    aria-label="Change leave"
    key={request.id}
    on.submit={
      wish = @entry.wish() else return
      status = await Server.requests.change(@decision.seen, wish, form)
      toasts.show(
        if status is :waiting {
          "Your change has been sent."
        } else {
          "Your leave has been changed."
        },
        kind: :success,
      )
      await on.close()
    }
  >
    <h2>"Change {request.leave.span()}"</h2>
    <WishFields
      outlook={overview.outlook}
      entry={edit @entry}
      note={request.note}
      only_last_day={
        request.leave.first <= overview.outlook.today
          and @entry.first == request.leave.first
          and @entry.hours_a_day == request.leave.hours_a_day
      }
    />
    <div class="verdict stack" role="status">
      if not can_change(overview, request) {
        <p class="alert warning">"That leave can't be changed now."</p>
      } else if @entry.wish() is some(wish) and wish != request.leave.wish() {
        <Preview overview={overview} request={request} wish={wish}/>
      } else if request.leave.first <= overview.outlook.today {
        <p class="muted">"It has begun, so only its last day can change."</p>
      } else {
        <p class="muted">
          "Choose your new dates, and the chart will show them in place of the old."
        </p>
      }
    </div>
    <div class="row">
      <button class="primary">"Send change"</button>
      <button type="button" class="ghost" on.click={on.close()}>"Keep it as it is"</button>
    </div>
  </form>
}

type Outcome = allowed(Leave) | refused(Text)

fn outcome(outlook: Outlook, request: ShownRequest, wish: Wish) -> Outcome {
  :allowed(swap.changed(outlook, request.leave, wish) catch bad { return :refused(bad.problem) })
}

view Preview(overview: Overview, request: ShownRequest, wish: Wish) {
  match outcome(overview.outlook, request, wish) {
    :refused(problem) => <p class="alert warning">{problem}</p>
    :allowed(now) => <Swap overview={overview} request={request} now={now}/>
  }
  <FreeHolidays outlook={overview.outlook} wish={wish}/>
}

view Swap(overview: Overview, request: ShownRequest, now: Leave) {
  live days = calendar.charged(now.days, overview.outlook.holidays)
  live swapped = overview.outlook.plan.swapping(request.charged(), @days)
  live swallowed =
    Outlook { ..overview.outlook, plan: @swapped }.at_risk() - overview.outlook.at_risk()

  <p>
    "It would cost {cost_text(@days)} in place of {cost_text(request.charged())}. {ceiling_text(@swallowed)}"
  </p>
  if room.shortfall(@swapped) is some(short) {
    <p class="alert danger">"It doesn't fit. {shortfall_text(short)}"</p>
  } else {
    <p class="alert success">
      "It fits. From then on, your lowest balance is {hours_text(room.lowest_from(@swapped, now.first))}."
      if now.is_within(request.leave) {
        " It only gives time back, so it takes effect at once."
      } else {
        " Your leave stays as it is until this is accepted."
      }
    </p>
    <Crowding overview={overview} tried={@swapped}/>
  }
}

fn ceiling_text(swallowed: Hours) -> Text {
  amount: Text = if swallowed == 0 {
    "no more and no less"
  } else {
    "{hours_text(swallowed.abs())} {if swallowed > 0 { "more" } else { "less" }}"
  }

  "The ceiling would swallow {amount} in the next year."
}
