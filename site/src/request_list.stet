// Someone's requests. What's still to come is listed first, and the rest is folded away.
import calls
import widgets/dialog
import ../../share/calendar
import ../../share/hours { hours_text }
import ../../share/leave { Status }
import ../../share/shown_request { ShownRequest }
import ../../share/wording { cost_text }
import ../../src/balances { Overview }
import ../../src/requests

pub view RequestList(overview: Overview, is_own: Bool, on.begin_change: ShownRequest) {
  // A waiting change is listed under its leave.
  live listed = overview.requests.filter(it => it.status is not :waiting or it.replaces is none)
  live coming = @listed.filter(it => is_coming(overview, it))
  live earlier = @listed.filter(it => not is_coming(overview, it)).reversed()

  <section>
    <h2>"Requests"</h2>
    if @coming.is_empty() { <p class="empty">"Nothing is planned yet."</p> }
    <ul class="list requests" tabindex="-1">
      for request in @coming {
        <RequestRow
          request={request}
          overview={overview}
          is_own={is_own}
          on.begin_change={on.begin_change(request)}
        />
        if waiting_change(overview, request) is some(change) {
          <RequestRow request={change} overview={overview} is_own={is_own} key={change.id}/>
        }
      }
    </ul>
    if not @earlier.is_empty() {
      <details>
        <summary>"Past and canceled ({@earlier.size})"</summary>
        <ul class="list">
          for request in @earlier {
            <RequestRow request={request} overview={overview} is_own={is_own}/>
          }
        </ul>
      </details>
    }
  </section>
}

fn waiting_change(overview: Overview, request: ShownRequest) -> ShownRequest? {
  overview.requests.first_where(it => it.status is :waiting and it.replaces?.id == request.id)
}

pub fn can_change(overview: Overview, request: ShownRequest) -> Bool {
  request.status is :accepted
    and request.leave.last >= overview.outlook.today
    and waiting_change(overview, request) is none
}

fn is_coming(overview: Overview, request: ShownRequest) -> Bool {
  request.status is :waiting
    or waiting_change(overview, request) is not none
    or (request.status is not :canceled | :changed and request.leave.last >= overview.outlook.today)
}

view RequestRow(request: ShownRequest, overview: Overview, is_own: Bool, on.begin_change) {
  live today = overview.outlook.today
  live span = request.leave.span()
  live decision = calls.deciding_on(request)

  <li
    class="request"
    tabindex="-1"
    class.under-leave={request.status is :waiting and request.replaces is not none}
  >
    <div>
      if request.replaces is some(was) {
        <b>"Change to {@span}"</b>
        <small>"In place of {was.span()}"</small>
      } else {
        <b>{@span}</b>
      }
      <small>
        {cost_text(request.charged())}
        if not request.note.is_blank() { " · {request.note}" }
      </small>
      if request.decided_by is some(name) and request.status is not :canceled | :changed {
        <small>
          if request.reason is some(reason) { "{name}: “{reason}”" } else { "Accepted by {name}" }
        </small>
      }
    </div>
    if is_own and request.status is :waiting {
      <button
        class="ghost small"
        aria-label="Withdraw {if request.replaces is none { "" } else { "the change to " }}{@span}"
        on.click={await Server.requests.withdraw(@decision.seen)}
      >
        "Withdraw"
      </button>
    }
    if is_own and can_change(overview, request) {
      <button class="ghost small" aria-label="Change {@span}" on.click={on.begin_change()}>
        "Change"
      </button>
    }
    if is_own and request.status is :accepted and request.leave.last > @today {
      <button
        class="ghost small"
        aria-label="Cancel {@span}"
        on.click={
          detail = effect_of_canceling(overview, request)
          if await dialog.confirm(
            "Cancel {@span}?",
            detail,
            accept: "Cancel leave",
            decline: "Keep it",
            is_destructive: true,
          ) {
            await Server.requests.cancel(@decision.seen)
          }
        }
      >
        "Cancel"
      </button>
    }
    (label, tone) = badge(
      request.status,
      is_late: request.is_too_late(@today),
      is_over: request.leave.last < @today,
    )
    <span class="badge {tone}">{label}</span>
  </li>
}

table badge(status: Status, is_late: Bool, is_over: Bool) -> (Literal, Literal) {
  :waiting  | false | _     => ("Waiting", "waiting")
  :waiting  | true  | _     => ("Not decided in time", "warning")
  :accepted | _     | false => ("Accepted", "success")
  :accepted | _     | true  => ("Taken", "")
  :returned | _     | _     => ("Returned", "danger")
  :canceled | _     | _     => ("Canceled", "")
  :changed  | _     | _     => ("Changed", "")
}

fn effect_of_canceling(overview: Overview, request: ShownRequest) -> Text {
  outlook = overview.outlook
  freed = request.charged().filter(day => day.date > outlook.today)
  var lighter = copy outlook
  lighter.plan.leave.retain(day => not freed.has(day))
  swallowed = lighter.at_risk() - outlook.at_risk()

  var text: Text = "You'd get back {hours_text(calendar.total(freed))}."
  if swallowed > 0 {
    text += " The ceiling would then swallow {hours_text(swallowed)} more in the next year."
  }

  if freed.size < request.charged().size { text += " The days through today stay taken." }
  if waiting_change(overview, request) is some(change) {
    text += " Your change to {change.leave.span()} is withdrawn too."
  }

  text
}
