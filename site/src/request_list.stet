// Someone's requests. What's still to come is listed first, and the rest is folded away.
import calls
import time { Date }
import widgets/dialog
import ../../share/calendar
import ../../share/hours { hours_text }
import ../../share/outlook { Outlook }
import ../../share/wording { cost_text, span_text }
import ../../src/balances { Overview }
import ../../src/requests { ShownRequest, Status }

pub view RequestList(overview: Overview, is_own: Bool) {
  live coming = overview.requests.filter(it => is_coming(it, overview.outlook.today))
  live earlier =
    overview.requests.filter(it => not is_coming(it, overview.outlook.today)).reversed()

  <section>
    <h2>"Requests"</h2>
    if @coming.is_empty() { <p class="empty">"Nothing is planned yet."</p> }
    <ul class="list requests" tabindex="-1">
      for request in @coming {
        <RequestRow request={request} outlook={overview.outlook} is_own={is_own}/>
      }
    </ul>
    if not @earlier.is_empty() {
      <details>
        <summary>"Past and canceled ({@earlier.size})"</summary>
        <ul class="list">
          for request in @earlier {
            <RequestRow request={request} outlook={overview.outlook} is_own={is_own}/>
          }
        </ul>
      </details>
    }
  </section>
}

fn is_coming(request: ShownRequest, today: Date) -> Bool {
  request.status is :waiting or (request.status is not :canceled | :changed and request.last >= today)
}

view RequestRow(request: ShownRequest, outlook: Outlook, is_own: Bool) {
  live span = span_text(request.first, request.last)
  live decision = calls.deciding_on(request)

  <li tabindex="-1">
    <div>
      <b>{@span}</b>
      <small>
        {cost_text(request.days)}
        if not request.note.is_blank() { " · {request.note}" }
      </small>
      if request.decided_by is some(name) and request.status is not :canceled | :changed {
        <small>
          if request.reason is some(reason) { "{name}: “{reason}”" } else { "Accepted by {name}" }
        </small>
      }
    </div>
    if is_own and request.status is :waiting {
      <button
        class="ghost small"
        aria-label="Withdraw {@span}"
        on.click={await Server.requests.withdraw(@decision.seen)}
      >
        "Withdraw"
      </button>
    }
    if is_own and request.status is :accepted and request.last > outlook.today {
      <button
        class="ghost small"
        aria-label="Cancel {@span}"
        on.click={
          detail = effect_of_canceling(outlook, request)
          if await dialog.confirm(
            "Cancel {@span}?",
            detail,
            accept: "Cancel leave",
            decline: "Keep it",
            is_destructive: true,
          ) {
            await Server.requests.cancel(@decision.seen)
          }
        }
      >
        "Cancel"
      </button>
    }
    (label, tone) = badge(
      request.status,
      has_begun: request.first < outlook.today,
      is_over: request.last < outlook.today,
    )
    <span class="badge {tone}">{label}</span>
  </li>
}

table badge(status: Status, has_begun: Bool, is_over: Bool) -> (Literal, Literal) {
  :waiting  | false | _     => ("Waiting", "waiting")
  :waiting  | true  | _     => ("Not decided in time", "warning")
  :accepted | _     | false => ("Accepted", "success")
  :accepted | _     | true  => ("Taken", "")
  :returned | _     | _     => ("Returned", "danger")
  :canceled | _     | _     => ("Canceled", "")
  :changed  | _     | _     => ("Changed", "")
}

fn effect_of_canceling(outlook: Outlook, request: ShownRequest) -> Text {
  freed = request.days.filter(day => day.date > outlook.today)
  var lighter = copy outlook
  lighter.plan.leave.retain(day => not freed.has(day))
  swallowed = lighter.at_risk() - outlook.at_risk()

  var text: Text = "You'd get back {hours_text(calendar.total(freed))}."
  if swallowed > 0 {
    text += " The ceiling would then swallow {hours_text(swallowed)} more in the next year."
  }

  if freed.size < request.days.size { text += " The days through today stay taken." }
  text
}
