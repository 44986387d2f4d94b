// The requests that are waiting for this supervisor, beside the one that's open.
import avatar { Avatar }
import calls
import locale
import widgets/toasts
import ../../share/hours { hours_text }
import ../../share/outlook { shortfall_text }
import ../../share/wording { cost_text, date_text, hours_a_day_text, late_change, late_request }
import ../../src/balances
import ../../src/decisions
import ../../src/team { Waiting }
import ./balance_chart { BalanceChart, Trial }
import ./layout { Field, Shell }

view InboxScreen() at "/requests" in Shell {
  live waiting = await Server.team.waiting()
  var picked: Text? = none
  live open = @waiting.first_where(it => @picked is none or key_of(it) == @picked)

  // Only the supervisor's own press opens another request. Otherwise one that arrives or is
  // withdrawn could put someone else's under the Accept button.
  task stay_on_open {
    restart on @open

    if @open is some(item) { @picked = key_of(item) }
  }

  <title>"Requests"</title>
  <header>
    <hgroup><h1>"Requests"</h1><p>"Waiting for your decision, soonest first."</p></hgroup>
  </header>
  if not @waiting.is_empty() {
    <div class="inbox" tabindex="-1">
      <ul>
        for item in @waiting key key_of(item) {
          <li>
            <InboxButton
              item={item}
              aria-pressed={@open == item}
              on.click={@picked = key_of(item)}
            />
          </li>
        }
      </ul>
      if @open is some(open) {
        <Review item={open} key={key_of(open)}>
          <Decision item={open} on.decide={@picked = none}/>
        </Review>
      } else {
        <p class="empty">"That request is no longer waiting for you. Choose another."</p>
      }
    </div>
  } else {
    <p class="empty">"Nothing is waiting for you."</p>
  }
}

fn key_of(item: Waiting) -> Text { "{item.request.person_id} {item.request.id}" }

view InboxButton(item: Waiting, ...button) {
  <button class="plain" ...>
    <Avatar name={item.name}/>
    <span class="who">
      <b>{item.name}</b><small>{item.request.leave.span()}</small>
      if item.request.replaces is some(was) {
        <small>"Change from {was.span()}"</small>
      }
    </span>
    match item.effect {
      :fits(_) => <span class="badge success">"Fits"</span>
      :falls_short(_) => <span class="badge danger">"Short"</span>
      :too_late => <span class="badge warning">"Too late"</span>
    }
  </button>
}

view Review(item: Waiting, children: view()) {
  live request = item.request
  live overview = Server.balances.of_person(@request.person_id)

  <div class="card stack">
    <hgroup>
      <h2>
        <a href="/team/{@request.person_id}">{item.name}</a>
        ", {@request.leave.span()}"
      </h2>
      <p>
        if @request.replaces is none {
          {cost_text(@request.charged())}
        } else {
          "A change to accepted leave"
        }
        ", requested on {date_text(@request.sent)}"
      </p>
    </hgroup>
    if @request.replaces is some(was) {
      <dl class="old-and-new">
        <dt>"Old"</dt>
        <dd>
          "{was.span()} · {cost_text(was.charged)} · {hours_a_day_text(was.dates.hours_a_day)}"
        </dd>
        <dt>"New"</dt>
        <dd>
          "{@request.leave.span()} · {cost_text(@request.charged())} · {hours_a_day_text(@request.leave.hours_a_day)}"
        </dd>
      </dl>
    }
    if not @request.note.is_blank() { <p>"“{@request.note}”"</p> }
    match item.effect {
      :fits(lowest) => <p class="alert success">
        "It fits. From then on, their lowest balance is {hours_text(lowest)}."
      </p>
      :falls_short(short) => <p class="alert danger">
        "It can't be accepted. {shortfall_text(short)}"
      </p>
      :too_late => <p class="alert warning">
        if @request.replaces is none { {late_request} } else { {late_change} }
      </p>
    }
    if not item.also_away.is_empty() { <p>"Also away then: {locale.list(item.also_away)}."</p> }
    children()
    if @overview is some(theirs) {
      <BalanceChart overview={theirs} trial={Trial.of(@request)}/>
    }
  </div>
}

view Decision(item: Waiting, on.decide) {
  live decision = calls.deciding_on(item.request)
  var is_returning = false

  if @is_returning {
    <form
      on.submit={
        await Server.decisions.send_back(@decision.seen, form)
        toasts.show("Returned to {item.name}.")
        await on.decide()
      }
    >
      <Field label="Why are you returning it?" name="reason" required autofocus autocomplete="off"/>
      <div class="row">
        <button class="primary">"Return it"</button>
        <button type="button" class="ghost" on.click={@is_returning = false}>"Back"</button>
      </div>
    </form>
  } else {
    <div class="row">
      <button
        class="primary"
        disabled={item.effect is not :fits(_)}
        on.click={
          await Server.decisions.accept(@decision.seen)
          toasts.show("Accepted for {item.name}.", kind: :success)
          await on.decide()
        }
      >
        "Accept"
      </button>
      <button on.click={@is_returning = true}>"Return…"</button>
    </div>
  }
}
