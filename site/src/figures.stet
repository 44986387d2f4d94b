// The four figures at the top of someone's page.
import time
import ../../share/hours { hours_text }
import ../../share/outlook { Outlook }
import ../../share/wording { day_text, month_text }

pub view Figures(outlook: Outlook) {
  live terms = outlook.plan.allowance.latest_terms()
  live balance = outlook.plan.balance_on(outlook.today)
  live free = outlook.free_today()
  live losses = outlook.losses()

  <dl class="stats">
    <div>
      <dt>"Balance today"</dt>
      <dd>{hours_text(@balance)}</dd>
      <dd>"{hours_text(@terms.monthly)} a month, up to {hours_text(@terms.ceiling)}"</dd>
    </div>
    <div>
      <dt>"Free this month"</dt>
      <dd>{hours_text(@free)}</dd>
      <dd>
        if @free < @balance {
          "{hours_text(@balance - @free)} held for later leave"
        } else {
          "Nothing is held for later"
        }
      </dd>
    </div>
    <div>
      <dt>"At risk in the next year"</dt>
      <dd class.warning={not @losses.is_empty()}>{hours_text(outlook.at_risk())}</dd>
      <dd>
        if @losses.first() is some(first) {
          "Lost to the ceiling from {month_text(first.number)}"
        } else {
          "The ceiling swallows nothing"
        }
      </dd>
    </div>
    <div>
      <dt>"Next day off"</dt>
      if outlook.next_leave() is some(date) {
        wait = time.days_between(outlook.today, date)
        <dd>{day_text(date)}</dd>
        <dd>
          if wait == 0 { "That's today" } else { "In {wait.with_noun("day", "days")}" }
        </dd>
      } else {
        <dd>"None yet"</dd>
        <dd>"No accepted leave ahead"</dd>
      }
    </div>
  </dl>
}
