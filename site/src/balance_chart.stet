// Draws someone's balance over the coming year.
import time { Date }
import ../../share/hours { Hours, hours_number, hours_text }
import ../../share/months
import ../../share/outlook { Outlook }
import ../../share/plan { DayOff, Month, Plan }
import ../../share/shown_request { ShownRequest }
import ../../share/wording { day_text, month_name, month_text }
import ../../src/balances { Overview }
import ./chart_shapes { Frame }

// Leave that's being considered. If it's a change, `in_place_of` has the old leave's days.
pub data Trial { days: List<DayOff> = [], in_place_of: List<DayOff>? = none }

pub fn Trial.of(request: ShownRequest) -> Trial {
  Trial { days: request.charged(), in_place_of: request.replaces?.charged }
}

pub fn Trial.over(self, plan: Plan) -> Plan { plan.swapping(@in_place_of else [], @days) }

// A trial gets a line of its own, and the hours that are marked as swallowed are then those that it
// would leave.
pub view BalanceChart(
  overview: Overview,
  trial: Trial = Trial {},
  chosen: Date? = none,
  on.choose: Date,
) {
  live plan = overview.outlook.plan
  live tried = Outlook { ..overview.outlook, plan: trial.over(@plan) }
  live frame = Frame.around(overview.outlook.today, [@plan, @tried.plan])
  live steps = @frame.steps(@plan)
  live trial_steps = @frame.steps(@tried.plan)
  live losses = @tried.losses()
  live ceiling = @plan.allowance.latest_terms().ceiling
  var is_dragging = false

  <figure>
    <div
      class="plot"
      class.pickable={chosen is not none}
      role="img"
      aria-label="The balance over the coming year. The monthly statement has its figures."
      on.pointerdown={
        @is_dragging = true
        on.choose(@frame.day_at(event.x / event.width))
      }
      on.pointermove={if @is_dragging { on.choose(@frame.day_at(event.x / event.width)) }}
      on.pointerup={@is_dragging = false}
      on.pointercancel={@is_dragging = false}
    >
      <Axes frame={@frame}/>
      for request in overview.requests
          if request.status is :accepted | :waiting and request.leave.last >= @frame.first {
        <Band frame={@frame} request={request}/>
      }
      if @frame.bottom < 0 {
        <div class="below-zero" style.height="{@frame.level(0)}%"></div>
      }
      <svg
        viewBox="0 {-@frame.top} {@frame.days()} {@frame.top - @frame.bottom}"
        preserveAspectRatio="none"
      >
        <g transform="scale(1 -1)">
          <path class="balance-area" d="{@steps} V0 H0 Z"/>
          <path class="balance-line" d={@steps}/>
          if trial != Trial {} { <path class="trial-line" d={@trial_steps}/> }
        </g>
      </svg>
      for line in @losses key line.number { <Loss frame={@frame} line={line}/> }
      <div class="ceiling" style.bottom="{@frame.level(@ceiling)}%"></div>
      if chosen is some(day) {
        <div class="marker" style.left="{@frame.left(day) + @frame.width(day, day) / 2.0}%">
          <span>{day_text(day)}</span>
          <i style.bottom="{@frame.level(@plan.balance_on(day))}%"></i>
        </div>
      }
    </div>
    <figcaption>
      <span><i class="key-balance"></i>"Balance"</span>
      if trial != Trial {} {
        kind = if trial.in_place_of is none { "request" } else { "change" }
        <span><i class="key-trial"></i>"With this {kind}"</span>
      }
      <span><i class="accepted"></i>"Accepted leave"</span>
      <span><i class="waiting"></i>"Waiting"</span>
      <span><i class="ceiling"></i>"Ceiling {hours_text(@ceiling)}"</span>
      <span><i class="swallowed"></i>"Hours it swallows"</span>
    </figcaption>
  </figure>
}

view Axes(frame: Frame) {
  for tick in frame.ticks() {
    <div class="tick" class.zero={tick == 0} style.bottom="{frame.level(Hours(tick))}%">
      <span>{hours_number(Hours(tick))}</span>
    </div>
  }
  for i, start in frame.month_starts() key i {
    <div
      class="month"
      class.odd={i % 2 == 1}
      style.left="{frame.left(start)}%"
      style.width="{frame.width(start, start.with_day(31))}%"
    >
      {month_name(start)}
      if i == 0 or start.month == 1 { <small>"{start.year}"</small> }
    </div>
  }
}

view Band(frame: Frame, request: ShownRequest) {
  <div
    class="band {request.status.name}"
    title={request.leave.span()}
    style.left="{frame.left(request.leave.first)}%"
    style.width="{frame.width(request.leave.first, request.leave.last)}%"
  ></div>
}

// The hours that weren't earned stand on top of the balance that the month begins with.
view Loss(frame: Frame, line: Month) {
  live start = months.first_day(line.number)

  <div
    class="loss swallowed"
    title="{hours_text(line.lost)} lost in {month_text(line.number)}"
    style.left="{frame.left(@start)}%"
    style.width="{frame.width(@start, @start.with_day(31))}%"
    style.bottom="{frame.level(line.closing + line.taken)}%"
    style.height="{frame.height(line.lost)}%"
  >
    <span>{hours_number(line.lost)}</span>
  </div>
}
