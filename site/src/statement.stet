// The figures behind the chart, a month to a row, and any corrections.
import extra/data_table
import ../../share/calendar
import ../../share/hours { Hours, hours_number, hours_text }
import ../../share/months { month_of }
import ../../share/outlook { Outlook }
import ../../share/wording { date_text, month_text }

pub view Statement(outlook: Outlook) {
  var shows_earlier = false
  live this_month = month_of(outlook.today)
  live corrections = outlook.plan.allowance.corrections
  live lines = outlook.plan.statement(month_of(calendar.horizon(outlook.today)))
    .filter(line => @shows_earlier or line.number >= @this_month)
  live columns = [
    data_table.column("number", "Month"),
    data_table.column("earned", "Earned"),
    data_table.column("lost", "Lost"),
    data_table.column("corrected", "Corrected"),
    data_table.column("taken", "Leave"),
    data_table.column("closing", "Balance"),
  ]
    .filter(column => column.field != "corrected" or not @corrections.is_empty())
    .map(column => data_table.Column { ..column, sortable: false })
  live table = data_table.table(@lines, line => "{line.number}", @columns)

  <section class="statement">
    <header>
      <h2>"Monthly statement"</h2>
      if outlook.plan.allowance.first_month() < @this_month {
        <label>
          <input type="checkbox" role="switch" checked={edit @shows_earlier}/>"Earlier months"
        </label>
      }
    </header>
    <data_table.Table table={@table} label="Hours by month" cards={false}>
      view cell(line, field) {
        match field {
          "number" => "{month_text(line.number)}"
          "earned" => <Amount hours={line.earned}/>
          "lost" => <span class="warning"><Amount hours={line.lost}/></span>
          "corrected" => <Amount hours={line.corrected}/>
          "taken" => <Amount hours={line.taken}/>
          else => <b>{hours_number(line.closing)}</b>
        }
      }
    </data_table.Table>
    if @shows_earlier or @table.page_count > 1 { <data_table.Footer table={@table}/> }
    <small class="muted">
      "Hours arrive on the 1st. Each balance is for the month's end, and counts only accepted leave."
    </small>
    if not @corrections.is_empty() {
      <h3>"Corrections"</h3>
      <ul class="list corrections">
        for i, correction in @corrections key i {
          <li>
            <div>
              {correction.reason}<small>"{correction.made_by}, {date_text(correction.date)}"</small>
            </div>
            <b>{hours_text(correction.hours)}</b>
          </li>
        }
      </ul>
    }
  </section>
}

view Amount(hours: Hours) {
  if hours == 0 { <span class="muted">"–"</span> } else { {hours_number(hours)} }
}
