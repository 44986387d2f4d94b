// A supervisor's team: who is away when, and where each balance stands.
import avatar { Avatar }
import time { YearMonth }
import extra/data_table
import ../../share/hours { hours_text }
import ../../share/wording { date_text }
import ../../src/team { Standing }
import ./away_calendar { AwayCalendar }
import ./layout { Shell }

view TeamScreen(month: YearMonth? = none) at "/team" in Shell {
  live away = await Server.team.away(month)
  live standings = await Server.team.standings()

  <title>"Team"</title>
  <h1>"Team"</h1>
  if @standings.is_empty() {
    <p class="empty">"Nobody is on your team yet."</p>
  } else {
    <AwayCalendar away={@away}/>
    <Balances standings={@standings}/>
  }
}

view Balances(standings: List<Standing>) {
  live columns = [
    data_table.column("name", "Name"),
    data_table.column("balance", "Balance today"),
    data_table.column("free", "Free this month"),
    data_table.column("at_risk", "At risk"),
    data_table.column("next_leave", "Next day off", numeric: true),
  ]
  live table = data_table.table(standings, it => it.id, @columns, default_sort: "name")

  <section class="balances">
    <header>
      <h2>"Balances"</h2><div class="search"><data_table.Search table={@table}/></div>
    </header>
    <data_table.Table table={@table} label="Balances">
      view cell(person, field) {
        match field {
          "name" => <a class="row-link person" href="/team/{person.id}" aria-label={person.name}>
            <Avatar name={person.name}/>{person.name}
          </a>
          "balance" => "{hours_text(person.balance)}"
          "free" => "{hours_text(person.free)}"
          "at_risk" => <span class.warning={person.at_risk > 0}>{hours_text(person.at_risk)}</span>
          else => "{person.next_leave.map(day => date_text(day)) else "–"}"
        }
      }
    </data_table.Table>
    if standings.size > 10 { <data_table.Footer table={@table}/> }
  </section>
}
