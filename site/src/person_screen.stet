// Someone else's leave, as their supervisor, the deputy or an admin sees it.
import time { Date }
import ../../share/wording { deciders_text }
import ../../src/balances
import ./figures { Figures }
import ./forecast { Forecast }
import ./layout { Shell }
import ./request_list { RequestList }
import ./statement { Statement }

view PersonScreen(id: Text) at "/team/{id}" in Shell {
  live overview = await Server.balances.of_person(id)
  var chosen: Date? = @overview.outlook.earliest()

  <title>{@overview.name}</title>
  <header>
    <hgroup>
      <h1>{@overview.name}</h1>
      <p>"Their requests go to {deciders_text(@overview.supervisor, @overview.deputy)}."</p>
    </hgroup>
  </header>
  <Figures outlook={@overview.outlook}/>
  <Forecast overview={@overview} chosen={edit @chosen}/>
  <div class="records">
    <RequestList overview={@overview} is_own={false}/>
    <Statement outlook={@overview.outlook}/>
  </div>
}
