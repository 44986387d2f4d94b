// Shuffles roles, teams and deputies on the real server and on a wall chart, which is written from
// NOTES.md and calls nothing in access.stet. They have to agree on who sees, decides and is mailed.
import calls { Edit }
import random
import server/scenarios
import ./account { signed_in }
import ./allowances
import ./balances
import ./main { play }
import ./office { Worker, expect_mail, hire, mail_after, returning, usual }
import ./people
import ./roles { Role }
import ./team

with scenarios

test "the server agrees with a wall chart on who sees, decides and is mailed" (seed: u32) {
  set_time_limit(3m)
  play(() => {
    var chart = Chart { pins: names.map(name => Pin { worker: hire(name, :supervisor) }) }
    var dice = random.new(seed)

    // These wait through every shuffle.
    for pin in chart.pins { _ = pin.worker.ask("2027-05-03", "2027-05-03") }
    for _ in 0..60 {
      before = copy chart
      mailed = mail_after(() => chart.shuffle(edit dice))
      expect mailed.sorted() == chart.handed_over_since(before).sorted()
      chart.compare_lists()
      chart.compare_request(dice.below(names.size), dice.below(names.size))
    }
  })
}

// In alphabetical order, as the team's lists are. The first admin isn't on the chart.
const names: List<Text> = ["ann", "bob", "sam", "tess", "uma"]

data Pin {
  worker: Worker,
  role: Role = :supervisor,
  is_disabled: Bool = false,
  boss: Int? = none,
  deputy: Int? = none,
}

data Chart { pins: List<Pin> }

fn Chart.can_lead(self, person: Int) -> Bool {
  @pins[person].role is not :employee and not @pins[person].is_disabled
}

// Their supervisor, and then the deputy.
fn Chart.leads_of(self, person: Int) -> List<Int> {
  boss = @pins[person].boss else return []
  deputy = @pins[boss].deputy else return [boss]
  if deputy == person { [boss] } else { [boss, deputy] }
}

fn Chart.decides(self, decider: Int, person: Int) -> Bool {
  decider != person and (@pins[decider].role is :admin or @leads_of(person).has(decider))
}

// Those who are mailed when this person sends a request.
fn Chart.readers_of(self, person: Int) -> List<Text> {
  var readers = @leads_of(person).map(lead => copy names[lead])
  if readers.is_empty() {
    readers.push("admin")
    for other, pin in @pins {
      if @decides(other, person) and not pin.is_disabled { readers.push(names[other]) }
    }
  }

  readers
}

// The mail that's due about the requests that were waiting.
fn Chart.handed_over_since(self, before: Chart) -> List<Text> {
  var due = List<Text>()
  for person, pin in @pins {
    if pin.is_disabled or @leads_of(person) == before.leads_of(person) { continue }
    for reader in @readers_of(person) {
      if before.readers_of(person).has(reader) { continue }
      due.push("{reader}: {names[person]} has asked for May 3, 2027.")
    }
  }

  due
}

fn Chart.id_of(self, person: Int?) -> Text? { person.map(it => copy @pins[it].worker.id) }

fn Chart.shuffle(edit self, edit dice: random.Rng) {
  (admin, person) = (signed_in("admin"), dice.below(names.size))
  other: Int? = if dice.below(6) == 0 { none } else { dice.below(names.size) }
  is_eligible = other is not some(chosen) or (chosen != person and @can_lead(chosen))
  pin = copy @pins[person]
  match dice.below(10) {
    0..=3 => {
      is_allowed = other is none or (is_eligible and @can_lead(person))
      expect (pin.worker.set_deputy(@id_of(other)) succeeds) == is_allowed
      if is_allowed { @pins[person].deputy = other }
    }
    4..=7 => {
      edited = Edit.of(usual(@id_of(pin.boss)), usual(@id_of(other)))
      expect (admin.send(Server.allowances.rearrange(pin.worker.id, edited)) succeeds)
        == is_eligible
      if is_eligible { @pins[person].boss = other }
    }
    8 if not pin.is_disabled => {
      @pins[person].role = Role.all[dice.below(3)]
      admin.send(Server.people.set_role(pin.worker.id, @pins[person].role))
    }
    else => {
      @pins[person].is_disabled = not pin.is_disabled
      admin.send(Server.people.set_disabled(pin.worker.id, not pin.is_disabled))
      if pin.is_disabled { @pins[person].worker.client = signed_in(names[person]) }
    }
  }

  if @can_lead(person) { return }
  @pins[person].deputy = none
  for edit colleague in @pins {
    if colleague.boss == person { colleague.boss = none }
    if colleague.deputy == person { colleague.deputy = none }
  }
}

fn Chart.compare_lists(self) {
  listed = signed_in("admin").send(Server.people.list())
  for viewer, pin in @pins {
    expect listed.first_where(it => it.id == pin.worker.id)?.deputy_id == @id_of(pin.deputy)
    if pin.is_disabled { continue }
    on_team = pin.worker.client.send(Server.team.standings()).map(it => it.name)
    for person, other in @pins {
      expect on_team.has(names[person]) == (@decides(viewer, person) and not other.is_disabled)
    }
  }
}

fn Chart.compare_request(self, person: Int, decider: Int) {
  if @pins[person].is_disabled or @pins[decider].is_disabled { return }
  (asker, client) = (copy @pins[person].worker, copy @pins[decider].worker.client)
  leads = @leads_of(person).map(lead => copy names[lead])
  expect [asker.overview().supervisor, asker.overview().deputy].filter_map(it => copy it) == leads
  expect_mail(@readers_of(person), "{names[person]} has asked for Apr 6, 2027.", () => {
    _ = asker.ask("2027-04-06", "2027-04-06")
  })

  (request, may_decide) = (asker.newest(), @decides(decider, person))
  expect (client.send(Server.balances.of_person(asker.id)) succeeds)
    == (may_decide or decider == person)
  expect (client.send(returning(request, "No")) succeeds) == may_decide
  if not may_decide { asker.withdraw(request) }
}
