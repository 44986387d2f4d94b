import server/scenarios { wait }
import ../share/samples { date }
import ./account { signed_in }
import ./main { play }
import ./office { ann_and_sam, hire }
import ./people

with scenarios

test "a supervisor's lists have just their team, and an admin's have everyone who hasn't left" {
  play(() => {
    (admin, (ann, sam), bo) = (signed_in("admin"), ann_and_sam(), hire("bo"))
    for worker in [copy ann, copy sam, copy bo] { _ = worker.ask("2027-03-05", "2027-03-05") }
    expect sam.client.send(Server.team.waiting()).map(it => it.name) == ["ann"]
    expect sam.client.send(Server.team.away(none)).people.map(it => it.name) == ["ann"]
    expect admin.send(Server.team.standings()).map(it => it.name) == ["ann", "bo", "sam"]
    expect ann.client.send(Server.team.standings()).is_empty()
    expect ann.client.send(Server.team.away(none)) fails e and e.kind is :forbidden
    admin.send(Server.people.set_disabled(bo.id, true))
    expect admin.send(Server.team.waiting_count()) == 2
  })
}

test "each waiting request says what accepting it would do" {
  play(() => {
    (ann, sam) = ann_and_sam()
    _ = (
      ann.ask("2027-05-03", "2027-05-05"),
      ann.ask("2027-04-09", "2027-04-09"),
      ann.ask("2027-03-01", "2027-03-01"),
    )
    sam.accept(ann.ask("2027-07-12", "2027-07-21"))
    wait(24h)
    expected: List<Effect> = [
      :too_late,
      :fits(8),
      :falls_short(Shortfall { date: date("2027-07-21"), lowest: -8 }),
    ]
    expect sam.client.send(Server.team.waiting()).map(it => it.effect) == expected
  })
}

test "only accepted leave on the same days counts as also away" {
  play(() => {
    (ann, sam) = ann_and_sam()
    bo = hire("bo", boss: sam.id)
    _ = ann.ask("2027-04-06", "2027-04-07")
    sam.accept(bo.ask("2027-04-08", "2027-04-08"))
    sam.accept(bo.ask("2027-04-05", "2027-04-06"))
    expect sam.client.send(Server.team.waiting())[0].also_away == ["bo"]
    bo.cancel(bo.newest())
    expect sam.client.send(Server.team.waiting())[0].also_away.is_empty()
  })
}
