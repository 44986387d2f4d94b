import calls { Edit }
import server/access_test { Customer }
import server/scenarios { anonymous }
import server/two_worlds
import ../share/samples { date }
import ../share/shown_request { ShownRequest }
import ./account { UserName, joined, signed_in }
import ./allowances
import ./main { play }
import ./office { Staffing, accepting, ann_and_sam, asking, hire, usual, with_deputy }
import ./people
import ./team
import ./workplace

// This fails if a user can see or change what's another's, or use what's only for admins. It finds
// each export by itself.
test "each route keeps users apart" with scenarios {
  set_time_limit(5m)
  access_test.run(play, set_up_users, [
    :shared("/_calls/account/join"),
    :shared("/_calls/reset/*"),
  ])
}

// This plays a scene twice, changing only a secret, and fails if any route then sends an outsider
// something different.
test "only admins can tell what a member's email address is" with scenarios {
  set_time_limit(5m)
  two_worlds.run(play, worlds => {
    (admin, bo) = (signed_in("admin"), hire("bo"))
    _ = worlds.secretly_either(
      owner: admin,
      outsiders: [bo.client, anonymous()],
      () => admin.post_call(Server.people.invite("Ann", "ann@example.com", :employee)),
      () => admin.post_call(Server.people.invite("Ann", "amy@example.com", :employee)),
    )

    admin.send(accepting(bo.ask("2027-05-03", "2027-05-04", "ann@example.com")))
    shorter = bo.change(bo.newest(), "2027-05-03", "2027-05-03")
    bo.withdraw(bo.change(shorter, "2027-05-05", "2027-05-05"))
    expect bo.accept(shorter) fails _
    expect bo.send_back(shorter, "ann@example.com") fails _
    bo.cancel(shorter)
    expect bo.client.send(Server.account.rename(Edit<UserName>.of("bo", "ann@example.com"))) fails _
    expect bo.client.send(Server.workplace.set_zone(Edit<Text?>.of("UTC", "Asia/Tokyo"))) fails _
  })
}

test "an employee can't tell what a colleague has, asks for or is given" with scenarios {
  set_time_limit(5m)
  two_worlds.run(play, worlds => {
    (admin, (ann, sam)) = (signed_in("admin"), ann_and_sam())
    (bo, tia) = (hire("bo", boss: sam.id), hire("tia", :supervisor))
    _ = worlds.secretly(owner: ann.client, outsiders: [bo.client, tia.client, anonymous()], () => {
      _ = ann.change(
        ann.book(sam, "2027-04-05", "2027-04-09", "Surgery"),
        "2027-04-06",
        "2027-04-12",
      )
      admin.send(Server.allowances.correct(ann.id, 8, "Overtime"))
      ann.client.post_call(asking("2027-05-03", "2027-05-03"))
    })

    for outsider in [bo, tia] {
      outsider.withdraw(outsider.ask("2027-05-03", "2027-05-03"))
      admin.send(accepting(outsider.ask("2027-04-05", "2027-04-09")))
      _ = outsider.change(outsider.newest(), "2027-04-05", "2027-04-08")
      outsider.cancel(outsider.newest())

      // The refusal mustn't say whether Ann has a request with this id.
      guess = ShownRequest { ..outsider.newest(), person_id: ann.id }
      expect outsider.accept(guess) fails _
      expect outsider.send_back(guess, "No") fails _
    }
  })
}

test "a deputy who has been replaced can't tell what the team does, and nor can a deputy's deputy"
    with scenarios {
  set_time_limit(5m)
  two_worlds.run(play, worlds => {
    Staffing { ann, sam, tess, uma, .. } = with_deputy()
    (admin, vi) = (signed_in("admin"), hire("vi", :supervisor))

    // Tess is now a former deputy, Uma is the present one, and Vi is hers.
    known = ann.book(tess, "2027-06-07", "2027-06-07")
    sam.set_deputy(uma.id)
    uma.set_deputy(vi.id)
    _ = worlds.secretly(owner: admin, outsiders: [tess.client, vi.client], () => {
      _ = ann.book(uma, "2027-03-08", "2027-03-10", "Surgery")
      ann.client.post_call(asking("2027-05-03", "2027-05-03"))
    })

    for outsider in [tess, vi] {
      moving = Server.workplace.set_zone(Edit<Text?>.of("UTC", "Asia/Tokyo"))
      expect outsider.client.send(moving) fails _

      // The refusal mustn't say whether Ann has sent another request since.
      guess = ShownRequest { ..known, id: known.id + 1 }
      expect outsider.accept(guess) fails _
      expect outsider.send_back(guess, "No") fails _
    }
  })
}

const only_for_admins: List<Text> = [
  "/_calls/people/*", "/_calls/allowances/*", "/_calls/workplace/*",
]

// This is called for each of two teams, on one server.
fn set_up_users(name: Str) -> Customer {
  (signed_out, admin) = (joined("old-{name}"), signed_in("admin"))
  expect signed_out.post("/_calls/sign_out", "").status() == 204
  (boss, leaver) = (hire("boss-{name}", :supervisor), hire("left-{name}", :admin))
  (worker, newcomer) = (hire(name, boss: boss.id), joined("came-{name}"))
  deputy = hire("deputy-{name}", :supervisor)
  note: Text = "A trip for {name}"
  boss.accept(worker.ask("2027-04-05", "2027-04-05", note))
  _ = worker.change(worker.newest(), "2027-04-05", "2027-04-05", 4)
  worker.cancel(worker.newest())
  boss.send_back(worker.ask("2027-04-06", "2027-04-06"), note)
  worker.withdraw(worker.ask("2027-04-07", "2027-04-07"))
  _ = worker.ask("2027-03-08", "2027-03-08", note)
  _ = boss.client.send(Server.team.away(date("2027-03-08").year_month()))

  // These only work once, so they come last, for the others to try first.
  _ = admin.send(Server.people.set_deputy(boss.id, Edit<Text?>.of(none, deputy.id)))
  _ = admin.send(
    Server.allowances.rearrange(worker.id, Edit.of(usual(boss.id), usual(boss.id, 90)))
  )
  _ = hire("new-{name}")
  _ = newcomer.send(Server.account.rename(Edit<UserName>.of("came-{name}", "Came {name}")))
  Customer {
    people: [boss.client, deputy.client, worker.client, newcomer],
    staff: [copy admin],
    staff_only: only_for_admins,
    refused: [(signed_out, "/_calls/account/me")],
    leavers: [(leaver.client, admin.new_call(Server.people.set_disabled(leaver.id, true)))],
  }
}
