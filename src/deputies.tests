// A supervisor's deputy.
import calls { Edit }
import tasks
import test_tabs { css }
import server/scenarios { kill, set_peer, start, wait }
import ../share/shown_request { ShownRequest }
import ./account { signed_in }
import ./balances
import ./main { play }
import ./office {
  Staffing, Worker, accepting, ann_and_sam, expect_mail, hire, returning, with_deputy,
  without_deputy,
}
import ./people
import ./team

with scenarios

// ## Naming one

test "an admin names, replaces and removes a deputy, but not from a screen that's behind" {
  play(() => {
    Staffing { sam, tess, uma, .. } = with_deputy()
    expect sam.deputy_id() == tess.id and tess.deputy_id() is none
    sam.set_deputy(uma.id)
    stale = Server.people.set_deputy(sam.id, Edit<Text?>.of(tess.id, none))
    expect signed_in("admin").send(stale) fails e and e.code == "changed_elsewhere"
    expect sam.deputy_id() == uma.id
    sam.set_deputy(none)
    expect sam.deputy_id() is none
  })
}

test "People shows the deputy, and offers just those who can be one" with test_tabs {
  play(() => {
    Staffing { sam, tess, uma, .. } = without_deputy()
    admin = signed_in("admin")
    admin.send(Server.people.set_disabled(hire("vi", :supervisor).id, true))
    tab = admin.open_tab("/people")
    for name in ["admin", "ann", "vi"] {
      tab.click("Change {name}@example.com")
      expect tab.is_visible("Deputy…") == (name == "admin")
      tab.press("escape")
    }

    choices: List<(Text, Text?, Text)> = [
      ("tess", tess.id, "tess"),
      ("uma", uma.id, "uma"),
      ("Nobody", none, "–"),
    ]
    for (choice, id, cell) in choices {
      tab.click("Change sam@example.com")
      tab.click("Deputy…")
      expect tab.texts(css("dialog option")) == ["Nobody", "Admin", "tess", "uma"]
      expect tab.value("Their deputy") == (sam.deputy_id() else "")
      tab.type("Their deputy", choice)
      tab.click("Save")
      expect sam.deputy_id() == id and not tab.is_visible("sam's deputy")

      // The rows are Admin, Ann, Bob, Sam, Tess, Uma and Vi.
      expect tab.texts(css("tbody tr > :nth-child(4)")) == ["–", "–", "–", cell, "–", "–", "–"]
    }
  })
}

test "neither a supervisor nor their deputy can name or remove one" {
  play(() => {
    Staffing { sam, tess, uma, .. } = with_deputy()
    for caller in [copy sam, copy tess] {
      for call in [
        Server.people.set_deputy(sam.id, Edit<Text?>.of(tess.id, uma.id)),
        Server.people.set_deputy(sam.id, Edit<Text?>.of(tess.id, none)),
        Server.people.set_deputy(tess.id, Edit<Text?>.of(none, sam.id)),
      ] {
        expect caller.client.send(call) fails e and e.kind is :forbidden
      }
    }

    expect sam.deputy_id() == tess.id and tess.deputy_id() is none
  })
}

test "a deputy and their supervisor are two supervisors or admins who aren't disabled" {
  play(() => {
    Staffing { ann, bob, sam, tess, uma } = with_deputy()
    signed_in("admin").send(Server.people.set_disabled(uma.id, true))
    expect sam.set_deputy(sam.id) fails e and e.message == "Nobody can be their own deputy."
    for id in [copy bob.id, copy uma.id, "nobody"] {
      expect sam.set_deputy(id) fails e
        and e.message == "A deputy has to be a supervisor or an admin who isn't disabled."
    }

    for other in [ann, uma] {
      expect other.set_deputy(tess.id) fails e
        and e.message == "Only a supervisor or an admin who isn't disabled can have a deputy."
    }

    expect sam.deputy_id() == tess.id
  })
}

// ## Seeing and deciding

fn team_of(boss: Worker) -> List<Text> {
  boss.client.send(Server.team.standings()).map(it => it.name)
}

fn expect_hidden(request: ShownRequest, outsider: Worker) {
  (client, id) = (copy outsider.client, copy request.person_id)
  expect client.send(Server.balances.of_person(id)) fails e and e.kind is :not_found
  expect client.send(Server.team.standings()).all(it => it.id != id)
  expect client.send(Server.team.waiting()).all(it => it.request.person_id != id)
  expect client.send(Server.team.away(request.leave.first.year_month())).people
    .all(it => it.id != id)
  expect outsider.accept(request) fails e and e.kind is :not_found
  expect outsider.send_back(request, "No") fails e and e.kind is :not_found
}

test "a new deputy accepts a request that was already waiting, after a restart" with test_tabs {
  play(() => {
    Staffing { ann, sam, tess, .. } = without_deputy()
    expect_hidden(ann.ask("2027-07-12", "2027-07-23"), tess)
    sam.set_deputy(tess.id)
    wait(20s)
    kill()
    start([])
    tab = tess.client.open_tab("/requests")
    expect tab.texts(css("nav .badge")) == ["1"]
      and tab.texts(css(".who small")) == ["Jul 12–23, 2027"]
    expect tab.is_visible("It fits. From then on, their lowest balance is 0 h.")
    expect_mail(
      ["ann"],
      "Your request for Jul 12–23, 2027 was accepted.",
      () => tab.click("Accept"),
    )
    expect ann.client.open_tab("/").is_visible("Accepted by tess")
    expect sam.client.open_tab("/requests").is_visible("Nothing is waiting for you.")
  })
}

test "a deputy returns a request or a change, as the supervisor would" {
  play(() => {
    Staffing { ann, sam, tess, .. } = with_deputy()
    request = if each(true, false) {
      ann.ask("2027-04-06", "2027-04-08")
    } else {
      ann.change(ann.book(sam, "2027-04-05", "2027-04-07"), "2027-04-06", "2027-04-08")
    }

    tess.send_back(request, "Audit")
    expect ann.newest().status is :returned and ann.newest().decided_by == "tess"
  })
}

test "once the supervisor has returned a request, the deputy's acceptance is refused" {
  play(() => {
    Staffing { ann, sam, tess, .. } = with_deputy()
    request = ann.ask("2027-04-05", "2027-04-07")
    sam.send_back(request, "Audit")
    expect tess.accept(request) fails e and e.code == "changed_elsewhere"
    expect tess.accept(ann.newest()) fails e
      and e.message == "That request has already been decided."
    expect ann.balance_on("2027-04-07") == 50 and ann.newest().decided_by == "sam"
  })
}

test "if both decide at the same moment, one decision stands, and shows who made it" {
  play(() => {
    Staffing { ann, sam, tess, .. } = with_deputy()
    request = ann.ask("2027-04-05", "2027-04-07")
    replies = simulate(only: [], () => {
      tasks.map_index(2, i => if i == 0 {
        sam.client.post_call(returning(request, "Audit"))
      } else {
        tess.client.post_call(accepting(request))
      })
    })

    expect replies.count(reply => reply.status() < 300) == 1
    if replies[0].status() < 300 {
      expect ann.newest().decided_by == "sam" and ann.balance_on("2027-04-07") == 50
    } else {
      expect ann.newest().decided_by == "tess" and ann.balance_on("2027-04-07") == 26
    }
  })
}

test "a deputy has both teams, and the supervisor is told nothing of the deputy's" with test_tabs {
  play(() => {
    Staffing { ann, bob, sam, tess, .. } = with_deputy()
    _ = (bob.book(tess, "2027-04-06", "2027-04-06"), ann.ask("2027-04-05", "2027-04-07"))
    (hers, his) = (tess.client.open_tab("/team"), sam.client.open_tab("/team"))
    for tab in [hers, his] { tab.click("Next month") }
    expect team_of(tess) == ["ann", "bob"] and hers.count(css(".balances tbody tr")) == 2
    expect hers.count(css(".asked")) == 3 and hers.attribute(css(".off"), "title") == "Apr 6: 8 h"
    expect team_of(sam) == ["ann"] and his.count(css(".asked")) == 3
    expect his.count(css(".off")) == 0 and not his.screen().contains("bob")

    for tab in [hers, his] { tab.visit("/requests") }
    expect hers.is_visible("Also away then: bob.")
    expect his.is_visible("Accept") and not his.screen().contains("bob")
  })
}

test "it isn't passed on to the deputy's deputy, and doesn't cover the supervisor's own leave" {
  play(() => {
    Staffing { ann, bob, sam, tess, uma } = with_deputy()
    tess.set_deputy(uma.id)
    expect bob.book(uma, "2027-04-05", "2027-04-07").decided_by == "uma"
    expect_hidden(ann.ask("2027-04-05", "2027-04-07"), uma)
    expect_hidden(sam.ask("2027-04-05", "2027-04-07"), tess)
  })
}

test "an admin's deputy has just those who report to that admin" {
  play(() => {
    Staffing { ann, uma, .. } = with_deputy()
    ada = hire("ada", :admin)
    (_, dee) = (hire("cy", boss: ada.id), hire("dee"))
    ada.set_deputy(uma.id)
    expect team_of(uma) == ["cy"]
    for other in [ann, dee, ada] { expect_hidden(other.ask("2027-04-05", "2027-04-07"), uma) }
    expect uma.client.send(Server.people.list()) fails e and e.kind is :forbidden
  })
}

test "a deputy who is on the team doesn't decide their own request" {
  play(() => {
    (_, sam) = ann_and_sam()
    tess = hire("tess", :supervisor, boss: sam.id)
    sam.set_deputy(tess.id)
    own = tess.ask("2027-04-05", "2027-04-07")
    expect team_of(tess) == ["ann"] and tess.client.send(Server.team.waiting_count()) == 0
    expect tess.accept(own) fails e and e.message == "Someone else has to decide your own request."
    expect sam.accept(own) succeeds
  })
}

// ## Who is told

test "the team's pages name both, and the deputy's and the supervisor's own don't" with test_tabs {
  play(() => {
    Staffing { ann, bob, sam, uma, .. } = with_deputy()
    cy = hire("cy", :supervisor, boss: uma.id)
    uma.set_deputy(cy.id)
    expected: List<(Worker, Text)> = [
      (copy ann, "sam or tess"),
      (bob, "tess"),
      (copy sam, "an admin"),
      (cy, "uma"),
    ]
    for (worker, names) in expected {
      tab = worker.client.open_tab("/")
      expect tab.is_visible("Today is Mar 1, 2027. Your requests go to {names}.")
    }

    tab = sam.client.open_tab("/team/{ann.id}")
    expect tab.is_visible("Their requests go to sam or tess.")
    sam.set_deputy(none)
    wait(15s)
    expect tab.is_visible("Their requests go to sam.")
  })
}

test "each mail about the team goes once to the supervisor and once to the deputy" {
  play(() => {
    Staffing { ann, bob, sam, tess, uma } = with_deputy()
    both: List<Text> = ["sam", "tess"]
    expect_mail(both, "ann has asked for Apr 5–7, 2027.", () => {
      _ = ann.ask("2027-04-05", "2027-04-07")
    })

    sam.accept(ann.newest())
    expect_mail(
      both,
      "ann has asked to change their leave from Apr 5–7, 2027 to Apr 6–8, 2027.",
      () => { _ = ann.change(ann.newest(), "2027-04-06", "2027-04-08") },
    )

    expect_mail(["ann"], "Your change from Apr 5–7, 2027 to Apr 6–8, 2027 was accepted.", () => {
      tess.accept(ann.newest())
    })

    expect ann.newest().decided_by == "tess"
    expect_mail(both, "ann has canceled their leave for Apr 6–8, 2027.", () => {
      ann.cancel(ann.newest())
    })

    expect_mail(["tess"], "bob has asked for Apr 6, 2027.", () => {
      _ = bob.ask("2027-04-06", "2027-04-06")
    })

    expect_hidden(bob.newest(), sam)

    // Nor does the deputy's own deputy hear of it.
    tess.set_deputy(uma.id)
    leave = ann.book(sam, "2027-05-03", "2027-05-04")
    text = "ann has changed their leave from May 3–4, 2027 to May 3, 2027. It has taken effect, with nothing to decide."
    expect_mail(both, text, () => { _ = ann.change(leave, "2027-05-03", "2027-05-03") })
  })
}

test "a deputy isn't mailed about the supervisor's leave, or about their own" {
  play(() => {
    sam = hire("sam", each(:supervisor, :admin))
    tess = hire("tess", :supervisor, boss: sam.id)
    sam.set_deputy(tess.id)
    expect_mail(["admin"], "sam has asked for Apr 6, 2027.", () => {
      _ = sam.ask("2027-04-06", "2027-04-06")
    })

    expect_mail(["sam"], "tess has asked for Apr 6, 2027.", () => {
      _ = tess.ask("2027-04-06", "2027-04-06")
    })
  })
}

test "until the supervisor has joined, the admins and the deputy are each mailed once" {
  play(() => {
    sam_id = signed_in("admin").send(Server.people.invite("sam", "sam@example.com", :supervisor)).id
    (ann, tess) = (hire("ann", boss: sam_id), hire("tess", each(:supervisor, :admin)))
    _ = signed_in("admin").send(Server.people.set_deputy(sam_id, Edit<Text?>.of(none, tess.id)))
    expect_mail(["admin", "tess"], "ann has asked for Apr 6, 2027.", () => {
      _ = ann.ask("2027-04-06", "2027-04-06")
    })
  })
}

test "a deputy who hasn't joined isn't mailed" {
  play(() => {
    (ann, sam) = ann_and_sam()
    sam.set_deputy(
      signed_in("admin").send(Server.people.invite("tess", "tess@example.com", :supervisor)).id
    )
    expect_mail(["sam"], "ann has asked for Apr 6, 2027.", () => {
      _ = ann.ask("2027-04-06", "2027-04-06")
    })
  })
}

test "mail that was held up doesn't reach a deputy who has since been replaced" {
  play(() => {
    Staffing { ann, sam, uma, .. } = with_deputy()
    set_peer("smtp", :down)
    _ = ann.ask("2027-04-06", "2027-04-06")
    sam.set_deputy(uma.id)
    expect_mail(["sam", "uma"], "ann has asked for Apr 6, 2027.", () => {
      set_peer("smtp", :ok)
      wait(5m)
    })
  })
}

// ## How it ends

test "a deputy who is replaced loses the team at once, and their decisions stand" with test_tabs {
  play(() => {
    Staffing { ann, sam, tess, uma, .. } = with_deputy()
    (april, may) = (ann.book(tess, "2027-04-05", "2027-04-07"), ann.ask("2027-05-03", "2027-05-03"))
    (inbox, forecast) = (tess.client.open_tab("/requests"), tess.client.open_tab("/team/{ann.id}"))
    expect forecast.is_visible("Accepted by tess")
    inbox.set_network(:late_request(2s))
    inbox.click("Accept")
    sam.set_deputy(uma.id)
    wait(15s)
    expect inbox.is_visible("That person isn't on your team.")
    expect forecast.is_visible("That person isn't on your team.")
    expect not forecast.screen().contains("40 h")
    expect_hidden(may, tess)

    uma.accept(may)
    expect april.decided_by == "tess" and ann.overview().requests[0] == april
    expect ann.newest().status is :accepted and ann.newest().decided_by == "uma"
  })
}

test "it ends for good when either of the two is disabled or made an employee" {
  play(() => {
    Staffing { ann, sam, tess, uma, .. } = with_deputy()
    (admin, ada) = (signed_in("admin"), hire("ada", :admin))
    ada.set_deputy(uma.id)
    id = each(sam.id, tess.id)
    if each(true, false) {
      admin.send(Server.people.set_role(id, :employee))
      admin.send(Server.people.set_role(id, :supervisor))
    } else {
      admin.send(Server.people.set_disabled(id, true))
      admin.send(Server.people.set_disabled(id, false))
    }

    expect sam.deputy_id() is none and ada.deputy_id() == uma.id
    expect_hidden(ann.ask("2027-05-03", "2027-05-03"), Worker { ..tess, client: signed_in("tess") })
  })
}

test "it lasts when either is made an admin, and then a supervisor again" {
  play(() => {
    Staffing { sam, tess, .. } = with_deputy()
    (admin, id) = (signed_in("admin"), each(sam.id, tess.id))
    admin.send(Server.people.set_role(id, :admin))
    admin.send(Server.people.set_role(id, :supervisor))
    expect sam.deputy_id() == tess.id
  })
}

test "it ends when the deputy's invitation is withdrawn, or they're made an employee before joining" {
  play(() => {
    (admin, sam) = (signed_in("admin"), hire("sam", :supervisor))
    tess_id = admin.send(Server.people.invite("tess", "tess@example.com", :supervisor)).id
    sam.set_deputy(tess_id)
    if each(true, false) {
      admin.send(Server.people.withdraw(tess_id))
    } else {
      admin.send(Server.people.set_role(tess_id, :employee))
    }

    expect sam.deputy_id() is none
  })
}

test "someone who is named and disabled at the same moment isn't left as a deputy" {
  play(() => {
    (admin, ada) = (signed_in("admin"), hire("ada", :admin))
    (sam, tess) = (hire("sam", :supervisor), hire("tess", :supervisor))
    _ = simulate(only: [], () => {
      tasks.map_index(2, i => if i == 0 {
        admin.post_call(Server.people.set_deputy(sam.id, Edit<Text?>.of(none, tess.id)))
      } else {
        ada.client.post_call(Server.people.set_disabled(tess.id, true))
      })
    })

    expect sam.deputy_id() is none
  })
}
