import calls { Edit }
import tasks
import test_tabs { css }
import server/scenarios { anonymous, checkpoint, set_peer, wait }
import ./account { UserName, mailed_code, signed_in }
import ./allowances
import ./main { play }
import ./office {
  Staffing, Worker, accepting, asking, expect_mail, hire, mail_after, mail_to, usual, with_deputy,
  without_deputy,
}
import ./people
import ./reset

with scenarios

test "the admin is told of a waiting request whose supervisor steps down, and can accept it" {
  play(() => {
    (Staffing { ann, sam, .. }, admin) = (with_deputy(), signed_in("admin"))
    text = "ann has asked for Mar 3–4, 2027."
    expect_mail(["sam", "tess"], text, () => { _ = ann.ask("2027-03-03", "2027-03-04") })
    stepping_down =
      each(Server.people.set_disabled(sam.id, true), Server.people.set_role(sam.id, :employee))
    expect_mail(["admin"], text, () => admin.send(stepping_down))
    expect admin.send(accepting(ann.newest())) succeeds
  })
}

test "a new supervisor is told of each waiting request and change, and a deputy of both isn't" {
  play(() => {
    Staffing { ann, sam, tess, uma, .. } = with_deputy()
    uma.set_deputy(tess.id)
    _ = ann.change(ann.book(sam, "2027-06-07", "2027-06-08"), "2027-06-08", "2027-06-09")
    _ = ann.ask("2027-03-03", "2027-03-04")
    expect mail_after(() => ann.set_supervisor(uma.id)) == [
      "uma: ann has asked to change their leave from Jun 7–8, 2027 to Jun 8–9, 2027.",
      "uma: ann has asked for Mar 3–4, 2027.",
    ]

    raising = Server.allowances.rearrange(ann.id, Edit.of(usual(uma.id), usual(uma.id, 120)))
    expect mail_after(() => { _ = signed_in("admin").send(raising) }) == []
  })
}

test "only the requests that still wait are handed over, oldest first" {
  play(() => {
    Staffing { ann, sam, uma, .. } = with_deputy()
    asked = [5, 6, 7, 8].map(day => ann.ask("2027-04-0{day}", "2027-04-0{day}"))
    ann.withdraw(asked[0])
    sam.send_back(asked[1], "Audit")
    expect mail_after(() => sam.set_deputy(uma.id))
      == ["uma: ann has asked for Apr 7, 2027.", "uma: ann has asked for Apr 8, 2027."]
  })
}

test "a new deputy is told of a waiting request, unless its sender is disabled" {
  play(() => {
    Staffing { ann, sam, uma, .. } = with_deputy()
    _ = ann.ask("2027-04-05", "2027-04-07")
    is_disabled = each(false, true)
    if is_disabled {
      signed_in("admin").send(Server.people.set_disabled(ann.id, true))
    }

    readers: List<Text> = if is_disabled { [] } else { ["uma"] }
    expect_mail(readers, "ann has asked for Apr 5–7, 2027.", () => sam.set_deputy(uma.id))
    expect mail_after(() => sam.set_deputy(none)) == []
  })
}

test "the admins are told in place of a supervisor who hasn't joined, and only once" {
  play(() => {
    (Staffing { ann, .. }, admin) = (with_deputy(), signed_in("admin"))
    ada_id = admin.send(Server.people.invite("ada", "ada@example.com", :supervisor)).id
    _ = ann.ask("2027-04-05", "2027-04-07")
    expect_mail(["admin"], "ann has asked for Apr 5–7, 2027.", () => ann.set_supervisor(ada_id))
    expect mail_after(() => admin.send(Server.people.withdraw(ada_id))) == []
  })
}

test "a request that's too late is handed over too, and can only be returned" with test_tabs {
  play(() => {
    Staffing { ann, uma, .. } = without_deputy()
    _ = ann.ask("2027-03-02", "2027-03-03")
    wait(48h)
    expect_mail(["uma"], "ann has asked for Mar 2–3, 2027.", () => ann.set_supervisor(uma.id))
    tab = uma.client.open_tab("/requests")
    expect tab.texts(css(".inbox .badge")) == ["Too late"] and tab.is_disabled("Accept")
    expect tab.is_visible("Its first day has passed, so it can only be returned.")
    expect ann.client.open_tab("/").texts(css(".requests .badge")) == ["Not decided in time"]
    expect_mail(["ann"], "Your request for Mar 2–3, 2027 was returned.", () => {
      uma.send_back(ann.newest(), "Too late")
    })

    expect ann.balance_on("2027-03-31") == 40
  })
}

test "a request whose sender is moved while disabled is found only under Requests" with test_tabs {
  play(() => {
    (Staffing { ann, uma, .. }, admin) = (without_deputy(), signed_in("admin"))
    expect_mail(["sam"], "ann has asked for Apr 5–7, 2027.", () => {
      _ = ann.ask("2027-04-05", "2027-04-07")
    })

    expect mail_after(() => {
      admin.send(Server.people.set_disabled(ann.id, true))
      ann.set_supervisor(uma.id)
      admin.send(Server.people.set_disabled(ann.id, false))
    }) == []

    tab = uma.client.open_tab("/requests")
    expect_mail(["ann"], "Your request for Apr 5–7, 2027 was accepted.", () => tab.click("Accept"))
    expect Worker { ..ann, client: signed_in("ann") }.balance_on("2027-04-30") == 26
  })
}

test "a supervisor who joins finds a waiting request under Requests, and isn't mailed"
    with test_tabs {
  play(() => {
    (admin, since) = (signed_in("admin"), checkpoint())
    sam_id = admin.send(Server.people.invite("sam", "sam@example.com", :supervisor)).id
    (ann, code) = (hire("ann", boss: sam_id), mailed_code("sam", since))
    expect_mail(["admin"], "ann has asked for Apr 5–7, 2027.", () => {
      _ = ann.ask("2027-04-05", "2027-04-07")
    })

    expect mail_after(() => anonymous().send(Server.reset.set_password(code, "a-password"))) == []
    expect signed_in("sam").open_tab("/requests").texts(css(".card h2")) == ["ann, Apr 5–7, 2027"]
  })
}

test "a request is handed over under the name that its sender has now" {
  play(() => {
    Staffing { ann, sam, uma, .. } = without_deputy()
    expect_mail(["sam"], "ann has asked for Apr 5–7, 2027.", () => {
      _ = ann.ask("2027-04-05", "2027-04-07")
    })

    expect_mail(["uma"], "Ann Lee has asked for Apr 5–7, 2027.", () => {
      _ = signed_in("admin").send(Server.people.rename(ann.id, Edit<UserName>.of("ann", "Ann Lee")))
      sam.set_deputy(uma.id)
    })
  })
}

test "if a request is handed over twice while mail is held up, only its last holder is told" {
  play(() => {
    (Staffing { ann, uma, .. }, ada) = (with_deputy(), hire("ada", :supervisor))
    set_peer("smtp", :down)
    _ = ann.ask("2027-04-05", "2027-04-07")
    ann.set_supervisor(uma.id)
    ann.set_supervisor(ada.id)
    expect_mail(["ada"], "ann has asked for Apr 5–7, 2027.", () => {
      set_peer("smtp", :ok)
      wait(5m)
    })
  })
}

test "a request that's sent just as its sender is moved reaches the new supervisor once" {
  play(() => {
    (Staffing { ann, sam, uma, .. }, admin) = (with_deputy(), signed_in("admin"))
    since = checkpoint()
    _ = simulate(only: [], () => {
      tasks.map_index(2, i => if i == 0 {
        ann.client.post_call(asking("2027-04-05", "2027-04-07"))
      } else {
        admin.post_call(Server.allowances.rearrange(ann.id, Edit.of(usual(sam.id), usual(uma.id))))
      })
    })

    wait(20s)
    expect mail_to("uma", since) == ["ann has asked for Apr 5–7, 2027."]
  })
}
