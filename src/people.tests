import calls { Edit }
import tasks
import test_tabs { open_tab }
import server/scenarios { TestClient, anonymous, checkpoint, wait }
import ./account { mailed_code, signed_in }
import ./allowances
import ./balances
import ./main { play }
import ./office { accepting, ann_and_sam, hire, usual }
import ./people
import ./reset
import ./roles { Role }

// Returns someone whom the admin has invited, and their account's id.
pub fn invited(name: Str, role: Role = :employee) -> (TestClient, Text) {
  (admin, since) = (signed_in("admin"), checkpoint())
  id = admin.send(Server.people.invite(name, "{name}@example.com", role)).id
  anonymous().send(Server.reset.set_password(mailed_code(name, since), "a-password"))
  (signed_in(name), id)
}

fn id_of(staff: TestClient, name: Str) -> Text {
  everyone = staff.send(Server.people.list())
  copy (everyone.first_where(it => it.email == "{name}@example.com") else panic("not listed")).id
}

test "an admin invites another admin, demotes them, and disables them" with scenarios, test_tabs {
  play(() => {
    (office, since) = (signed_in("admin").open_tab("/account"), checkpoint())
    office.click("People")
    office.click("Invite someone")
    office.type("Their name", "ann")
    office.type("Their email", "ann@example.com")
    office.type("Their role", "admin")
    office.click("Invite")
    expect office.is_visible("Their invitation is on its way. Now set up their leave.")
    anonymous().send(Server.reset.set_password(mailed_code("ann", since), "a-password"))

    ann = signed_in("ann")
    expect ann.send(Server.people.list()).size == 2
    expect office.is_visible("ann's allowance")
    office.click("People")
    office.click("Change ann@example.com")
    office.click("Make employee")
    expect ann.send(Server.people.list()) fails e and e.kind is :forbidden
    office.click("Change ann@example.com")
    office.click("Disable")
    expect ann.send(Server.people.list()) fails e and e.kind is :signed_out
  })
}

test "a supervisor can't invite anyone, give a role or disable an account" with scenarios {
  play(() => {
    ((ann, _), _) = (invited("ann", :supervisor), invited("bo"))
    inviting = Server.people.invite("cy", "cy@example.com", :employee)
    expect ann.send(inviting) fails e and e.kind is :forbidden
    for person in signed_in("admin").send(Server.people.list()) {
      expect ann.send(Server.people.set_role(person.id, :admin)) fails e and e.kind is :forbidden
      expect ann.send(Server.people.set_disabled(person.id, true)) fails e and e.kind is :forbidden
    }
  })
}

test "an admin can disable another, even the first, but not themselves" with scenarios {
  play(() => {
    ((ann, ann_id), first) = (invited("ann", :admin), signed_in("admin"))
    ann.send(Server.people.set_disabled(id_of(ann, "admin"), true))
    expect first.send(Server.people.list()) fails e and e.kind is :signed_out
    expect ann.send(Server.people.set_disabled(ann_id, true)) fails e and e.kind is :forbidden
  })
}

test "if two admins demote each other at the same moment, one is left" with scenarios {
  play(() => {
    both = [hire("ada", :admin), hire("bea", :admin)]
    _ = simulate(only: [], () => {
      tasks.map_index(
        2,
        i => both[i].client.post_call(Server.people.set_role(both[1 - i].id, :employee)),
      )
    })

    expect both.count(it => it.client.send(Server.account.me()).is_admin) == 1
  })
}

test "withdrawing an invitation removes its allowance, but someone who has joined keeps theirs"
    with scenarios {
  play(() => {
    admin = signed_in("admin")
    sam_id = admin.send(Server.people.invite("sam", "sam@example.com", :supervisor)).id
    admin.send(Server.allowances.set_up(sam_id, usual(none), 40))
    ann = hire("ann", boss: sam_id)
    request = ann.ask("2027-03-05", "2027-03-05")
    admin.send(Server.people.withdraw(sam_id))
    expect admin.send(Server.balances.of_person(sam_id)) fails e and e.kind is :not_found
    expect admin.send(Server.people.withdraw(ann.id)) fails e and e.code == "in_use"
    expect ann.overview().requests == [request] and ann.overview().supervisor is none
  })
}

// ## Inviting someone again

test "a supervisor who is invited again keeps his name, team and deputy, and joins by the new link"
    with scenarios, test_tabs {
  play(() => {
    admin = signed_in("admin")
    sam_id = admin.send(Server.people.invite("Sam", "sam@example.com", :supervisor)).id
    (ann, tess) = (hire("ann", boss: sam_id), hire("tess", :supervisor))
    _ = admin.send(Server.people.set_deputy(sam_id, Edit<Text?>.of(none, tess.id)))
    wait(24h * 8)

    (tab, since) = (admin.open_tab("/people"), checkpoint())
    tab.click("Invite someone")
    tab.type("Their name", "Samuel")
    tab.type("Their email", "sam@example.com")
    tab.click("Invite")
    expect ann.overview().supervisor == "Sam" and ann.overview().deputy == "tess"
    expect tab.is_visible(
      "They were already invited, and are still a supervisor. A new link is on its way."
    )

    anonymous().send(Server.reset.set_password(mailed_code("sam", since), "a-password"))
    request = ann.ask("2027-04-05", "2027-04-07")
    expect signed_in("sam").send(accepting(request)) succeeds
    expect admin.send(Server.people.invite("Samuel", "sam@example.com", :employee)) fails e
      and e.code == "taken"
  })
}

test "an employee who is invited again as an admin keeps their name and role, and the page says so"
    with scenarios, test_tabs {
  play(() => {
    admin = signed_in("admin")
    _ = admin.send(Server.people.invite("Cy", "cy@example.com", :employee))
    tab = admin.open_tab("/people")
    tab.click("Invite someone")
    tab.type("Their name", "Cyril")
    tab.type("Their email", "cy@example.com")
    tab.type("Their role", "admin")
    tab.click("Invite")
    expect tab.is_visible(
      "They were already invited, and are still an employee. A new link is on its way."
    )
    expect tab.is_visible("Cy's allowance")
  })
}

test "whatever a second invitation says, it changes nothing but the link" with scenarios {
  set_time_limit(2m)
  play(() => {
    (admin, (ann, sam), since) = (signed_in("admin"), ann_and_sam(), checkpoint())
    role = each(Role.all)
    id = admin.send(Server.people.invite("cy", "cy@example.com", role)).id
    admin.send(Server.allowances.set_up(id, usual(sam.id), 40))
    if role is not :employee {
      ann.set_supervisor(id)
      sam.set_deputy(id)
      _ = admin.send(Server.people.set_deputy(id, Edit<Text?>.of(none, sam.id)))
    }

    first_code = mailed_code("cy", since)
    (everyone, theirs) =
      (admin.send(Server.people.list()), admin.send(Server.balances.of_person(id)))
    later = checkpoint()
    address = each("cy@example.com", "Cy@Example.com")
    expect admin.send(Server.people.invite("Cyril", address, each(Role.all))).kept_role == role
    expect admin.send(Server.people.list()) == everyone
    expect admin.send(Server.balances.of_person(id)) == theirs
    expect anonymous().send(Server.reset.set_password(first_code, "a-password")) fails _
    expect anonymous()
      .send(Server.reset.set_password(mailed_code("cy", later), "a-password")) succeeds
  })
}
