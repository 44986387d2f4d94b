import server/scenarios { wait }
import ../share/samples { date }
import ./account { UserName, signed_in }
import ./balances
import ./main { play }
import ./office { ann_and_sam, hire, usual }
import ./people { invited }

with scenarios

test "only an admin sets up someone's leave, and only once" {
  play(() => {
    (admin, (ann, ann_id)) = (signed_in("admin"), invited("ann", :supervisor))
    setting_up = Server.allowances.set_up(ann_id, usual(none), 40)
    expect ann.send(setting_up) fails e and e.kind is :forbidden
    admin.send(setting_up)
    expect admin.send(setting_up) fails e and e.message == "Their leave has already been set up."
  })
}

test "a supervisor has to have that role, and be someone else" {
  play(() => {
    (admin, (_, sam), (_, bo)) = (signed_in("admin"), invited("sam", :supervisor), invited("bo"))
    expect admin.send(Server.allowances.set_up(sam, usual(sam), 0)) fails e
      and e.message == "Nobody can be their own supervisor."
    expect admin.send(Server.allowances.set_up(sam, usual(bo), 0)) fails e
      and e.message == "That person isn't a supervisor."
  })
}

test "new terms apply from the next 1st, and leave earlier months alone" {
  play(() => {
    ann = hire("ann")
    wait(24h * 35)
    admin = signed_in("admin")
    raised = Arrangement { ..usual(none), terms: Terms { monthly: 15, ceiling: 70 } }
    _ = admin.send(Server.allowances.rearrange(ann.id, Edit.of(usual(none), raised)))
    ahead = admin.send(Server.balances.of_person(ann.id)).outlook.plan
    expect ["2027-04-30", "2027-05-01", "2027-06-01"].map(day => ahead.balance_on(date(day)))
      == [50, 65, 70]

    // A second admin's form still shows the old terms.
    expect admin.send(
      Server.allowances.rearrange(ann.id, Edit.of(usual(none), usual(none, 90)))
    ) fails e and e.code == "changed_elsewhere"
  })
}

test "neither a lower ceiling nor a correction can undermine accepted leave" {
  play(() => {
    (admin, (ann, sam)) = (signed_in("admin"), ann_and_sam())
    sam.accept(ann.ask("2027-07-12", "2027-07-22"))
    lowering =
      Server.allowances.rearrange(ann.id, Edit.of(usual(sam.id), usual(sam.id, ceiling: 71)))
    expect admin.send(lowering) fails e
      and e.message.contains("below zero on Jul 22, 2027, and be 1 h short")
    expect admin.send(Server.allowances.correct(ann.id, -8.01, "A slip")) fails e
      and e.message.contains("be 0.01 h short")
    admin.send(Server.allowances.correct(ann.id, -8, "A slip"))
    expect ann.balance_on("2027-03-01") == 32 and ann.balance_on("2027-07-22") == 0
  })
}

test "a supervisor can't change their team's terms or balances" {
  play(() => {
    (ann, sam) = ann_and_sam()
    raising =
      Server.allowances.rearrange(ann.id, Edit.of(usual(sam.id), usual(sam.id, ceiling: 200)))
    expect sam.client.send(raising) fails e and e.kind is :forbidden
    expect sam.client.send(Server.allowances.correct(ann.id, 8, "A gift")) fails e
      and e.kind is :forbidden
  })
}

test "an admin can't sign a correction or a decision with a name that they've borrowed" {
  play(() => {
    (ada, ann, _) = (hire("ada", :admin), hire("ann"), hire("bea", :admin))
    _ = ada.client.send(Server.account.rename(Edit<UserName>.of("ada", "bea")))
    ada.client.send(Server.allowances.correct(ada.id, 80, "Overtime"))
    ada.accept(ann.ask("2027-03-05", "2027-03-05"))
    _ = ada.client.send(Server.account.rename(Edit<UserName>.of("bea", "ada")))
    expect ada.overview().outlook.plan.allowance.corrections[0].made_by == "ada"
    expect ann.newest().decided_by == "ada"
  })
}
