import server/scenarios
import ./account { signed_in }
import ./main { play }
import ./office { usual }
import ./people { invited }

with scenarios

test "only an admin sets up someone's leave, and only once" {
  play(() => {
    (admin, (ann, ann_id)) = (signed_in("admin"), invited("ann", :supervisor))
    setting_up = Server.allowances.set_up(ann_id, usual(none), 40)
    expect ann.send(setting_up) fails e and e.kind is :forbidden
    admin.send(setting_up)
    expect admin.send(setting_up) fails e and e.message == "Their leave has already been set up."
  })
}

test "a supervisor has to have that role, and be someone else" {
  play(() => {
    (admin, (_, sam), (_, bo)) = (signed_in("admin"), invited("sam", :supervisor), invited("bo"))
    expect admin.send(Server.allowances.set_up(sam, usual(sam), 0)) fails e
      and e.message == "Nobody can be their own supervisor."
    expect admin.send(Server.allowances.set_up(sam, usual(bo), 0)) fails e
      and e.message == "That person isn't a supervisor."
  })
}
