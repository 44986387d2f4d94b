import server/scenarios
import ./account { signed_in }
import ./main { play }
import ./people { invited }

with scenarios

test "only an admin sets up someone's leave, and only once" {
  play(() => {
    (admin, (ann, ann_id)) = (signed_in("admin"), invited("ann", :supervisor))
    setting_up = Server.allowances.set_up(ann_id, 40, Terms { monthly: 10, ceiling: 100 })
    expect ann.send(setting_up) fails e and e.kind is :forbidden
    admin.send(setting_up)
    expect admin.send(setting_up) fails e and e.message == "Their leave has already been set up."
  })
}
