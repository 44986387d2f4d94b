// A supervisor's deputy.
import calls { Edit }
import tasks
import server/scenarios
import ./account { signed_in }
import ./main { play }
import ./office { Worker, ann_and_sam, hire }
import ./people

with scenarios

pub data Staffing { ann: Worker, bob: Worker, sam: Worker, tess: Worker, uma: Worker }

// Ann reports to Sam, and Bob to Tess. Uma is a supervisor too.
pub fn without_deputy() -> Staffing {
  ((ann, sam), tess) = (ann_and_sam(), hire("tess", :supervisor))
  Staffing { ann, bob: hire("bob", boss: tess.id), sam, tess, uma: hire("uma", :supervisor) }
}

// Tess is Sam's deputy.
pub fn with_deputy() -> Staffing {
  staffing = without_deputy()
  staffing.sam.set_deputy(staffing.tess.id)
  staffing
}

// ## Naming one

test "an admin names, replaces and removes a deputy, but not from a screen that's behind" {
  play(() => {
    Staffing { sam, tess, uma, .. } = with_deputy()
    expect sam.deputy_id() == tess.id and tess.deputy_id() is none
    sam.set_deputy(uma.id)
    stale = Server.people.set_deputy(sam.id, Edit<Text?>.of(tess.id, none))
    expect signed_in("admin").send(stale) fails e and e.code == "changed_elsewhere"
    expect sam.deputy_id() == uma.id
    sam.set_deputy(none)
    expect sam.deputy_id() is none
  })
}

test "neither a supervisor nor their deputy can name or remove one" {
  play(() => {
    Staffing { sam, tess, uma, .. } = with_deputy()
    for caller in [copy sam, copy tess] {
      for call in [
        Server.people.set_deputy(sam.id, Edit<Text?>.of(tess.id, uma.id)),
        Server.people.set_deputy(sam.id, Edit<Text?>.of(tess.id, none)),
        Server.people.set_deputy(tess.id, Edit<Text?>.of(none, sam.id)),
      ] {
        expect caller.client.send(call) fails e and e.kind is :forbidden
      }
    }

    expect sam.deputy_id() == tess.id and tess.deputy_id() is none
  })
}

test "a deputy and their supervisor are two supervisors or admins who aren't disabled" {
  play(() => {
    Staffing { ann, bob, sam, tess, uma } = with_deputy()
    signed_in("admin").send(Server.people.set_disabled(uma.id, true))
    expect sam.set_deputy(sam.id) fails e and e.message == "Nobody can be their own deputy."
    for id in [copy bob.id, copy uma.id, "nobody"] {
      expect sam.set_deputy(id) fails e
        and e.message == "A deputy has to be a supervisor or an admin who isn't disabled."
    }

    for other in [ann, uma] {
      expect other.set_deputy(tess.id) fails e
        and e.message == "Only a supervisor or an admin who isn't disabled can have a deputy."
    }

    expect sam.deputy_id() == tess.id
  })
}

// ## How it ends

test "it ends for good when either of the two is disabled or made an employee" {
  play(() => {
    Staffing { sam, tess, uma, .. } = with_deputy()
    (admin, ada) = (signed_in("admin"), hire("ada", :admin))
    ada.set_deputy(uma.id)
    id = each(sam.id, tess.id)
    if each(true, false) {
      admin.send(Server.people.set_role(id, :employee))
      admin.send(Server.people.set_role(id, :supervisor))
    } else {
      admin.send(Server.people.set_disabled(id, true))
      admin.send(Server.people.set_disabled(id, false))
    }

    expect sam.deputy_id() is none and ada.deputy_id() == uma.id
  })
}

test "it lasts when either is made an admin, and then a supervisor again" {
  play(() => {
    Staffing { sam, tess, .. } = with_deputy()
    (admin, id) = (signed_in("admin"), each(sam.id, tess.id))
    admin.send(Server.people.set_role(id, :admin))
    admin.send(Server.people.set_role(id, :supervisor))
    expect sam.deputy_id() == tess.id
  })
}

test "it ends when the deputy's invitation is withdrawn, or sent again for an employee" {
  play(() => {
    (admin, sam) = (signed_in("admin"), hire("sam", :supervisor))
    tess_id = admin.send(Server.people.invite("tess", "tess@example.com", :supervisor))
    sam.set_deputy(tess_id)
    if each(true, false) {
      admin.send(Server.people.withdraw(tess_id))
    } else {
      _ = admin.send(Server.people.invite("tess", "tess@example.com", :employee))
    }

    expect sam.deputy_id() is none
  })
}

test "someone who is named and disabled at the same moment isn't left as a deputy" {
  play(() => {
    (admin, ada) = (signed_in("admin"), hire("ada", :admin))
    (sam, tess) = (hire("sam", :supervisor), hire("tess", :supervisor))
    _ = simulate(only: [], () => {
      tasks.map_index(2, i => if i == 0 {
        admin.post_call(Server.people.set_deputy(sam.id, Edit<Text?>.of(none, tess.id)))
      } else {
        ada.client.post_call(Server.people.set_disabled(tess.id, true))
      })
    })

    expect sam.deputy_id() is none
  })
}
