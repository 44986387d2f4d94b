import server/scenarios { anonymous }
import ./account { joined, signed_in }
import ./main { play }
import ./office { ann_and_sam, hire }
import ./people

with scenarios

test "a balance is seen by its owner, their supervisor and admins, and by nobody else" {
  play(() => {
    (ann, sam) = ann_and_sam()
    asking = Server.balances.of_person(ann.id)
    for reader in [ann.client, sam.client, signed_in("admin")] {
      expect reader.send(asking).name == "ann"
    }

    for other in [hire("bo", boss: sam.id).client, hire("tia", :supervisor).client, joined("mal")] {
      expect other.send(asking) fails e and e.kind is :not_found
    }

    expect ann.client.send(Server.balances.of_person(sam.id)) fails e and e.kind is :not_found
    expect anonymous().send(asking) fails e and e.kind is :signed_out
  })
}

test "a supervisor who is demoted or disabled loses their team" {
  play(() => {
    (ann, sam) = ann_and_sam()
    expect ann.overview().supervisor == "sam"
    signed_in("admin").send(
      each(Server.people.set_role(sam.id, :employee), Server.people.set_disabled(sam.id, true))
    )
    expect sam.client.send(Server.balances.of_person(ann.id)) fails _
    expect ann.overview().supervisor is none
  })
}
