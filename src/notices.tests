import calls { Seen }
import server/scenarios { checkpoint, last_as_reply, wait }
import ./decisions
import ./main { play }
import ./office { ann_and_sam }
import ./requests

with scenarios

// Says who was mailed because of `act`, and how each mail begins.
fn mail_after(act: fn()) -> List<Text> {
  since = checkpoint()
  act()
  wait(20s)
  ["admin", "ann", "sam"].filter_map(name => {
    sent = since.outgoing_calls("MAIL {name}@example.com")
    if sent.is_empty() { none } else { some("{name}: {last_as_reply(sent).body.lines()[0]}") }
  })
}

test "each step is mailed to just the person who needs to know" {
  play(() => {
    (ann, sam) = ann_and_sam()
    expect mail_after(() => { _ = ann.ask("2027-04-09", "2027-04-12") })
      == ["sam: ann has asked for Apr 9–12, 2027."]
    expect mail_after(() => sam.accept(ann.newest()))
      == ["ann: Your request for Apr 9–12, 2027 was accepted."]
    expect mail_after(() => ann.client.send(Server.requests.cancel(Seen.of(ann.newest()))))
      == ["sam: ann has canceled their leave for Apr 9–12, 2027."]
    expect mail_after(() => { _ = sam.ask("2027-05-03", "2027-05-03") })
      == ["admin: sam has asked for May 3, 2027."]

    returning = Server.decisions.send_back(Seen.of(ann.ask("2027-05-03", "2027-05-03")), "No")
    expect mail_after(() => sam.client.send(returning))
      .has("ann: Your request for May 3, 2027 was returned.")
  })
}
