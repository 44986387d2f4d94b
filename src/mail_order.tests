// The order of mail that has been held up.
import calls { Seen }
import server/scenarios { Behavior, checkpoint, kill, set_peer, set_peer_behavior, start, wait }
import ./decisions
import ./deputies { Staffing, with_deputy }
import ./main { play }
import ./notices { mail_to }
import ./office { ann_and_sam }
import ./requests

with scenarios

// The relay puts off this reader's mail, and takes everyone else's.
fn defer_mail_to(name: Str) {
  deferring = Behavior { response: :status(451), path: "{name}@example.com" }
  set_peer_behavior("smtp", deferring, optional: true)
}

test "a return that was held up goes out before the acceptance that followed it" {
  play(() => {
    ((ann, sam), since) = (ann_and_sam(), checkpoint())
    request = ann.ask("2027-04-05", "2027-04-07")
    wait(20s)
    set_peer("smtp", :down)
    sam.client.send(Server.decisions.send_back(Seen.of(request), "Audit"))
    again = ann.ask("2027-04-05", "2027-04-07")
    half_outage = each(1m, 5m, 750s)
    wait(half_outage)
    if each(false, true) {
      kill()
      start([])
    }

    wait(half_outage)
    set_peer("smtp", :ok)
    sam.accept(again)
    wait(15m)
    expect mail_to("ann", since) == [
      "Your request for Apr 5–7, 2027 was returned.",
      "Your request for Apr 5–7, 2027 was accepted.",
    ]
  })
}

test "one reader's deferred mail holds up nobody else's, and a cancellation doesn't overtake it" {
  play(() => {
    (Staffing { ann, tess, .. }, since) = (with_deputy(), checkpoint())
    defer_mail_to("sam")
    leave = ann.book(tess, "2027-04-05", "2027-04-07")
    wait(20s)
    asked = "ann has asked for Apr 5–7, 2027."
    expect mail_to("tess", since) == [asked] and mail_to("sam", since) == []
    expect mail_to("ann", since) == ["Your request for Apr 5–7, 2027 was accepted."]

    wait(10m)
    set_peer("smtp", :ok)
    ann.client.send(Server.requests.cancel(Seen.of(leave)))
    wait(15m)
    expect mail_to("sam", since) == [asked, "ann has canceled their leave for Apr 5–7, 2027."]
  })
}
