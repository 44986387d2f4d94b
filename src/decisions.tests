import tasks
import server/scenarios { kill, start, wait }
import ./account { signed_in }
import ./main { play }
import ./office { accepting, ann_and_sam, hire }

with scenarios

test "accepting charges the hours, and returning frees the days" {
  play(() => {
    (ann, sam) = ann_and_sam()
    sam.send_back(ann.ask("2027-03-05", "2027-03-08"), "Audit")
    expect ann.newest().status is :returned and ann.newest().reason == "Audit"
    expect sam.accept(ann.newest()) fails e
      and e.message == "That request has already been decided."

    sam.accept(ann.ask("2027-03-05", "2027-03-08"))
    kill()
    start([])
    expect ann.newest().decided_by == "sam"
    expect ann.balance_on("2027-03-07") == 32 and ann.balance_on("2027-04-01") == 34
  })
}

test "a short break in spring can't undermine a trip that's accepted for summer" {
  play(() => {
    (ann, sam) = ann_and_sam()
    spring = ann.ask("2027-04-09", "2027-04-09")
    sam.accept(ann.ask("2027-07-12", "2027-07-23"))
    expect sam.accept(spring) fails e
      and e.message
        == "The balance would go below zero on Jul 23, 2027, and be 8 h short at its lowest."
    expect ann.balance_on("2027-04-09") == 50 and ann.balance_on("2027-07-23") == 0
  })
}

test "of two requests that don't fit together, only one is accepted, even at the same moment" {
  play(() => {
    (ann, sam) = ann_and_sam()
    both = [ann.ask("2027-04-09", "2027-04-09"), ann.ask("2027-07-12", "2027-07-23")]
    deciders = [sam.client, signed_in("admin")]
    replies = simulate(only: [], () => {
      tasks.map_index(2, i => deciders[i].post_call(accepting(both[i])))
    })

    expect replies.count(reply => reply.contains("below zero")) == 1
    expect ann.overview().requests.count(request => request.status is :accepted) == 1
  })
}

test "an acceptance is charged once, even if the server crashes or its disk fails" {
  play(() => {
    (ann, sam) = ann_and_sam()
    request = ann.ask("2027-03-05", "2027-03-05")
    same_call = sam.client.with_header("idempotency-key", "k1")
    _ = simulate(() => same_call.post_call(accepting(request)))
    same_call.send(accepting(request))
    expect ann.balance_on("2027-03-05") == 32
  })
}

test "nobody decides their own request, whatever their role" {
  play(() => {
    sam = hire("sam", each(:employee, :supervisor, :admin))
    own = sam.ask("2027-03-05", "2027-03-05")
    expect sam.accept(own) fails e and e.message == "Someone else has to decide your own request."
    expect sam.send_back(own, "No") fails e and e.kind is :forbidden
  })
}

test "a colleague or another team's supervisor can't decide a request" {
  play(() => {
    (ann, sam) = ann_and_sam()
    (request, other) =
      (ann.ask("2027-03-05", "2027-03-05"), hire("bo", each(:employee, :supervisor), boss: sam.id))
    expect other.accept(request) fails e and e.kind is :not_found
    expect other.send_back(request, "No") fails e and e.kind is :not_found
  })
}

test "a screen that's behind can't accept what's withdrawn, or withdraw what's accepted" {
  play(() => {
    (ann, sam) = ann_and_sam()
    (first, second) = (ann.ask("2027-03-05", "2027-03-05"), ann.ask("2027-03-08", "2027-03-08"))
    ann.withdraw(first)
    expect sam.accept(first) fails e and e.message == "That request has been withdrawn."
    sam.accept(second)
    expect ann.withdraw(second) fails e and e.code == "changed_elsewhere"
    expect ann.withdraw(ann.newest()) fails e
      and e.message == "That request has already been decided."
  })
}

test "a request can be accepted on its first day, but not after" {
  play(() => {
    (ann, sam) = ann_and_sam()
    (monday, tuesday) = (ann.ask("2027-03-01", "2027-03-01"), ann.ask("2027-03-02", "2027-03-02"))
    wait(24h)
    sam.accept(tuesday)
    expect sam.accept(monday) fails e
      and e.message == "Its first day has passed, so it can only be returned."
  })
}
