import server/scenarios { kill, start, wait }
import ../share/samples { date, day_off }
import ./account { joined }
import ./main { play }
import ./office { ann_and_sam, asking, hire }

with scenarios

test "a request waits, and holds its days but not its hours until it's withdrawn" {
  play(() => {
    ann = hire("ann")
    request = ann.ask("2027-03-05", "2027-03-08")
    expect request.status is :waiting
      and request.charged() == [day_off("2027-03-05"), day_off("2027-03-08")]
    expect ann.balance_on("2027-03-31") == 40
    expect ann.ask("2027-03-08", "2027-03-09") fails e
      and e.message == "You've already asked for Mar 8, 2027."
    ann.withdraw(request)
    expect ann.ask("2027-03-08", "2027-03-09").id != request.id
  })
}

test "leave can be asked for from today through a year from today" {
  play(() => {
    ann = hire("ann")
    _ = (ann.ask("2027-03-01", "2027-03-01"), ann.ask("2028-03-01", "2028-03-01"))
    for (first, last, refusal) in [
      ("2027-02-28", "2027-03-02", "Leave can't begin before Mar 1, 2027."),
      ("2028-03-02", "2028-03-02", "You can plan up to a year ahead, through Mar 1, 2028."),
      ("2027-04-01", "9999-12-31", "You can plan up to a year ahead, through Mar 1, 2028."),
      ("2027-04-02", "2027-04-01", "The last day is before the first."),
      ("2027-03-06", "2027-03-07", "You already have those days off."),
    ] {
      expect ann.ask(first, last) fails e and e.message == refusal
    }
  })
}

test "hours that aren't earned yet can be asked for, if they will be by then" {
  play(() => {
    ann = hire("ann", opening: 0)
    expect ann.ask("2027-06-21", "2027-06-25") fails e
      and e.message
        == "The balance would go below zero on Jun 24, 2027, and be 10 h short at its lowest."
    expect ann.ask("2027-06-28", "2027-07-02").status is :waiting
  })
}

test "a newcomer can't ask for leave, and nobody can withdraw another's request" {
  play(() => {
    (ann, sam) = ann_and_sam()
    expect joined("mal").send(asking("2027-03-05", "2027-03-05")) fails e and e.kind is :forbidden
    (anns, sams) = (ann.ask("2027-03-05", "2027-03-05"), sam.ask("2027-03-05", "2027-03-05"))
    expect sam.withdraw(anns) fails _
    expect ann.overview().requests == [anns] and sam.overview().requests == [sams]
  })
}

test "a request is saved once, even if it's sent again after the server is killed" {
  play(() => {
    ann = hire("ann")
    same_call = ann.client.with_header("idempotency-key", "k1")
    same_call.send(asking("2027-03-05", "2027-03-05"))
    kill()
    start([])
    same_call.send(asking("2027-03-05", "2027-03-05"))
    expect ann.overview().requests.size == 1
  })
}

test "canceling works out the ceiling's effect again, from that month on" {
  play(() => {
    sam = hire("sam", :supervisor)
    ann = hire("ann", boss: sam.id, opening: 40, ceiling: 45)
    closings: List<Text> = ["2027-04-30", "2027-05-31", "2027-06-30", "2027-07-31", "2027-08-31"]
    sam.accept(ann.ask("2027-07-06", "2027-07-06"))
    sam.accept(ann.ask("2027-05-03", "2027-05-05"))
    expect closings.map(day => ann.balance_on(day)) == [45, 21, 31, 33, 43]
    ann.cancel(ann.newest())
    expect closings.map(day => ann.balance_on(day)) == [45, 45, 45, 37, 45]
    expect ann.cancel(ann.newest()) fails e and e.message == "Only accepted leave can be canceled."
  })
}

test "canceling leave that has begun gives back only the days after today" {
  play(() => {
    (ann, sam) = ann_and_sam()
    sam.accept(ann.ask("2027-03-01", "2027-03-05"))
    wait(24h)
    ann.cancel(ann.newest())
    listed = ann.overview().requests
    expect listed.map(it => "{it.status.name} {it.charged().size}") == ["accepted 2", "canceled 3"]
    expect ann.balance_on("2027-03-31") == 24
    expect ann.cancel(listed[0]) fails e and e.message == "That leave has already been taken."
  })
}

test "someone can send 100 requests a day, whatever becomes of them" {
  set_time_limit(3m)
  play(() => {
    sam = hire("sam", :supervisor)
    ann = hire("ann", boss: sam.id)
    for i in 0..100 {
      // This is every Tuesday and Wednesday for 50 weeks.
      day = date("2027-03-02").plus_days(i / 2 * 7 + i % 2) else panic("it's near")
      request = ann.ask("{day}", "{day}")
      match i % 4 {
        0 => ann.withdraw(request)
        1 => sam.send_back(request, "No")
        2 => {
          sam.accept(request)
          ann.cancel(ann.newest())
        }
        else => {}
      }
    }

    kill()
    start([])
    one_more = asking("2027-03-05", "2027-03-05")
    expect ann.client.send(one_more) fails e
      and e.message == "You've sent 100 requests today. You can send more tomorrow."
    expect sam.client.send(one_more) succeeds
    wait(15h)
    expect ann.client.send(one_more) succeeds
  })
}
