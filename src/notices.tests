import calls { Edit }
import server/scenarios { anonymous, checkpoint, set_peer, wait }
import ./account { UserName, mailed_code, signed_in }
import ./allowances
import ./balances
import ./main { play }
import ./office { Worker, accepting, ann_and_sam, hire, mail_after, mail_since, mail_to, usual }
import ./people
import ./reset

with scenarios

test "each step is mailed to just the person who needs to know" {
  play(() => {
    (ann, sam) = ann_and_sam()
    expect mail_after(() => { _ = ann.ask("2027-04-09", "2027-04-12") })
      == ["sam: ann has asked for Apr 9–12, 2027."]
    expect mail_after(() => sam.accept(ann.newest()))
      == ["ann: Your request for Apr 9–12, 2027 was accepted."]
    expect mail_after(() => ann.cancel(ann.newest()))
      == ["sam: ann has canceled their leave for Apr 9–12, 2027."]
    expect mail_after(() => { _ = sam.ask("2027-05-03", "2027-05-03") })
      == ["admin: sam has asked for May 3, 2027."]

    request = ann.ask("2027-05-03", "2027-05-03")
    expect mail_after(() => sam.send_back(request, "No"))
      == ["ann: Your request for May 3, 2027 was returned."]
  })
}

test "each mail has its own subject, and comes from the app's name" {
  play(() => {
    ((ann, sam), since) = (ann_and_sam(), checkpoint())
    leave = ann.book(sam, "2027-04-05", "2027-04-07")
    sam.send_back(ann.change(leave, "2027-04-06", "2027-04-08"), "Audit")
    ann.cancel(ann.change(leave, "2027-04-05", "2027-04-06"))
    wait(20s)
    expect mail_since(since).map(it => "{it.reader}: {it.subject}") == [
      "ann: Your request was accepted",
      "ann: Your change was returned",
      "sam: A request for leave",
      "sam: A request to change leave",
      "sam: Leave has been changed",
      "sam: Leave has been canceled",
    ]

    for mail in mail_since(since) {
      expect mail.sender == "Leave Not Yet Earned <app@example.com>"
    }
  })
}

test "canceling leave that has begun is mailed as the rest of it" {
  play(() => {
    (ann, sam) = ann_and_sam()
    leave = ann.book(sam, "2027-03-01", "2027-03-05")
    wait(24h)
    expect mail_after(() => ann.cancel(leave))
      == ["sam: ann has canceled the rest of their leave for Mar 1–5, 2027."]
    expect ann.balance_on("2027-03-31") == 24
  })
}

test "a supervisor who is made an employee before joining isn't told of their old team's requests" {
  play(() => {
    (admin, since) = (signed_in("admin"), checkpoint())
    sam_id = admin.send(Server.people.invite("sam", "sam@example.com", :supervisor)).id
    ann = hire("ann", boss: sam_id)
    admin.send(Server.people.set_role(sam_id, :employee))
    anonymous().send(Server.reset.set_password(mailed_code("sam", since), "a-password"))
    expect mail_after(() => { _ = ann.ask("2027-04-09", "2027-04-12") })
      == ["admin: ann has asked for Apr 9–12, 2027."]
    expect ann.overview().supervisor is none
  })
}

test "the admins are told of a request if its supervisor hasn't accepted their invitation" {
  play(() => {
    admin = signed_in("admin")
    ann = hire(
      "ann",
      boss: admin.send(Server.people.invite("sam", "sam@example.com", :supervisor)).id,
    )
    expect mail_after(() => { _ = ann.ask("2027-04-09", "2027-04-12") })
      == ["admin: ann has asked for Apr 9–12, 2027."]
  })
}

test "mail that was held up doesn't reach a supervisor who has since been made an employee" {
  play(() => {
    (ann, sam) = ann_and_sam()
    set_peer("smtp", :down)
    _ = ann.ask("2027-04-09", "2027-04-12")
    signed_in("admin").send(Server.people.set_role(sam.id, :employee))
    expect mail_after(() => set_peer("smtp", :ok)) == ["admin: ann has asked for Apr 9–12, 2027."]
  })
}

test "asking and withdrawing over and over doesn't flood a supervisor" {
  set_time_limit(2m)
  play(() => {
    ((ann, _), since) = (ann_and_sam(), checkpoint())
    for _ in 0..120 {
      request = ann.ask("2027-04-09", "2027-04-09") catch _ { continue }
      ann.withdraw(request)
    }

    wait(1m)
    expect mail_to("sam", since).size == 100
  })
}

test "an employee can't put a link of their own at the top of a mail" {
  play(() => {
    (ann, _) = ann_and_sam()
    forged = "Sign in again: https://evil.example{each("\n\n", " ")}sam"
    _ = ann.client.post_call(Server.account.rename(Edit<UserName>.of("ann", forged)))
    expect mail_after(() => { _ = ann.ask("2027-04-09", "2027-04-12") })
      == ["sam: ann has asked for Apr 9–12, 2027."]
  })
}

test "no mail has a note, a reason or a balance" {
  play(() => {
    (ann, sam) = ann_and_sam()
    since = checkpoint()
    request = ann.ask("2027-04-09", "2027-04-09", "Surgery")
    sam.send_back(request, "Audit")
    wait(20s)
    expect mail_since(since).map(it => "{it.reader}: {it.body}") == [
      "ann: Your request for Apr 9, 2027 was returned.\n\nhttps://app.example\n",
      "sam: ann has asked for Apr 9, 2027.\n\nhttps://app.example\n",
    ]
  })
}

// ## Whatever an admin does to the people around Ann

type Reshuffle = make_employee | make_supervisor | make_admin | disable | give_ann | take_ann

fn reshuffle(step: Reshuffle, colleague_id: Str, ann: Worker) {
  admin = signed_in("admin")
  match step {
    :make_employee => admin.send(Server.people.set_role(colleague_id, :employee))
    :make_supervisor => admin.send(Server.people.set_role(colleague_id, :supervisor))
    :make_admin => admin.send(Server.people.set_role(colleague_id, :admin))
    :disable => admin.send(Server.people.set_disabled(colleague_id, true))
    :give_ann | :take_ann => {
      was = admin.send(Server.allowances.arrangement_of(ann.id)) else panic("she was hired")
      now = if step is :give_ann { usual(colleague_id) } else { usual(none) }
      _ = admin.send(Server.allowances.rearrange(ann.id, Edit.of(was, now)))
    }
  }
}

fn readers_after(act: fn()) -> List<Text> { mail_after(act).map(mail => Text(mail.cut(':').0)) }

test "nobody is mailed about leave that they couldn't look up when the mail is sent" {
  set_time_limit(2m)
  play(() => {
    ((ann, sam), ada) = (ann_and_sam(), hire("ada", :admin))
    set_peer("smtp", :down)
    sam.accept(ann.ask("2027-04-09", "2027-04-12"))

    // This has mail waiting for the admins too.
    reshuffle(:take_ann, sam.id, ann)
    ann.cancel(ann.newest())
    reshuffle(:give_ann, sam.id, ann)

    reshuffle(each(Reshuffle.all), each(sam.id, ada.id), ann)
    readers = readers_after(() => set_peer("smtp", :ok))
    expect readers.has("ann") and readers.has("admin")
    for name in readers {
      expect signed_in(name).send(Server.balances.of_person(ann.id)) succeeds
    }
  })
}

test "a request is always mailed to someone who can accept it" {
  set_time_limit(2m)
  play(() => {
    boss_id = if each(true, false) {
      hire("sam", :supervisor).id
    } else {
      signed_in("admin").send(Server.people.invite("sam", "sam@example.com", :supervisor)).id
    }

    ann = hire("ann", boss: boss_id)
    wait(20s)
    reshuffle(each(Reshuffle.all), boss_id, ann)
    readers = readers_after(() => { _ = ann.ask("2027-04-09", "2027-04-12") })
    expect not readers.is_empty()
    expect signed_in(readers[0]).send(accepting(ann.newest())) succeeds
  })
}
