import random
import server/scenarios {
  Behavior, Checkpoint, checkpoint, kill, set_peer, set_peer_behavior, start, wait,
}
import ../share/samples { date }
import ../share/wording { span_text }
import ./main { play }
import ./office { Staffing, Worker, ann_and_sam, hire, mail_to, with_deputy }

with scenarios

// The relay puts off this reader's mail, and takes everyone else's.
fn defer_mail_to(name: Str) {
  set_peer("smtp", :ok, optional: true)
  deferring = Behavior { response: :status(451), path: "{name}@example.com" }
  set_peer_behavior("smtp", deferring, optional: true)
}

test "a line break that an earlier release saved in a name is mailed as a space" {
  letter = Letter {
    subject: "",
    text: "Ann\nLee has asked for Apr 9, 2027.",
    queued: Moment.epoch(),
  }

  expect letter.body("https://app.example")
    == "Ann Lee has asked for Apr 9, 2027.\n\nhttps://app.example\n"
}

test "a return that was held up goes out before the acceptance that followed it" {
  play(() => {
    ((ann, sam), since) = (ann_and_sam(), checkpoint())
    request = ann.ask("2027-04-05", "2027-04-07")
    wait(20s)
    set_peer("smtp", :down)
    sam.send_back(request, "Audit")
    again = ann.ask("2027-04-05", "2027-04-07")
    half_outage = each(1m, 5m, 750s)
    wait(half_outage)
    if each(false, true) {
      kill()
      start([])
    }

    wait(half_outage)
    set_peer("smtp", :ok)
    sam.accept(again)
    wait(15m)
    expect mail_to("ann", since) == [
      "Your request for Apr 5–7, 2027 was returned.",
      "Your request for Apr 5–7, 2027 was accepted.",
    ]
  })
}

test "one reader's deferred mail holds up nobody else's, and a cancellation doesn't overtake it" {
  play(() => {
    (Staffing { ann, tess, .. }, since) = (with_deputy(), checkpoint())
    defer_mail_to("sam")
    leave = ann.book(tess, "2027-04-05", "2027-04-07")
    wait(20s)
    asked = "ann has asked for Apr 5–7, 2027."
    expect mail_to("tess", since) == [asked] and mail_to("sam", since) == []
    expect mail_to("ann", since) == ["Your request for Apr 5–7, 2027 was accepted."]

    wait(10m)
    set_peer("smtp", :ok)
    ann.cancel(leave)
    wait(15m)
    expect mail_to("sam", since) == [asked, "ann has canceled their leave for Apr 5–7, 2027."]
  })
}

test "a reader whose mail about a whole team is deferred doesn't slow another reader's" {
  set_time_limit(2m)
  play(() => {
    Staffing { bob, sam, .. } = with_deputy()
    sam.set_deputy(none)
    team = List.filled_by(20, i => hire("p{i}", boss: sam.id))
    defer_mail_to("sam")
    for worker in team { _ = worker.ask("2027-04-05", "2027-04-05") }
    for day in 5..=9 {
      since = checkpoint()
      _ = bob.ask("2027-04-0{day}", "2027-04-0{day}")
      wait(200ms)
      expect mail_to("tess", since) == ["bob has asked for Apr {day}, 2027."]
      wait(150s)
    }
  })
}

test "each mail is given up three days after it was queued, and then holds up nothing" {
  play(() => {
    ((ann, _), since) = (ann_and_sam(), checkpoint())
    if each(true, false) { set_peer("smtp", :down) } else { defer_mail_to("sam") }
    _ = (ann.ask("2027-04-05", "2027-04-05"), ann.ask("2027-04-06", "2027-04-06"))
    wait(24h)
    _ = ann.ask("2027-04-07", "2027-04-07")
    is_too_long = each(false, true)
    wait(if is_too_long { 49h } else { 47h })
    set_peer("smtp", :ok)
    _ = ann.ask("2027-04-08", "2027-04-08")
    wait(15m)
    days: List<Int> = if is_too_long { [7, 8] } else { [5, 6, 7, 8] }
    expect mail_to("sam", since) == days.map(day => "ann has asked for Apr {day}, 2027.")
  })
}

test "mail that the relay refuses holds up nothing, and doesn't come later" {
  play(() => {
    ((ann, _), since) = (ann_and_sam(), checkpoint())
    for day, status in [451, 550, 250] {
      set_peer("smtp", if status == 250 { :ok } else { :status(status) })
      _ = ann.ask("2027-04-0{day + 5}", "2027-04-0{day + 5}")
      wait(20s)
    }

    expect mail_to("sam", since) == ["ann has asked for Apr 7, 2027."]
    wait(15m)
    expect mail_to("sam", since).size == 1
  })
}

test "mail that's queued while the relay is slowly taking an earlier one doesn't repeat that" {
  play(() => {
    ((ann, _), since) = (ann_and_sam(), checkpoint())
    defer_mail_to("sam")
    for day in 5..=9 {
      _ = ann.ask("2027-04-0{day}", "2027-04-0{day}")
      wait(2s)
      set_peer("smtp", :slow(10s), optional: true)
    }

    wait(15m)
    expect mail_to("sam", since) == [5, 6, 7, 8, 9].map(day => "ann has asked for Apr {day}, 2027.")
  })
}

test "a crash while held-up mail is going out may repeat a mail, but never after a later one" {
  set_time_limit(3m)
  play(() => {
    ((ann, _), since) = (ann_and_sam(), checkpoint())
    defer_mail_to("sam")
    _ = (ann.ask("2027-04-05", "2027-04-05"), ann.ask("2027-04-06", "2027-04-06"))
    wait(20s)
    set_peer("smtp", :ok)
    _ = ann.ask("2027-04-07", "2027-04-07")
    simulate(() => wait(1s))
    wait(15m)
    sent = mail_to("sam", since)
    expect sent == sent.sorted() and Set.of(sent).size == 3
  })
}

// ## Whatever happens, and whatever the relay does

// What each reader should be told about one person, in the order that it happened.
data Story { name: Text, worker: Worker, deciders: List<Text>, told: List<(Text, Text)> = [] }

// Each request is for another day, so no two mails are alike.
fn Story.go_on(edit self, boss: Worker, edit dice: random.Rng) {
  latest = @worker.overview().requests.max_by(it => it.id)
  if latest is not some(request) or request.status is :returned | :canceled {
    day = date("2027-04-05").plus_days(7 * (latest?.id else 0)) else panic("it's within a year")
    _ = @worker.ask("{day}", "{day}")
    return @tell_deciders("{@name} has asked for {span_text(day, day)}.")
  }

  dates = request.leave.span()
  if request.status is :accepted {
    @worker.cancel(request)
    @tell_deciders("{@name} has canceled their leave for {dates}.")
  } else if dice.below(2) == 0 {
    boss.accept(request)
    @told.push((copy @name, "Your request for {dates} was accepted."))
  } else {
    boss.send_back(request, "Audit")
    @told.push((copy @name, "Your request for {dates} was returned."))
  }
}

fn Story.tell_deciders(edit self, text: Str) {
  for reader in copy @deciders { @told.push((reader, text)) }
}

fn Story.owed_to(self, reader: Str) -> List<Text> {
  @told.filter(it => it.0 == reader).map(it => copy it.1)
}

fn Story.mailed_to(self, reader: Str, since: Checkpoint) -> List<Text> {
  mail_to(reader, since).filter(text => reader == @name or text.starts_with(@name))
}

const readers: List<Text> = ["ann", "bob", "sam", "tess"]

test "each reader gets all their mail about a person once, in the order that things happened" (
  seed: u32,
) {
  set_time_limit(3m)
  play(() => {
    (Staffing { ann, bob, tess, .. }, since) = (with_deputy(), checkpoint())
    var stories = [
      Story { name: "ann", worker: ann, deciders: ["sam", "tess"] },
      Story { name: "bob", worker: bob, deciders: ["tess"] },
    ]

    var dice = random.new(seed)
    for _ in 0..40 {
      match dice.below(10) {
        0 => set_peer("smtp", :ok, optional: true)
        1 => set_peer("smtp", :down, optional: true)
        2 => defer_mail_to(readers[dice.below(readers.size)])
        3 => wait(20s * dice.below(20))
        else => stories[dice.below(2)].go_on(tess, edit dice)
      }

      // This lets a try end, since a mail that the relay cuts off may rightly come twice.
      wait(1s)
    }

    // The last reader to recover holds up nobody else.
    last = readers[dice.below(readers.size)]
    defer_mail_to(last)
    wait(15m)
    for story in stories {
      for reader in readers.filter(it => it != last) {
        expect story.mailed_to(reader, since) == story.owed_to(reader)
      }
    }

    set_peer("smtp", :ok, optional: true)
    wait(15m)
    for story in stories { expect story.mailed_to(last, since) == story.owed_to(last) }
  })
}
