// Deciding requests on the page.
import test_tabs { css }
import server/scenarios { wait }
import ../share/leave { Status }
import ../share/samples { date }
import ./account { signed_in }
import ./main { play }
import ./office { Staffing, ann_and_sam, hire, with_deputy }
import ./people
import ./workplace

with scenarios, test_tabs

test "once the summer is accepted, the spring break shows as short, and is returned" {
  play(() => {
    (ann, sam) = ann_and_sam()
    sam.accept(hire("bo", boss: sam.id).ask("2027-07-23", "2027-07-26"))
    _ = (
      ann.ask("2027-07-12", "2027-07-23"),
      ann.ask("2027-04-09", "2027-04-09"),
      sam.ask("2027-03-05", "2027-03-05"),
    )
    tab = sam.client.open_tab("/requests")
    expect tab.texts(css(".who small")) == ["Apr 9, 2027", "Jul 12–23, 2027"]
    expect tab.texts(css("nav .badge")) == ["2"] and not tab.is_visible("Also away then: bo.")
    expect tab.is_visible("It fits. From then on, their lowest balance is 42 h.")

    tab.click(css(".inbox li:last-child button"))
    expect tab.is_visible("10 days (80 h), requested on Mar 1, 2027")
      and tab.is_visible("Also away then: bo.")
    expect tab.attribute(css(".trial-line"), "d")?.contains("H144V0 ") == true
    tab.click("Accept")
    expect tab.texts(css(".inbox .badge")) == ["Short"] and tab.is_disabled("Accept")

    tab.click("Return…")
    tab.type("Why are you returning it?", "July needs those hours")
    tab.click("Return it")
    expect tab.is_visible("Nothing is waiting for you.")
      and ann.newest().reason == "July needs those hours"
  })
}

test "a supervisor whose acceptance is overtaken by an admin's is told why it failed" {
  play(() => {
    ((ann, sam), admin) = (ann_and_sam(), hire("ada", :admin))
    (_, summer) = (ann.ask("2027-04-09", "2027-04-09"), ann.ask("2027-07-12", "2027-07-23"))
    tab = sam.client.open_tab("/requests")
    tab.set_network(:late_request(2s))
    tab.click("Accept")
    admin.accept(summer)
    wait(10s)
    expect tab.is_visible(
      "The balance would go below zero on Jul 23, 2027, and be 8 h short at its lowest."
    )
    expect ann.balance_on("2027-07-23") == 0
  })
}

test "a double click on Accept doesn't accept the next request too" {
  play(() => {
    (ann, sam) = ann_and_sam()
    _ = (ann.ask("2027-04-09", "2027-04-09"), ann.ask("2027-05-03", "2027-05-03"))
    sam.client.open_tab("/requests").double_click("Accept")
    expect ann.overview().requests.map(it => it.status) == [Status.accepted, Status.waiting]
  })
}

test "if the open request is withdrawn, the next doesn't slide under the Accept button" {
  play(() => {
    (ann, sam) = ann_and_sam()
    (first, _) = (ann.ask("2027-04-09", "2027-04-09"), ann.ask("2027-05-03", "2027-05-03"))
    tab = sam.client.open_tab("/requests")
    expect tab.is_visible("Accept")
    ann.withdraw(first)
    wait(15s)
    expect tab.is_visible(no_longer_waiting)
    expect not tab.is_visible("Accept")
  })
}

const no_longer_waiting = "That request is no longer waiting for you. Choose another."

test "a deputy who is replaced isn't told that the open request was withdrawn or decided" {
  play(() => {
    Staffing { ann, bob, sam, tess, uma } = with_deputy()
    _ = (ann.ask("2027-03-03", "2027-03-04"), bob.ask("2027-04-05", "2027-04-05"))
    tab = tess.client.open_tab("/requests")
    expect tab.texts(css(".card h2")) == ["ann, Mar 3–4, 2027"]
    sam.set_deputy(uma.id)
    wait(15s)
    expect tab.texts(css(".empty")) == [no_longer_waiting] and not tab.is_visible("Accept")
    tab.click(css(".inbox li button"))
    expect tab.texts(css(".card h2")) == ["bob, Apr 5, 2027"]
  })
}

type Fate =
  | accepted
  | returned
  | withdrawn
  | new_deputy
  | no_deputy
  | moved
  | sender_disabled
  | supervisor_disabled

test "whatever becomes of the open request, the screen ends in the same words, and doesn't name it" {
  set_time_limit(2m)
  play(() => {
    (Staffing { ann, bob, sam, tess, uma }, admin) = (with_deputy(), signed_in("admin"))
    (request, _) = (ann.ask("2027-03-03", "2027-03-04"), bob.ask("2027-04-05", "2027-04-05"))
    tab = tess.client.open_tab("/requests")
    match each(Fate.all) {
      :accepted => sam.accept(request)
      :returned => sam.send_back(request, "Audit")
      :withdrawn => ann.withdraw(request)
      :new_deputy => sam.set_deputy(uma.id)
      :no_deputy => sam.set_deputy(none)
      :moved => ann.set_supervisor(uma.id)
      :sender_disabled => admin.send(Server.people.set_disabled(ann.id, true))
      :supervisor_disabled => admin.send(Server.people.set_disabled(sam.id, true))
    }

    wait(15s)
    expect tab.screen().lines().last() == no_longer_waiting
    expect not tab.screen().contains("ann") and tab.texts(css(".who b")) == ["bob"]
  })
}

test "a change is marked as one, and its fit, lowest balance and chart are those of the swap" {
  play(() => {
    (ann, sam) = ann_and_sam()
    _ = ann.change(ann.book(sam, "2027-07-12", "2027-07-23"), "2027-07-19", "2027-07-29")
    _ = hire("bo", boss: sam.id).ask("2027-07-15", "2027-07-15")
    tab = sam.client.open_tab("/requests")
    expect tab.texts(css(".who small"))
      == ["Jul 19–29, 2027", "Change from Jul 12–23, 2027", "Jul 15, 2027"]
    expect tab.is_visible("A change to accepted leave, requested on Mar 1, 2027")
    expect tab.texts(css(".old-and-new dd")) == [
      "Jul 12–23, 2027 · 10 days (80 h) · whole days",
      "Jul 19–29, 2027 · 9 days (72 h) · whole days",
    ]

    // She isn't "also away" for the days that it shares with her own leave.
    expect tab.texts(css(".card > p")) == ["It fits. From then on, their lowest balance is 8 h."]
    expect tab.attribute(css(".trial-line"), "d")?.contains("H122V80 H140V72 ") == true
    expect tab.is_visible("With this change")
    tab.click("Accept")
    expect ann.balance_on("2027-07-16") == 80 and ann.balance_on("2027-07-31") == 8
  })
}

test "a change shows as short once other leave has its hours, and then as too late" {
  play(() => {
    (ann, sam) = ann_and_sam()
    _ = ann.change(ann.book(sam, "2027-03-08", "2027-03-10"), "2027-03-09", "2027-03-15")
    _ = ann.book(sam, "2027-03-05", "2027-03-05")
    wait(24h * 6)
    tab = sam.client.open_tab("/requests")
    expect tab.is_disabled("Accept")
      and tab.is_visible(
        "It can't be accepted. The balance would go below zero on Mar 15, 2027, and be 8 h short at its lowest."
      )

    wait(24h)
    tab.reload()
    expect tab.is_disabled("Accept") and tab.texts(css(".inbox .badge")) == ["Too late"]
    expect tab.is_visible("It's too late for this change, so it can only be returned.")
  })
}

test "a holiday in both the old leave and the new costs nothing in either, until it's removed" {
  play(() => {
    (admin, (ann, sam)) = (signed_in("admin"), ann_and_sam())
    _ = ann.book(sam, "2027-04-05", "2027-04-09")
    admin.send(Server.workplace.add_holiday(date("2027-04-07"), "Fair"))
    change = ann.change(ann.newest(), "2027-04-06", "2027-04-13")
    tab = sam.client.open_tab("/requests")
    expect tab.texts(css(".old-and-new dd")) == [
      "Apr 5–9, 2027 · 4 days (32 h) · whole days",
      "Apr 6–13, 2027 · 5 days (40 h) · whole days",
    ]
    expect tab.is_visible("It fits. From then on, their lowest balance is 10 h.")

    admin.send(Server.workplace.remove_holiday(date("2027-04-07")))
    wait(15s)
    expect tab.texts(css(".old-and-new dd")) == [
      "Apr 5–9, 2027 · 5 days (40 h) · whole days",
      "Apr 6–13, 2027 · 6 days (48 h) · whole days",
    ]
    expect tab.is_visible("It fits. From then on, their lowest balance is 2 h.")
    expect sam.accept(change) fails e and e.code == "changed_elsewhere"

    tab.reload()
    tab.click("Accept")
    expect ann.balance_on("2027-04-30") == 2
  })
}
