// Who may set a name, and to what.
import calls { Edit }
import test_tabs { css }
import server/scenarios { anonymous }
import ./account { UserName, joined, signed_in }
import ./main { play }
import ./office { ann_and_sam, hire, mail_after }
import ./people

with scenarios

fn renaming(was: UserName, now: UserName) -> Edit<UserName> { Edit.of(was, now) }

test "once their leave is set up, only an admin renames someone, and mail has the new name" {
  play(() => {
    (admin, (ann, sam), to_ann_lee) =
      (signed_in("admin"), ann_and_sam(), renaming("ann", "Ann Lee"))
    expect ann.client.send(Server.account.rename(to_ann_lee)) fails e and e.kind is :forbidden
    for other in [ann.client, sam.client] {
      expect other.send(Server.people.rename(ann.id, to_ann_lee)) fails e and e.kind is :forbidden
    }

    expect admin.send(Server.people.rename(ann.id, to_ann_lee)) == "Ann Lee"
    expect mail_after(() => { _ = ann.ask("2027-04-09", "2027-04-12") })
      == ["sam: Ann Lee has asked for Apr 9–12, 2027."]
    expect admin.send(Server.people.rename(ann.id, renaming("ann", "Anne"))) fails e
      and e.code == "changed_elsewhere"
    expect admin.send(Server.people.rename("nobody", to_ann_lee)) fails e and e.kind is :not_found
  })
}

test "a newcomer and an admin can rename themselves, even to a colleague's name" {
  play(() => {
    (bo, ada) = (joined("bo"), hire("ada", :admin))
    expect bo.send(Server.account.rename(renaming("bo", "ada"))) == "ada"
    expect ada.client.send(Server.account.rename(renaming("ada", "Admin"))) == "Admin"
  })
}

test "the account's page says who changes a name, and an admin changes anyone's under People"
    with test_tabs {
  play(() => {
    (ann, ada) = (hire("ann"), hire("ada", :admin))
    tab = ada.client.open_tab("/people")
    for (address, name) in [("ann", "Ann Lee"), ("ada", "Ada Okafor")] {
      tab.click("Change {address}@example.com")
      expect tab.is_visible("Disable") == (address == "ann")
      tab.click("Rename…")
      expect tab.value("Their name") == address
      tab.type("Their name", name)
      tab.click("Change name")
    }

    expect tab.texts(css(".who b")) == ["Ada Okafor", "Admin", "Ann Lee"]
    hers = ann.client.open_tab("/account")
    expect hers.is_visible("Your leave is set up, so only an admin can change your name.")
    expect hers.texts(css(".card b")) == ["Ann Lee"] and not hers.is_visible("Change name")
  })
}

// These are sent as JSON, since a call's types wouldn't hold such a name.
test "a name with a line break or a control character is refused wherever it's entered" {
  play(() => {
    (admin, ann, bo) = (signed_in("admin"), hire("ann"), joined("bo"))
    for code in ["000a", "000d", "0009", "0000", "007f", "0085", "2028", "2029", "202e", "0020"] {
      name: Text = "\"Cy\\u{code}Lee\""
      newcomer: Text = "\"name\":{name},\"email\":\"cy@example.com\""
      replies = [
        anonymous()
          .post("/_calls/account/join", "\{{newcomer},\"password\":\"a-password\",\"code\":null\}"),
        admin.post("/_calls/people/invite", "\{{newcomer},\"role\":\"employee\"\}"),
        bo.post("/_calls/account/rename", "\{\"change\":\{\"was\":\"bo\",\"now\":{name}\}\}"),
        admin.post(
          "/_calls/people/rename",
          "\{\"id\":\"{ann.id}\",\"change\":\{\"was\":\"ann\",\"now\":{name}\}\}",
        ),
      ]

      for reply in replies {
        expect reply.status() == if code == "0020" { 200 } else { 400 }
      }
    }
  })
}

test "a renaming is refused in the same words as a new name" {
  play(() => {
    (admin, ann, bo) = (signed_in("admin"), hire("ann"), joined("bo"))
    words = "A name can't have a line break or another control character."
    expect admin.send(Server.people.rename(ann.id, renaming("ann", "Ann\nLee"))) fails e
      and e.message == words
    expect bo.send(Server.account.rename(renaming("bo", "Bo\u{202e}"))) fails e
      and e.message == words
    odd = ` Zoë "李" \ 🌴 `
    expect admin.send(Server.people.rename(ann.id, renaming("ann", odd))) == odd
  })
}

test "the form says what's wrong with such a name, and takes one in any script" with test_tabs {
  play(() => {
    tab = signed_in("admin").open_tab("/people")
    tab.click("Invite someone")
    tab.type("Their name", "Cy\u{2028}Lee")
    tab.type("Their email", "cy@example.com")
    tab.click("Invite")
    expect tab.is_visible("A name can't have a line break or another control character.")

    // Persian is spelled with this invisible non-joiner.
    name = "Zoë 李 علی\u{200c}رضا"
    tab.type("Their name", name)
    tab.click("Invite")
    expect tab.is_visible("{name}'s allowance")
  })
}
