// The example under "Trying it" in README.md, step by step. If this fails, mend that too.
import test_tabs { css, open_tab }
import server/scenarios { checkpoint, wait }
import ./account { mailed_code, sign_in_by_form }
import ./main { play }
import ./office { mail_since, type_dates }

test "an admin invites Ann, who asks for three days next month and has them accepted"
    with scenarios, test_tabs {
  play(() => {
    (admin, since) = (open_tab("/"), checkpoint())
    sign_in_by_form(admin, "admin", "a-password")
    admin.click("People")
    admin.click("Invite someone")
    admin.type("Their name", "Ann")
    admin.type("Their email", "ann@example.com")
    admin.click("Invite")
    admin.type("Balance today, in hours", "40")
    admin.click("Set up leave")

    ann = open_tab("/reset#{mailed_code("ann", since)}", browser: "private")
    ann.type("Password", "anns-own-password")
    ann.click("Set password")
    ann.click("Sign in with it")
    sign_in_by_form(ann, "ann", "anns-own-password")
    type_dates(ann, "2027-04-05", "2027-04-07")
    expect ann.is_visible("3 days (24 h) fits. From then on, your lowest balance is 26 h.")
    ann.click("Send request")

    admin.click(css("nav a[href='/requests']"))
    expect admin.is_visible("It fits. From then on, their lowest balance is 26 h.")
    admin.click("Accept")
    wait(20s)
    expect ann.is_visible("Accepted by Admin")
    expect ann.texts(css(".stats dd"))[..4]
      == ["40 h", "10 h a month, up to 160 h", "26 h", "14 h held for later leave"]
    expect mail_since(since).filter(it => it.reader == "ann").map(it => it.subject)
      == ["You're invited", "Your request was accepted"]
  })
}
