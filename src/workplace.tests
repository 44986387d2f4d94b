import server/scenarios
import ../share/plan { date }
import ./account { signed_in }
import ./main { play }
import ./office { hire }

with scenarios

test "today is the date in the workplace's time zone" {
  play(() => {
    (admin, ann) = (signed_in("admin"), hire("ann"))
    expect ann.overview().outlook.today == date("2027-03-01")
    _ = admin.send(Server.workplace.set_zone(Edit.of("UTC", "Pacific/Honolulu")))
    expect ann.overview().outlook.today == date("2027-02-28")
    expect admin.send(Server.workplace.set_zone(Edit.of("Pacific/Honolulu", "Mars"))) fails e
      and e.message == "Choose a time zone from the list."
  })
}
