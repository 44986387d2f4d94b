// The helpers that the scenes share. Every scene starts on Monday, March 1, 2027. Those for getting
// an account are where Stet's guide has them, in account.tests and people.tests.
import calls { Edit, ExportCall, Seen }
import test_tabs { BrowserTab }
import server/scenarios { Checkpoint, TestClient, checkpoint, wait }
import ../share/allowance { Reason, Terms }
import ../share/calendar { Week }
import ../share/hours { Hours, hours_text }
import ../share/leave { Status }
import ../share/outlook { Wish }
import ../share/plan { DayHours }
import ../share/samples { date }
import ../share/shown_request { ShownRequest }
import ./account { signed_in }
import ./allowances { Arrangement }
import ./balances { Overview }
import ./decisions
import ./people { invited }
import ./requests
import ./roles { Role }

// ## The people

pub data Worker { client: TestClient, id: Text }

// Ten hours a month, and a week of five eight-hour days.
pub fn usual(supervisor_id: Text?, ceiling: Hours = 100) -> Arrangement {
  Arrangement { terms: Terms { monthly: 10, ceiling }, week: Week {}, supervisor_id }
}

pub fn hire(
  name: Str,
  role: Role = :employee,
  boss: Text? = none,
  opening: Hours = 40,
  ceiling: Hours = 100,
) -> Worker {
  (client, id) = invited(name, role)
  signed_in("admin").send(Server.allowances.set_up(id, usual(boss, ceiling), opening))
  Worker { client, id }
}

// Ann reports to Sam.
pub fn ann_and_sam() -> (Worker, Worker) {
  sam = hire("sam", :supervisor)
  (hire("ann", boss: sam.id), sam)
}

// Ann has 40 hours, and 80 by July, when a trip takes 72. She's back at her ceiling of 85 in March.
pub fn with_july_trip() -> (Worker, Worker) {
  sam = hire("sam", :supervisor)
  ann = hire("ann", boss: sam.id, ceiling: 85)
  sam.accept(ann.ask("2027-07-12", "2027-07-22", "Portugal"))
  (ann, sam)
}

pub data Staffing { ann: Worker, bob: Worker, sam: Worker, tess: Worker, uma: Worker }

// Ann reports to Sam, and Bob to Tess. Uma is a supervisor too.
pub fn without_deputy() -> Staffing {
  ((ann, sam), tess) = (ann_and_sam(), hire("tess", :supervisor))
  Staffing { ann, bob: hire("bob", boss: tess.id), sam, tess, uma: hire("uma", :supervisor) }
}

// Tess is Sam's deputy.
pub fn with_deputy() -> Staffing {
  staffing = without_deputy()
  staffing.sam.set_deputy(staffing.tess.id)
  staffing
}

// ## Looking at someone's leave

pub fn Worker.overview(self) -> Overview {
  @client.send(Server.balances.mine()) else panic("their leave isn't set up")
}

pub fn Worker.balance_on(self, day: Str) -> Hours { @overview().outlook.plan.balance_on(date(day)) }

pub fn Worker.newest(self) -> ShownRequest {
  @overview().requests.max_by(request => request.id) else panic("they have no requests")
}

pub fn listed(worker: Worker) -> List<Text> {
  worker.overview().requests.map(it => {
    "{it.leave.span()}: {it.status.name}, {hours_text(calendar.total(it.charged()))}"
  })
}

// ## Asking and deciding
// A Worker's method sends a call. A function such as `asking` only makes it, for a test that sends
// it as someone else, twice, or at the same moment as another.

pub fn asking(first: Str, last: Str, note: Str = "") -> ExportCall<()> {
  Server.requests.send(Wish { first: date(first), last: date(last) }, note)
}

pub fn Worker.ask(self, first: Str, last: Str, note: Str = "") -> ShownRequest {
  @client.send(asking(first, last, note))
  @newest()
}

pub fn changing(
  leave: ShownRequest,
  first: Str,
  last: Str,
  hours_a_day: DayHours? = none,
) -> ExportCall<Status> {
  wish = Wish { first: date(first), last: date(last), hours_a_day }
  Server.requests.change(Seen.of(leave), wish, leave.note)
}

pub fn Worker.change(
  self,
  leave: ShownRequest,
  first: Str,
  last: Str,
  hours_a_day: DayHours? = none,
) -> ShownRequest {
  _ = @client.send(changing(leave, first, last, hours_a_day))
  @newest()
}

// Gives the leave, once it has been asked for and accepted.
pub fn Worker.book(self, boss: Worker, first: Str, last: Str, note: Str = "") -> ShownRequest {
  boss.accept(@ask(first, last, note))
  @newest()
}

pub fn accepting(request: ShownRequest) -> ExportCall<()> {
  Server.decisions.accept(Seen.of(request))
}

pub fn Worker.accept(self, request: ShownRequest) { @client.send(accepting(request)) }

pub fn returning(request: ShownRequest, reason: Reason) -> ExportCall<()> {
  Server.decisions.send_back(Seen.of(request), reason)
}

pub fn Worker.send_back(self, request: ShownRequest, reason: Reason) {
  @client.send(returning(request, reason))
}

pub fn Worker.withdraw(self, request: ShownRequest) {
  @client.send(Server.requests.withdraw(Seen.of(request)))
}

pub fn canceling(leave: ShownRequest) -> ExportCall<()> { Server.requests.cancel(Seen.of(leave)) }

pub fn Worker.cancel(self, leave: ShownRequest) { @client.send(canceling(leave)) }

// ## What an admin does to someone

pub fn Worker.set_week(self, week: Week) {
  admin = signed_in("admin")
  was = admin.send(Server.allowances.arrangement_of(@id)) else panic("their leave isn't set up")
  _ = admin.send(Server.allowances.rearrange(@id, Edit.of(was, Arrangement { ..was, week })))
}

pub fn Worker.set_supervisor(self, supervisor_id: Text?) {
  admin = signed_in("admin")
  was = admin.send(Server.allowances.arrangement_of(@id)) else panic("their leave isn't set up")
  now = Arrangement { ..was, supervisor_id }
  _ = admin.send(Server.allowances.rearrange(@id, Edit.of(was, now)))
}

pub fn Worker.deputy_id(self) -> Text? {
  signed_in("admin").send(Server.people.list()).first_where(it => it.id == @id)?.deputy_id
}

pub fn Worker.set_deputy(self, deputy_id: Text?) {
  _ = signed_in("admin").send(Server.people.set_deputy(@id, Edit.of(@deputy_id(), deputy_id)))
}

// ## Reading the mail

// `reader` is the part of the address before "@example.com".
pub data Mail { reader: Text, sender: Text, subject: Text, body: Text }

fn Mail.first_line(self) -> Text { copy @body.lines()[0] }

// Every mail to any address, by reader, and then in the order that it went out. A call's text
// begins "MAIL ann@example.com".
pub fn mail_since(since: Checkpoint) -> List<Mail> {
  mails = since.outgoing_calls("MAIL").map(sent => Mail {
    reader: sent.text.words().list()[1].replace("@example.com", ""),
    sender: sent.header("from"),
    subject: sent.header("subject"),
    body: sent.body,
  })

  mails.sorted_by(it => it.reader)
}

pub fn mail_to(name: Str, since: Checkpoint) -> List<Text> {
  mail_since(since).filter(it => it.reader == name).map(it => it.first_line())
}

// Every mail that `act` causes, as in "sam: ann has asked for Apr 9, 2027."
pub fn mail_after(act: fn()) -> List<Text> {
  wait(20s)  // for earlier mail to go out
  since = checkpoint()
  act()
  wait(20s)
  mail_since(since).map(it => "{it.reader}: {it.first_line()}")
}

// Each of these people gets this mail once because of `act`, and nobody gets any other.
pub fn expect_mail(readers: List<Text>, text: Str, act: fn()) {
  expect mail_after(act) == readers.sorted().map(name => "{name}: {text}")
}

// ## On the page

pub fn type_dates(tab: BrowserTab, first: Str, last: Str) {
  tab.type("First day", first)
  tab.type("Last day", last)
}
