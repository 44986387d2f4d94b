# Leave Not Yet Earned

A vacation planner for one workplace. It tests each request against the whole future balance, so a short break in spring can't undermine a trip that's accepted for summer.

- **Employees** see their balance drawn a year ahead, the hours that the ceiling would swallow, and the most that they could take on any date. A request is tried on the chart as it's typed. They can change accepted leave without giving it up.
- **Supervisors** accept or return their team's requests and changes, and see what each would do and who else is away. A supervisor's deputy does the same for that team, beside their own.
- **Admins** set each person's name, allowance, working week and supervisor, each supervisor's deputy, and the holidays. They can demote or disable each other.

NOTES.md has the rules.

## Starting it
It's written in Stet, and needs Node 22.15 or later to run like this.

    ADMIN_EMAIL=you@example.com ADMIN_PASSWORD=… stet run --watch

Open http://127.0.0.1:8081 and sign in. Set the time zone under Workplace, and then invite people and set up their leave under People. Mail is printed instead of sent. People can also join by themselves, but see nothing until an admin sets up their leave. share/joining.stet turns that off.

To check a change, run `stet prove --thorough` and `stet test --thorough --scripts`. If it alters a saved type, run `stet accept` too.

## Data from an earlier release
It opens as it is, but an earlier release won't start on it afterwards, so back it up first.

A request that was saved before booked leave followed the working week doesn't say whether it was for whole days. Its longest day is taken as its hours a day. So whole days that were booked at 8 h still cost at most 8 h if the person goes on to work 10. To be charged in full, they change it to whole days.

Upgrading changes no cost and no name, and gives nobody a deputy. Leave that was booked under an older week follows the person's week when an admin next changes it. A name that someone had already chosen stays until an admin changes it, so look through People for any with a link.

## What's proved, and what's tested
**The arithmetic is proved** for every input, against the definitions in share/balance_spec.stet and src/ledger_spec.stet:
- Each accepted day that isn't a holiday is charged, once and in full, and nothing else is.
- The balance for a date, each month's earned and swallowed hours, and the hours at risk are those that the definition gives. Earning never lifts a balance above the ceiling, the ceiling never lowers one, and every hour that isn't earned counts as swallowed.
- New terms apply to every month from the next on, and to no earlier one.
- A new request is said to fit just when its dates are allowed and it leaves no balance below zero.
- A new request runs from its first charged day to its last.
- A change shares days with its own leave and no other request. Once the leave's first date has come, a change keeps that date, its hours a day and what's charged through today.
- Accepting a change is refused as too late just when it would add an hour before today, or take one through today.
- The most for a date is exact, across months too: a break from that date fits if, and only if, it comes to no more than that. A break is whole working days and then part of one, so this says nothing of a run of half days.
- What's free in a month is exact in the same way, for any leave that's all in that month.
- Cancel gives back just that request's days after today. It lowers no balance on any date, and leaves earlier months alone.
- A new week or new terms change no balance through today, and aren't saved if a day would be in two requests, other than a change and its own leave.

Those rest on a few things that are only tested: reading a weekday's hours from the working week, listing the days that are already asked for, and finding today's date and the first and last days that can be requested.

**These are proved of every mutation.** src/rules.stet also checks them at each change, and a test breaks each one.
- None saves a person's leave with a balance that's below zero on any date, and that test never refuses leave that fits.
- After a change of week, each waiting or accepted request has just that week's working days after today, between its dates and up to its hours a day. Nothing else about any request changes with the week. That a request is saved with the hours a day that were asked for is only tested.
- Nobody decides their own request, and only their supervisor, that supervisor's current deputy or an admin does. Nobody asks, changes, withdraws or cancels for someone else. Apart from a new week or a change that's accepted, accepted leave gains no day.
- While a change waits, and when it's returned, its leave stays just as it was, apart from following a new week.
- A change takes effect just when its leave is marked as changed, one for one. So either the old leave or the new is charged, never both and never neither.
- A change that takes effect without someone else's decision has no date, and no hour on any day, that its leave didn't have. It keeps who accepted the leave.
- No change takes effect if it adds an hour before today, or gives back one through today.
- A new decision or correction is saved with the id of the account that made it. Showing that account's name is only tested.
- Leave is requested from today to a year ahead, isn't accepted after its first day, and isn't canceled once it's taken. A change may keep its leave's first date, and has its own test of being too late, above.
- An opening balance, earlier terms, corrections and the holidays through today stay as they were. A person's records are only removed along with their name, as when an invitation is withdrawn.
- Once anyone has a balance, none turns today back, as a new time zone might.
- Only admins change allowances, weeks, supervisors, deputies, holidays and the time zone.
- Only an admin renames someone whose leave is set up, and no new name has a line break or a control character.

A server that refused everything would keep those too. That it allows what it should, and saves what was asked for, is tested.

**Privacy is partly proved.** The only function through which a query can read someone's leave gives it to just that person, their supervisor, that supervisor's current deputy and admins. For anyone else, that leave makes no difference to a reply or a refusal from the two queries in src/balances.stet. The same is only tested of the team's lists, the mutations and the mail.

**That being a deputy ends is proved** of making someone an employee, disabling them and withdrawing their invitation. Afterwards they have no deputy, and are nobody's. That it doesn't come back by itself, and who can be named, are only tested.

**Checked at each change, but not proved:** a change of holidays takes nobody below zero, no request or change books a day twice, a waiting change has accepted leave to itself, nothing is dated before the opening balance, and only an admin sets a newcomer's name for them.

**Only tested:** all that the page shows, including the preview of a cancellation or a change, and the dates and lowest balances in a refusal or a preview. So are a change's dates, whether it fits when it's sent, reading an earlier release's requests, and the spaces in a mailed name. src/long_run.tests plays years of drawn events through the server, beside a plain model, and src/wall_chart.tests does the same for roles, teams and deputies, including who is mailed. Other tests have stale screens, people acting at once, lost replies and crashes.

The proofs take Stet's store, its libraries and the server's clock on trust, and say nothing of a call that panics, which saves nothing.

## Finding your way
- share/ has the arithmetic, which the server and the page both use. Start at plan.stet, room.stet and breaks.stet. swap.stet works out a change to accepted leave.
- src/ is the server. ledger.stet and state.stet have what's saved, and access.stet says who may see it. A change is saved as a request that `replaces` another. The tests of the screens are here too, since they run the real server.
- site/ is the page, which starts in src/app.stet.

The page uses Stet's tables, dialogs, toasts, menus, combobox, avatars and icons. The chart is drawn by hand, since there's no part for one. So is the team's calendar, which is a picture of a month, with nothing for extra/data_table to sort or search. Their marks have plain titles in place of widgets/tooltips, since a popup would cover the days beside them.

## Putting it online
Stet's pages are experimental.

For a hosting service, run `stet release --verify --target x86_64-linux-gnu` and then `stet deploy docker`, which adds a Dockerfile and out/backup. Ship everything in out/, and give it these settings. `stet doc DEPLOY BACKUPS` has the rest.
- HOST=0.0.0.0 serves other machines, and PORT is 8080 by default. HOSTS lists the names that people call it by, separated by commas, such as notes.example.com or a router's nas.lan or nas.fritz.box. The server refuses any other, apart from an address or a local name such as localhost.
- STET_BEHIND_PROXY=https says that a proxy in front of it handles TLS. With no proxy, as on a local network, set it to `none`. Passwords and cookies then travel unencrypted.
- DATA is the folder that it saves in, which has to be on a disk that lasts. After the first start, set DATA_THERE=1, so that it won't start empty if that disk is missing. Back it up with `out/backup --from FOLDER --to NEW_FOLDER`, and never with cp.
- ADMIN_EMAIL and ADMIN_PASSWORD add an admin. Use an address that's yours, since its mail can reset the password. If no admin can sign in, a new address adds another.
- SMTP is the mail relay's HOST:PORT, and SMTP_LOGIN is user:password@HOST if it needs a login. MAIL_FROM is the sender's address, and SITE_URL is where a mail's links lead.
