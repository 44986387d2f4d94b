# Leave Not Yet Earned

A vacation planner for one workplace. It tests each request against the whole future balance, so a short break in spring can't undermine a trip that's accepted for summer.

- **Employees** see their balance drawn a year ahead, the hours that the ceiling would swallow, and the most that they could take on any date. A request is tried on the chart as it's typed. They can change accepted leave without giving it up.
- **Supervisors** accept or return their team's requests and changes, and see what each would do and who else is away. A supervisor's deputy does the same for that team, beside their own.
- **Admins** set each person's name, allowance, working week and supervisor, each supervisor's deputy, and the holidays. They can demote or disable each other.

NOTES.md has the rules.

## Starting it
It's written in Stet, and needs Node 22.15 or later to run like this.

    ADMIN_EMAIL=you@example.com ADMIN_PASSWORD=… stet run --watch

Open http://127.0.0.1:8081 and sign in. Set the time zone under Workplace, and then invite people and set up their leave under People. Mail is printed instead of sent. People can also join by themselves, but see nothing until an admin sets up their leave. share/joining.stet turns that off.

To check a change, run `stet prove --thorough` and `stet test --thorough --scripts`. If it alters a saved type, run `stet accept` too.

## Data from an earlier release
It opens as it is, but an earlier release won't start on it afterwards, so back it up first.

A request that was saved before booked leave followed the working week doesn't say whether it was for whole days. Its longest day is taken as its hours a day. So whole days that were booked at 8 h still cost at most 8 h if the person goes on to work 10. To be charged in full, they change it to whole days.

Mail that's still held up goes out in order, ahead of any new mail.

Upgrading changes no cost and no name, and gives nobody a deputy. Leave that was booked under an older week follows the person's week when an admin next changes it. A name that someone had already chosen stays until an admin changes it, so look through People for any with a link.

## What's proved, and what's tested
**The arithmetic is proved** for every input, against the definitions in share/balance_spec.stet and src/ledger_spec.stet. Only accepted leave counts toward a balance.
- Each day of accepted leave is charged in full, unless it's a holiday. Nothing else is charged.
- The balance on any date is right, and so are each month's earned and swallowed hours, and the hours at risk in the next year.
- Earning never lifts a balance above the ceiling, and the ceiling never lowers one. Every hour that isn't earned counts as swallowed.
- A new monthly rate or ceiling applies from next month on, and to no earlier month.
- A new request is said to fit if, and only if, its dates are allowed and it takes no balance below zero.
- A new request runs from its first charged day to its last.
- The most for a date is exact: a break of that many hours fits, and a longer one doesn't. A break is whole working days and then part of one. It stops before a day that's already asked for, or a year from today. A run of half days may fit more.
- "Free this month" is exact too, for any leave that's all in this month.
- Canceling gives back just that request's days after today. It lowers no balance, and leaves earlier months alone.
- A new working week, rate or ceiling changes no balance through today.
- A new working week is refused if it would put a day in two requests. A change to accepted leave may share days with that leave, but is refused if it shares one with any other request.
- Once leave's first date has come, a change keeps that date, its hours a day and what's charged through today.
- A change is too late to accept if, and only if, it would add an hour before today, or give back one from today or earlier.

**These are proved of everything that the server saves.** src/rules.stet also checks them at each save, and a test breaks each one.
- A person's leave is never saved with a balance below zero on any date, and that test passes all leave that fits. Removing a holiday is only checked, as below.
- Only a person's supervisor, that supervisor's current deputy or an admin decides their requests. Nobody decides their own.
- Nobody requests, changes, withdraws or cancels leave for someone else.
- Leave is requested from today to a year ahead, isn't accepted after its first day, and isn't canceled once it's taken. A change may keep its leave's first date, and takes effect only if it isn't too late, as above.
- Accepted leave gains a day only by a new working week, or by a change that's accepted.
- While a change waits, and when it's returned, its leave keeps its days, apart from following a new working week.
- When a change takes effect, it replaces its leave in one step. Either the old leave or the new is charged, never both and never neither.
- A change that takes effect without a decision adds no date, and no hour to any day. It keeps who accepted the leave.
- After a new working week, each waiting or accepted request has just that week's working days after today, between its dates and up to its hours a day. Nothing else about it changes.
- Each new decision or correction is saved with the account that made it.
- An opening balance, earlier rates and ceilings, corrections and the holidays through today are never altered. A person's balance is removed only along with their name, as when an invitation is withdrawn.
- Once anyone has a balance, today is never turned back, as by a new time zone.
- Only admins change allowances, working weeks, supervisors, deputies, holidays and the time zone.
- Only an admin renames someone whose leave is set up. No new name has a line break or a control character.

**Privacy is partly proved.** The server reads a person's leave only for them, their supervisor, that supervisor's current deputy and admins. For anyone else, that leave makes no difference to what the server answers about a person's balance and requests (src/balances.stet). That nothing leaks through the team's lists, a refused save or the mail is only tested.

**It's proved that being a deputy ends.** Someone who is made an employee, is disabled or has their invitation withdrawn then has no deputy, and is nobody's. Who can be named, and that it doesn't come back by itself, are only tested.

**It's proved that a second invitation changes no name, supervisor, deputy or leave.** That it keeps the role and sends a new link is only tested, and so is that an address leads to the same account each time.

**Checked at each save, but not proved:**
- Removing a holiday takes nobody below zero.
- No save of any kind books a day twice. Above, that's proved just of a new request's dates, a change's dates and a new working week.
- Leave has one waiting change at most, and stays accepted while that waits.
- Nothing is dated before the opening balance.
- Only an admin sets a newcomer's name for them.

**Only tested:**
- What the proofs above start from: today's date, the first and last days that can be requested, each weekday's hours in a working week, and the list of days that are already asked for.
- Who has which role. The proofs go by the role that an account has, and don't cover signing in, or that only admins invite people, give roles and disable accounts.
- That the server allows what it should, and saves what was asked for, such as the dates, the hours a day or a new rate. A server that refused everything would keep the rules about what's saved.
- All that the page shows, including its chart, its previews and who made a decision. The dates and lowest balances in a refusal are only tested too.
- Whether a change fits when it's sent. That it fits when it takes effect is proved.
- Who is mailed, what the mail says and its order, and reading an earlier release's data.

src/long_run.tests plays years of random events through the server, beside a plain model. src/wall_chart.tests does the same for roles, teams, deputies and who is mailed, with requests waiting. src/outbox.tests draws events among the relay's outages. Other tests have stale screens, people acting at once, lost replies and crashes.

The proofs take Stet's store, its libraries and the server's clock on trust. They say nothing of a call that panics, which saves nothing.

## Finding your way
- share/ has the arithmetic, which the server and the page both use. Start at plan.stet, room.stet and breaks.stet. swap.stet works out a change to accepted leave.
- src/ is the server. ledger.stet and state.stet have what's saved, and access.stet says who may see it. A change is saved as a request that `replaces` another. notices.stet writes the mail about leave, and outbox.stet sends it. The tests of the screens are here too, since they run the real server.
- site/ is the page, which starts in src/app.stet.

The page uses Stet's tables, dialogs, toasts, menus, combobox, avatars and icons. The chart is drawn by hand, since there's no part for one. So is the team's calendar, which is a picture of a month, with nothing for extra/data_table to sort or search. Their marks have plain titles in place of widgets/tooltips, since a popup would cover the days beside them.

## Putting it online
Stet's pages are experimental.

For a hosting service, run `stet release --verify --target x86_64-linux-gnu` and then `stet deploy docker`, which adds a Dockerfile and out/backup. Ship everything in out/, and give it these settings. `stet doc DEPLOY BACKUPS` has the rest.
- HOST=0.0.0.0 serves other machines, and PORT is 8080 by default. HOSTS lists the names that people call it by, separated by commas, such as notes.example.com or a router's nas.lan or nas.fritz.box. The server refuses any other, apart from an address or a local name such as localhost.
- STET_BEHIND_PROXY=https says that a proxy in front of it handles TLS. With no proxy, as on a local network, set it to `none`. Passwords and cookies then travel unencrypted.
- DATA is the folder that it saves in, which has to be on a disk that lasts. After the first start, set DATA_THERE=1, so that it won't start empty if that disk is missing. Back it up with `out/backup --from FOLDER --to NEW_FOLDER`, and never with cp.
- ADMIN_EMAIL and ADMIN_PASSWORD add an admin. Use an address that's yours, since its mail can reset the password. If no admin can sign in, a new address adds another.
- SMTP is the mail relay's HOST:PORT, and SMTP_LOGIN is user:password@HOST if it needs a login. MAIL_FROM is the sender's address, and SITE_URL is where a mail's links lead. Mail about leave that the relay hasn't taken within three days is given up, which is logged. A reader's later mail about the same person waits behind it until then.
