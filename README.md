# Leave Not Yet Earned

This is a web app for planning vacations in one workplace. People earn hours of leave each month, up to a ceiling, and can ask for time off up to a year ahead. Each request is tested against their whole future balance, so a short break in spring can't undermine a trip that's accepted for summer.

- **Employees** see their balance drawn a year ahead, the hours that the ceiling would swallow, and the most that they could take on any date. A request is tried on the chart as it's typed. They can change accepted leave without giving it up.
- **Supervisors** accept or return their team's requests and changes, and see what each would do and who else is away. A supervisor's deputy does the same for that team, beside their own.
- **Admins** set each person's name, allowance, working week and supervisor, each supervisor's deputy, and the holidays. They can demote or disable each other.

NOTES.md has the rules in full.

## Trying it
You need Stet, and Node 22.15 or later. In this folder, start the server with a first admin:

    ADMIN_EMAIL=admin@example.com ADMIN_PASSWORD=only-for-trying-it stet run

It's ready when it prints `ready 8080`. It saves in the folder data/, and prints its mail instead of sending it.

1. Open http://127.0.0.1:8080, and sign in with that address and password.
2. Under People, press "Invite someone". Enter `Ann` and `ann@example.com`, and press Invite.
3. Enter `40` as her balance today, and press "Set up leave". The form already has her earn 10 h a month up to 160 h, and work 8 h from Monday to Friday. She has no supervisor, so you'll decide her requests.
4. Find "You're invited" in what the server has printed. Open the link on the next line, without its quotes, in a private window. Choose the password `anns-own-password`, and then sign in with it as `ann@example.com`. Her page says that her balance today is 40 h.
5. As Ann, enter the first Monday of next month as the first day, and that Wednesday as the last. The form says "3 days (24 h) fits. From then on, your lowest balance is 26 h." That's her 40 h, plus the 10 h that she'll earn on the 1st, less 24 h. Press "Send request".
6. In the admin's window, open Requests. It says "It fits. From then on, their lowest balance is 26 h." Press Accept.
7. Ann's page now lists the leave as "Accepted by Admin". Her balance today is still 40 h, but only 26 h is free this month, with "14 h held for later leave". The server prints a mail to her, "Your request was accepted".

Stop the server with Ctrl-C, and delete data/ to start afresh.

For a real workplace, set the time zone under Workplace before you set up anyone's leave. People can also join by themselves, but see nothing until an admin sets up their leave. You can turn that off in share/joining.stet.

## Limits

### For admins
- **A late correction can cost hours, because of the ceiling.** If 80 h is added by mistake in March, the ceiling may swallow April's hours, and taking the 80 h off in April doesn't bring those back. Charging an undecided absence in a later month can likewise cost more than accepting it would have. Nobody is warned.
- **Someone who has left can't be paid out while they have leave ahead.** A correction or a rate of 0 h is refused if that leave would fall short, and only they can cancel it. So have them cancel it before you disable them. They also go on earning while they're disabled.
- **An only admin's requests go to nobody,** unless that admin has a supervisor. Their page says that they go to an admin, but nobody is mailed, and nobody can decide them.
- **Admins are trusted with their own allowance.** A correction shows who made it, but an opening balance, a rate, a ceiling or a week doesn't, and nobody is told. An admin could take leave for nothing by setting their own week to 0 h.
- **Removing a holiday tells nobody.** Leave across it costs more, and a request that was sent with that day at one end doesn't cover it.
- **"Disable" and "Make employee" don't ask first.** They clear a supervisor's team and deputy, and you have to set those again by hand.
- **A time zone that moves today forward can't be undone until that date begins in the old zone.** Leave on the new date counts as taken at once.
- **Names can mislead.** The lists of supervisors and deputies have no addresses, so two people with one name look alike. A newcomer can put a link in their name until their leave is set up, and it would begin the mail about them, so read their name afterwards.
- **Requests stops working for an admin in a very large workplace.** With about five requests a person, it took 0.3 s for 1,000 people and 3 s for 3,000, and ran out of memory at 5,000.

### For everyone
- **The preview takes hours that it can't read for whole days.** With "4,5" or "4h" under "Hours each day", it gives the cost of whole days, though the form won't send them.
- **A half-written request loses its note** if you press Change on other leave and then come back.
- **A request that wasn't decided in time goes on holding its days,** and counts in the warning about all that's still waiting, until it's withdrawn or returned.
- **The team's calendar draws part of a day just like a whole one.** Only a mark's title has the hours, and a phone doesn't show that.

## What's proved, and what's tested
Something that's *proved* holds for every input. Something that's *checked* isn't proved, but the server refuses any save that would break it. The rest is *only tested*, on written and random cases.

In short, the arithmetic of balances is proved, and so are most of the rules about what can be saved, and by whom. Privacy is partly proved. The page, the mail and signing in are only tested.

### Balances
**It's proved** that a person's leave is never saved with a balance below zero on any date, and that this test passes all leave that fits. Each day of accepted leave is charged in full, unless it's a holiday, and nothing else is. The balance on any date is right, and so are each month's earned and swallowed hours, and the hours at risk in the next year. "Right" means as share/balance_spec.stet and src/ledger_spec.stet define them.

Earning never lifts a balance above the ceiling, the ceiling never lowers one, and every hour that isn't earned counts as swallowed. The most for a date is exact: a break of that many hours fits, and a longer one doesn't. A break is whole working days and then part of one, and it stops before a day that's already asked for, or a year from today. A run of half days may fit more. "Free this month" is exact too, for any leave that's all in this month.

**It's checked** that removing a holiday takes nobody below zero.

### Requesting and canceling
**It's proved** that a new request is said to fit if, and only if, its dates are allowed and it takes no balance below zero. It runs from its first charged day to its last. Leave is requested from today to a year ahead, and isn't accepted after its first day, except that a change may keep its leave's first date, as below. Leave isn't canceled once it's taken. Canceling gives back just that request's days after today, lowers no balance, and leaves earlier months alone.

**It's checked** that no save books a day twice. That's proved just of a new request's dates, a change's dates and a new working week.

### Changes to accepted leave
**It's proved** that accepted leave gains a day only by a new working week, or by a change that's accepted. While a change waits, and when it's returned, its leave keeps its days, apart from following a new week. A change that takes effect replaces its leave in one step, so either the old leave or the new is charged, never both and never neither. One that takes effect without a decision adds no date and no hour, and keeps who accepted the leave.

A change may share days with its leave, but is refused if it shares one with any other request. Once the leave's first date has come, a change keeps that date, its hours a day and what's charged through today. It's too late to accept if, and only if, it would add an hour before today, or give back one from today or earlier, and then it never takes effect.

**It's checked** that leave has one waiting change at most, and stays accepted while that waits. **It's only tested** whether a change fits when it's sent. That it fits when it takes effect is proved.

### New terms, and the past
**It's proved** that a new monthly rate or ceiling applies from next month on, and that a new week, rate or ceiling alters no balance through today. A new week is refused if it would put a day in two requests. Afterwards each waiting or accepted request has just that week's working days after today, between its dates and up to its hours a day, and is otherwise as it was.

An opening balance, earlier rates and ceilings, corrections and the holidays through today are never altered. A person's balance is removed only along with their name, as when an invitation is withdrawn. Once anyone has a balance, nothing that's saved, such as a new time zone, turns today back.

**It's checked** that nothing is dated before the opening balance.

### Who may do what
**It's proved** that only a person's supervisor, that supervisor's current deputy or an admin decides their requests, and that nobody decides their own. Nobody requests, changes, withdraws or cancels leave for someone else. Each new decision or correction is saved with the account that made it. Only admins set allowances, working weeks, supervisors, deputies, holidays and the time zone, or rename someone whose leave is set up. No new name has a line break or a control character.

Someone who is made an employee, is disabled or has their invitation withdrawn then has no deputy, and is nobody's. A second invitation alters no name, supervisor, deputy or leave.

**It's checked** that only an admin sets a newcomer's name for them.

**It's only tested** who has which role. The proofs go by the role that an account has, and don't cover signing in, or that only admins invite people, give roles and disable accounts. It's also only tested who can be named a deputy, that being one doesn't come back by itself, that a second invitation keeps the role and sends a new link, and that an address leads to the same account each time.

### Privacy
**It's proved** that the server reads a person's leave only for them, their supervisor, that supervisor's current deputy and admins. For anyone else, that leave makes no difference to what the server answers about a person's balance and requests (src/balances.stet).

**It's only tested** that nothing leaks through the team's lists, a refused save or the mail.

### What else is only tested
- The proofs start from today's date, the first and last days that can be requested, each weekday's hours in a working week, and the list of days that are already asked for. Working those out is only tested.
- A server that refused everything would keep the rules about what's saved. That it allows what it should, and saves what was asked for, such as the dates or a new rate, is only tested.
- So is all that the page shows, including its chart, its previews and who made a decision, and so are the dates and lowest balances in a refusal.
- So are who is mailed, what the mail says and its order, and reading an earlier release's data.

The proofs take Stet's store, its libraries and the server's clock on trust. They say nothing of a call that panics, which saves nothing.

## Working on it
`stet run --watch` rebuilds the app as you edit it, and serves it on port 8081. To check your work, run `stet prove --thorough` and `stet test --thorough --scripts`. If you've altered a saved type, run `stet accept` too.

- share/ has the arithmetic, which the server and the page both use. Start at plan.stet, room.stet and breaks.stet. leave.stet has a request's dates and days, and swap.stet works out a change to accepted leave.
- src/ is the server. ledger.stet and state.stet have what's saved, and access.stet says who may see it. rules.stet has the rules by subject. It tests them at each save, even those that are proved, and state.tests breaks each one.
- Mail about leave starts in src/notices.stet, or in handover.stet when an admin gives waiting requests to someone else. letters.stet words it, readers.stet says who gets it, and outbox.stet sends it.
- site/ is the page, which starts in site/src/app.stet. The tests of its screens are in src/, since they run the real server.

src/long_run.tests plays years of random events through the server, beside a plain model. src/wall_chart.tests does the same for roles, teams, deputies and who is mailed, and src/outbox.tests draws events among the relay's outages. Other tests have stale screens, people acting at once, lost replies and crashes. src/office.tests has the helpers that they share.

A *change* is a change to accepted leave, which is stored as a request that `replaces` another. A *save* is any one update of the server's data. Stet's own word for that is "change", as in `all_changes` and an export's `change: Edit`. A request's `days` include any holidays, and its `charged` days don't.

The page uses Stet's tables, dialogs, toasts, menus, combobox, avatars and icons. The chart is drawn by hand, since there's no part for one. So is the team's calendar, which is a picture of a month, with nothing for extra/data_table to sort or search. Their marks have plain titles in place of widgets/tooltips, since a popup would cover the days beside them.

## Putting it online
Stet's pages are experimental.

For a hosting service, run `stet release --verify --target x86_64-linux-gnu` and then `stet deploy docker`, which adds a Dockerfile and out/backup. Ship everything in out/, and give it these settings. `stet doc DEPLOY BACKUPS` has the rest.
- HOST=0.0.0.0 serves other machines, and PORT is 8080 by default. HOSTS lists the names that people call it by, separated by commas, such as notes.example.com or a router's nas.lan or nas.fritz.box. The server refuses any other, apart from an address or a local name such as localhost.
- STET_BEHIND_PROXY=https says that a proxy in front of it handles TLS. With no proxy, as on a local network, set it to `none`. Passwords and cookies then travel unencrypted.
- DATA is the folder that it saves in, which has to be on a disk that lasts. After the first start, set DATA_THERE=1, so that it won't start empty if that disk is missing. Back it up with `out/backup --from FOLDER --to NEW_FOLDER`, and never with cp.
- ADMIN_EMAIL and ADMIN_PASSWORD add an admin. Use an address that's yours, since its mail can reset the password. If no admin can sign in, a new address adds another.
- SMTP is the mail relay's HOST:PORT, and SMTP_LOGIN is user:password@HOST if it needs a login. MAIL_FROM is the sender's address, and SITE_URL is where a mail's links lead. Mail about leave that the relay hasn't taken within three days is given up, which is logged. A reader's later mail about the same person waits behind it until then.

## Upgrading
Back up the data first. An earlier release's data opens as it is, but that release may not start on it afterwards. Mail that's still held up goes out in order, ahead of any new mail. A page that was left open may ask to be reloaded.

Upgrading alters no cost and no name, and gives nobody a deputy. Data from the earliest releases has three catches:
- A request that was saved before booked leave followed the working week doesn't say whether it was for whole days, so its longest day is taken as its hours a day. Whole days that were booked at 8 h still cost at most 8 h if the person goes on to work 10. To be charged in full, they change it to whole days.
- Leave that was booked under an older week only follows the person's week when an admin next gives them another. Until then, they can narrow it to days that they didn't work before, and have those off for 0 h with no decision.
- A name that someone had already chosen stays until an admin renames them, so look through People for any with a link.
