# Leave Not Yet Earned

A vacation planner for one workplace. It tests each request against the whole future balance, so a short break in spring can't undermine a trip that's accepted for summer.

- **Employees** see their balance drawn a year ahead, the hours that the ceiling would swallow, and the most that they could take on any date. A request is tried on the chart as it's typed.
- **Supervisors** accept or return their team's requests, and see what each would do and who else is away.
- **Admins** set each person's allowance, working week and supervisor, and the holidays. They can demote or disable each other.

NOTES.md has the rules, and the questions that the brief left open.

## Starting it
It's written in Stet, and needs Node 22.15 or later to run like this.

    ADMIN_EMAIL=you@example.com ADMIN_PASSWORD=… stet run --watch

Open http://127.0.0.1:8081 and sign in. Set the time zone under Workplace, and then invite people and set up their leave under People. Mail is printed instead of sent. People can also join by themselves, but see nothing until an admin sets up their leave. share/joining.stet turns that off.

To check a change, run `stet prove --thorough` and `stet test --thorough --scripts`. If it alters a saved type, run `stet accept` too.

## What's proved, and what's tested
Proved for every input, against the definition of a balance in share/balance_spec.stet:
- No mutation saves a person's leave with a balance that's below zero on any date, and that test never refuses leave that fits.
- The balance that's worked out for a date is the one that the definition gives. Earning never lifts it above the ceiling, and the ceiling never lowers it.
- The most for a date is exact: more leave in that date's month fits if, and only if, it comes to no more than that.
- Taking days out of someone's leave never lowers their balance on any date. That Cancel takes out the right days is only tested.

Those start from a list of charged days and each month's terms. Choosing them, from accepted requests, working weeks, holidays and changes of terms, is only tested.

Also proved:
- No mutation lets anyone accept or return their own request, or lets anyone but their supervisor or an admin do so.
- The only function through which a query can read someone's leave gives it to just that person, their supervisor and admins. That no reply gives it away by other means is tested.

Checked on every change, in src/rules.stet, and tested by breaking each: a change of holidays takes nobody below zero, no day is booked twice, requests run from today to a year ahead, taken leave isn't canceled, nobody asks or cancels for someone else, and only admins change allowances and the workplace.

Only tested: all that the page shows, the longest break, the hours at risk, the dates in a refusal, the time zone and the mail. The tests include stale screens, people acting at once, lost replies and crashes.

## Finding your way
- share/ has the arithmetic, which the server and the page both use. Start at plan.stet and room.stet.
- src/ is the server. ledger.stet and state.stet have what's saved, and access.stet says who may see it. The tests of the screens are here too, since they run the real server.
- site/ is the page, which starts in src/app.stet.

The page uses Stet's tables, dialogs, toasts, menus, combobox, avatars and icons. The chart is drawn by hand, since there's no part for one. So is the team's calendar, which is a picture of a month, with nothing for extra/data_table to sort or search. Their marks have plain titles in place of widgets/tooltips, since a popup would cover the days beside them.

## Putting it online
Stet's pages are experimental.

For a hosting service, run `stet release --verify --target x86_64-linux-gnu` and then `stet deploy docker`, which adds a Dockerfile and out/backup. Ship everything in out/, and give it these settings. `stet doc DEPLOY BACKUPS` has the rest.
- HOST=0.0.0.0 serves other machines, and PORT is 8080 by default. HOSTS lists the names that people call it by, separated by commas, such as notes.example.com or a router's nas.lan or nas.fritz.box. The server refuses any other, apart from an address or a local name such as localhost.
- STET_BEHIND_PROXY=https says that a proxy in front of it handles TLS. With no proxy, as on a local network, set it to `none`. Passwords and cookies then travel unencrypted.
- DATA is the folder that it saves in, which has to be on a disk that lasts. After the first start, set DATA_THERE=1, so that it won't start empty if that disk is missing. Back it up with `out/backup --from FOLDER --to NEW_FOLDER`, and never with cp.
- ADMIN_EMAIL and ADMIN_PASSWORD add an admin. Use an address that's yours, since its mail can reset the password. If no admin can sign in, a new address adds another.
- SMTP is the mail relay's HOST:PORT, and SMTP_LOGIN is user:password@HOST if it needs a login. MAIL_FROM is the sender's address, and SITE_URL is where a mail's links lead.
