# Notes

## Open questions
- Should waiting requests also be mailed when their sender is enabled again, or when a supervisor, a deputy or an admin joins, or someone becomes an admin? The ticket names only a change of supervisor or deputy, so for now they aren't. So a request that changed hands while its sender was disabled is found only under Requests.

## Rules that always hold
Who may see and do what:

| Who | Sees | Does |
|-|-|-|
| A visitor | Nothing | Joins or signs in |
| A newcomer | Their own name | Changes their name, and waits for an admin to set up their leave |
| An employee | Their own balance and requests, and the holidays | Requests, changes, withdraws and cancels their own leave |
| A supervisor | Also the balances and requests of those who report to them | Accepts or returns those requests and changes |
| A supervisor's deputy | Also those of everyone who reports to that supervisor | Accepts or returns those too |
| An admin | Everyone's balances, requests and accounts | Decides for anyone else. Sets names, allowances, supervisors, deputies, roles, holidays and the time zone |

1. Nobody's balance is below zero on any date, however far ahead. Whatever would cause that is refused: accepting a request or a change, a lower allowance, a new working week, a correction, or removing a holiday.
2. Earning never lifts a balance above the ceiling, and the ceiling never takes hours that someone already has.
3. The most that someone is told they could take is exact: that much fits, and any more doesn't.
4. Canceling leave never lowers a balance. The ceiling's effect is worked out again from that month on, so not every hour may come back for good.
5. An employee learns nothing about anyone else's balance or requests.
6. Nobody accepts or returns their own request, not even an admin.
7. Only a person's own supervisor, that supervisor's current deputy, or an admin decides their requests.
8. Nobody requests, changes, withdraws or cancels leave in someone else's name. Apart from a new working week or an accepted change, accepted leave gains no day, and nobody alters someone else's request except to decide it.
9. Leave is requested for today or later, and ends at most a year from today. A change to leave that has begun keeps its first date.
10. Nobody is charged twice for one day.
11. Leave that has been taken, which includes today's, can't be canceled, or given back by a change.
12. Only an admin changes an allowance, a supervisor, the holidays or the time zone.
13. The past stays as it was: an opening balance, the terms of this month and earlier ones, each correction, and the holidays through today.
14. No request is accepted after its first day. For a change, that's instead after the first day that it adds hours to, or on or after the first that it takes hours from.
15. No leave or correction is dated before the person's opening balance.
16. Once anyone has a balance, no change turns today back.
17. A decision or a correction says whose account made it.
18. After a change of week, leave that's still ahead costs just the hours that the person would have worked between its dates, up to its hours a day.
19. A new working week changes no balance through today, takes none below zero, and charges no day twice.
20. Nobody but an admin changes the name of someone whose leave is set up.
21. Accepted leave keeps its days and hours while a change waits, apart from following a new week. Afterwards either the old leave or the new is charged, never both and never neither.
22. A change adds no hour to any day unless someone else, who may decide it, accepts it.
23. Leave has one waiting change at most.
24. Being a deputy shows nothing of anyone outside that team, and nothing once it has ended.
25. Only an admin names, replaces or removes a deputy.
26. No mail about someone's leave goes out after a later one about that person to the same reader.
27. When a waiting request changes hands, those whom it now goes to are told, unless its sender is disabled. Nobody is mailed about leave that they can't see.
28. Sending an invitation again changes nobody's name, role, supervisor, deputy or leave.

## Other rules that a user would notice
- Hours are counted to a hundredth.
- A month's hours arrive all at once on the 1st, before any leave on that day. So only the balance at the end of a month decides what the ceiling swallows.
- The most for a date is the hours of the longest break that could begin then: whole working days, and then part of one. It can run into later months, and stops before a day that's already asked for, or a year from today. "Free this month" is another figure, for leave that's all in this month.
- Admins are trusted with their own allowance. Each correction shows who made it, but an opening balance, a rate, a ceiling or a week doesn't, and nobody is told.
- An opening balance includes the hours of the month in which it's set, so earning starts on the next 1st. It may be above the ceiling.
- A new monthly rate or ceiling applies from the next 1st, and earlier months keep theirs.
- A correction needs a reason, counts from the start of the month in which it's made, and isn't limited by the ceiling. It's undone by another correction.
- A request costs the hours of each working day in it, apart from holidays. It may ask for only part of each day.
- In the forms for a request and a change, only the first day that someone ends up with counts. If the last day was blank or is before that day, it becomes that day, and otherwise it stays.
- A request is sent without the weekends and holidays at either end, so it runs from its first charged day to its last. A holiday that's added or removed later doesn't move its dates. One that's inside it can't be inside another request too, and a break from a date can't pass it.
- When an admin changes someone's week, the days after today in their waiting and accepted requests follow it, and nothing is mailed. Each keeps its dates, its status, who decided it and its hours a day. One that's left with no working day costs 0 h and stays listed. Its first date is still the last on which it can be accepted, even if that's no longer worked.
- A new week is refused whole if a balance would go below zero or a working day would be in two requests, and the admin is told the first such date. That day may be a holiday, since a holiday can be removed. Saving the same week again changes no request.
- A request that doesn't fit beside accepted leave can't be sent. A waiting request holds no hours, so of two that don't fit together, the first to be accepted wins.
- Two requests that are waiting or accepted can't share a working day, not even as two half days, unless one is a change to the other. So the most for a date that's half booked is 0 h.
- A person can send 100 requests a day, including changes and any that they withdraw.
- There's no late acceptance. If someone stayed away on a request that wasn't decided in time, an admin corrects the balance.
- An admin can change anyone's name under People, including their own. Two people may share a name. A newcomer's may have a link in it, which would begin their mail, so an admin should read it when setting up their leave.
- A person's name can't be entered with a line break or another control character, which includes the marks that change the direction of text. One that's already saved still opens, and mail shows a space for each.
- A decision or a correction shows the name that its account has today. One that was saved without its account shows the name from then.
- Returning a request needs a reason. A withdrawn request is deleted, and returned, canceled and changed ones stay on record.
- Canceling leave that has begun gives back the days after today. What stays ends on the last day taken, so no later week adds to it.
- Accepted leave can be changed through its last date. A change is tested like a request, in place of that leave, and is refused if it has the same dates and hours a day, whatever its note. That's so even if one end has since become a day off.
- A holiday doesn't make a change too late, since no hours are added to it or taken from it.
- Once the leave's first date has come, only its last day can change, to today or later, and the days through today keep their cost. If today is a day off, it can end on the last day that was taken.
- A change that stays within the accepted dates and hours a day takes effect at once, and keeps who accepted the leave. Whole days count as more than any number of hours. It keeps the leave's own days between its dates, even if an earlier release charged those by an older week.
- Any other change waits, even if it costs less. It holds its days but no hours, and follows holidays and a new week as a request does. Days that it shares with its leave don't stop a new week. Canceling the leave withdraws it.
- A waiting change is listed under its leave, even once that's over. Whoever decides it finds it by the earlier of its old and new first dates, and its lowest balance counts from the new one. The team's calendar shows a day that's in both as accepted.
- When a change takes effect, the old dates stay among past requests, marked "Changed".
- While a change is being typed, the most for a date is still that of a new request, beside the leave as it stands.
- Holidays can be added or removed only for days after today. Adding one gives that day back to everyone who had booked it, and removing it charges them again.
- "Today" is the date in the workplace's time zone, which is UTC until an admin sets it. Once anyone has a balance, a zone where it's still yesterday is refused until today begins there, so a move of 24 hours or more to the west takes two steps.
- Someone whose account is disabled keeps their records, but is left out of the team's lists. Their leave stays booked and they go on earning, so it can stop a holiday from being removed, until an admin adds to their balance.
- Inviting someone who is invited and hasn't joined ends their old link and sends a new one, whatever name and role the form has. The admin is told that they were already invited, and which role they keep. Their menu under People changes their name and role.
- If a supervisor is made an employee or is disabled, their team has no supervisor until an admin names one, and the admins decide for them.
- A supervisor or an admin who isn't disabled can have one deputy, who is any other such person. Either may be only invited so far, or have no leave set up. One person can be the deputy of several, and two can be each other's.
- A deputy has whoever reports to that supervisor now, including requests that were already waiting, and the first decision stands. They don't get the supervisor's own leave, a team that the supervisor only has as a deputy, or an admin's other powers.
- Being a deputy ends when either of the two is disabled or made an employee, or has their invitation withdrawn, and doesn't come back by itself. Earlier decisions stand.
- A person's page names their supervisor and the deputy, as in "Sam or Tess". A deputy who's on the team is told that their own requests go to the supervisor alone, and isn't mailed about them.
- If the request that's open under Requests leaves the list, for whatever reason, the page says "That request is no longer waiting for you. Choose another.", and opens no other by itself. If it was the last, the page says only that nothing is waiting.
- A request's note, and the reason that it was returned, are shown in full, on a phone too.
- A request, a change or a cancellation is mailed to the person's supervisor, or to the other admins if they have none who has joined. It also goes to that supervisor's deputy, even if the supervisor hasn't joined, and nobody gets it twice. A decision is mailed to the person. Mail about a change has the old and new dates, and says whether it waits or has taken effect. Mail has names and dates, but no balance, note or reason. If it's held up, and its reader can no longer see that person's leave, it's dropped.
- When a person gets another supervisor or loses theirs, or their supervisor gets a new deputy, each of their waiting requests and changes is mailed to whoever a new one would now go to, and wouldn't have before. These read as new ones do, and go oldest first, including any that it's too late to accept. Nothing is mailed about someone who is disabled at that moment.
- Mail that's held up delays only that reader's later mail about the same person. Each mail's three days count from when it was queued, even while it waits behind another or the server is stopped. One that the relay refuses outright is given up at once.
