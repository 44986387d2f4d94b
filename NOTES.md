# Notes

A *change* is always a change to accepted leave. Where a rule speaks of a request being decided or mailed, that includes a change.

## Rules that always hold

### Who may see and do what
| Who | Sees | Does |
|-|-|-|
| A visitor | Nothing | Joins or signs in |
| A newcomer | Their own name | Renames themselves, and waits for an admin to set up their leave |
| An employee | Their own balance and requests, and the holidays | Requests, changes, withdraws and cancels their own leave |
| A supervisor | Also the balances and requests of those who report to them | Accepts or returns those requests |
| A supervisor's deputy | Also those of everyone who reports to that supervisor | Accepts or returns those too |
| An admin | Everyone's balances, requests and accounts | Decides for anyone else, and gives roles |

1. Nobody learns more of anyone else's leave than the table gives them, on a page or by mail. Being a deputy shows nothing outside that team, and nothing once it has ended.
2. Only a person's own supervisor, that supervisor's current deputy or an admin decides their requests. Nobody decides their own, not even an admin.
3. Nobody requests, changes, withdraws or cancels leave in someone else's name. Apart from a new working week, nobody alters someone else's request except to decide it.
4. Only an admin sets an allowance, a working week, a supervisor, a deputy, the holidays or the time zone, or renames someone whose leave is set up.
5. A decision or a correction says whose account made it.
6. Sending an invitation again alters nobody's name, role, supervisor, deputy or leave.

### Balances
7. Nobody's balance is below zero on any date, however far ahead. Whatever would cause that is refused: accepting a request or a change, a lower allowance, a new working week, a correction, or removing a holiday.
8. Nobody is charged twice for one day.
9. Earning never lifts a balance above the ceiling, and the ceiling never takes hours that someone already has.
10. The most that someone is told they could take on a date is exact for one break, of whole working days and then part of one. Such a break of that many hours fits, and a longer one doesn't.
11. Canceling leave never lowers a balance, though the ceiling may later swallow some of what comes back.

### Accepted leave
12. Accepted leave gains a day or an hour only by a new working week, or by a change that someone else has accepted.
13. After a new working week, leave that's still ahead costs just the hours that the person would have worked between its dates, up to its hours a day.
14. Leave has one waiting change at most, and meanwhile keeps its days and hours, apart from following a new week. Afterwards either the old leave or the new is charged, never both and never neither.

### Dates
15. Leave is requested for today or later, and ends at most a year from today. A change to leave that has begun keeps its first date.
16. No request is accepted after its first day. For a change, that's instead after the first day that it adds hours to, or on or after the first that it takes hours from.
17. Leave that has been taken, which includes today's, isn't given back by canceling it, by a change or by a new working week.
18. The past stays as it was: an opening balance, the terms of this month and earlier ones, each correction, and the holidays through today. A new working week alters no balance through today.
19. No leave or correction is dated before the person's opening balance.
20. Once anyone has a balance, nothing that's saved turns today back.

### Mail
21. No mail about someone's leave goes out after a later one about that person to the same reader.
22. When a person gets another supervisor or loses theirs, or their supervisor gets a new deputy, each of their waiting requests is mailed to whoever a new one would now go to and wouldn't have before, unless that person is disabled.

## Other rules that a user would notice

### Earning and corrections
- Hours are counted to a hundredth.
- A month's hours arrive all at once on the 1st, before any leave on that day. So only the balance at the end of a month decides what the ceiling swallows.
- An opening balance includes the hours of the month in which it's set, so earning starts on the next 1st. It may be above the ceiling.
- A correction needs a reason, counts from the start of the month in which it's made, and isn't limited by the ceiling. It can't be removed, but only offset by another.
- "Today" is the date in the workplace's time zone, which is UTC until an admin sets it. Once anyone has a balance, a zone where it's still yesterday is refused until today begins there, so a move of 24 hours or more to the west takes two steps.

### Requests
- A request costs the hours of each working day in it, apart from holidays. It may ask for only part of each day.
- A request is sent without the weekends and holidays at either end.
- A request that doesn't fit beside accepted leave can't be sent. A waiting request holds no hours, so of two that don't fit together, the first to be accepted wins.
- Two requests that are waiting or accepted can't share a working day, unless one is a change to the other. That goes for two half days, and for a holiday inside a request.
- The most for a date is for a new request, even while a change is being typed. Its break can run into later months, and stops before a day that's already asked for, so the most for a date that's half booked is 0 h. "Free this month" is another figure, for leave that's all in this month.
- A person can send 100 requests a day, including changes and any that they withdraw.
- In the forms for a request and a change, only the first day that someone ends up with counts. If the last day was blank or is before that day, it becomes that day, and otherwise it stays.
- Returning a request needs a reason. That and a request's note are shown in full, on a phone too.
- If someone stayed away on a request that wasn't decided in time, an admin corrects the balance.
- If the request that's open under Requests leaves the list, for whatever reason, the page says "That request is no longer waiting for you. Choose another.", and opens no other by itself. If it was the last, the page says only that nothing is waiting.
- A withdrawn request is deleted. Returned and canceled ones stay on record, and so do the old dates of leave that has been changed, marked "Changed".
- Canceling leave that has begun gives back the days after today. What stays ends on its last working day through today, so no later week adds to it. That day may be a holiday: leave that's canceled on a holiday ends on that holiday, and stays listed even at 0 h.

### Changes to accepted leave
- Accepted leave can be changed through its last date. A change is tested like a request, in place of that leave. It's refused if it has the same dates and hours a day, whatever its note, even if one end has since become a day off.
- Once the leave's first date has come, only its last day can change, to today or later. If today is a day off, it can end on the last day that was taken.
- A change that stays within the accepted dates and hours a day takes effect at once, and keeps who accepted the leave. Whole days count as more than any number of hours. It keeps the leave's own days between its dates, even if an earlier release charged those by an older week.
- Any other change waits, even if it costs less. It holds its days but no hours, and follows holidays and a new week as a request does. Canceling the leave withdraws it.
- A holiday doesn't make a change too late, since no hours are added to it or taken from it.
- A waiting change is listed under its leave, even once that's over. Whoever decides it finds it by the earlier of its old and new first dates, and its lowest balance counts from the new one. The team's calendar shows a day that's in both as accepted.

### Working weeks and holidays
- Waiting requests follow a new week just as accepted ones do, and nothing is mailed. Each keeps its dates, its status, who decided it and its hours a day. One that's left with no working day costs 0 h and stays listed. Its first date is the last on which it can be accepted, even if that's no longer worked.
- A new week is refused whole if a balance would go below zero or a working day would be in two requests, and the admin is told the first such date. That day may be a holiday, since a holiday can be removed. Days that a change shares with its own leave don't count.
- Adding a holiday gives that day back to everyone who had booked it, and removing it charges them again. Neither moves a request's dates.

### People
- An admin can rename anyone under People, including themselves. Two people may share a name.
- A name can't be entered with a line break or another control character, which includes the marks that set the direction of text. One that's already saved still opens, and mail shows a space for each.
- A decision or a correction shows the name that its account has today. One that was saved without its account shows the name from then.
- Someone whose account is disabled keeps their records, but is left out of the team's lists. Their leave stays booked, so it can stop a holiday from being removed, until an admin adds to their balance.
- Inviting someone who is invited and hasn't joined ends their old link and sends a new one. The admin is told that they were already invited, and which role they keep. Their menu under People sets their name and role.
- If a supervisor is made an employee or is disabled, their team has no supervisor until an admin names one, and the admins decide for them.

### Deputies
- A supervisor or an admin who isn't disabled can have one deputy, who is any other such person. Either may be only invited so far, or have no leave set up. One person can be the deputy of several, and two can be each other's.
- A deputy has whoever reports to that supervisor now, including requests that were already waiting, and the first decision stands. They don't get the supervisor's own leave, a team that the supervisor only has as a deputy, or an admin's other powers.
- Being a deputy ends when either of the two is disabled or made an employee, or has their invitation withdrawn, and doesn't come back by itself.
- A person's page names their supervisor and the deputy, as in "Sam or Tess". A deputy who's on the team is told that their own requests go to the supervisor alone, and isn't mailed about them.

### Mail
- A request, a change or a cancellation is mailed to the person's supervisor, or to the other admins if they have none who has joined. It also goes to that supervisor's deputy, even if the supervisor hasn't joined, and nobody gets it twice. A decision is mailed to the person.
- Mail has names and dates, but no balance, note or reason. Mail about a change has the old and new dates, and says whether it waits or has taken effect.
- Requests that are handed over to a new reader are mailed as new ones are, oldest first, including any that it's too late to accept.
- Waiting requests aren't mailed when their sender is enabled again, when a supervisor, a deputy or an admin joins, or when someone becomes an admin. So a request that was handed over while its sender was disabled is found only under Requests.
- Mail that's held up is dropped if its reader can no longer see that person's leave. Its three days count from when it was queued, even while it waits behind another or the server is stopped. Mail that the relay refuses outright is given up at once.
