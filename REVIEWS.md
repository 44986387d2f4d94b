# Reviews

## 2027-01-08, at 729d166
I found no wrong balance, no leave shown to or decided by the wrong person, and no saved data lost. There are four small bugs, and some gaps for the owner to decide.

**What I tried**
- On the built server: a visitor, a colleague and its sender each trying to decide a request, eight repeats at once, two acceptances at once that don't fit together, a kill and a restart, each data file cut short or removed, dates from the year 1 to 9999, odd names and addresses, joining with an invited address, a disabled first admin, the first release's data, and 250 to 5,500 people.
- In scenes and in Chromium, wide and on a phone: a page left open past midnight, odd hours and corrections, switching between half-filled forms, a deputy removed with the team's pages open, holidays beside a cancellation, and the longest note and holiday name.

Unless it says otherwise, each case starts on Monday, Mar 1, 2027. Ann opens with 40 h, earns 10 h a month up to 100 h, works 8 h from Monday to Friday, and reports to Sam.

### Bugs, worst first
1. **Requests says that a waiting request was withdrawn or decided.**
   - Input: Tess is Sam's deputy, and Bob reports to her. Ann asks for Mar 3–4, and Bob for Apr 5. Tess has Ann's request open when an admin removes her as the deputy.
   - Right: the page says no more than that it's no longer hers to decide, since it's still waiting for Sam.
   - Seen: "That request has been withdrawn or decided. Choose another."
2. **A new request silently loses its note.**
   - Input: Ann has Apr 5–6 accepted. She types Sep 6–7 and the note "My sister's wedding", presses Change on the April leave, and then "Keep it as it is".
   - Right: the form comes back as she left it, since nothing was sent or cleared.
   - Seen: the dates come back and the note is blank, so it's easily sent without one.
3. **The preview answers for whole days when it can't read the hours.**
   - Input: Ann types Sep 6–7, and "4,5" under "Hours each day", and leaves the field. "4h", "7:30", "0" and "25" do the same.
   - Right: no cost is given, or she's told that the hours aren't valid, since she didn't ask for whole days.
   - Seen: "2 days (16 h) fits", with its lowest balance. Only on Send does the field say "This isn't valid", still beside that preview. Nothing is sent.
4. **Canceling on a holiday leaves that holiday as accepted leave.** No hours are wrong.
   - Input: Ann has Mar 2–5 accepted, an admin then makes Mar 2 a holiday, and she cancels on Mar 2.
   - Right: none of it stays. NOTES.md says that what stays "ends on the last day taken", and she has taken none.
   - Seen: she still has "Mar 2, 2027, 0 days (0 h), Accepted", and Sam is mailed that she canceled "the rest of" her leave. Likewise, Mar 1–5 canceled on a holiday on Mar 3 stays as Mar 1–3, and not Mar 1–2.

### For the owner to decide
I saw each of these. None breaks a written rule, and most are named in README.md or NOTES.md, but each could hurt someone.
1. **Sending an invitation again can break up a team.** Someone whose invitation has expired is told to ask for another. The only way is "Invite someone", where the role starts as employee. If Sam is an invited supervisor and the admin types just his name and address, he's made an employee, his team loses its supervisor and Tess stops being his deputy. The page says only "Their invitation is on its way. Now set up their leave." Should it warn, or keep his role?
2. **A correction that's undone in a later month can cost hours.** Ann is given 80 h by mistake in March, so the ceiling swallows April's 10 h. After −80 h on Apr 2 she has 40 h, where she'd have had 50 h, and nobody is warned. NOTES.md says that a correction is undone by another.
3. **Nobody is told of a waiting request whose supervisor is disabled.** Ann asks for Mar 3–4, and Sam is disabled. His deputy loses it too, and the admins get no mail. Unless one looks under Requests by Mar 3, it can never be accepted.
4. **Two supervisors with one name can't be told apart.** The list of deputies offers "sam" and "sam", with no address. The wrong choice gives someone a team's balances and decisions.
5. **A newcomer can put a link at the top of the app's mail.** Eve renames herself "Sign in at https://evil.example to decide. Eve" while the admin is filling in her allowance. The heading changes, but the form still saves, and Sam's mail then begins with those words. So reading the name first, as NOTES.md advises, isn't enough.
6. **The most for a date isn't the most in half days.** Ann is told 40 h from Mar 22, but Mar 22 to Apr 6 at 4 h a day is 48 h, and is accepted. Rule 3 in NOTES.md says that any more doesn't fit, though a later line limits that to whole days.
7. **Leave from the first release can become free days off.** Ann worked Monday to Wednesday, had Apr 5–14 accepted, and went to five days before the upgrade. She then changes it to Thursday and Friday, Apr 8–9, at 8 h a day. That takes effect at once, as accepted leave that costs 0 h.
8. **An only admin's requests go to nobody** if they have no supervisor. Their page says "Your requests go to an admin", but nobody is mailed, and nobody can decide them.
9. **An admin's Requests stops working in a very large workplace.** Each person had about four accepted requests and one waiting. The list took 0.3 s and 3.6 MB for 1,000 people, and 3 s and 31 MB for 3,000. For 5,000 it failed after 7 s, at a request's memory limit. Other calls weren't held up. No largest size is stated. Is one needed?

## 2027-01-08, a second review, at 0cd5aff
I looked where the review above didn't, and don't repeat what it lists. I too found no wrong balance, no leave shown to or decided by the wrong person, and no saved data lost. There are two small bugs, and more gaps for the owner to decide.

**What I tried**
- The built server with a mail relay that defers one reader or says that their mailbox is full, calls from another site, and what an employee's open page hears when a colleague saves.
- In Chromium: dates and hours typed key by key, double clicks on Accept and Withdraw, a reason typed for one request and then another opened, a shared browser after a sign-out, a password changed or reset, an account disabled with its page open, an invitation to a taken address, a year-long request for a weekend worker, 320 pixels wide, and README.md's first steps with `stet run`.
- In scenes: a relay that's down for 2 minutes to 80 hours, a clock that jumps ahead and back, a leap day, five years of statements, a ceiling lowered below the balance, and that every offered time zone loads.
- Not tried: `stet deploy docker` and out/backup, since the toolchain that I had lacks the tool for them.

Ann and Sam are as above. Cases start on Mar 1, 2027, apart from the two bugs, which I saw on the built server on Jan 8.

### Bugs, worst first
1. **Held-up mail arrives out of order, so the last word on accepted leave is "returned".**
   - Input: the relay defers Ann's mail for two minutes. Meanwhile Sam returns her Apr 5–7, and she asks for the same dates again. The relay recovers, and Sam accepts.
   - Right: her last mail says that it was accepted, or she can tell which decision came last, since the leave is booked and will be charged.
   - Seen: "Your request for Apr 5–7, 2027 was accepted.", and three minutes later, "Your request for Apr 5–7, 2027 was returned." Neither says when it was decided. Her page is right. In scenes, a relay that was down for 2, 10 or 25 minutes gave the same order.
2. **Typing a new first day overwrites the last day with a date that nobody chose.**
   - Input: in Chromium, with the month first, the request form has Sep 27 to Oct 8. Ann goes to "First day" and types 10 and 04.
   - Right: Oct 4–8, since her new first day is still before the last.
   - Seen: "Last day" becomes Oct 27, and the preview says "18 days (144 h) is too much". The change form does it too. Typing May 3 over one day off on Apr 26 gives May 3–26, and typing Dec 30, 2027 over Jan 3–7, 2028 makes it end on Dec 30, 2028. The wrong date does show before she sends it.

### For the owner to decide
I saw each of these. None breaks a written rule, but each could hurt someone.
1. **An admin can take leave for nothing, and leave no record of why.** Ada has Mar 8–12 accepted, sets her own week to 0 h a day, and sets it back on Mar 13. The leave stays accepted at 0 h, nobody is mailed, and nothing says who changed the week. NOTES.md trusts admins with this. Should another admin be told?
2. **Someone who has left can't be closed out.** Ann has Jul 12–23 accepted and is disabled. Paying out her 40 h by a correction is refused, and so is a rate of 0 h, since July would fall short. Only she can cancel July, and she can't sign in. Someone who is disabled also goes on earning: 40 h had become 100 h when they were enabled in September.
3. **Removing a holiday tells nobody.** Mar 10 and Mar 19 are holidays, and Ann has asked for Mar 9–11 and Mar 18–19, which Sam accepts. Once both are removed she's charged 8 h more for the first, and has no leave on Mar 19, though she asked for it. Neither she nor Sam is mailed.
4. **One slip in People's menu clears a team for good.** "Disable" asks nothing. After "Enable", Ann has no supervisor and Sam has no deputy, and each has to be set again.
5. **A new supervisor isn't mailed about a request that's waiting.** Ann asks for Mar 3–4, and is then moved from Sam to Ada. Ada gets no mail. If Sam's was held up, it's dropped, and then nobody gets one.
6. **Mail is given up after three days.** With the relay down for 80 hours, as over a long weekend, Sam was never mailed about Ann's request. After 60 hours he was. Neither README.md nor NOTES.md gives this limit.
7. **Correcting for an undecided absence can cost more than the leave.** Ann is at her ceiling of 100 h, and stays away on Mar 30–31 on a request that isn't decided in time. After −16 h on Apr 1, as NOTES.md advises, she has 84 h. Had it been accepted, she'd have 94 h.
8. **A time zone that's picked by mistake can't be undone that day.** At 14:00 UTC an admin picks Sydney, where it's Mar 2. Going back is refused, and Ann can no longer cancel her Mar 2, which "has already been taken". Should it warn when today would move on?
9. **The team's calendar draws an hour off just like a whole day.** Bob takes 1 h a day, and looks away all month. Only a mark's title has the hours, which a phone doesn't show.
10. **A request that's too late still counts against new ones.** Ann's Mar 2–8 is "Not decided in time" on Mar 3. She's told that she could take 0 h that day, and that there isn't enough for both Mar 15 and "all that's still waiting". Nothing tells her to withdraw it.
