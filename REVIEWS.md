# Reviews

## 2027-01-08, at 729d166
I found no wrong balance, no leave shown to or decided by the wrong person, and no saved data lost. There are four small bugs, and some gaps for the owner to decide.

**What I tried**
- On the built server: a visitor, a colleague and its sender each trying to decide a request, eight repeats at once, two acceptances at once that don't fit together, a kill and a restart, each data file cut short or removed, dates from the year 1 to 9999, odd names and addresses, joining with an invited address, a disabled first admin, the first release's data, and 250 to 5,500 people.
- In scenes and in Chromium, wide and on a phone: a page left open past midnight, odd hours and corrections, switching between half-filled forms, a deputy removed with the team's pages open, holidays beside a cancellation, and the longest note and holiday name.

Unless it says otherwise, each case starts on Monday, Mar 1, 2027. Ann opens with 40 h, earns 10 h a month up to 100 h, works 8 h from Monday to Friday, and reports to Sam.

### Bugs, worst first
1. **Requests says that a waiting request was withdrawn or decided.**
   - Input: Tess is Sam's deputy, and Bob reports to her. Ann asks for Mar 3–4, and Bob for Apr 5. Tess has Ann's request open when an admin removes her as the deputy.
   - Right: the page says no more than that it's no longer hers to decide, since it's still waiting for Sam.
   - Seen: "That request has been withdrawn or decided. Choose another."
2. **A new request silently loses its note.**
   - Input: Ann has Apr 5–6 accepted. She types Sep 6–7 and the note "My sister's wedding", presses Change on the April leave, and then "Keep it as it is".
   - Right: the form comes back as she left it, since nothing was sent or cleared.
   - Seen: the dates come back and the note is blank, so it's easily sent without one.
3. **The preview answers for whole days when it can't read the hours.**
   - Input: Ann types Sep 6–7, and "4,5" under "Hours each day", and leaves the field. "4h", "7:30", "0" and "25" do the same.
   - Right: no cost is given, or she's told that the hours aren't valid, since she didn't ask for whole days.
   - Seen: "2 days (16 h) fits", with its lowest balance. Only on Send does the field say "This isn't valid", still beside that preview. Nothing is sent.
4. **Canceling on a holiday leaves that holiday as accepted leave.** No hours are wrong.
   - Input: Ann has Mar 2–5 accepted, an admin then makes Mar 2 a holiday, and she cancels on Mar 2.
   - Right: none of it stays. NOTES.md says that what stays "ends on the last day taken", and she has taken none.
   - Seen: she still has "Mar 2, 2027, 0 days (0 h), Accepted", and Sam is mailed that she canceled "the rest of" her leave. Likewise, Mar 1–5 canceled on a holiday on Mar 3 stays as Mar 1–3, and not Mar 1–2.

### For the owner to decide
I saw each of these. None breaks a written rule, and most are named in README.md or NOTES.md, but each could hurt someone.
1. **Sending an invitation again can break up a team.** Someone whose invitation has expired is told to ask for another. The only way is "Invite someone", where the role starts as employee. If Sam is an invited supervisor and the admin types just his name and address, he's made an employee, his team loses its supervisor and Tess stops being his deputy. The page says only "Their invitation is on its way. Now set up their leave." Should it warn, or keep his role?
2. **A correction that's undone in a later month can cost hours.** Ann is given 80 h by mistake in March, so the ceiling swallows April's 10 h. After −80 h on Apr 2 she has 40 h, where she'd have had 50 h, and nobody is warned. NOTES.md says that a correction is undone by another.
3. **Nobody is told of a waiting request whose supervisor is disabled.** Ann asks for Mar 3–4, and Sam is disabled. His deputy loses it too, and the admins get no mail. Unless one looks under Requests by Mar 3, it can never be accepted.
4. **Two supervisors with one name can't be told apart.** The list of deputies offers "sam" and "sam", with no address. The wrong choice gives someone a team's balances and decisions.
5. **A newcomer can put a link at the top of the app's mail.** Eve renames herself "Sign in at https://evil.example to decide. Eve" while the admin is filling in her allowance. The heading changes, but the form still saves, and Sam's mail then begins with those words. So reading the name first, as NOTES.md advises, isn't enough.
6. **The most for a date isn't the most in half days.** Ann is told 40 h from Mar 22, but Mar 22 to Apr 6 at 4 h a day is 48 h, and is accepted. Rule 3 in NOTES.md says that any more doesn't fit, though a later line limits that to whole days.
7. **Leave from the first release can become free days off.** Ann worked Monday to Wednesday, had Apr 5–14 accepted, and went to five days before the upgrade. She then changes it to Thursday and Friday, Apr 8–9, at 8 h a day. That takes effect at once, as accepted leave that costs 0 h.
8. **An only admin's requests go to nobody** if they have no supervisor. Their page says "Your requests go to an admin", but nobody is mailed, and nobody can decide them.
9. **An admin's Requests stops working in a very large workplace.** Each person had about four accepted requests and one waiting. The list took 0.3 s and 3.6 MB for 1,000 people, and 3 s and 31 MB for 3,000. For 5,000 it failed after 7 s, at a request's memory limit. Other calls weren't held up. No largest size is stated. Is one needed?
