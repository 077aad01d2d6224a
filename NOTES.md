# Notes

No question about the spec is open. README.md has the words that are used here, how the amounts are worked out, the limits, and what an upgrade does.

## Rules that must always hold
1. Each side sees only its own cases.
2. Nobody but a side changes that side's account, not even the officer. Once it's handed in, it doesn't change unless the officer reopens it.
3. Nothing in a decided case ever changes, and no case is ever deleted.
4. A case's customer, provider and time zone never change, and its history is only ever added to.
5. No minute is paid twice in a case, however the outages overlap.
6. The grace period at the start of an outage earns nothing.
7. A pause reduces the award only if the officer allows it, and only in the stretches that they allow. That's so even if both sides report it.
8. Downtime that both sides report can't be ruled away.
9. Only the case's officer sets its terms, closes or reopens an account, rules or decides. Nobody judges a case if their email address is on a side of it, or has been since it was opened.
10. Nobody is both an officer and a provider's agent.
11. While a case is undecided, its customer can't change who acts for the provider, and nobody does without its history saying so.
12. Nothing is ruled on while an account is a draft, and a dispute has one ruling at most.
13. No award is made until both accounts are in and every dispute has a ruling. It's then exactly what those rulings come to, and each was made with at least as many paid minutes at stake as there are now.
14. A ruling in part settles only time inside its own dispute, and never gives more than the customer's winning all of that dispute, or less than their losing all of it.
15. What the officer is shown before saving a ruling in part is what saving gives, if the case hasn't changed meanwhile.
16. No due date is set in the past, and no account is closed until the due date has ended in the case's time zone.
17. No account is closed within seven days of being opened or reopened, or of its due date being brought forward. Nor is a provider's within seven days of its getting an agent, if nobody on that side could sign in just before.
18. The time shown as already paid is exactly the minutes that the other case's award paid for, and that an account in this case reports as an outage. The list that shows it changes nothing in any case.
19. Everyone reads a case's times as they were typed, whatever their browser.

## Other rules

### People
- Anyone can make an account, and sees no case until one is opened in their name or they're made an agent.
- Everyone on a case sees both accounts, even before submitting their own.
- A provider can have several agents, and a person acts for one provider at most. An agent sees its cases for as long as they're its agent. Someone who is both a case's customer and its provider's agent acts as the customer in it.
- Any officer opens cases and adds providers, and can take over an undecided case. An admin is an officer who also gives out roles.
- A former agent who is now an officer can only read the provider's cases that were opened before they left, whether they were removed or their invitation was withdrawn, and whether or not they wrote in them. They may judge later ones at once, even about an outage from their own time there.
- An officer who is the customer in an undecided case can't disable, enable, invite again, withdraw or change the role of its officer or its provider's agents. Opening a case for an agent who hasn't accepted yet counts as inviting them again.
- A customer or an agent who is new is invited by email. An invitation lasts 30 days, and one to a case's customer can't be withdrawn.
- If the person is an officer or an admin when they use it, an invitation works only for seven days from when they were last invited, even if they got the role later. Asking for a new link doesn't add to that. Every invitation's mail gives both limits.
- While an undecided case has a draft account and nobody on that side can sign in, it tells officers so, and why: the invitation isn't accepted, the sign-in is disabled, or the provider has no agent. The page hides that from a side, but one who is an officer can still ask the server.
- The case's officer can send an unaccepted invitation again from there, which ends the old link. Only an admin can if that person was invited as an officer.

### Accounts and their due dates
- An account has up to 100 entries, and up to 10 files of 5 MB. An empty one can be submitted, and says that service was never down.
- Times are typed and read in the case's time zone, by the server's data about it. A time that the clocks skipped is refused. An outage or a pause has to have ended, and can't be from before the year 2000.
- An amendment may move the due date to any later day that hasn't ended, or leave it alone. Reopening an account sets a new one for the whole case, which can't cut the other side's time short.
- A side can still write after the due date, until the officer closes its account. If nobody on that side can sign in, the confirmation warns of it, and the history says so.
- The seven days that a new agent gives a provider are recorded only if they end later than it already had. The case then tells everyone, while that account is a draft and the due date is earlier. Adding someone who is already its agent, or who is the case's customer, gives no more time.
- Submitting an account or dismissing a case is stopped once if a draft's entries or files have changed since they were shown. Closing a late account isn't, so that a side can't hold it open by editing.

### Amounts
- Amounts are in US dollars. A rate is from $0.01 to $10,000 an hour, and a grace period is at most 30 days.
- Time is counted in whole minutes. Each amount is rounded once, by itself, with half a cent going to the customer.
- Outages that overlap or touch are merged, and so is upheld downtime that touches them. After a gap, however short, a new outage has its own grace period.
- A pause doesn't stop the grace period's clock. One inside it takes nothing off, and no new grace period begins after a pause.
- The amount under a side's account takes off that side's own pauses, whether or not they've been allowed.
- Each pause is a dispute of its own, unless another has the very same times.
- A minute can hang on two disputes, so their worths needn't add up to what's at stake. The page says so when they don't.

### Rulings
- Until a case is decided, its officer can change a ruling, amend the terms, or dismiss it with no award. A dismissed case counts as decided.
- In a ruling in part, the officer gives one to ten stretches in which service was down or the pause is allowed. In the rest of the dispute, service was working or the pause is refused.
- Each stretch has to end after it starts, and lie within the dispute, ends included. Those that overlap or touch are saved as one. If they cover the dispute, it's an ordinary ruling that upholds it, though it still needs a reason.
- The form for a ruling in part starts with the dispute's own times, even if it replaces another. As the officer types, it shows them alone what the award would be, or the range if another dispute has no ruling. That needs no reason, and saves nothing.
- That form shows the reason that's beside the dispute, as it is now, until the officer types in the form's own box. If they then have two reasons, it shows both, and they can swap them. Saving clears the one beside the dispute only if the saved reason has all of it, or was typed over it since the form was last opened.
- A submission, a closing or a new grace period can make a ruling lapse. That goes by the whole dispute, even for a ruling in part. A dispute has gone unless it has the same times and is reported by the same sides.
- A lapsed ruling never counts again. A dispute with those times says why it lapsed, until it has a new ruling.

### The page
- A dispute shows the first three of each side's notes that bear on it, and says how many more the accounts have.
- A ruling in part is shown with each stretch, their total length out of the dispute's, and its reason: on the dispute, in the history and in the printout.
- On the timelines, a ruled dispute has a solid strip above the time that went to the customer, and a striped one below the time that went to the provider.
- Where neither account has an outage or a pause for more than two days, every lane has a marked break in place of most of that time. The sections between breaks have one scale, and each shows its dates.
- Disputes in one lane whose numbers would overlap share a marker, which lists them and zooms in on them.
- An unsaved entry, or an officer's unsaved reasons or stretches, are kept on the device for that person until they're saved, canceled or discarded, even through a sign-out.
- A printout has the whole of each timeline, and once the case is decided, every ruling. The accounts or the history follow if that tab is open.

### Other cases about the same phone number
- They're listed with the last one opened first, each with its number and a link, even once the case is decided. If there are none the page says nothing, and the list is never printed.
- A side isn't told of one that isn't its own, and gets no warning from it, since a number can pass to another customer or provider.
- Two numbers are the same if they have the same digits in the same order, as they stand after any amendment. A digit counts by its value in any script, so a full-width ５ is a 5. A number with no digits matches nothing.
- The warning of time already paid counts drafts too, whatever the time zones. This case's own grace period, pauses and rulings take nothing off it. An undecided or dismissed case has paid for nothing.

### Mail
- Both sides get an email when a case is opened, amended or decided, and a side gets one when its account is closed or reopened. The officer gets one when the last account is submitted.
- An email about a case has its number and a link, and no names or amounts. One about an opening, a reopening or a changed due date gives that date.
- A new agent gets an email for each undecided case in which the provider's account is a draft, unless they're its customer. It gives the last day, or says that the account is overdue.
- When the agents of a provider that has an undecided case change, everyone who was its agent just before gets one email, with no names and no case's number. That includes the one who left, one who hasn't accepted, and one who is disabled, who gets no other mail. Adding someone who is already its agent isn't a change.
