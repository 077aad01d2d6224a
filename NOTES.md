# Notes

## Settled questions
The brief left these open, and the owner has kept these answers.
- **May a provider's former agent judge its cases?** Not those that were opened before they left, whether or not they wrote in them. They may judge later ones at once, even about an outage from their own time there.
- **Which hour is meant when the clocks go back?** The first. So an outage that ends in the second is paid up to an hour short, and one that starts in it up to an hour long.
- **What if a case is opened under the wrong email address?** Whoever has that address is its customer for good, and can read it even once it's dismissed, unless they're disabled. So it has to be dismissed and opened anew, with that sign-in disabled.
- **Does each outage have its own grace period?** Yes. Outages that overlap or touch are merged first, and the merged outage has one.
- **Does a pause stop the grace period's clock?** No. The grace period runs from the start of the outage. A pause inside it takes nothing off, and no new one begins after a pause.
- **Does a pause that both sides report need the officer?** Yes. Every pause does.
- **What is one disagreement worth, when it can depend on the others?** What the customer loses if that one goes against them and all the rest go their way. A minute can hang on two disagreements, so their worths can add up to more than is at stake. The page says so when they do.
- **Can the officer uphold part of a disputed period?** Yes. They give one to ten stretches of it in which service was down or the pause is allowed, and a reason. In the rest of it, service was working or the pause is refused.
- **May a side read the other's account before submitting its own?** Yes. Everyone on a case sees all of it.
- **If someone is made an officer or an admin after being invited, when do their seven days start?** When they were invited. So a link that's older than that stops working as they get the role, and an admin has to invite them again.
- **Should a side be told of a case about the same phone number that isn't its own?** No, since a number can pass to another customer, or move to another provider. Such a case isn't listed for them, and gives them no warning. So an officer's list can be longer than a side's.
- **Which currency?** US dollars.

## Who may see and do what
- **A customer** sees the cases that were opened in their name, and writes the customer's account in each.
- **A provider's agent** sees that company's cases for as long as they're its agent, and writes the provider's account in each. A company can have several agents. A person acts for one company at most.
- **An officer** sees every case, opens cases, and adds providers and their agents. Only a case's own officer sets its terms, closes or reopens an account, rules and decides. Another officer can take an undecided case over. An officer whose email address has been an agent's for a case's provider since it was opened can only read it, whether they were removed or their invitation was withdrawn, and however they came back. Capitals make no difference to an address.
- **An admin** is an officer who also gives out roles.
- **An officer or admin who is the customer in an undecided case** has to leave two things to a colleague: adding or removing that provider's agents, and disabling, enabling, inviting again, withdrawing or changing the role of one of those agents or of the case's officer. Opening a case for an agent who hasn't accepted yet counts as inviting them again.
- **Anyone else** can make an account, and sees no case.

## Rules that must always hold
1. Each side sees only its own cases.
2. Nobody but a side changes that side's account, not even the officer.
3. An account that's been handed in doesn't change unless the officer reopens it.
4. Nothing in a decided case ever changes, and no case is ever deleted.
5. No minute is paid twice in a case, however the outages overlap.
6. The grace period at the start of an outage earns nothing.
7. A pause reduces the award only if the officer allows it, and only in the stretches that they allow.
8. Downtime that both sides report can't be ruled away.
9. Only the case's officer sets its terms, rules on it or decides it, and nobody judges a case if their email address is on a side of it, or has been since it was opened.
10. No award is made until both accounts are in and every disagreement has a ruling. It's then exactly what those rulings come to.
11. A case's customer, provider and time zone never change, and its history is only ever added to.
12. Nothing is ruled on while an account is a draft, and a dispute has one ruling at most.
13. No account is closed until the due date has ended in the case's time zone, and no due date is set in the past.
14. Nobody is both an officer and a provider's agent.
15. While a case is undecided, its customer can't change who acts for the provider.
16. An award rests only on rulings that were made with at least as many paid minutes at stake as there are now.
17. No account is closed within seven days of being opened or reopened, or of its due date being brought forward. Nor is a provider's within seven days of its getting an agent, if nobody on that side could sign in just before.
18. A ruling in part settles only time inside its own dispute, and never gives more than the customer's winning all of that dispute, or less than their losing all of it.
19. What the officer is shown before saving a ruling in part is what saving gives, if the case hasn't changed meanwhile.
20. The time shown as already paid is exactly the minutes that the other case's award paid for, and that an account in this case reports as an outage.
21. The list of cases about the same phone number changes no amount, ruling or history in any case.
22. While a case is undecided, its provider's agents never change without its history saying so.
23. Everyone reads a case's times as they were typed, whatever their browser.

## Other rules
- Time is counted in whole minutes. An amount is the paid minutes times the hourly rate, rounded once to the nearest cent, with half a cent going to the customer.
- Each amount is rounded by itself, so a ruling can move the award by one cent more than its dispute is said to be worth.
- The amount under a side's account takes off that side's own pauses, whether or not they've been allowed.
- Each pause is a dispute of its own, unless another has the very same times.
- Each stretch of a ruling in part is typed like an account's times. It has to end after it starts, and lie within the dispute, ends included. The limit of ten is on those that are typed. Those that overlap or touch are saved as one, and if they cover the dispute, it's an ordinary ruling that upholds it, though it still needs a reason.
- The form for a ruling in part starts with the dispute's own times, even if it replaces another ruling in part. As the officer types, it shows them alone what the award would be, or the range if another dispute has no ruling. That needs no reason, and saves nothing.
- Upheld downtime joins any downtime that it touches. After a gap, however short, a new outage begins with its own grace period.
- A dispute's worth is that of the whole dispute however it's ruled, and a ruling in part lapses just when a whole one would.
- A ruling in part is shown with each stretch, their total length out of the dispute's, and its reason: on the dispute, in the history and in the printout.
- On the timelines, a ruled dispute has a solid strip above the time that went to the customer, and a striped one below the time that went to the provider.
- Where neither account has an outage or a pause for more than two days, every lane has a marked break in place of most of that time. The parts between breaks have one scale, and each shows its dates.
- Disputes in one lane whose numbers would overlap share a marker, which lists them and zooms in on them.
- A dispute shows the first three of each side's notes that bear on it, and says how many more the accounts have.
- Everyone on a case types and reads times in the case's time zone, which can't be changed. Where a browser and the server disagree about that zone, the server is right. A time that the clocks skipped is refused, and one that they repeated means its first occurrence.
- An outage or a pause has to have ended, and can't be from before the year 2000.
- An account has up to 100 entries, and up to 10 files of 5 MB. An empty one can be submitted, and says that service was never down.
- A rate is from $0.01 to $10,000 an hour, and a grace period is at most 30 days.
- Opening a case, reopening an account and bringing a due date forward each need a due date at least seven days after today, in the case's time zone. An amendment may move it to any later day that hasn't ended, or leave it alone. A due date that an earlier release set with less notice is shown as it was, but doesn't count as passed until those seven days have.
- A side can still write after the due date, until the officer closes its account.
- Reopening an account sets a new due date for the case, which can't cut the other side's time short.
- A ruling lapses if, with both accounts in, its dispute has gone, or its worth stands for more paid minutes than when it was ruled on. A submission, a closing or a new grace period can cause that, and a new rate alone can't. A dispute has gone unless it has the same times and is reported by the same sides.
- A lapsed ruling never counts again, and other rulings stand. The history records the lapse, and a dispute with those times says why until it has a new ruling.
- A ruling that an earlier release saved in an undecided case counts as made at its worth when this one first started, which is nothing if its dispute wasn't there. If both accounts were in, one whose dispute had gone lapsed then, and its line in the history has the time of the line before.
- Submitting an account or dismissing a case is stopped once if a draft's entries or files have changed since they were shown. Closing a late account isn't, so that a side can't hold it open by editing.
- Until a case is decided, its officer can change a ruling, amend the terms, or dismiss it with no award. A dismissed case counts as decided.
- A case's page lists the other cases about the same phone number that the reader may see, the last one opened first, each with its number, subject, stage, any award and a link. It does so even once the case is decided. If there are none it says nothing, and the list is never printed.
- Two phone numbers are the same if they have the same digits in the same order, as they stand after any amendment. A digit counts by its value in any script, so a full-width ５ is a 5. A number with no digits matches nothing.
- A warning beside a listed case gives the time that its award paid for, and that either account here reports as an outage, even in a draft. This case's own grace period, pauses and rulings take nothing off that. Each minute counts once, whatever the time zones. An undecided or dismissed case has paid for nothing. The warning stops nothing, so two cases can still award the same minutes.
- An unsaved entry, or an officer's unsaved reasons or stretches, are kept on the device for that person until they're saved, canceled or discarded, even through a sign-out.
- The form for a ruling in part shows the reason that's beside the dispute, as it is now, until the officer types in the form's own box. If they then have two reasons, it shows both, and they can swap them. Saving clears the one beside the dispute only if the saved reason has all of it, or was typed over it since the form was last opened.
- A printout has the whole of each timeline, and once the case is decided, every ruling. The accounts or the history follow if that tab is open.
- A customer or an agent who is new is invited by email. An invitation lasts 30 days. One to a case's customer can't be withdrawn.
- If the person is an officer or an admin when they use it, an invitation works only for seven days from when they were last invited. Asking for a new link doesn't add to that. Every invitation's mail gives both limits, since the role can change after it's sent. One that an earlier release sent counts from when they were first invited.
- While an undecided case has a draft account and nobody on that side can sign in, it tells officers so, and why: the invitation isn't accepted, the sign-in is disabled, or the provider has no agent. The page hides that from a side, but one who is an officer can still ask the server.
- The case's officer can send an unaccepted invitation again from there, which ends the old link. Only an admin can if that person was invited as an officer.
- Such an account can still be closed when it's late. The confirmation warns of it, and the history says that nobody on that side could sign in.
- Someone who is both a case's customer and its provider's agent acts as the customer in it.
- When an agent is added or removed, or their invitation is withdrawn, each undecided case against that provider gets a line in its history, with the name on the agent's sign-in and who did it. Adding someone who is already its agent adds no line.
- If there's any such case, everyone who was the provider's agent just before gets one email that its agents have changed, with no names and no case's number. That includes the one who left, one who hasn't accepted, and one who is disabled, who gets no other mail.
- A new agent gets an email for each undecided case in which the provider's account is a draft, with its last day, or that it's overdue. If nobody on that side could sign in just before, that account can't be closed until the seventh day after has ended in the case's time zone. Neither holds of a case in which the new agent is the customer.
- If that seventh day is later than the provider had, the history records it, and the case tells everyone while that account is a draft. The due date and the customer's time stay as they were. Adding the same agent again gives no more time, and nor does enabling an agent or a customer, or their accepting an invitation, even after the due date.
- Both sides get an email when a case is opened, amended or decided, and a side gets one when its account is closed or reopened. The officer gets one when the last account is submitted. An email about a case has its number and a link, and no names or amounts. One about an opening, a reopening or a changed due date gives that date.
