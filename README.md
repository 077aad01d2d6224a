# Outage Desk

A regulator's complaints desk for phone outages. An officer opens a case with an hourly rate and a grace period. The customer and the provider each enter when service was down and any pauses, and attach their evidence. The app draws both timelines, and shows what's owed under each and what each disagreement is worth. The officer upholds or rejects each of those, or upholds part of it, and decides the case. A case's page also lists the other cases about its phone number, and warns of time that they've already paid for. NOTES.md has the rules.

    ADMIN_EMAIL=you@example.com ADMIN_PASSWORD=a-long-password stet run --watch
    stet prove && stet test

Both need Node 22.15 or later, and the tests of printing and layout need Chromium. Sign in at http://127.0.0.1:8081, add a provider and an agent, and open a case. The links that invite the agent and the customer are printed in place of being mailed.

## What's proved
Of every change that's saved. These rules are in `State.rules`, and are checked on every save too:
- A case is opened empty and is never deleted, and nothing in it changes once it's decided. It keeps its sides, its time zone and its history. Every change adds to that history, except an edit to a draft.
- Only a side changes its own account or its files, and only while that's a draft. Only that side submits it, and only the case's officer closes or reopens it.
- No account is closed until the due date has ended in the case's time zone, and no due date is set to a day that has ended. Nor is the provider's closed until any later day that the history gave it has ended. That a new agent is given that day is only tested.
- Opening a case, reopening an account and bringing a due date forward each leave a due date that's at least seven days after today in that time zone.
- Only the case's own officer sets its terms, rules or decides, and not if they're its customer or its provider's agent. When an agent leaves, that's recorded, and no sign-in with the same saved email address can ever judge the provider's cases that were opened before then. A saved address is never changed or forgotten.
- When a provider gains or loses an agent, the same change adds a line to the history of each undecided case against it, with that agent's name and who did it. Whether it says "removed" or "withdrew" is only tested.
- The customer in an undecided case can't add or remove an agent of its provider. Finding that customer's cases is only tested.
- A ruling is made only once both accounts are in, and only on one of their disputes. No dispute gets two.
- A ruling in part has a reason, and up to ten stretches inside its dispute. They don't overlap or touch each other, and they leave some of the dispute out.
- With both accounts in, a ruling lapses if its dispute has gone, or has more paid minutes at stake than when it was made. It's then taken out of the case, and the history says so. Any other ruling stays until the officer replaces it.
- An award waits for both accounts and a ruling on every dispute. It's then what the calculation below gives for the saved entries, terms and rulings.

Of a case that was saved before rulings could lapse:
- Converting it never panics. A decided case keeps its rulings and its history. An undecided one is left with no ruling that should have lapsed. That it keeps its other rulings is only tested.

Of the calculation, for any outages, pauses and rulings:
- A minute is paid exactly when service was down in it and for the whole grace period before it, and it isn't paused. It's counted once, and the total is right to the nearest cent. That holds for the award and for the amount under each account.
- The disputes are exactly the pauses and the whole stretches of downtime that only one side reports. Each is listed once, with the side or sides that report it.
- A pause reduces the award only if the officer allowed it, and only in the stretches that were allowed.
- Downtime that both sides report always counts as downtime, though a grace period or an allowed pause can leave it unpaid. Time that neither reports is never paid, and a ruling whose dispute has gone counts for nothing.
- A ruling, whole or in part, changes what's paid only inside its own dispute, or for an outage, in one grace period after it. It never gives the customer more than winning all of that dispute would, or less than losing all of it.
- If a ruling in part can be saved, trying it on the same case gives the range or the award that saving leaves. That's proved of the functions that the two calls use. That they use them, and what the form shows, is only tested.
- A dispute's worth is what the customer loses by it if they win the rest. The amount at stake is the difference between winning them all and losing them all, and no worth is more than that or below zero.
- A new rate alone never makes a ruling lapse.
- Whatever the other rulings are, a ruling moves the award by no more than its dispute's worth, and a cent for rounding.
- The range of the award runs from losing every unruled dispute to winning them all. Further rulings keep the award inside it, and the last one closes it. Changing a ruling, the terms or an account gives a new range.
- A case's page is sent just those disputes and amounts, with six notes at most beside a dispute. The rest of what it's sent is only tested, such as the entries, the terms, the history and whether every dispute has a ruling.

Of the other cases about a phone number:
- A case's page is sent just the other cases that have the same digits and that the reader may see, each with its own subject, stage and award. Picking the digits out of a number, the list's order and that none is listed twice are only tested.
- The time that's sent as already paid is exactly the minutes that the calculation pays in the other case, and that an account in this one reports as an outage. Each counts once, and there are none unless that case ended in an award.
- The list is a query, so it can't change any case.

Of reading:
- A query can open a case only for its customer, its provider's agents and officers, since it has to go through `access.find`. That doesn't cover a case's number, customer, provider and phone digits, which are used to look it up. Keeping those private is proved only as the next line says.
- To anyone else, a case's page and the lists of other cases about a number are as if that case had never been opened. So is the check of who may change it. That no other reply gives it away is only tested.

### Where the proofs stop
- They take Stet's store, sign-in and time zone data on trust, and say nothing of a call that panics, or of how long one takes.
- Due dates, and whether an agent left before a case was opened, go by the server's clock.
- The rules can't see sign-ins, so they say nothing of who is disabled or invited.
- The rules are about changes, so they don't go back over what an earlier release saved. In particular, nothing is known of an agent who was removed before leavings were recorded. Nor is the address of one whose invitation an earlier release withdrew, since it didn't keep that. Such a person can still come back as an officer and judge their provider's older cases, so ask a new officer whom they've acted for.

## What's checked on every save, and not proved
Each saved address is that of its sign-in, and nobody becomes an agent or changes a case unless theirs is saved.

No change makes a provider's agent an officer, or an officer an agent. An earlier release allowed the first, so after upgrading, see that nobody on the Providers screen is an officer on the People screen.

## What's only tested
- That the people who are allowed to do something can. Generated cases are run against a plain model for that.
- That what's saved is what was asked for, such as which way a ruling went and in which stretches, and that each line of the history tells it truly.
- That the customer in an undecided case can't change the sign-in, invitation or role of its officer or its provider's agents.
- That each list has all of a person's cases, and the amounts in that list.
- That the list of cases, evidence files and the other replies tell an outsider nothing.
- Turning typed times into minutes, the limits on entries and files, mail, and that a reopening doesn't cut the other side's time short.
- How unpaid time is split into grace and pauses, a case's stage, and which notes and which lapse are beside a dispute.
- That a ruling which an earlier release saved counts as made at its present worth, and that a due date which it set with less notice still leaves seven days.
- That only a case's officer can try a ruling in part, and which stretches are refused, and why.
- That a change of agents is mailed to the others, and that a new agent is mailed their cases and gets seven days if nobody on that side could sign in. Generated steps are run against a plain model for the last two.
- That a case's times read as they were typed. The compiler keeps the page from calling the functions that go by the browser's time zone data.
- That no reason is lost between the box beside a dispute and the form for a ruling in part.
- How long an invitation lasts, and what the case and its history say when nobody on a side can sign in.
- Old screens, simultaneous changes, lost replies, crashes and restarts.
- The whole page, including how it shows the figures and draws the timelines. That no marker or date covers another is measured in Chromium, at the widths of a desktop, two phones and A4 paper.
- What a printed decision says, that it names no other case, and that it fits across A4 paper. Its colors, its page breaks and the opening of the print dialog aren't tested.

## Whom it trusts
Officers see every case, choose each provider's agents and can disable a member, and an admin can demote or disable any other. One who is the customer in an undecided case has to leave its officer and its provider's agents to a colleague. That can't stop an accomplice who was named earlier, or by a colleague, and an admin can make anyone a colleague.

The app can't know who owns an email address. So an officer can make a second address of their own an agent, under any name, and write a provider's account with it, and a former agent can judge under a new address. Nothing stops the first, but the provider's agents are mailed, and each undecided case's history says who added and removed that agent. Names needn't be unique, and an officer can change one until its invitation is accepted.

Evidence is shared as it was uploaded, so a photo may say where it was taken.

## Limits
- Addresses are compared without regard to capitals. Any other way of writing one, such as with a +tag, counts as another address. The address of a withdrawn invitation is kept for good.
- A change of agents saves each of the provider's undecided cases, and other changes wait for it. With 20,000 of them, that took about a second.
- Times are saved as instants. If a later release corrects a zone's past, a time in that zone moves with it.
- When the clocks go back, a time in the repeated hour means its first occurrence. An outage that starts or ends in the second can be paid up to an hour wrong.
- A customer's address can't be corrected. A case under a wrong one has to be dismissed and opened anew, with that sign-in disabled, since whoever has the address could still read it.
- Phone numbers are compared by their digits alone, with no guess at country or area codes. So cases about 555-0142 and 1-555-0142 don't list each other, and neither warns of the other's award. An officer can amend an undecided case's number to match.
- Cases that were opened in the same millisecond, as by a script, are listed by their numbers.
- Two pauses with nearly the same middle share a marker however far you zoom in.

## Reading the code
| For | Read |
|-|-|
| The calculation | share/timeline.stet, src/compensation.stet and comparison.stet |
| What its figures are proved to be | src/merits.stet and pricing_proofs.stet |
| What's saved, and how it may change | src/case.stet, case_rules.stet and state.stet, and old_cases.stet for earlier releases' |
| Who may do what | src/access.stet, and privacy.stet for what outsiders learn |
| Adding and removing agents | src/agents.stet |
| The other cases about a number | src/other_cases.stet and phone.stet, and site/src/other_cases_list.stet |
| What the page calls | src/intake.stet, statements.stet, judging.stet and the others in routes.stet |
| The page | site/src/app.stet and case_screen.stet, with clocks.stet for the times |
| The timelines | site/src/timelines.stet, with scale.stet for the breaks, and markers.stet and fitting.stet for the labels |

The page uses Stet's look, data table, uploads, icons, dialogs, toasts, tabs, menus, tooltips, drafts and combobox. It leaves out extra/zoomable, which scales a whole picture, since a timeline has to stretch along time alone and redraw its ticks. It leaves out extra/diff_view, which compares text, and not times. It leaves out widgets/relative_time, whose tooltip gives the time by the browser's clocks, and not the case's. The other cases about a number are a plain list and not a data table, since they're few and have one order, and a search or a page could hide a warning.

## Putting it online
Stet's pages are experimental.

For a hosting service, run `stet release --verify --target x86_64-linux-gnu` and then `stet deploy docker`, which adds a Dockerfile and out/backup. Ship everything in out/, and give it these settings. `stet doc DEPLOY BACKUPS` has the rest. Back up before you upgrade from a release whose histories didn't tell of agents, since that one won't start on the newer data. If its rulings didn't lapse either, the first start prices the saved rulings, which can take some seconds.
- HOST=0.0.0.0 serves other machines, and PORT is 8080 by default. HOSTS lists the names that people call it by, separated by commas, such as notes.example.com or a router's nas.lan or nas.fritz.box. The server refuses any other, apart from an address or a local name such as localhost.
- STET_BEHIND_PROXY=https says that a proxy in front of it handles TLS. With no proxy, as on a local network, set it to `none`. Passwords and cookies then travel unencrypted.
- DATA is the folder that it saves in, which has to be on a disk that lasts. After the first start, set DATA_THERE=1, so that it won't start empty if that disk is missing. Back it up with `out/backup --from FOLDER --to NEW_FOLDER`, and never with cp.
- ADMIN_EMAIL and ADMIN_PASSWORD add an admin. Use an address that's yours, since its mail can reset the password. If no admin can sign in, a new address adds another.
- SMTP is the mail relay's HOST:PORT, and SMTP_LOGIN is user:password@HOST if it needs a login. MAIL_FROM is the sender's address, and SITE_URL is where a mail's links lead. Without SMTP the server starts, but nobody can join and no case can be opened. To try it on your own machine, SMTP=log prints the mail.
