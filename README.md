# Outage Desk

Outage Desk is a web app for a regulator that hears complaints about phone outages. A customer and a phone company often remember the same outage differently, so it sets their accounts side by side and shows how much money each disagreement is worth.

An *officer* opens a case with an hourly rate and a *grace period*, which is the start of an outage and earns nothing. The customer and the provider, for whom an *agent* acts, each enter when service was down and any *pauses*, such as a refused repair visit. They can attach evidence too. Each pause is a *dispute*, and so is any downtime that only one side reports. The officer upholds each dispute, rejects it or upholds part of it, and then decides the case. A case's page also lists the other cases about its phone number, and warns of time that they've already paid for. NOTES.md has the detailed rules.

## Try a case
You need Stet, and Node 22.15 or later. This command starts the server with one admin, who is also an officer. It saves in the folder data/, and prints its mail instead of sending it.

    ADMIN_EMAIL=you@example.com ADMIN_PASSWORD=a-long-password stet run

1. Open http://127.0.0.1:8080, and sign in with that address and password.
2. On **Providers**, add Northline. Then add an agent for it, Pat, at pat@example.com.
3. On **Cases**, press **Open a case**. The subject is "No dial tone", and the customer is Ann, at ann@example.com. Choose Northline, the number 555-0142, the time zone America/New York, a rate of 6 and a grace period of 60 minutes. Leave the due date as it is, and press **Open case**.
4. The server has printed an invitation for Ann and one for Pat. Open Ann's link in a private window, choose a password, and sign in as her.
5. Open the case, add an outage on December 20, 2026, from 8:00 AM until 4:00 PM, and submit the account. That's seven hours after the grace period, so her account comes to **$42.00**.
6. Use Pat's link in the same way. Add an outage on that day from 9:00 AM until 2:00 PM and a pause from 11:00 AM until 11:30 AM, and submit the account. It comes to **$21.00**.
7. Go back to the admin's window, where the range of the award is now $21.00 – $42.00. Press **Go to the disputes**, and rule on all three:

   | Dispute | Time | Worth | Press |
   |-|-|-|-|
   | Only the customer says service was down | 8:00 AM – 9:00 AM | $6.00 | It was down |
   | The provider asks for a pause | 11:00 AM – 11:30 AM | $3.00 | Allow pause |
   | Only the customer says service was down | 2:00 PM – 4:00 PM | $12.00 | It was working |

8. Press **Decide the case**, give your reasons, and press **Award $27.00**. The page says "Northline owes Ann $27.00". Service was down for six hours, less an hour's grace and half an hour's pause.

## What's proved
`stet prove` shows that the following hold for every input.

**Every change that's saved** keeps these rules, which are also checked on each save:
- A case is opened empty and is never deleted. It keeps its sides, its time zone and its history, and every change but an edit to a draft adds to that history. Nothing in it changes once it's decided.
- Only a side edits its own account and files, and only while they're a draft. Only that side submits the account, and only the case's officer closes or reopens it.
- No account is closed until the due date has ended in the case's time zone. The provider's also waits for any later day that the history gave it.
- No due date is set to a day that has ended. Opening a case, reopening an account and bringing the date forward each leave it at least seven days off.
- Only the case's officer sets its terms, rules or decides, and never as its customer or its provider's agent.
- An agent's leaving is recorded, and no sign-in with the same saved email address can judge that provider's cases from before then. A saved address is never changed or forgotten.
- When a provider gains or loses an agent, each undecided case against it gets a line in its history with that agent's name and who did it. Whoever does it can't be the customer in one of those cases, though finding a customer's cases is only tested.
- A ruling is made only once both accounts are in, and only on one of their disputes. No dispute gets two. A ruling in part has a reason, and up to ten separate stretches that lie inside its dispute and leave some of it out.
- With both accounts in, a ruling *lapses* if its dispute has gone, or has more paid minutes at stake than when it was made. It's then taken out, and the history says so. Any other ruling stays until the officer replaces it.
- An award waits for both accounts and a ruling on every dispute, and is then what the calculation gives.

**The calculation** is right for any outages, pauses and rulings:
- A minute is paid exactly when service was down in it and for the whole grace period before it, and it isn't paused. It counts once, and the total is right to the nearest cent. That holds for the award and for the amount under each account.
- The disputes are exactly the pauses, and the whole stretches of downtime that only one side reports. Each is listed once, with who reports it.
- Time that both sides report as down always counts as down, though grace or a pause can leave it unpaid. Time that neither reports is never paid. A pause reduces the award only in the stretches that the officer allowed. A ruling whose dispute has gone counts for nothing.
- A dispute's worth is what the customer loses by it if they win the rest. It's never below zero, or above the amount at stake, which is the difference between winning every dispute and losing every one.
- A ruling changes what's paid only inside its dispute, or for an outage, in one grace period after it. It gives the customer no more than winning that whole dispute would, and no less than losing it. It moves the award by at most the dispute's worth, and a cent for rounding.
- The range of the award runs from losing every unruled dispute to winning them all. Further rulings keep the award inside it, and the last one closes it. Changing a ruling, the terms or an account gives a new range.
- A new rate alone never makes a ruling lapse.
- If a ruling in part can be saved, trying it first gives the range or the award that saving leaves. That's proved of the functions behind the two calls. That the calls use them is only tested.

**What a reader is sent** is true, and is theirs to see:
- A case's page gets just those disputes and amounts, with at most six notes beside a dispute.
- It lists just the other cases whose number has the same digits and that the reader may see, each with its own subject, stage and award. Asking for that list changes nothing.
- The time that's given as already paid is exactly the minutes that the other case's award paid for, and that an account in this one reports as an outage. Each counts once.
- A query can open a case only for its customer, its provider's agents and officers. That doesn't cover the case's number, customer, provider and phone digits, by which it's looked up.
- To anyone else, a case's page, the lists of other cases and the check of who may change a case all answer as if it had never been opened.

**A case that was saved before rulings could lapse** is converted without a panic. A decided one keeps its rulings and its history, and an undecided one is left with no ruling that should have lapsed.

The proofs take Stet's store, sign-in and time zone data on trust, and go by the server's clock. They say nothing of a call that panics, of how long one takes, or of who is disabled or invited. The rules are about changes, so they don't go back over what an earlier release saved.

## What's checked on every save, but not proved
- Only an officer sets someone else's name, and no change makes someone both an officer and a provider's agent.
- Each saved address is that of its sign-in, and nobody becomes an agent or changes a case unless theirs is saved.

## What's only tested
`stet test` checks the rest, and needs Chromium for the tests of printing and layout.
- **Cases.** Generated cases are run against a plain model, to see that people can do what they're allowed to. Other tests see that what's saved is what was asked for, and that each line of the history tells it truly. They also cover typed times, the limits on entries and files, which stretches are refused, and that a reopening doesn't cut the other side's time short.
- **Figures.** The tests check how unpaid time is split into grace and pauses, the amounts in the list of cases, and the rest of what a case's page is sent. That includes its entries, terms, history and stage, whether every dispute has a ruling, and the notes and the lapse beside each.
- **Lists.** The tests check that a person's list has all of their cases, how digits are picked out of a phone number, and that the other cases are listed in order and once each.
- **Access.** The tests check that evidence files and all other replies tell an outsider nothing, and that only a case's officer can try a ruling in part. They also check that the customer in an undecided case can't change the sign-in, invitation or role of its officer or its provider's agents.
- **People.** The tests check the mail, how long an invitation lasts, and what a case says when nobody on a side can sign in. A plain model checks that a new agent is mailed their cases, and gets seven days if nobody on that side could sign in.
- **The page.** The tests follow the example above, and read back the figures, the timelines and the printed decision. They check that no ruling's reason is lost, and that times read as they were typed. The compiler keeps the page from using the browser's time zone data for those. Chromium measures that no label covers another on a desktop, two phones and A4 paper, and that a printout fits across the paper. Its colors, its page breaks and the print dialog aren't tested.
- **Failures.** The tests try old screens, simultaneous changes, lost replies, crashes and restarts.
- **Old cases.** The tests check that a converted case keeps its other rulings at their present worth, and that a due date which was set with less notice still leaves seven days.

## Limits
The app has to trust its officers:
- Officers see every case, choose each provider's agents and can disable a member. An admin can demote or disable any other admin.
- An officer who is the customer in an undecided case has to leave its officer and its provider's agents to a colleague. That can't stop an accomplice, and an admin can make anyone a colleague.
- The app can't know who owns an email address. So an admin can judge their own complaint through a second address, and a former agent can judge under a new one. Addresses are compared without regard to capitals, but one with a +tag counts as another.
- An officer can also make a second address of their own an agent, under any name, and write a provider's account with it. The provider's agents are mailed, and each undecided case's history says who added and removed that agent. Names needn't be unique, and an officer can change one until its invitation is accepted.
- An officer who used to be the provider's agent can disable the customer's sign-in.
- An officer who is a side in a case can ask the server who on it can't sign in, though the page hides that.

Some things need a person to notice them:
- A case whose officer is demoted is nobody's turn until another officer takes it over, and its mail goes to the former officer.
- Being enabled, or accepting an invitation, after the due date gives a side no more time. Its account can be closed at once.
- A warning of time already paid never stops a decision, even if it arises while the officer is making one. So two cases can award the same minutes.
- Phone numbers are compared by their digits alone, so cases about 555-0142 and 1-555-0142 don't list each other. An officer can amend an undecided case's number to match.
- A customer's address can't be corrected. A case under a wrong one has to be dismissed and opened anew, with that sign-in disabled, since whoever has the address could still read it.
- Evidence is shared as it was uploaded, so a photo may say where it was taken.

There are a few smaller limits too:
- When the clocks go back, a time in the repeated hour means its first occurrence. An outage that ends in the second is paid up to an hour short, and one that starts in it up to an hour long.
- Times are saved as instants. If a later release corrects a zone's past, a time in that zone moves with it.
- A change of agents saves each of the provider's undecided cases, and other changes wait for it. With 20,000 of them, that took about a second.
- The address of a withdrawn invitation is kept for good.
- Cases that were opened in the same millisecond, as by a script, are listed by their numbers.
- Two pauses with nearly the same middle share a marker however far you zoom in.

## Putting it online
Stet's pages are experimental.

For a hosting service, run `stet release --verify --target x86_64-linux-gnu` and then `stet deploy docker`, which adds a Dockerfile and out/backup. Ship everything in out/, and give it these settings. `stet doc DEPLOY BACKUPS` has the rest.
- HOST=0.0.0.0 serves other machines, and PORT is 8080 by default. HOSTS lists the names that people call it by, separated by commas, such as notes.example.com or a router's nas.lan or nas.fritz.box. The server refuses any other, apart from an address or a local name such as localhost.
- STET_BEHIND_PROXY=https says that a proxy in front of it handles TLS. With no proxy, as on a local network, set it to `none`. Passwords and cookies then travel unencrypted.
- DATA is the folder that it saves in, which has to be on a disk that lasts. After the first start, set DATA_THERE=1, so that it won't start empty if that disk is missing. Back it up with `out/backup --from FOLDER --to NEW_FOLDER`, and never with cp.
- ADMIN_EMAIL and ADMIN_PASSWORD add an admin. Use an address that's yours, since its mail can reset the password. If no admin can sign in, a new address adds another.
- SMTP is the mail relay's HOST:PORT, and SMTP_LOGIN is user:password@HOST if it needs a login. MAIL_FROM is the sender's address, and SITE_URL is where a mail's links lead. Without SMTP the server starts, but nobody can join and no case can be opened. To try it on your own machine, SMTP=log prints the mail.

## Upgrading
Back up first, since an earlier release may not start on the newer data. The first start converts what it has to, by the code in src/upgrades/. The rest depends on what your last release did:
- **If its rulings didn't lapse,** the first start prices them, which can take some seconds. Each ruling in an undecided case counts as made at its worth then, which is nothing if its dispute wasn't there. If both accounts were in, one whose dispute had gone lapses, and its line in the history has the time of the line before.
- **If it allowed a due date with less than seven days' notice,** that date is shown as it was, but no account is late until the seven days have passed.
- **If it didn't record its invitations,** an officer's week counts from when they were first invited.
- **If it let an agent be made an officer,** see that nobody on the Providers screen is an officer on the People screen.
- **If it didn't record agents' leavings or addresses,** nothing is known of an agent whom it removed, or whose invitation it withdrew. They could come back as an officer and judge their provider's older cases, so ask a new officer whom they've acted for.

## Reading the code
The server is in src/, the page is in site/src/, and both use share/.

| For | Read |
|-|-|
| The calculation | share/timeline.stet, src/compensation.stet and comparison.stet |
| What its figures are proved to be | src/merits.stet and pricing_proofs.stet |
| What's saved | src/case.stet and state.stet |
| How that may change | src/state/rules.stet and src/case_rules.stet |
| Who may do what | src/access.stet, and privacy.stet for what outsiders learn |
| When a side's time ends | src/deadlines.stet |
| Agents, and former agents | src/agents.stet and state/people.stet |
| The history and the mail | src/history.stet, case_mail.stet, account_mail.stet and mailing.stet |
| The other cases about a number | src/other_cases.stet and phone.stet |
| What earlier releases saved | src/upgrades/ |
| What the page calls | src/intake.stet, statements.stet, judging.stet and the others in routes.stet |
| The page | site/src/app.stet and case_screen.stet, with clocks.stet for the times |
| A ruling in part | site/src/ruling_in_part_form.stet, with two_reasons.stet for its reason |
| The timelines | site/src/timelines.stet, with scale.stet for the breaks, and markers.stet and fitting.stet for the labels |

The page uses Stet's look, data table, uploads, icons, dialogs, toasts, tabs, menus, tooltips, drafts and combobox. It leaves out extra/zoomable, which scales a whole picture, since a timeline has to stretch along time alone and redraw its ticks. It leaves out extra/diff_view, which compares text, and not times. It leaves out widgets/relative_time, whose tooltip gives the time by the browser's clocks, and not the case's. The other cases about a number are a plain list and not a data table, since they're few and have one order, and a search or a page could hide a warning.
