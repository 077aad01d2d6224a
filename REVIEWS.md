# Reviews

## 2027-01-09, at 5467d17
Two bugs, both in the page. No amount, warning or permission that the server gave was wrong.

### Bugs
**1. A case's times are shown an hour off where the browser's time zone data differs from the server's.**
- Input: in Chromium 156, open a case in America/Havana. Ann enters an outage on December 20, 2026, from 08:00 to 12:00, and both sides submit.
- Right: it reads 8:00 AM – 12:00 PM. NOTES.md says that everyone types and reads times in the case's time zone.
- Seen: her account and the dispute read 7:00 AM – 11:00 AM, with no warning, while her Edit form has 08:00 and 12:00. The officer's "Uphold in part" starts with 07:00 to 11:00, and refuses that: "It can't start before the dispute starts." A stretch typed as 08:00 to 11:00 is saved, and reads "Dec 20, 2026, 7:00 AM – 10:00 AM". So an officer who goes by the screen rules on other hours than they mean.
- Of the 519 zones offered, only Havana did this in that browser, for times in July and December 2026 and February 2027. An older browser or phone may differ in more.

**2. A reason that was typed beside a dispute is erased without being saved, canceled or discarded.**
- Input: on a dispute from 10:00 to 18:00, the officer types the reason "Log.", presses "Uphold in part", sets Until to 12:00, and presses Escape. They extend the reason beside the dispute to "Log. And a long second thought." Then they press "Uphold in part", "Continue here" to get their stretch back, and "Save ruling".
- Right: the longer reason is saved, or can still be read. NOTES.md says that an officer's unsaved reasons are kept until they're saved, canceled or discarded.
- Seen: "Continue here" puts "Log." back in the form, and that's saved. The longer reason is then nowhere on the page, and the box under "Change" is empty.

### Known gaps that could hurt someone, for the owner to decide
Each was tried, and does what README.md or NOTES.md says.
- **An admin can judge their own complaint.** The admin, as customer, invited a second address as an officer, took the case over with it, upheld their own outage and awarded $18. The case's officer had no say.
- **A number that's written another way gets no warning, even for the officer.** Cases about 1-555-0142 and "555-0142 ext. 2" didn't list the award on 555-0142 for the same minutes.
- **A customer under a second email address isn't told of their first case.** The provider and the officer were. This is the open question in NOTES.md.
- **A warning that arises during a decision doesn't stop it.** With B's decision form open, A was decided, and B was then awarded at the first press. Both paid $18 for the same three hours, and neither can change.
- **The repeated hour is paid short.** In New York on November 1, 2026, an outage from 00:00 to the second 01:30 can only be typed as the first. At $6 after an hour's grace it gets $3, where $9 is owed. NOTES.md has this as settled.

### What was tried, and was right
- On the built server, 150 random cases across a change of clocks, in four zones, with whole rulings and rulings in part. Each award, and each list of other cases with its order and time already paid, matched a separate count by the minute. Each trial matched what saving gave, and a stranger got the same reply as for no case.
- The largest case: 200 entries with full notes, and 200 rulings of ten stretches. Reading, reopening, submitting and deciding each took under 0.3 s, and Chromium opened one like it in 1.3 s. Listing 3,000 cases on one number took the server 0.02 s.
- Eight callers adding entries at once at the limit of 100, a repeated call, a lost reply, `kill -9` and a restart, and an ADMIN_EMAIL that's already a member's.
- Two invitations to one address in different capitals, joining after an invitation has expired, an agent removed with the case open, and HTML, SVG, empty and duplicate evidence files.
- Drafts across cases, people and a sign-out, oddly written rates, a due date in 9999, browsers in four languages, and a three-year outage. That one's axis has no years, but its dispute does.
- Not tried: data that an earlier release saved, a real mail relay, and printing.

## 2027-01-09, second review, at aeab4a2
This one looked where the first didn't: upgrades, mail, printing, people and their roles. It found two more bugs. No amount was wrong. The two bugs above haven't been mended, and weren't tried again.

### Bugs
**1. A provider's agent whose invitation is withdrawn can come back under the same address, and judge the cases that they were a side in.**
- Input: add quinn@northline.example as an agent of Northline, and don't accept the invitation. Open Ann's case against Northline, which mails Quinn that it "needs your account". Ann submits an outage from 08:00 to 12:00, and Northline's other agent submits none. On People, the admin presses "Withdraw invitation" for Quinn, and then invites the same address as an officer. Quinn accepts, and opens the case.
- Right: Quinn can only read it. NOTES.md says that a former agent may not judge the cases that were opened before they left, "whether or not they wrote in them", and so does rule 9. README.md lists that as proved. With "Remove" on Providers in place of "Withdraw invitation", Quinn is refused: "You can't judge a case that you've been a side in."
- Seen: Quinn was offered "Take over", took the case, rejected Ann's outage and decided it: "Northline owes Ann $0.00", where her account came to $18. Nobody was warned, and the decision can't be changed.

**2. The server tells a side that nobody on the other side can sign in, if that side is an officer.** This one is slight, since the case's page hides it, and an officer can piece it together from People and Providers.
- Input: the officer Olga is the customer in a case against South, whose only agent, Sam, hasn't accepted. She sends `POST /_calls/lockouts/list` with the case's id.
- Right: a refusal, as any other customer gets, or an empty list. NOTES.md says "A side isn't told, even if they're an officer."
- Seen: the provider's side is listed, with Sam's name, address and `not_accepted`.

### Known gaps that could hurt someone, for the owner to decide
Each was tried, and follows from what README.md or NOTES.md lets an officer do.
- **An officer can rewrite the provider's account in their own case, and the case shows no sign of it.** Northline's agent Pat had confirmed Ann's outage in a draft. The case's officer added a second address of her own as an agent named "Pat". With it she removed that entry and submitted the account. She then removed that agent, rejected the outage and awarded $0 in place of $18. The history says that Pat submitted it, and Pat's first mail about any of it was the decision. It takes no admin and no colleague, and rule 2 says "not even the officer".
- **An officer who used to be the provider's agent can lock the customer out.** One who could only read Ann's undecided case disabled her sign-in.
- **An agent who is added late is never told of the case, and can be closed out at once.** A case was opened against a provider with no agent. After its due date a member was made the agent, and got no mail. A minute later the account was closed, with no warning, and the history says only that it was late.
- **A case whose officer is demoted waits unseen.** "Ready for your rulings" was mailed only to the former officer, who can't open it. The admin's list didn't show it as their turn.

### What was tried, and was right
- Upgrades from the builds of 120df4f, 2ee5f46 and 130b5f0, each with 60 random cases, some reopened and some decided. Every amount, decision and evidence file was kept, and the other cases were listed in order. Only eight undecided cases changed, in their history, which is where an upgrade records a lapse. An old invitation worked, and the cases could be finished and survived a restart.
- A mail relay on the loopback address, without TLS or a login. Refused and deferred addresses held up no other mail. Mail that was deferred before a restart or an upgrade went five minutes later. Addresses with capitals, spaces around them, an apostrophe or an accented domain were delivered.
- PDFs from Chromium of a decision with 13 disputes: from a desktop, from a phone's width in dark mode, and while zoomed in. The pages that I looked at were readable, with whole timelines and no dispute split between two.
- 20,000 cases with as many customers. The officer's list took the server 0.3 s and Chromium under 2 s, and a restart took 0.7 s.
- Submitting and dismissing with 200 full notes in Chinese, emoji or control characters. Twelve files at once, files at and over 5 MB, and odd file names.
- A customer's invitation at 30 days, also with a new link on day 29, and a provider's name repeated with spaces or in lower case.
- In Chromium: a time zone that's typed and not picked, amending during a reopening, a takeover with a ruling half typed, replacing a ruling in part, and timelines across both changes of clocks.
- Not tried: backups, a relay with TLS, and any browser but Chromium.
