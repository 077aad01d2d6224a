# Reviews

## 2027-01-09, at 5467d17
Two bugs, both in the page. No amount, warning or permission that the server gave was wrong.

### Bugs
**1. A case's times are shown an hour off where the browser's time zone data differs from the server's.**
- Input: in Chromium 156, open a case in America/Havana. Ann enters an outage on December 20, 2026, from 08:00 to 12:00, and both sides submit.
- Right: it reads 8:00 AM – 12:00 PM. NOTES.md says that everyone types and reads times in the case's time zone.
- Seen: her account and the dispute read 7:00 AM – 11:00 AM, with no warning, while her Edit form has 08:00 and 12:00. The officer's "Uphold in part" starts with 07:00 to 11:00, and refuses that: "It can't start before the dispute starts." A stretch typed as 08:00 to 11:00 is saved, and reads "Dec 20, 2026, 7:00 AM – 10:00 AM". So an officer who goes by the screen rules on other hours than they mean.
- Of the 519 zones offered, only Havana did this in that browser, for times in July and December 2026 and February 2027. An older browser or phone may differ in more.

**2. A reason that was typed beside a dispute is erased without being saved, canceled or discarded.**
- Input: on a dispute from 10:00 to 18:00, the officer types the reason "Log.", presses "Uphold in part", sets Until to 12:00, and presses Escape. They extend the reason beside the dispute to "Log. And a long second thought." Then they press "Uphold in part", "Continue here" to get their stretch back, and "Save ruling".
- Right: the longer reason is saved, or can still be read. NOTES.md says that an officer's unsaved reasons are kept until they're saved, canceled or discarded.
- Seen: "Continue here" puts "Log." back in the form, and that's saved. The longer reason is then nowhere on the page, and the box under "Change" is empty.

### Known gaps that could hurt someone, for the owner to decide
Each was tried, and does what README.md or NOTES.md says.
- **An admin can judge their own complaint.** The admin, as customer, invited a second address as an officer, took the case over with it, upheld their own outage and awarded $18. The case's officer had no say.
- **A number that's written another way gets no warning, even for the officer.** Cases about 1-555-0142 and "555-0142 ext. 2" didn't list the award on 555-0142 for the same minutes.
- **A customer under a second email address isn't told of their first case.** The provider and the officer were. This is the open question in NOTES.md.
- **A warning that arises during a decision doesn't stop it.** With B's decision form open, A was decided, and B was then awarded at the first press. Both paid $18 for the same three hours, and neither can change.
- **The repeated hour is paid short.** In New York on November 1, 2026, an outage from 00:00 to the second 01:30 can only be typed as the first. At $6 after an hour's grace it gets $3, where $9 is owed. NOTES.md has this as settled.

### What was tried, and was right
- On the built server, 150 random cases across a change of clocks, in four zones, with whole rulings and rulings in part. Each award, and each list of other cases with its order and time already paid, matched a separate count by the minute. Each trial matched what saving gave, and a stranger got the same reply as for no case.
- The largest case: 200 entries with full notes, and 200 rulings of ten stretches. Reading, reopening, submitting and deciding each took under 0.3 s, and Chromium opened one like it in 1.3 s. Listing 3,000 cases on one number took the server 0.02 s.
- Eight callers adding entries at once at the limit of 100, a repeated call, a lost reply, `kill -9` and a restart, and an ADMIN_EMAIL that's already a member's.
- Two invitations to one address in different capitals, joining after an invitation has expired, an agent removed with the case open, and HTML, SVG, empty and duplicate evidence files.
- Drafts across cases, people and a sign-out, oddly written rates, a due date in 9999, browsers in four languages, and a three-year outage. That one's axis has no years, but its dispute does.
- Not tried: data that an earlier release saved, a real mail relay, and printing.
