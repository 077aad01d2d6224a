# Outage Desk

A regulator's complaints desk for phone outages. An officer opens a case with an hourly rate and a grace period. The customer and the provider each enter when service was down and any pauses, and attach their evidence. The app draws both timelines, and shows what's owed under each and what each disagreement is worth. The officer rules on those and decides the case. NOTES.md has the rules.

    ADMIN_EMAIL=you@example.com ADMIN_PASSWORD=a-long-password stet run --watch
    stet prove && stet test

Both need Node 22.15 or later. Sign in at http://127.0.0.1:8081, add a provider and an agent, and open a case. The links that invite the agent and the customer are printed in place of being mailed.

## What's proved
Of every mutation, in `State.rules`:
- Nothing in a decided case changes, and no case is deleted. A case keeps its sides and its history.
- Only a side changes its own account, and only while that's a draft. Only the case's officer closes or reopens one.
- Only the case's officer sets its terms, rules or decides, and not while they're a side in it.
- An award waits for both accounts and every ruling, and is what the calculation below gives. That the saved entries are passed to it correctly is only tested.

Of the calculation, for any outages and pauses:
- A minute is paid exactly when service was down in it and for the whole grace period before it, and it isn't paused. It's counted once, and the total is right to the nearest cent.
- Each minute that only one side reports as down is in a dispute, and each pause is one.
- Only a pause that the officer allowed reduces the award. Downtime that both sides report can't be ruled away, and time that neither reports is never paid.

Of reading: a query can look inside a case only through `access.find`, which gives it only to its customer, its provider's agents and officers.

The proofs take Stet's store and sign-in on trust.

## What's only tested
- What each dispute is worth, and the range that's shown before the last ruling.
- Turning typed times into minutes, time zones, due dates, evidence files and mail.
- That the people who are allowed to do something can, and that each list has all of a person's cases.
- That no reply tells an outsider anything about a case.
- Old screens, simultaneous edits, lost replies, crashes and restarts.
- The whole page, including its figures and the timelines' bars. Printing isn't tested.

## Whom it trusts
Officers see every case, and choose each provider's agents, so a dishonest one could name an accomplice. An admin can demote or disable any other. Evidence is shared as it was uploaded, so a photo may say where it was taken.

## Reading the code
| For | Read |
|-|-|
| The calculation | src/timeline.stet, compensation.stet and comparison.stet |
| What's saved, and how it may change | src/case.stet, case_rules.stet and state.stet |
| Who may do what | src/access.stet |
| What the page calls | src/intake.stet, statements.stet, judging.stet and the others in routes.stet |
| The page | site/src/app.stet and case_screen.stet |

The page uses Stet's look, data table, uploads, icons, dialogs, toasts, tabs, menus, tooltips and combobox. It leaves out extra/zoomable, which scales a whole picture, since a timeline has to stretch along time alone and redraw its ticks. It leaves out extra/diff_view, which compares text, and not times.

## Putting it online
Stet's pages are experimental.

For a hosting service, run `stet release --verify --target x86_64-linux-gnu` and then `stet deploy docker`, which adds a Dockerfile and out/backup. Ship everything in out/, and give it these settings. `stet doc DEPLOY BACKUPS` has the rest.
- HOST=0.0.0.0 serves other machines, and PORT is 8080 by default. HOSTS lists the names that people call it by, separated by commas, such as notes.example.com or a router's nas.lan or nas.fritz.box. The server refuses any other, apart from an address or a local name such as localhost.
- STET_BEHIND_PROXY=https says that a proxy in front of it handles TLS. With no proxy, as on a local network, set it to `none`. Passwords and cookies then travel unencrypted.
- DATA is the folder that it saves in, which has to be on a disk that lasts. After the first start, set DATA_THERE=1, so that it won't start empty if that disk is missing. Back it up with `out/backup --from FOLDER --to NEW_FOLDER`, and never with cp.
- ADMIN_EMAIL and ADMIN_PASSWORD add an admin. Use an address that's yours, since its mail can reset the password. If no admin can sign in, a new address adds another.
- SMTP is the mail relay's HOST:PORT, and SMTP_LOGIN is user:password@HOST if it needs a login. MAIL_FROM is the sender's address, and SITE_URL is where a mail's links lead. Without SMTP the server starts, but nobody can join and no case can be opened. To try it on your own machine, SMTP=log prints the mail.
