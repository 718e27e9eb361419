# Made Whole

A web app for late pension contributions, written in Stet. An employer's payroll clerk hands in corrections, by a form or from a spreadsheet. The app works out the fund units that each missed amount would have bought, and what those cost now. The plan's administrator enters the monthly prices, and accepts or returns each correction. Each employer gets a monthly statement, with the shortfall and the lost growth apart.

NOTES.md has the rules, and the questions that the brief left open. The app doesn't record payments.

## Starting it

    ADMIN_EMAIL=you@example.com ADMIN_PASSWORD=… stet run --watch

Open http://127.0.0.1:8081 and sign in. Enter some prices, including this month's, add an employer, and invite its clerk. `stet run` prints the invitation that it would mail. Any administrator can demote or disable any other.

    stet prove --thorough
    stet test --thorough --scripts    # needs Node 22.15 or later, Chromium and Python 3
    stet accept                       # records the saved types, after they change

## What's proved
**For every amount and pair of prices that the app allows** (share/costing.stet):
- What's owed is never less than was missed, always buys the missed units, and is the fewest cents that do both.
- The shortfall is the missed amount, and the lost growth is the rest.

**For every change that the server can make** (src/state.stet and src/correction_rules.stet):
- Acceptance fixes just that sum, at the prices that are saved for the missed month and for this one.
- A correction that's accepted or withdrawn never changes. None is deleted or moved to another employer.
- Only an employer's own clerks write its corrections, and only for months that have ended.
- Only an administrator accepts or returns one, only while it's waiting, and without altering what was handed in.
- Each change to a correction adds a line to its history, with who made it and when. What that line says happened is only tested.
- Only an administrator enters prices, adds employers or says whom a clerk works for. No month gets a price before it has begun.

**For the functions that decide:**
- The check on a preview passes only if the correction's history is as long as it was, and both prices have the same value and count of changes. That Accept makes this check, and that each change of price is counted, are only tested.
- A saved correction opens only for an administrator or its employer's clerk, and nothing else but the rules can look inside one.

The proofs take Stet's store and sign-in on trust. Telling the month from the clock is only tested.

## What's only tested
- No reply, count or refusal tells one employer anything about another's corrections.
- A member has one open correction for a month, and a repeat of an accepted one has to be marked as a further amount.
- Everything on the page, the totals, the statements, and the reading of spreadsheets.
- Screens that are out of date, people acting at once, lost replies, crashes and a new month.
- test/large_plan.py gives the built server 20,500 corrections, and compares its totals with exact fractions. The list reads all the corrections that its viewer may see, which took about a tenth of a second at that size.

## The code
src/ is the server, site/ is the page, and share/ is for both. Start with share/costing.stet, src/correction.stet, src/access.stet and src/review.stet.

The page uses Stet's look, data_table, tabs, dialog, toasts, menus, combobox and uploads. It leaves out the queue in uploads, since a spreadsheet is read in the browser and only its rows are sent. It leaves out data_table's grid, since a line that can't be read has no row to edit. Stet has no part for charts, so the price chart is our own.

## Putting it online
Stet's pages are experimental, and `stet doc KNOWN.pages` lists their known bugs.

For a hosting service, run `stet release --verify --target x86_64-linux-gnu` and then `stet deploy docker`, which adds a Dockerfile and out/backup. Ship everything in out/, and give it these settings. `stet doc DEPLOY BACKUPS` has the rest.
- HOST=0.0.0.0 serves other machines, and PORT is 8080 by default. HOSTS lists the names that people call it by, separated by commas, such as notes.example.com or a router's nas.lan or nas.fritz.box. The server refuses any other, apart from an address or a local name such as localhost.
- STET_BEHIND_PROXY=https says that a proxy in front of it handles TLS. With no proxy, as on a local network, set it to `none`. Passwords and cookies then travel unencrypted.
- DATA is the folder that it saves in, which has to be on a disk that lasts. After the first start, set DATA_THERE=1, so that it won't start empty if that disk is missing. Back it up with `out/backup --from FOLDER --to NEW_FOLDER`, and never with cp.
- ADMIN_EMAIL and ADMIN_PASSWORD add an administrator. Use an address that's yours, since its mail can reset the password. If no administrator can sign in, a new address adds another.
- SMTP is the mail relay's HOST:PORT, and SMTP_LOGIN is user:password@HOST if it needs a login. MAIL_FROM is the sender's address, and SITE_URL is where a mail's links lead. Nobody can be invited without these. To try a built server, set only SMTP=log, which prints each mail.
