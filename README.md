# Made Whole

When an employer pays a pension contribution late, the member misses the growth that the money would have had. Made Whole is a web app that works out what it costs to restore that growth, and keeps track of it until it's paid.

An employer's payroll clerk hands in a *correction*, which names a member, a past month and the amount left unpaid. The app works out how many of the fund's units that amount would have bought, and what they cost now. The plan's administrator enters the monthly prices, accepts or returns each correction, and records the employer's payments. Each employer gets a monthly statement, and sees only its own corrections. NOTES.md has the rules in full.

## Trying it
The app is written in Stet. Start it from this folder:

    ADMIN_EMAIL=admin@example.com ADMIN_PASSWORD=try-made-whole-1 stet run

It saves its data in data/, and this example needs that to be new. "This month" and "last month" go by the date in UTC.

1. Open http://127.0.0.1:8080, and sign in with that address and password.
2. Under **Prices**, press **Enter a price**, and save 10 for last month. Then save 12 for this month.
3. Under **Employers**, add an employer called Mill.
4. Under **People**, press **Invite someone**. Enter Ann and ann@example.com, choose Mill, and press **Send invitation**. No mail is sent, but the terminal prints the invitation's link.
5. Open that link in a private window, so that you stay signed in as the administrator. Set a password, such as `ann-at-the-mill-1`, and sign in with it as ann@example.com.
6. As Ann, press **New correction**. Enter the member number A1, the name Ida Lund, last month and the amount 100. That would have bought 10.0000 units, so the estimate has a shortfall of $100.00 and lost growth of $20.00, which come to $120.00. Press **Hand in**.
7. As the administrator, open Ida Lund's correction under **Corrections**, and press **Accept $120.00**. Under **Statements**, the mill now has $120.00 outstanding for this month.
8. Under **Payments**, choose Mill and press **Record a payment**. Enter the amount 120 and the reference Wire 1, and leave the day as it is. Press **Preview**, and then **Save payment**. Ida Lund is credited with $120.00, which buys 10.0000 units, and the mill has $0.00 outstanding.

Corrections and prices can also be imported from a spreadsheet, and **Accept all** accepts the waiting corrections that match a search.

## What's proved and what's tested
These things are proved about the server:
- The sum that's owed is never less than was missed, always buys the missed units, and is the fewest cents that do both.
- Only an administrator accepts a correction. That fixes the sum that was previewed, and is refused if the correction or either price has changed since. An accepted correction never changes.
- When Accept all gives a preview, it has every waiting correction that matches and whose month has a price, and no other. Reading the search, and what matches it, are only tested.
- Only an employer's own clerks write its corrections, up to 50,000 in a month. None is deleted, and each change adds a true line to its history.
- An employer never has two open corrections for a member and month, and isn't charged twice for them unless the second is marked as a further amount.
- Only an administrator enters prices, and each change keeps the old price.
- Each accepted sum is on exactly one statement, whose totals are those of its rows. What its payments haven't covered is outstanding, and is overdue once the following month has ended.
- Every cent of a payment goes to just one of that employer's accepted corrections, and none is overpaid. Only an administrator records a payment, and its only change is to be reversed, once.
- A clerk gets the same replies from the routes listed in src/privacy.stet, whatever corrections and payments other employers have.

The proofs take Stet's store, sign-in and routing on trust. They leave out calls that panic or are too large, how long a reply takes, and rows that an earlier release saved.

The rest is only tested:
- Tests cover the page, the reading of spreadsheets and the downloaded files.
- They cover the list's counts, totals and order, and the Payments screen's. src/model.tests also compares the server with a plain model, over three months of random steps.
- They check that the order of acceptance is noted rightly, that a repeated reference is caught, and that each share is credited to the right member.
- They check signing in, who may call each route, and that a clerk can't see other employers' names or clerks.
- They try people acting at once, lost replies and crashes. The scripts in test/ try the largest inputs on the built server.

To check all of it, run these two commands. The second needs Node 22.15 or later, Chromium and Python 3.

    stet prove --thorough
    stet test --thorough --scripts

## Limits
### Importing and searching
- In a file that's separated by commas, `1,250.00` without quotes is two cells. If the note comes straight after the amount, an import refuses a row whose amount has no decimal point and whose note is only digits, with or without one point. So a real $100 with the note "250" has to be written as `100.00`.
- That rule doesn't catch a split into any other column, or into a note with more in it, such as `1,250.00 late`. Those are read as $1, so check the preview. Nor does it apply to a file of prices, or to one with another separator.
- An import refuses a cell of several lines, in any column, and names the line where its row begins. Two ditto marks (") look just like such a cell, and would hide the rows between them. So a note of several lines needs the form.
- An import takes a mistyped year, such as 0026.
- In a search, a month's name or its first three letters, followed by four digits, means just that missed month, as in `mar 2026`. To find a member May whose number is 2026, search for `2026 May`.

### Statements
- Chromium doesn't save a statement's file if the employer's name is about 80 Chinese characters or more, and the page says nothing.
- A very long statement is for downloading, and not for printing.
- A statement is final once the server's clock has passed the month's end. It can still grow if the clock is set back into that month before a later one has a price.

### Size
- Nothing limits how many requests a clerk sends, or how many corrections an employer or a member has over all time.
- The list reads all the corrections that its viewer may see, which took about a twentieth of a second for 20,500. It runs out of a request's memory at about a million, or before 100,000 if it's sorted by the longest names. A clerk who used each month's whole limit could reach those in about a year and a half, or in two months.
- A correction's own screen runs out of memory if its member has 24,000 others of the largest size.
- Accept all takes up to 10,000 corrections. If they're all of the largest size and have been amended, they pass the 64 MiB that one change may write, and are refused.
- With the longest names, a payment's own screen opens at 100,000 members, but runs out of memory at 150,000. Its file and its Reverse button are on that screen, so record one that large in parts.

### Releases and older data
- Stet's pages are experimental, and `stet doc KNOWN.pages` lists their known bugs.
- A release won't start on older data in which numbers such as 007 and 7 make a repeat, and its log says why. If either correction is open, withdraw it in the release that saved it. Marking one as a further amount doesn't help while both are open. If both were accepted, the sums stand, so settle the double charge outside the app, and add the log's `skip-invariants` line to state.through in DATA.
- Data from before the app recorded payments opens with nothing paid, so its older statements show as overdue until their payments are entered. Once a correction has been accepted or a payment recorded, that earlier release won't open the data.

## Putting it online
For a hosting service, run `stet release --verify --target x86_64-linux-gnu` and then `stet deploy docker`, which adds a Dockerfile and out/backup. Ship everything in out/, and give it these settings. `stet doc DEPLOY BACKUPS` has the rest.
- HOST=0.0.0.0 serves other machines, and PORT is 8080 by default. HOSTS lists the names that people call it by, separated by commas, such as notes.example.com or a router's nas.lan or nas.fritz.box. The server refuses any other, apart from an address or a local name such as localhost.
- STET_BEHIND_PROXY=https says that a proxy in front of it handles TLS. With no proxy, as on a local network, set it to `none`. Passwords and cookies then travel unencrypted. A proxy has to let through requests of 4 MB, or Accept all will say to narrow a list of fewer than 10,000.
- DATA is the folder that it saves in, which has to be on a disk that lasts. After the first start, set DATA_THERE=1, so that it won't start empty if that disk is missing. Back it up with `out/backup --from FOLDER --to NEW_FOLDER`, and never with cp.
- ADMIN_EMAIL and ADMIN_PASSWORD add an administrator. Use an address that's yours, since its mail can reset the password. Any administrator can demote or disable any other. If no administrator can sign in, a new address adds another.
- SMTP is the mail relay's HOST:PORT, and SMTP_LOGIN is user:password@HOST if it needs a login. MAIL_FROM is the sender's address, and SITE_URL is where a mail's links lead. Nobody can be invited without these. To try a built server, set only SMTP=log, which prints each mail.

## The code
The server is in src/, the page is in site/, and share/ is for both. AGENTS.md says where to start.

The page uses Stet's look, data_table, tabs, dialog, toasts, menus, combobox and uploads. The member's number has combobox's list under an input of our own, since a reload doesn't put back the text of a `Combobox`. The page leaves out the queue in uploads, since a spreadsheet is read in the browser and only its rows are sent. It leaves out data_table's grid, since a line that can't be read has no row to edit. Stet has no part for charts, so the price chart is our own.
