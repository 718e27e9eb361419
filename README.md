# Made Whole

A web app for late pension contributions, written in Stet. An employer's payroll clerk hands in corrections, by a form or from a spreadsheet. The app works out the fund units that each missed amount would have bought, and what those cost now. The plan's administrator enters the monthly prices, and accepts or returns each correction, or accepts all that match a search at once. Each employer gets a monthly statement, with the shortfall and the lost growth apart. The administrator records each payment, and the app shares it among the accepted corrections, says what to credit to each member, and shows what's outstanding and overdue.

NOTES.md has the rules, and the answers to what the brief left open.

## Amounts with commas
In a file that's separated by commas, `1,250.00` without quotes is two cells. If the note comes straight after the amount, an import refuses a row whose amount has no decimal point and whose note is only digits, with or without one point. Write the amount with its cents and no comma, as in `1250.00`.

That rule has a limit. It also refuses a real $100 with the note "250", until that's written as `100.00`. And it doesn't catch a split into any other column, or into a note with more in it, such as `1,250.00 late`. Those are still read as $1, so check the preview. Nor does it apply to a file of prices, or to one with another separator.

## Cells of several lines
Both imports refuse a cell that runs over more than one line, in any column, and name the line where its row begins. That's because two ditto marks (") look just like such a cell, and would hide the rows between them.

That rule has a limit. A note of several lines can't be imported, and needs the form.

## Searching for a month
A month's name, in full or as its first three letters, with a word of four digits straight after it, means just that missed month, as in `March 2026` or `mar 2026`. That goes for the list, its counts and totals, and Accept all.

That rule has a limit. To find a member May whose number is 2026, put the number first: `2026 May`.

## Starting it

    ADMIN_EMAIL=you@example.com ADMIN_PASSWORD=… stet run --watch

Open http://127.0.0.1:8081 and sign in. Enter some prices, including this month's, add an employer, and invite its clerk. `stet run` prints the invitation that it would mail. Any administrator can demote or disable any other.

    stet prove --thorough
    stet test --thorough --scripts    # needs Node 22.15 or later, Chromium and Python 3
    stet accept                       # records the saved types, after they change

## What's proved
The proofs are about the server, and take Stet's store, sign-in and routing on trust. They leave out:
- The page. That it shows what the server says, and sends what the person saw and chose, is only tested.
- A call that panics, or is too large for a request or for one save. So where a call is said to succeed, it can still be refused for its size. That a refused change saves nothing is the store's job, and is tested.
- Rows that an earlier release saved, or that a migration converts, where a rule is about changes.

**The sum that's owed,** for every amount and pair of prices that the app allows (share/costing.stet):
- It's never less than was missed, always buys the missed units, and is the fewest cents that do both.
- The shortfall is the missed amount, and the lost growth is the rest.

**Every change that the server can make,** including those of routes that are added later (src/state.stet, src/correction_rules.stet, src/price_rules.stet, src/payment_rules.stet and src/invariants.stet). These are also checked as each change is saved.
- Acceptance fixes just that sum, at the prices that are saved for the missed month and for this one. It records those months, and the time at which it's made. Whatever the clock says, it's never at an older month's price than the newest there is.
- A correction that's accepted or withdrawn never changes. None is deleted or moved to another employer.
- No correction is added to a past month's statement, or changed on one. That goes by the server's clock, so it doesn't hold if the clock is set back into that month before a later one has a price.
- An employer never has two open corrections for a member and month. Once one is accepted, a repeat can't be handed in or accepted unless it's marked as a further amount. A release won't start on saved rows that break this.
- Two numbers name one member just when they differ only in case, or are all digits and differ only in leading zeros (share/entries.stet).
- A correction is only handed in or amended as a further amount if its employer has an accepted one for that member and month.
- No employer hands in more than 50,000 corrections in a month. Each counts in the month in which it was first handed in, whatever became of it.
- Only an employer's own clerks write its corrections, and only for months that have ended.
- Only an administrator accepts or returns one, only while it's waiting, and without altering what was handed in.
- Each change to a correction adds a line to its history, which truly says what happened, who did it and when. Earlier lines never change, and one with 50 lines isn't amended again.
- No price is removed. Each change keeps the old price and is counted, even one that's undone.
- Only an administrator enters prices, adds employers, says whom a clerk works for, or sets someone else's name. No month gets a price before it has begun.
- Every cent of a payment goes to just one of that employer's accepted corrections. A correction's standing shares never come to more than its shortfall, or more than its lost growth, whatever is recorded and reversed. Data with no payments has nothing paid.
- A payment arrived no later than today. Each of its shares buys units at the saved price for that month, rounded half up to four places.
- Only an administrator records or reverses a payment, and it truly says who did and when. Its only change is to be reversed, once, so its shares, price and units never change. None is deleted, and each employer's are numbered from 1 with no gaps.
- No payment is saved until its reference has been checked against all of its employer's other payments. That the check catches a repeat, whatever its case and outer spaces, and lets a reversed payment's be used again, is only tested.
- No route changes a role except through one function, which needs an administrator to call it (src/main.stet).

**Accept** (src/review.stet) is the only way to accept a correction. The browser has to send it a preview of each one, with its sum and its two prices.
- It succeeds exactly when each correction is waiting and listed once, its previewed sum is right for this month, neither it nor its two prices have changed since the preview, and no later month has a price.
- It then fixes the previewed sums, and touches no other correction.

**Accept all** (src/review.stet) has two steps. The server previews what matches, and then the page sends those previews to Accept.
- The previews are of every waiting correction that matches and whose missed month has a price, and of no other. If a month was read from the search, they're all for that month. Reading it, and what else matches a search or a filter, are only tested.
- The server only gives them if this month has a price, and there are from 1 to 10,000. That it isn't refused otherwise is only tested.
- That the page sends all of them in one call, so that all or none are accepted, is only tested. So are the question's sums, and how many it says that it leaves.

**Recording and reversing a payment** (src/recording.stet, src/debts.stet and src/sharing.stet). The browser has to send a preview to record one, too.
- Saving succeeds exactly when the employer exists, the day isn't after today, neither that month's price nor the employer's payments have changed since the preview, the reference passes its check, and the amount isn't more than is outstanding.
- It then saves the amount, day, reference and price that it was sent. What the preview shows is only tested.
- It fills each correction that has something outstanding before the next, and its shortfall before its lost growth. It takes them in the order that was noted as they were accepted, and by number among those accepted together. That this order is noted rightly is only tested.
- Reversing succeeds exactly when the payment stands. Just what it paid is outstanding again, and no other payment changes.

**The other changes** (src/filing.stet, src/review.stet and src/prices.stet):
- Handing in, importing, amending, withdrawing, returning and entering a price each save what the page sent, and a correction is filed under the employer that the page named. Reading a spreadsheet's rows, and naming the employer that a form was opened for, are only tested.
- A single correction that's in order isn't refused while its employer is under the month's limit, and nor is a month's first price. That the others aren't refused is only tested.

**The figures that the server gives** (src/statements.stet, src/credits.stet and src/quotes.stet):
- Each accepted sum is on exactly one statement: its employer's, for the month in which it was accepted. A statement has nothing else, and its count and totals are those of its rows.
- A statement has been paid just what standing payments have given its corrections. The rest is outstanding, and is overdue once the following month has ended.
- The step that adds shares up into members' credits makes or loses no cent or unit. That it's given the payment's shares as they were saved, and that each goes to the right member under the right name, are only tested. So are a payment's totals.
- An open correction's estimate is worked out at the newest price. That the list and the correction's screen show that estimate is only tested.

**Employers are kept apart** (src/privacy.stet):
- Whatever other employers' corrections and payments there are, a clerk gets the same reply or refusal, including how many they have left to hand in. That's proved for the list, a correction, the statements, the balances, an employer's payments, a payment, the members, the prices, the employers and their own account, and for handing in, checking an import, importing, amending and withdrawing.
- A change to a correction or a payment leaves the names, employers, clerks and prices alone, so it can't be seen through those.
- The proof is only about corrections and payments. That a clerk can't see other employers' names, or who works for them, is only tested. So are signing in, passwords and the administrators' routes.
- It doesn't cover how long a reply takes, or a new route until that's added to it.

## What's only tested
- That a visitor can only sign in or reset a password, and that a clerk is refused the administrators' routes. src/access.tests finds each route by itself. It also plays a scene with and without another employer's corrections, at every stage, and another with and without its payments, and compares the replies.
- The list's counts, totals, search and order, and the numbering of corrections. src/model.tests takes three months of random steps, and compares the lists, statements, previews, credits and balances with a plain model's.
- The Payments screen's totals and order, an employer's list of payments, and the shares on a correction's screen.
- That employers' names differ, and the reading of spreadsheets, including numbers that are written with a decimal comma or split by one, and that each line makes a row whatever quotes it has.
- That the search and the form's suggestions find a member however their number is typed, and that a refusal gives the right number left.
- Everything on the page, including the form's estimate, the warnings of a far price and the downloaded statements and credits. The tests read back its figures. Before it had payments, they caught each of 73 mistakes that were planted there.
- What a form holds after a reload, Back or a link. src/typing.tests tries each way back, with and without a move to another employer, and keeps forms open as a month ends.
- People acting at once. src/races.tests gives each call a turn at setting off first, and then tries a sample of the orders.
- Screens that are out of date, lost replies, crashes and a new month.
- That the built server still answers after a clerk's very long queries, corrections that pile up on one member or month, or a month's 50,000 of the largest size, whether they're waiting or accepted. The scripts in test/ try each. Nothing limits how many requests a clerk sends.
- test/large_plan.py gives the built server 20,500 corrections, and compares its totals with exact fractions. The list reads all the corrections that its viewer may see, which took about a twentieth of a second at that size. It runs out of a request's memory at about a million, or before 100,000 if it's sorted by the longest names. So does a correction's own screen, if its member has 24,000 others of the largest size.
- test/largest_acceptance.py has the built server accept all of 10,000 corrections of the largest size, which took under a second. Once each has been amended, they pass the 64 MiB that one change may write, and are refused. A scene tests that refusal with a lower limit, and the real one was tried by hand.
- test/largest_payment.py has the built server pay 50,000 corrections of the largest size at once, and reverse that. Those screens and the file were also tried by hand in Chromium. So were larger payments on the server: one for 300,000 members was saved in under a second. With the longest names, a payment's own screen opens at 100,000 members, but runs out of a request's memory at 150,000. Its file and its Reverse button are on that screen, so record one that large in parts.

## The code
src/ is the server, site/ is the page, and share/ is for both. Start with share/costing.stet, src/correction.stet, src/access.stet and src/review.stet, and for payments src/sharing.stet and src/recording.stet.

The page uses Stet's look, data_table, tabs, dialog, toasts, menus, combobox and uploads. The member's number has combobox's list under an input of our own, since a reload doesn't put back the text of a `Combobox`. The page leaves out the queue in uploads, since a spreadsheet is read in the browser and only its rows are sent. It leaves out data_table's grid, since a line that can't be read has no row to edit. Stet has no part for charts, so the price chart is our own.

## Putting it online
Stet's pages are experimental, and `stet doc KNOWN.pages` lists their known bugs.

For a hosting service, run `stet release --verify --target x86_64-linux-gnu` and then `stet deploy docker`, which adds a Dockerfile and out/backup. Ship everything in out/, and give it these settings. `stet doc DEPLOY BACKUPS` has the rest.
- HOST=0.0.0.0 serves other machines, and PORT is 8080 by default. HOSTS lists the names that people call it by, separated by commas, such as notes.example.com or a router's nas.lan or nas.fritz.box. The server refuses any other, apart from an address or a local name such as localhost.
- STET_BEHIND_PROXY=https says that a proxy in front of it handles TLS. With no proxy, as on a local network, set it to `none`. Passwords and cookies then travel unencrypted. A proxy has to let through requests of 4 MB, or Accept all will say to narrow a list of fewer than 10,000.
- DATA is the folder that it saves in, which has to be on a disk that lasts. After the first start, set DATA_THERE=1, so that it won't start empty if that disk is missing. Back it up with `out/backup --from FOLDER --to NEW_FOLDER`, and never with cp.
- ADMIN_EMAIL and ADMIN_PASSWORD add an administrator. Use an address that's yours, since its mail can reset the password. If no administrator can sign in, a new address adds another.
- SMTP is the mail relay's HOST:PORT, and SMTP_LOGIN is user:password@HOST if it needs a login. MAIL_FROM is the sender's address, and SITE_URL is where a mail's links lead. Nobody can be invited without these. To try a built server, set only SMTP=log, which prints each mail.

A release won't start on older data in which numbers such as 007 and 7 make a repeat, and its log says why. If either correction is open, withdraw it in the release that saved it. If both were accepted, the sums stand, so settle the double charge outside the app, and add the log's `skip-invariants` line to state.through in DATA.

Data from before the app recorded payments opens with nothing paid, so its older statements show as overdue until their payments are entered. Once a correction has been accepted or a payment recorded, that earlier release won't open the data.
