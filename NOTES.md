# Notes

## Rules that always hold
### Who may see and do what
- A visitor can only sign in or reset a password. Nobody joins without an administrator's invitation.
- A clerk works for at most one employer. They see the prices and that employer's corrections, payments and balance, and can't find out anything about another employer's. What one employer hands in or pays never changes what another is allowed or told.
- Only an employer's own clerks hand in, amend or withdraw its corrections. What was typed for one employer is never filed under another, and never fills another's form or import, even if its clerk is moved.
- An administrator sees everything. Only they enter prices, add employers, say whom a clerk works for, accept or return a correction, and record or reverse a payment. They can't alter what a clerk handed in.

### Prices and sums
- The employer owes the greater of the missed amount and today's cost of the missed units, rounded up to a cent for each correction. The units are shown to four places, but the cost comes from the exact fraction. So no member gets less than was missed, or too little to buy the missed units.
- The shortfall and the lost growth add up to what's owed, and the lost growth is never negative.
- No month gets a price before it has begun. A price can be mended but never removed, and each change to it is counted.
- Nothing is accepted or paid on a preview that's out of date. An acceptance is refused if the correction, today's price or the missed month's has changed since. A payment is refused if its month's price or its employer's payments have. A change that was undone still counts.

### Corrections
- A correction names a member, a month that has ended, and an amount above zero.
- No correction is ever deleted, and each change adds a line to its history that says what happened.
- An employer never has two open corrections for one member and month, and is never charged twice for them unless the second is marked as a further amount. That holds in whatever case or with whatever leading zeros the number is typed. A correction is only handed in or amended with that mark if its employer has an accepted one for that member and month.
- No employer hands in more than 50,000 corrections in a calendar month. Each counts in the month in which it was first handed in, whatever became of it.
- An import is saved whole or not at all. Each of its lines makes one correction or price, apart from the heading, blank lines, and prices that are already saved or repeat an earlier line's month and price.
- Only a waiting correction is accepted, and only at the prices that are saved at that moment. Today's price is this calendar month's. Nothing is accepted before that's entered, or while a later month has a price, since an old price could cost a member their growth for good.
- Of several that are accepted together, all are accepted or else none, and no other changes. Each gets the sum and the line of history that accepting it alone would give.
- A search that names a month and year never lists or accepts another month's correction.
- An accepted sum is never changed or reversed, however late it's paid. It's on exactly one statement, its employer's for the month in which it was accepted, and no sum is added to a past month's.

### Payments
- Every cent of a standing payment goes to exactly one of that employer's accepted corrections, and no correction's shortfall or lost growth is ever overpaid.
- A payment fills the corrections that have something outstanding in the order of their acceptance, and by number among those accepted together. Each is filled before the next, its shortfall before its lost growth.
- A payment arrived no later than today, in a month that has a price. Each correction's share buys units at that price, rounded half up to four places.
- No two of an employer's standing payments have the same reference, ignoring case and spaces at either end.
- A payment is never edited or deleted, so its shares, price and units never change. It stands until it's reversed, which happens at most once, and records who did it, when and why. What it paid is then outstanding again, and other payments' shares don't move.

## Other rules that a user would notice
### The plan
- Sums are in US dollars. Days and months begin and end in UTC, by the server's clock. If that runs ahead and a month gets its price early, nothing can be accepted until that month.
- An amount is from $0.01 to $1,000,000, and a payment from $0.01 to $1,000,000,000. A unit price is from $0.01 to $10,000, with up to four decimals.
- A price that's over 25% from the nearest other month's gets a warning, and can still be saved. Of two months that are as near, the earlier counts. An import's preview lists each such price that it would add, and its nearest month may be saved or in the file.
- An employer can be renamed, but not removed, and no two have the same name. The new name is on all of its statements.
- Each employer's corrections are numbered from 1, and so are its payments.

### Handing in
- There's no list of members. A clerk gives a number and a name, and the administrator checks them. The form suggests the first eight that match of those named before, even if that leaves out the one with just the number that was typed.
- A member's number has up to 20 letters, digits or hyphens. Case never matters, and nor do leading zeros if it's all digits. Each correction shows its number as it was typed, but the downloaded files put an apostrophe before one such as 007.
- A correction can be handed in before its month has a price, and waits until there is one. Estimates use the newest price there is.
- The forms offer the last 30 years of months. An import can name older ones.
- A clerk can amend a correction, or withdraw it for good, while it's waiting or once it's been returned with a reason. An amendment that crosses with a return is saved, and the correction is waiting again, with the reason in its history. One with 50 lines of history can't be amended again.
- A form or import that would pass the month's limit is refused whole, and told how many are left. The import's preview says so at the first line that doesn't fit. Amending, withdrawing, returning and accepting go on at the limit.
- A further amount that an earlier release saved with no accepted correction before it can be accepted, returned or withdrawn. Amending it is refused while it's so marked, even if nothing changes.
- After a reload, Back or a link, a correction's form has all that was typed or none of it. A reload puts back none if a member was picked from the suggestions, or the correction has changed. Text that isn't put back may be quoted in a notice to whoever typed it, even if they've been moved.

### Importing
- An import has up to 500 rows. It can't hand in a further amount or change a saved price, so those are done one at a time.
- It refuses what could be misread, such as 12,50, 1.2E+05 or 03/04/2026, an amount of 12.500 or a price of 9,125. An amount of 12,500 is in thousands, and a price of 9.125 has decimals.
- In rows separated by tabs, a quote is plain text in a cell that doesn't begin with one. With any other separator, such a cell is refused.

### Searching and accepting
- A search has up to 200 characters, and every part of it has to match. Apart from a month with its year, each word may be anywhere in a correction's number, its member's name or number, or its month. The employer's name isn't searched.
- For Accept selected, the preview is each correction as it was when ticked. So one that was estimated at an earlier month's price has to be ticked again once this month's is entered. One that showed "No price yet" is asked about at the sum that's shown when the button is pressed.
- Accept all takes every waiting correction that matches the search and the employer filter, on every page and whichever are ticked, apart from those whose missed month has no price. It asks once, giving their number and sums and how many it leaves. That question is its preview, so one that's handed in or gets its price meanwhile stays waiting.
- The page says why Accept all can't be used: this month has no price, there's nothing to take, or there are over 10,000 to take. For too many, or if they're too large to save at once, it says to narrow the list.
- Someone who has since been made an administrator can accept a correction that they handed in.

### Paying
- A statement is due by the last day of the following month, and whatever is outstanding on it after that is overdue. The Payments screen lists every employer, even one that's been charged nothing, with the largest overdue first and then by name.
- A payment of more than the employer has outstanding is refused, giving that figure. Its preview still stands after more corrections are accepted, since those are paid last.
- Record a payment offers the day on which the form was opened, which stays even past midnight. The day may be before the corrections were accepted, since employers often send the money along with them. So the preview names the month and its price, and a mistyped month can only be mended by reversing the payment.
- A reference has 1 to 100 characters, and is shown as it was typed. A reversal's reason has up to 500, and the employer's clerks see it.
- The order of acceptance doesn't go by the clock. Corrections that were accepted before the app recorded payments come first, and those do go by their times.
- A payment has one credit for each member that it pays, added up from their shares, units included. Its number and name come from their last share's correction.
- Payments are listed with the highest number first. A reversed one frees its reference, and keeps its number and its credits, with the same figures. Its file says "Reversed" on each row and in its name.
