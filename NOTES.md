# Notes

## Open questions
There are none.

### Decided by the owner
- Today's price is this calendar month's. Until that has been entered, estimates use the newest price there is, and nothing can be accepted, since an old price could cost a member their growth for good.
- The missed units aren't rounded. They're shown to four places, but the cost comes from the exact fraction, and only that cost is rounded, upward, for each correction.
- Neither today's price nor the missed month's may change after the preview. One that's changed and then changed back counts as changed.
- Once a member's correction for a month is accepted, the clerk may add another by saying that it's a further amount.
- A wrong price can be mended, but an accepted sum is never changed or reversed.
- Sums are in US dollars, and months begin and end in UTC.
- There's no list of members. A clerk gives a member's number and name, and the administrator checks them.
- An employer that's renamed has the new name on every statement, though the sums stay.
- A statement is final when the server's clock passes the month's end. If the clock is then set back before a later month has a price, that statement can still grow. If the clock runs ahead and a month gets its price early, nothing can be accepted until that month.
- An amendment that crosses with a return is saved, and the correction is waiting again, though its clerk may not have seen the reason. That's still in its history.
- Someone who has since been made an administrator can accept a correction that they handed in.
- The privacy proof may list its routes by hand.
- An employer's corrections aren't limited over all time. A clerk who used the whole limit each month could stop the administrator's list from sorting by name in two months, and from opening at all in about a year and a half.
- Saved data doesn't open if 007 and 7 are both open for one month, even if one is marked as a further amount. One has to be withdrawn first, as README.md says.
- A payment may have arrived before the corrections that it pays were accepted, since employers often send the money along with their corrections. So a mistyped month buys units at that month's price, and can only be mended by reversing the payment. The preview names the month and its price.
- The rule on amounts that a comma has split stays, with the limit that README.md gives. So does the apostrophe before a number such as 007 in the downloaded files.
- A search ignores the employer's name. The form suggests the first eight members that match, even if that leaves out the one with just the number that was typed.
- A very long statement is for downloading, and not for printing.
- One member's corrections aren't limited.

## Rules that always hold
### Who may see and do what
- A visitor can only sign in or reset a password. Nobody joins without an administrator's invitation.
- A clerk works for at most one employer. They see the prices and that employer's corrections, payments and balance, and can't find out anything about another employer's. What one employer hands in or pays never changes what another is allowed or told.
- Only an employer's own clerks hand in, amend or withdraw its corrections. A form that was opened for one employer is never filed under another, even if its clerk is moved.
- What was typed for one employer never fills another's form or import, after a reload, Back or a link.
- An administrator sees everything. Only they enter prices, add employers, say whom a clerk works for, accept or return a correction, and record or reverse a payment. They can't alter what a clerk handed in.

### Money
- The employer owes the greater of the missed amount and today's cost of the missed units, rounded up to a cent.
- No member gets less than was missed, or too little to buy the missed units.
- The shortfall and the lost growth add up to what's owed, and the lost growth is never negative.

### Corrections
- A correction names a member, a month that has ended, and an amount above zero.
- Only a waiting correction is accepted, and only at the prices that are saved at that moment. None is accepted while a later month has a price, as it would if the clock were set back.
- Acceptance is refused if a price, or the correction, has changed since the preview.
- Accept all accepts every correction that it takes, or else none, and changes no other. Only an administrator can use it.
- A search that names a month and year never lists or accepts another month's correction.
- An accepted sum never changes. It's on exactly one statement, and no sum is added to a past month's.
- No correction is ever deleted, and each change adds a line to its history that says what happened.
- An employer never has two open corrections for the same member and month.
- An employer is never charged twice for one member's month, in whatever case or with whatever leading zeros the number is typed, unless the second is marked as a further amount.
- A correction is only handed in or amended as a further amount if its employer has an accepted one for that member and month.
- No employer hands in more than 50,000 corrections in a calendar month. Each counts in the month in which it was first handed in, whatever became of it.
- An import that's saved has made one correction or price from each of its lines, apart from the heading, blank lines and prices already saved. A line that repeats an earlier line's month and price counts as already saved.
- No price is ever removed, and each change to one is counted.
- No month gets a price before it has begun.

### Payments
- Every cent of a standing payment goes to exactly one of that employer's accepted corrections, and no correction's shortfall or lost growth is ever overpaid.
- A payment fills the corrections that have something outstanding in the order of their acceptance, and by number among those accepted together. Each is filled before the next, its shortfall before its lost growth.
- Each correction's share buys units at the price for the month of arrival, rounded half up to four places. A sum owed stays fixed however late it's paid.
- A payment arrived no later than today, in a month that has a price.
- Saving a payment is refused if that price, or that employer's payments, have changed since the preview.
- No two of an employer's standing payments have the same reference, ignoring case and spaces at either end.
- A payment is never edited or deleted, so its shares, price and units never change. It stands until it's reversed, which happens at most once, and records who did it, when and why.
- What a reversed payment paid is outstanding again. Other payments' shares don't move.

## Other things that a user would notice
- An amount is from $0.01 to $1,000,000. A unit price is from $0.01 to $10,000, with up to four decimals.
- A correction can be handed in before its month has a price. It waits until there is one.
- A returned correction has a reason. The clerk amends it and hands it in again, or withdraws it for good.
- Each employer's corrections are numbered from 1.
- A clerk can also amend or withdraw a correction while it's waiting.
- After a reload, Back or a link, a correction's form has all that was typed or none of it. A reload puts back none if a member was picked from the suggestions, or the correction has changed. Text that isn't put back may be quoted in a notice to whoever typed it, even if they've been moved.
- A correction with 50 lines of history can't be amended again. The clerk withdraws it, and hands in a new one.
- A member's number has up to 20 letters, digits or hyphens. Case doesn't matter, and nor do leading zeros if it's all digits. That goes for searches and the form's suggestions too. Each correction shows its number as it was typed.
- An import has up to 500 rows, and is saved whole or not at all. So is an acceptance of several corrections.
- Accept selected is refused if a ticked correction has changed, or a price that it had when ticked. One that showed "No price yet" had none, so it's asked about at the sum that's shown when the button is pressed. One that was estimated at an earlier month's price has to be ticked again once this month's is entered.
- Accept all takes every waiting correction that matches the search and the employer filter, on every page and whichever are ticked, apart from those whose missed month has no price. It asks once, giving their number and sums, and how many it leaves.
- They count as accepted together, and each gets the sum and the line of history that accepting it alone would give.
- Its question is its preview. So a correction that's handed in, or whose month gets a price, while the question is open stays waiting. If one that it counted has changed, or either of that one's prices, none is accepted.
- Accept all can't be used when this month has no price, when there's nothing to take, or when there are over 10,000 to take, and the page says which. Those that it leaves don't count toward the 10,000. For too many, or if they're too large to save at once, it says to narrow the list.
- A form or import that would pass the month's limit is refused whole, and told how many are left. The import's preview says so at the first line that doesn't fit. Amending, withdrawing, returning and accepting go on at the limit.
- A further amount that was saved with no accepted correction before it can still be accepted, returned or withdrawn. Amending it is refused while it's so marked, even if nothing changes.
- An import can't hand in a further amount, or change a saved price. Those are done one at a time.
- An import refuses what could be misread, such as 12,50, 1.2E+05 or 03/04/2026, an amount of 12.500 or a price of 9,125. An amount of 12,500 is in thousands, and a price of 9.125 has decimals.
- In a file that's separated by commas, a comma outside quotes always ends a cell. So where the note comes straight after the amount, a row is refused if its amount has no decimal point and its note is only digits, with or without one point. README.md gives the limit of that rule.
- In rows separated by tabs, a quote is plain text in a cell that doesn't begin with one. With any other separator, such a cell is refused.
- A search has up to 200 characters, and every part of it has to match. Apart from a month with its year, each word may be anywhere in a correction's number, its member's name or number, or its month.
- The forms offer the last 30 years of months. An import can name older ones.
- A price that's over 25% from the nearest other month's gets a warning, and can still be saved. Of two months that are as near, the earlier counts. An import's preview lists each such price that it would add, and its nearest month may be saved or in the file.
- A correction is on the statement for the month in which it was accepted.
- An employer can be renamed, but not removed. No two have the same name.
- A payment is from $0.01 to $1,000,000,000. More than the employer has outstanding is refused, giving that figure.
- Record a payment offers the day on which the form was opened. That stays until the administrator changes it, even past midnight.
- A reference has 1 to 100 characters, and is shown as it was typed. A reversal's reason has up to 500, and the employer's clerks see it.
- Each employer's payments are numbered from 1, and listed with the highest number first. A reversed one keeps its number and frees its reference.
- A preview still stands after more corrections are accepted, since those are paid last. It doesn't after a payment is recorded and reversed again.
- The order of acceptance doesn't go by the clock. Corrections that were accepted before the app recorded payments come first, and those do go by their times.
- A payment has one credit for each member that it pays, added up from their shares, units included. Its number and name come from their last share's correction.
- A reversed payment keeps its credits, with the same figures. Its file says "Reversed" on each row and in its name.
- A statement is due by the last day of the following month. Whatever is outstanding on it after that is overdue. Days, like months, begin and end in UTC.
- The Payments screen lists every employer, even one that's been charged nothing, with the largest overdue first and then by name.
