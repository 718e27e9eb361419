# Reviews
Of the bugs below, only the first review's third is still there: a statement's file with a very long employer's name. The others are fixed, and the questions are decided, as NOTES.md says.

## 8 January 2027, at ad2cc38
I found three bugs, none of them in a sum, in Accept all's saving or in the sharing of a payment.

### What I tried
All of it was on the built server and in Chromium, apart from changes of the clock, which were in a scene.
- **Accept all:** the ticket's first case, 9,600 random corrections against exact fractions, 10,000 near the largest sum, and 10,000 that are too large to save. Also a double click, Back, odd addresses, leaving the screen while it saves, a 0.5 Mbit/s uplink, killing the server while it saves, and a new month after the preview.
- **Other people:** a visitor and another employer's clerk, whether the live updates give away another employer's changes, six copies of an acceptance or a payment at once, and a clerk who is moved.
- **Screens that are out of date:** a price or a correction that changes under Accept, Accept selected, Return, Withdraw and Amend.
- **Text:** some 30 odd sheets, amounts in three locales, references that look alike, and long or odd names in the files. Also printing, a phone's width and a time zone behind UTC.

### Bugs, worst first
**1. Ditto marks in pasted cells lose a correction.** As a clerk, paste this into Import, with a tab for each →:

    member→name→month→amount→note
    A1→Ida Lund→2026-03→50.00→Overtime
    A2→Max Ek→2026-03→60.00→"
    A3→Una Roy→2026-03→70.00→"

- It should hand in three corrections for $180.00, or refuse a line. NOTES.md says that an import refuses what could be misread, and is saved whole or not at all.
- It listed no problem, and handed in two for $110.00. Una Roy's row was saved as Max Ek's note, so she has no correction. Only the preview's count, total and notes give it away.
- A file with commas does the same. I typed these rows, as there's no spreadsheet here to copy them from.

**2. A form that was filled in for one employer comes back under another.** As the mill's clerk, fill in New correction with Z7, a name, March 2026 and $55. Have an administrator move you to the bakery. Press Hand in, which is rightly refused, and reload.
- The mill's entries shouldn't be put into the bakery's form. NOTES.md says that a form that was opened for one employer is never filed under another, even if its clerk is moved.
- The heading changed to "New correction for Bakery", with the mill's member's name, month and amount filled in. The number was blank, and a notice said that the page had changed and quoted "Z7". Typing that again and pressing Hand in filed it under the bakery, whose clerk could then read it.
- That notice is no warning of the move, since a reload gives it without one. The entries also come back after a link to another screen and then Back, or a link back. The import screen only quotes its rows.

**3. A statement's file doesn't download if its employer has a long name.** Name an employer 株 80 times, which is within the 100 characters allowed. Accept one of its corrections, open the statement, and press Download CSV.
- It should save a file, as the same employer's payment does.
- Chromium canceled the download, and the page said nothing. It's the same with 100 of those characters. It works with 76, or with 100 Latin letters.

### For the owner to decide
- **Should a search for a month find only that month?** Accept all now fixes whatever a search finds, for good, and each word may match any part of a name, number or month. With members 2001 to 2400 over 24 months, "March 2026" asked about 412 corrections and not 400. The others were member 2026's for March 2025, and Maya Marchetti's for the rest of 2026. The list shows them, but there's no way to ask for just the month.
- **Should an import refuse more amounts that a comma has split?** README.md names this gap. An unquoted `1,250.00` was read as $1.00 when the next column was `dept`, and so was `1,250.00 late` before a note. In a file of prices with a third column, it was saved as a price of $1. An accepted sum can't be mended.
- **Should a reload keep a member's number?** It puts back the rest of the form, and only quotes the number in a notice. After changing member 7, Ida Berg, to K4, Kay, in Amend, a reload left the form with 7 and Kay.
- **Should the files keep the apostrophe before a number with leading zeros?** Member 007 is `'007` in the statement's and the credits' files. That keeps a spreadsheet from dropping the zeros, but another system that loads the credits may not find the member.
- **Is a statement of 9,600 rows meant to be printed?** Chromium took 96 s to lay out its 534 pages, against 16 s for a plain table of that size. Its file was saved within 3 s.
- **Should one member's corrections be limited?** As README.md says, a correction's screen doesn't open once its member has 24,100 of the largest size. It can then be accepted from the list, but not returned or withdrawn on the page. A clerk can only get there on purpose, as by importing months from the year 0.

Two gaps that the owner has already decided are as NOTES.md says: a final statement grows if the clock is set back, and 100,000 of the longest names can't be sorted. I didn't try README.md's payment to 150,000 members, which takes three months of one employer's limit.

## 8 January 2027, again, at b9b7c0f
I looked where the review above didn't, and found two small bugs, both on the page. Neither loses data or changes a sum that's owed. The code hasn't changed since that review, so its bugs and questions stand.

### What I tried
It was on the built server and in Chromium, apart from midnight, which was in a scene that ran in Chromium.
- **Accounts:** odd and repeated addresses, an invitation that's replaced or disabled, two administrators who demote each other at once, and a restart with a clerk's ADMIN_EMAIL. Also being demoted or disabled with a screen open, and two employers' clerks at one browser.
- **Forms:** two clerks amending one correction, two administrators changing one price, a price typed in five locales, and forms that are open as a month ends. Also double clicks on Preview and Save price, and losing the replies for 45 s to a payment, an import and a further amount.
- **The list:** ticks through paging, searching and another's acceptance, emptying the last page, and searching on a slow line.
- **Files:** some 25 chosen files, including other encodings, repeated headers, one that was replaced, and clashing prices. Also formulas and 20-digit numbers in the credits' file.
- **Saved data:** upgrading from 25db147 and from 4fb0487 and then paying, going back to each, and two servers on one folder. Also cutting, corrupting and removing each of the store's files. Wherever data was lost, the server refused to start or its log said so.
- **Size:** 1,000 employers and clerks, suggestions from 50,000 members, and 50,000 corrections with 60 reversed payments and then 1,000 standing ones. Each screen that I opened took under 3 s.

I didn't try a real mail relay, a proxy, a backup or a full disk.

### Bugs, worst first
**1. A payment's day changes by itself at midnight, and its price with it.** January's price is $12, and the mill owes $240. At 23:55 UTC on 31 January, open Record a payment, enter $120 and a reference, and leave the day as 31 January. Preview it. After midnight, once February's price has been entered as $15, press Back, Preview and Save payment.
- It should still have arrived on 31 January, and buy 10.0000 units at $12. Nobody changed the day, and NOTES.md says that a share buys units at the price for the month of arrival.
- The day became 1 February, and the member was credited with 8.0000 units. The second preview gave the new day and price, but nothing said that they had changed.
- The day also moves before any preview. With no price for February, the form then says "Enter the price for February 2027 first." A day that was typed in is kept. Midnight in UTC is 4 pm in California, so this can happen in office hours.

**2. Accept selected stays disabled after the missing price is entered.** The mill has waiting corrections for March 2026, which has a price, and for May 2026, which doesn't. Tick both, press "Enter the price for May 2026" above the list, and save $15.
- Both now have a price, so the button should work, or the page should say to tick them again.
- Both rows showed their sums, but the button stayed disabled beside "Untick those with no price." No row was without one. Clearing the selection and ticking them again got past it.

### For the owner to decide
- **Should the search look at the employer's name?** The administrator's list shows it, but it isn't searched. "Mill" found none of the mill's corrections, and Accept all asked about the bakery's Tom Miller. The employer filter is the only way.
- **Should the form suggest the member with just that number first?** It offers the first eight whose number or name contains what's typed. With members 1700 to 1999 named before 007, typing 7 offered 1700 to 1707, and not 007. Typing 007 found her, but a member who is saved as 7 has no longer number to type.
