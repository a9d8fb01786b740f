# Reviews

## 2027-01-09, at 1d6c4cd
Four bugs, none of them large. I found no way past a cap or a listed donor's limit, and nothing that shows a sponsor a donor's name or another's pledge.

### What I tried
- **The built server:** a visitor and another sponsor on twelve routes. Twelve callers recording, importing, voiding and restoring at once, and then a kill, after which the totals and statements added up. Two managers demoting each other, a second server on the same folder, and a log cut short, which is reported at the start. Data from the first release (7c1638f), with names that now count as one. Odd names, addresses and references, in the search and the download.
- **Sizes:** with 150,000 gifts, each list, search and download takes under 0.4 s. An import of 5,000 rows under 200 ended pledges takes 3 s.
- **The page, in scenes:** lost and repeated requests, outages of two minutes and 30 hours, a change of role with a page open, amounts and dates that don't read, the year 9999, odd page addresses, and pictures at a phone's width.

### Bugs, worst first
Each starts from the ledger in TICKET.md's cases, which is `importing.open_appeal()` in a scene.

**1. An import records $1,250.50 as $1, with no warning, if the file's last column is empty.**
- Input: Sam imports this file, whose amount has no quotes, as it might after being mended by hand.

      Reference,Name,Received,Amount,Note
      A1,Cy Diaz,2/27/2027,$1,250.50,

  The same happens if the first row is `Reference,Name,Received,Amount,` and the second has no comma at its end.
- Right answer: the row is left out and needs attention, as it is if the first row is `Reference,Name,Received,Amount`. It has more cells than the first row, or a value past the last named column. NOTES.md leaves out a row in which a comma has split a cell, and gives `$1,250.50` as an amount that reads.
- What it did: the preview showed a gift of $1 and "Need attention 0", and nothing of the 250.50. Confirming said "Imported 1 gift: #3. That's $1 given, which unlocked $2." By the rule for references, the mended row can then never be imported, even after a void.

**2. Enter in a restore's Reason field answers "Yes, it's a separate gift", so one check is counted twice.**
- Input: Sam voids gift 2, and imports `A1,Bo Chen,,50,2/25/2027` under `Reference,Name,Email,Amount,Received`. On gift 2's page, Sam presses "Restore this gift", types a reason and presses Enter. The form asks "Is this a separate gift?". Sam goes back to the Reason field, changes it, and presses Enter again.
- Right answer: nothing is restored until Sam chooses Yes. NOTES.md says that staff have to confirm that a repeat is separate. At the desk, Enter in the note's field leaves the question open.
- What it did: restored the gift, though neither answer was chosen. Acme went from $150 to $200, and Bolt from $50 to $100.

**3. Changing only the capitals of a sponsor's address takes away their password.**
- Input: under People, the manager changes `acme@example.org` to `Acme@example.org`.
- Right answer: it's refused, or at least Acme keeps their password. NOTES.md refuses the address that they already have, and signing in and inviting both take these two for one address.
- What it did: ended Acme's session and password, and listed them as invited. They can't sign in until they use a mailed link.

**4. The search doesn't find a reference in other capitals, outside A to Z.**
- Input: import gifts with the references `É7` and `ДАР-1`, and search Gifts for `é7` and `дар-1`.
- Right answer: each finds its gift. NOTES.md says "by its whole reference, in any capitals".
- What it did: found nothing. `É7` and `ДАР-1` do find them.

### For the owner to decide
I saw each of these. Most are what README.md or NOTES.md describes, but each could hurt someone.
1. **Should an import warn of a newcomer who has a listed donor's name?** Pat Old was imported as a past donor, with pat@home.org. One file had $250 from that address and $251 from pat@work.org. A pledge with a limit of $250 matched $500, and one for new donors matched $251. The second row is only marked as a newcomer.
2. **Should a taken reference need attention if the donor differs?** Two rows had the reference 1001, each for $50 on one day, from Ann Lee and from Di Fox. Di's gift was left out, and wasn't counted as needing attention. That could happen if references are check numbers.
3. **Should a restore bring back a sponsor's match of their own gift?** A gift from Acme's other address was matched by Acme. Staff voided it and corrected the donor's address to Acme's. It was then restored, and Acme owed $100 on its own gift again. NOTES.md asks this too.
4. **Should a restore be stopped if it makes a new-donor match untrue?** Staff voided a donor's December gift, recorded $500 under January's pledge for new donors, and restored the first. The sponsor still owes the $500, and nobody is told.
5. **Should a gift be restorable without a match that no longer fits?** Once a later gift has used a mistaken void's room, even a manager can't undo that void. NOTES.md asks this too.
6. **Should a gift's list keep the name that someone had at the time?** Sam voided and restored a gift, and then took the name Tia, which a colleague has. The list then said that Tia did both. A manager can also take over a colleague's account, by way of the sponsor's role, and record gifts in their name.
7. **Should inviting an address again rename its account without asking?** Cog was invited at jane@cog.org and given a pledge. Before that was accepted, the manager invited Jane Roe at the same address. The pledge became Jane Roe's, and the page only said "Their invitation is on its way."
8. **May a sponsor learn which gifts came from past donors?** One who has a pledge for all donors and another for new ones can tell, by comparing the two statements. They still see no name.
9. **Should an import that's too large be refused sooner, and in plain words?** With 100 pledges that each match 5,000 rows, the preview passes. The confirmation saves nothing, and says "a change can write at most 67108864 bytes (max_change_bytes)", and not that the file has to be split.

## 2027-01-09, a second look, at 9ea1b87
Three more bugs, each of which needs unusual input or unlucky timing. The code hasn't changed since the review above, so its bugs and questions are still open, and this one numbers on from them.

### What I tried
- **The page in Chromium, against the built server:** real keys, double clicks and taps, a slow network, a German browser and another time zone. Amounts and limits that don't read, a time zone that's typed but not chosen, and Back after a sponsor signs in on a manager's browser.
- **Files:** one that's cut short, one joined to itself, the ledger's own download, UTF-16, semicolons, a stray quote, and odd years and addresses.
- **Accounts and mail:** a relay that's down through a change of address, a withdrawal and a restart, after which only the right addresses got links. Restarts with ADMIN_EMAIL naming someone who is demoted, disabled, staff or a sponsor. All 598 time zones.
- **Saved data:** from b0d66cc and f10e000, whose voids were then restored. A data folder that's missing, and one that's reached through a link.
- **Scenes:** a pledge, a payment, a gift and an import that were saved with every reply lost, and then sent again. None was saved twice without a warning.
- **Sizes:** with 500,000 donors, each list and search takes under 0.4 s. A donor with 50,000 gifts opens in about a second. In Chromium, 5,000 rows under 34 pledges take 1.4 s to preview and 3 s to import.

I didn't try a release, its Dockerfile or out/backup.

### Bugs, worst first
Each starts from the ledger in TICKET.md's cases, which is `importing.open_appeal()` in a scene.

**5. All the addresses at one domain that begin with + are taken for one donor's.**
- Input: Sam imports this file. Addresses that reach a phone can have this form.

      Reference,Name,Email,Amount,Received
      P1,Cy Diaz,+15551230001@tmomail.net,250,2/26/2027
      P2,Di Fox,+15559870002@tmomail.net,200,2/27/2027

- Right answer: two newcomers, and Di's gift unlocks $200 from Acme. NOTES.md overlooks a "+tag" that's added to an address, but these two share nothing before the @.
- What it did: recorded both gifts as Cy's, and never listed Di. Her gift got nothing from Acme, since Cy had used the limit. The preview had "Di Fox in the file" under Cy's name, but no row needed attention. The desk won't quote for Di either, and says "Cy Diaz is already on the list with that email address." An import of past donors also lists only the first of the two.

**6. An import accepts a year that the desk refuses, and the donor then stops being new.**
- Input: Sam imports this file. A browser's date field makes 0027 of a year that's typed as 27. The day `0001-01-01`, which some systems write for no date, is accepted too.

      Reference,Name,Email,Amount,Received
      A1,Cy Diaz,cy@x.org,100,2/26/0027
      A2,Cy Diaz,cy@x.org,60,2/27/2027

- Right answer: A1 is left out and needs attention, and A2 unlocks $60 from each pledge. NOTES.md leaves out a row with a value that the desk would refuse. Given the year 0027 or 0001, the desk has no preview, and asks for the date "with its year in full".
- What it did: the preview showed A1's day as "Feb 26, 27", which looks right, and "Need attention 0". A1 was recorded in the year 27, with no match. That made Cy a past donor, so A2 got nothing from Bolt. The two unlocked $60, where with the year right they unlock $320. The mended row can't be imported, even after a void.

**7. On a slow phone, a second tap on "Record this gift" answers "Yes, it's a separate gift".**
- Input: in Chromium at 390 by 800, with touch and 800 ms of latency, Sam enters gift 2 again at the desk, with its donor, amount and day. Sam scrolls to the foot of the page, taps "Record this gift", and 0.9 s later taps the same spot again.
- Right answer: the question stays open, and nothing is recorded. NOTES.md says that staff have to confirm that a repeat is separate. A quick double tap, a double click and a second tap before the reply all leave it open.
- What it did: the question came up with Yes just where Record had been, and the tap answered it 0.13 s later. The page said "Gift #3 is recorded. Its $50 unlocked $100." Acme went from $150 to $200, and Bolt from $50 to $100. Yes also comes up in Record's place at 1280 by 720, with six pledges or ten.

### For the owner to decide
I saw each of these.

10. **Should a row with too few cells need attention?** A file was cut short in its last row, so `A1,Di Fox,2/27/2027,250.00,7.55` became `A1,Di Fox,2/27/2027,25`, under five columns. It was imported as $25 with no warning. The whole file then showed that the row differs, but couldn't mend it.
11. **Should an import take every "Anonymous" for one donor?** Three rows had that name and no address, for $200, $150 and $100. Acme's limit of $250 was shared among them, so $200 went unmatched, and no row needed attention. README.md describes the rule, but a payment service may give this name to many people.
12. **Should a donor who has a sponsor's name and another address be pointed out?** Acme's pledge matched $100 from "Acme" at jane@acme.example, and the preview only marked a newcomer. README.md describes this too.
13. **Should an import of past donors warn before it marks someone who first gave in this appeal?** Bo Chen was in the file, as he would be in a list that's exported today. The preview only said "To be marked". His next gift was then quoted nothing from Bolt, which had matched his first. The only way back is to edit each donor.
14. **Should the manager be told that an invitation wasn't delivered?** The relay refused an address for good. Only the server's log said so, and the person stayed listed as invited.
