# Reviews

## 2027-01-09, at 1d6c4cd
Four bugs, none of them large. I found no way past a cap or a listed donor's limit, and nothing that shows a sponsor a donor's name or another's pledge.

### What I tried
- **The built server:** a visitor and another sponsor on twelve routes. Twelve callers recording, importing, voiding and restoring at once, and then a kill, after which the totals and statements added up. Two managers demoting each other, a second server on the same folder, and a log cut short, which is reported at the start. Data from the first release (7c1638f), with names that now count as one. Odd names, addresses and references, in the search and the download.
- **Sizes:** with 150,000 gifts, each list, search and download takes under 0.4 s. An import of 5,000 rows under 200 ended pledges takes 3 s.
- **The page, in scenes:** lost and repeated requests, outages of two minutes and 30 hours, a change of role with a page open, amounts and dates that don't read, the year 9999, odd page addresses, and pictures at a phone's width.

### Bugs, worst first
Each starts from the ledger in TICKET.md's cases, which is `importing.open_appeal()` in a scene.

**1. An import records $1,250.50 as $1, with no warning, if the file's last column is empty.**
- Input: Sam imports this file, whose amount has no quotes, as it might after being mended by hand.

      Reference,Name,Received,Amount,Note
      A1,Cy Diaz,2/27/2027,$1,250.50,

  The same happens if the first row is `Reference,Name,Received,Amount,` and the second has no comma at its end.
- Right answer: the row is left out and needs attention, as it is if the first row is `Reference,Name,Received,Amount`. It has more cells than the first row, or a value past the last named column. NOTES.md leaves out a row in which a comma has split a cell, and gives `$1,250.50` as an amount that reads.
- What it did: the preview showed a gift of $1 and "Need attention 0", and nothing of the 250.50. Confirming said "Imported 1 gift: #3. That's $1 given, which unlocked $2." By the rule for references, the mended row can then never be imported, even after a void.

**2. Enter in a restore's Reason field answers "Yes, it's a separate gift", so one check is counted twice.**
- Input: Sam voids gift 2, and imports `A1,Bo Chen,,50,2/25/2027` under `Reference,Name,Email,Amount,Received`. On gift 2's page, Sam presses "Restore this gift", types a reason and presses Enter. The form asks "Is this a separate gift?". Sam goes back to the Reason field, changes it, and presses Enter again.
- Right answer: nothing is restored until Sam chooses Yes. NOTES.md says that staff have to confirm that a repeat is separate. At the desk, Enter in the note's field leaves the question open.
- What it did: restored the gift, though neither answer was chosen. Acme went from $150 to $200, and Bolt from $50 to $100.

**3. Changing only the capitals of a sponsor's address takes away their password.**
- Input: under People, the manager changes `acme@example.org` to `Acme@example.org`.
- Right answer: it's refused, or at least Acme keeps their password. NOTES.md refuses the address that they already have, and signing in and inviting both take these two for one address.
- What it did: ended Acme's session and password, and listed them as invited. They can't sign in until they use a mailed link.

**4. The search doesn't find a reference in other capitals, outside A to Z.**
- Input: import gifts with the references `É7` and `ДАР-1`, and search Gifts for `é7` and `дар-1`.
- Right answer: each finds its gift. NOTES.md says "by its whole reference, in any capitals".
- What it did: found nothing. `É7` and `ДАР-1` do find them.

### For the owner to decide
I saw each of these. Most are what README.md or NOTES.md describes, but each could hurt someone.
1. **Should an import warn of a newcomer who has a listed donor's name?** Pat Old was imported as a past donor, with pat@home.org. One file had $250 from that address and $251 from pat@work.org. A pledge with a limit of $250 matched $500, and one for new donors matched $251. The second row is only marked as a newcomer.
2. **Should a taken reference need attention if the donor differs?** Two rows had the reference 1001, each for $50 on one day, from Ann Lee and from Di Fox. Di's gift was left out, and wasn't counted as needing attention. That could happen if references are check numbers.
3. **Should a restore bring back a sponsor's match of their own gift?** A gift from Acme's other address was matched by Acme. Staff voided it and corrected the donor's address to Acme's. It was then restored, and Acme owed $100 on its own gift again. NOTES.md asks this too.
4. **Should a restore be stopped if it makes a new-donor match untrue?** Staff voided a donor's December gift, recorded $500 under January's pledge for new donors, and restored the first. The sponsor still owes the $500, and nobody is told.
5. **Should a gift be restorable without a match that no longer fits?** Once a later gift has used a mistaken void's room, even a manager can't undo that void. NOTES.md asks this too.
6. **Should a gift's list keep the name that someone had at the time?** Sam voided and restored a gift, and then took the name Tia, which a colleague has. The list then said that Tia did both. A manager can also take over a colleague's account, by way of the sponsor's role, and record gifts in their name.
7. **Should inviting an address again rename its account without asking?** Cog was invited at jane@cog.org and given a pledge. Before that was accepted, the manager invited Jane Roe at the same address. The pledge became Jane Roe's, and the page only said "Their invitation is on its way."
8. **May a sponsor learn which gifts came from past donors?** One who has a pledge for all donors and another for new ones can tell, by comparing the two statements. They still see no name.
9. **Should an import that's too large be refused sooner, and in plain words?** With 100 pledges that each match 5,000 rows, the preview passes. The confirmation saves nothing, and says "a change can write at most 67108864 bytes (max_change_bytes)", and not that the file has to be split.
