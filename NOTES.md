# Notes
A gift *stands* unless it's void. README.md has the known limits.

## Rules that must always hold
Who may see and do what:
- **A visitor** can only sign in, or reset a password. Nobody joins without an invitation.
- **A sponsor** sees their own pledges and what they owe. They never see anyone else's pledge, a
  donor's name or address, a gift's reference or its list of voids and restores, and they change
  nothing in the ledger. Only a sponsor is given a pledge, and they then can't have another role.
- **Staff** see every pledge, gift and donor. They preview, record and import gifts, correct
  donors' details, and void the gifts that they recorded or imported themselves. They restore one
  of those if its latest void was their own.
- **A manager** does all that, and alone enters pledges and sponsors' payments, voids or restores
  other people's gifts, imports past donors, sets up the appeal, invites people and gives them
  roles, and changes a sponsor's name or address. Nobody else's address can be changed.
- **An address that has been replaced** loses its password, sessions and links at once.

Matching:
- No pledge matches more than its cap, even when two gifts arrive together, or more than its limit
  for one donor, however their giving is split.
- No pledge matches more than the gift, a gift outside its dates, or a donor that it doesn't cover.
- No pledge matches a gift from its own sponsor. A donor is the sponsor if they have the sponsor's
  address, or have no address and the sponsor's name. Those are compared as donors' are, as they
  stand when the gift is previewed or recorded, and not again when it's restored.
- Within those bounds, every pledge matches all that it can. So $100 under two pledges unlocks $200.
- Gifts are matched in the order they're recorded, and a gift's match is settled then. It isn't
  changed by a new or raised pledge, by a correction to a donor or a sponsor, or by another gift's
  being recorded, voided or restored.
- A preview uses up nothing, and gives the reason for each pledge that doesn't match in full.

Gifts:
- A gift is recorded with the match that its preview showed, or not at all.
- No gift is previewed, recorded or imported for a day before January 1, 2000, and the refusal says
  so.
- No gift repeats a standing gift's donor, amount and day, whether it's recorded, imported or
  restored, and even when two arrive together, unless staff confirm that it's separate from each
  one that they're shown. In an import they tick its row. Elsewhere they tick that they've checked
  and choose Yes, and neither Enter in a field nor a second press of the same key or spot does that.
- A gift, an import or a restore that's sent again after a dropped connection is saved once, and
  gets its first result.
- A recorded gift is never edited or removed. It can be voided and restored any number of times,
  each with a reason. Its page lists every one, oldest first, with who did it, when and why.
- A restore brings back the gift, with its own number and details and just the matches that it had,
  or else changes nothing. It's refused, with the reason, if the gift already stands, or if a match
  would pass its pledge's cap or the donor's limit, or is for a day or a donor that the pledge
  doesn't cover now. The gift then counts wherever a standing gift does, in its old place.

Imports:
- No two gifts ever share a reference, even if one is void or two people import together.
- An import leaves just the donors, gifts and matches that recording its accepted rows singly at the
  desk would: oldest day first, in the file's order within a day, and after every recorded gift.
- An import is saved whole and as previewed, or not at all, even through a crash. If any row's
  donor, match or reason for being left out would now differ, or whether a past donor is already
  marked, the new preview is shown instead. No other change stops it.
- A row that's left out changes nothing, so it can be mended and imported. It doesn't stop the others.
- An import changes no listed donor's name or address.

What a sponsor owes:
- On each pledge, a sponsor owes the sum of its matches that aren't void, less what they've paid on
  it, or nothing if they've paid ahead.
- A pledge's payments stay within its cap, so a cap can't be lowered below them.

## Other rules that a user would notice
Accounts:
- Staff and managers change their own names. A sponsor's is the one that staff see in a preview, and
  two sponsors may have the same one.
- Inviting an address again before it has accepted gives its account the new name, without asking.
- A sponsor's new address is mailed a link that lasts a week, and they're listed as invited until
  it's used. The change enables a disabled account, and frees the old address. It's refused if the
  address doesn't read, is another account's, or is exactly the one that they have. Changing only
  its capitals counts as a new address.

The appeal and its pledges:
- The appeal lasts up to a year. Its progress counts the gifts received in its dates, and their
  matches. A gift on any other day is still recorded and matched.
- "Today" is in the appeal's time zone, or in UTC until the appeal is set up.
- A pledge covers the gifts that are received from its first day to its last, both included. Its
  limit per donor can be left blank, for none.
- While a pledge has matches that aren't void, its first day and whom it covers are fixed. Its limit
  per donor can only go up, its cap can't go below what it has matched, and it can't end before the
  latest gift that it has matched.
- A pledge that has a payment or a match, even a void one, can't be deleted or change its sponsor.
- The app has no refunds. To show one, the manager removes the payment and enters what was kept.
- A sponsor sees each match's date and amount, which is the gift's amount if it was matched in full.

Donors:
- A donor is new if they had never given before the pledge's first day: they aren't marked as having
  given before this ledger, and it has no earlier standing gift of theirs. They stay new for the
  whole of that pledge, so two gifts of $50 unlock what one of $100 would.
- A void gift doesn't count against a donor's limit.
- Two donors never share an email address. Capitals and a "+tag" don't make it a different one. A +
  that begins an address is part of it, and only a later + begins a tag.
- Two donors can share a name only if each has an email address. Capitals, spacing, punctuation and
  unseen characters don't make it a different name. Nor does an accent or a stroke on a Latin
  letter, so ł counts as l, ð as d, and the Turkish ı and İ as i. Marks in other scripts do count,
  and æ, þ and hooked letters such as ɗ are letters of their own.

The desk, and a gift's page:
- The desk's search offers up to eight donors. Whoever has the very name or address comes first.
- The desk gives no preview until its amount and date both read, and is locked while a gift is saved.
- A preview for someone who isn't listed needs no name or address. It gives no quote if what's typed
  is a listed donor's, even one whom another desk has just added, or if the address doesn't read.
- A gift can be previewed for a future day, but not recorded for one. It can be recorded for an
  earlier day, even after a pledge has ended, which doesn't move it up the queue.
- If a gift is its sponsor's own, the preview gives that reason ahead of any other.
- The question about a repeated gift comes before the match is checked, and shows each other gift's
  number and who recorded it. It's asked afresh, with its tick cleared, if there's a further gift,
  and at a restore even if the two were once confirmed as separate.
- A gift's page shows whoever recorded, voided or restored it by the name that they have now.
- If a gift is restored and voided again while someone has the restore form open, their restore is
  stopped once, so that they don't undo a void that they haven't seen.
- The search under Gifts finds a gift by its whole reference, and overlooks its capitals only from A
  to Z. The download puts a ' before a reference that a spreadsheet would change or run, such as 007
  or =1.

An import's file:
- It's CSV in UTF-8, with commas. Its first row names the columns, in any order or capitals:
  Reference, Name, Amount and Received for gifts, Name for past donors, and optionally Email. Other
  columns, spaces around values, and rows with nothing in these columns are ignored.
- It's refused if it can't be read, lacks one of its columns or has it twice, or has too many rows,
  not counting the first or the empty ones.
- A row may leave off its last cells. It has extra cells if it has more than the first row, even
  empty ones, or a value past the last named column. Such a row is only ignored if it's wholly empty.
- Amounts read like 1250.5 or $1,250.50, with two decimals at most. One that has a comma can't begin
  with a zero. Dates read like 2027-02-27 or 2/27/2027, with the month first and the year in full.
- A reference has up to 100 characters, and is compared exactly. Gifts from the desk have none.

An import's rows:
- A row belongs to the listed donor who has its address. With no address, it belongs to the one
  listed donor who has its name. Any other row lists a newcomer, if the desk would. Donors that
  earlier rows have listed count too.
- A row is left out for the first of these that applies, and needs attention unless this says not:
  1. It has extra cells, since a comma may have split one.
  2. Its day is before 2000.
  3. Its reference is a gift's, even a void one's, or an earlier accepted row's. That only needs
     attention if the amount or day differs or doesn't read, whoever its donor is. A row whose day
     doesn't read is taken last.
  4. A value is missing or doesn't read, the desk would refuse it, or several donors fit.
  5. It repeats a standing gift or an earlier accepted row, and hasn't been ticked as separate from
     each of them. So ticking one row can untick a later one.
- The preview lists the rows that need attention or were ticked first, and then the rest in the order
  that they're taken. It's brought up to date by a tick or a refused confirmation, and not otherwise.
- Past donors are taken in the file's order, and left out for reason 1 or 4. Each is marked as having
  given before, even one who first gave in this appeal.

Saved data that today's rules would refuse:
- A gift from before 2000 can be voided and restored.
- Two donors who share a name without both having an address can give and be matched, and an import
  can mark one by their address. A correction to either has to tell them apart.
- A pledge that's paid beyond its cap matches gifts. It takes no more payments, and its cap can't go
  lower.
