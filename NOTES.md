# Notes

## Open questions
None.

## Rules that must always hold
Who may see and do what:
- **A visitor** can only sign in, or reset a password. Nobody joins without an invitation.
- **A sponsor** sees their own pledges and what they owe. They never see anyone else's pledge, a
  donor's name or address, a gift's reference or its list of voids and restores, and they change
  nothing in the ledger.
- **An address that has been replaced** loses its password, sessions and links at once, and so sees
  none of that sponsor's pledges.
- **Someone who has a pledge** stays a sponsor, so they can't be given a role that sees donors.
- **Staff** see every pledge, gift and donor. They preview, record and import gifts, correct
  donors' details, and void the gifts that they recorded or imported themselves. They restore one
  of those if its latest void was their own.
- **A manager** does all that, and alone enters pledges and sponsors' payments, voids other people's
  gifts, restores any gift, imports past donors, sets up the appeal, invites people and gives them
  roles, and changes a sponsor's name or address. Nobody else's address can be changed.

The money:
- No pledge matches more than its cap, even when two gifts arrive together.
- No pledge matches more than its limit for one donor, however their giving is split.
- No pledge matches more than the gift, a gift outside its dates, or a donor that it doesn't cover.
- No pledge matches a gift from its own sponsor. A donor is the sponsor if they have the sponsor's
  address, or have no address and the sponsor's name. Those are compared as donors' are, as they
  stand when the gift is previewed or recorded.
- Within those bounds, every pledge matches all that it can. So $100 under two pledges unlocks $200.
- Gifts are matched in the order they're recorded. A later gift never takes an earlier one's match.
- A gift's match is settled when it's recorded. A new or raised pledge doesn't add to it, and nor
  does the room that a voided gift frees.
- A preview uses up nothing, and gives the reason for each pledge that doesn't match in full.
- A gift is recorded with the match that its preview showed, or not at all.
- A gift is recorded once, and with no question, if the connection drops and the page sends it again.
- No gift repeats a standing gift's donor, amount and day unless staff confirmed that it's separate,
  even when two arrive together. A confirmation covers only the gifts that were shown.
- A repeated gift is recorded or restored only when someone chooses Yes. Enter in a field doesn't,
  and nor does doing again what brought up the question, by the same key or on the same spot.
- No gift is previewed or recorded for a day before January 1, 2000, and the refusal says so. One that
  an earlier release recorded stays as it is, and can still be voided and restored.
- A recorded gift is never edited or removed. A mistake is voided, with a reason, and stays listed.
- A sponsor's payments on a pledge stay within its cap, so a cap can't be lowered below them. The
  app has no refunds. To show one, the manager removes the payment and enters what was kept.
- A sponsor owes the sum of their matches that aren't void, less what they've paid, or nothing if
  they've paid ahead.

Restoring a void gift:
- A restore needs a reason. It brings back the gift and its matches together, or changes nothing.
- The gift has its own number and details, and just the matches that it had, each in its old place
  on a statement. It counts again wherever a standing gift does.
- A restore changes no other gift, and no other gift's matches.
- It's refused, with the reason, if a match would pass its pledge's cap or the donor's limit, or is
  for a day or a donor that the pledge doesn't cover now.
- If it would repeat a standing gift, staff have to confirm that it's separate, as at the desk.
- A gift can be voided and restored any number of times. Its page lists each, oldest first, with who
  did it, when and why, and none ever drops out of that list.
- Of two people who restore a gift together, the later is told that it already stands. A restore
  that's sent again after a dropped connection gets its first result.

Imports:
- No two gifts ever share a reference, even if one is void or two people import together.
- An import leaves just the donors, gifts and matches that recording its accepted rows singly at the
  desk would: oldest day first, in the file's order within a day, and after every recorded gift.
- An import is saved whole and as previewed, or not at all, even through a crash. If any row's
  donor, match or reason for being left out would now differ, the new preview is shown instead.
- A confirmation that's sent again after a dropped connection gets its first result.
- A row that's left out changes nothing, so it can be mended and imported. It doesn't stop the others.
- An import changes no listed donor's name or address, and no recorded match.

## Other rules that a user would notice
- Amounts are US dollars and cents, from $0.01 to $1,000,000,000.
- A pledge's first and last days both count. A limit per donor can be left blank, for none.
- It's the day a gift was received that has to be within a pledge's dates. Staff may set that to an
  earlier day, even after the pledge has ended, which doesn't move the gift up the queue.
- A donor is new if they had never given before the pledge's first day: they aren't marked as having
  given before this ledger, and it has no earlier gift of theirs. They stay new for the whole of
  that pledge, so two gifts of $50 unlock what one of $100 would.
- "Today" is in the appeal's time zone, or in UTC until the appeal is set up.
- A gift can be previewed for a future day, but not recorded for one.
- The desk gives no preview until its amount and date both read, and is locked while a gift is saved.
- Staff are asked about a repeated gift when they record it, and are shown each earlier one's number
  and who recorded it. If two desks add the same newcomer, the later is told that they're already
  listed, and is asked once it has chosen them.
- At the desk and in a restore, Yes can't be chosen until staff tick that they've checked. The tick is
  cleared if they're asked again about a further gift.
- The desk's search offers up to eight donors. Whoever has the very name or address comes first.
- While a pledge has matches that aren't void, its first day and whom it covers are
  fixed. Its limit per donor can only go up, its cap can't go below what it has matched,
  and it can't end before the latest gift that it has matched.
- A pledge that has a payment or a match, even a void one, can't be deleted or change its sponsor.
- Staff and managers change their own names. A sponsor's is the one that staff see in a preview.
- A manager may give two sponsors the same name. A name that a sponsor took earlier stays until a
  manager changes it.
- The address of someone who used to be staff can be changed once they're a sponsor. So a manager can
  make a colleague a sponsor, change their address, give the role back, and record gifts as them.
- A sponsor's new address is mailed a link that lasts a week, and they're listed as invited until
  it's used. The change enables a disabled account. It's refused if the address doesn't read, is
  another account's, or is the one that they have. The old one is free to be used again.
- Inviting an address again before it has accepted gives its account the new name, without asking.
- If the mail relay refuses an invitation, only the server's log says so.
- Two donors never share an email address. Capitals and a "+tag" don't make it a different one. A +
  that begins an address is part of it, and only a later + begins a tag.
- Two donors can share a name only if each has an email address. Capitals, spacing, punctuation and
  unseen characters don't make it a different name. Nor does an accent or a stroke on a Latin
  letter, so ł counts as l, ð as d, and the Turkish ı and İ as i. Marks in other scripts do count,
  and æ, þ and hooked letters such as ɗ are letters of their own.
- If older data has two donors who break that rule, they still give and are matched, and an import
  can mark one by their address. A correction to either has to tell them apart.
- A preview for someone who isn't listed needs no name or address. It gives no quote if what's typed
  is a listed donor's, or if the address doesn't read.
- Correcting a donor's or a sponsor's details changes no match that's already recorded.
- If a gift is its sponsor's own, the preview gives that reason ahead of any other.
- A sponsor may pay in advance, up to the cap. That isn't set against their other pledges.
- If older data has a pledge that's paid beyond its cap, it still matches gifts. It takes no more
  payments, and its cap can't go lower.
- A sponsor sees each match's date and amount, which is the gift's amount if it was matched in full.
  That names nobody, though someone who knows of a gift can pick it out, and a match that's cut
  short can show that its donor gave before.
- A void gift doesn't count against a donor's limit, or stop them from being new.
- Restoring a gift from before a pledge's first day stops its donor from being new from then on. As
  when such a gift is recorded late, the matches that they already have stay.
- A gift isn't restored without a match that no longer fits. Staff can record it again, and get the
  match that's left.
- A restore isn't refused because its donor has since turned out to be the pledge's sponsor.
- A restore asks about a repeat even if the two were once confirmed as separate, and asks before it
  looks at the pledges.
- If a gift is restored and voided again while someone has the restore form open, their restore is
  stopped once, so that they don't undo a void that they haven't seen.
- The appeal lasts up to a year. Its progress counts the gifts received in its dates, and their
  matches. A gift on any other day is still recorded and matched.

Importing:
- A file is CSV in UTF-8, with commas. Its first row names the columns, in any order or capitals:
  Reference, Name, Amount and Received for gifts, Name for past donors, and optionally Email. Other
  columns, spaces around values, and rows with nothing in these columns are ignored.
- A row may leave off its last cells. It has extra cells if it has more than the first row, even
  empty ones, or a value past the last named column. Such a row is only ignored if it's wholly empty.
- A file is refused if it can't be read, lacks one of its columns or has it twice, or has more than
  5,000 rows, not counting the first or the empty ones.
- Amounts read like 1250.5 or $1,250.50, with two decimals at most. One that has a comma can't begin
  with a zero. Dates read like 2027-02-27 or 2/27/2027, with the month first and the year in full.
- A reference has up to 100 characters, and is compared exactly. Gifts from the desk have none.
- A row belongs to the listed donor who has its address. With no address, it belongs to the one
  listed donor who has its name. Any other row lists a newcomer, if the desk would. Donors that
  earlier rows have listed count too.
- A row is left out for the first of these that applies:
  1. It has extra cells, since a comma may have split one, or its day is before 2000. A past donor's
     row is left out for extra cells too.
  2. Its reference is a gift's, even a void one's, or an earlier accepted row's. That's ordinary, and
     only needs attention if the amount or day differs or doesn't read, whoever its donor is. A row
     whose day doesn't read is taken last.
  3. A value is missing or doesn't read, the desk would refuse it, or several donors fit.
  4. It repeats the donor, amount and day of a standing gift or an earlier accepted row, and hasn't
     been ticked as separate from each of them. So ticking one row can untick a later one.
- The preview lists the rows that need attention or were ticked first, and then the rest in the order
  that they're taken. It's brought up to date by a tick or a refused confirmation, and not otherwise.
- A change that alters no row's donor, match or reason, such as a new pledge that adds nothing or a
  corrected name, doesn't stop a confirmation.
- Past donors are taken in the file's order, and each is marked as having given before, even one who
  first gave in this appeal. Whether a row's donor is already marked has to be as it was previewed, too.
- The search under Gifts finds a gift by its whole reference, in any capitals. The download puts a '
  before a reference that a spreadsheet would change or run, such as 007 or =1.
