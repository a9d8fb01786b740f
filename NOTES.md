# Notes

## Open questions
The brief leaves these open. Each says what the app does until the owner decides otherwise.

1. **May the address of someone who used to be staff be changed?** Yes, once they're a sponsor. So a
   manager can make a colleague a sponsor, change their address, give the role back, and then record
   gifts in their name. The alternative refuses anyone who has ever been staff or a manager.
2. **May a manager give two sponsors the same name?** Yes, as when inviting them, and a name that a
   sponsor took earlier stays until a manager changes it. The alternative refuses a repeated name.

## Rules that must always hold
Who may see and do what:
- **A visitor** can only sign in, or reset a password. Nobody joins without an invitation.
- **A sponsor** sees their own pledges and what they owe. They never see anyone else's pledge, or a
  donor's name or address, and they change nothing in the ledger.
- **An address that has been replaced** loses its password, sessions and links at once, and so sees
  none of that sponsor's pledges.
- **Someone who has a pledge** stays a sponsor, so they can't be given a role that sees donors.
- **Staff** see every pledge, gift and donor. They preview and record gifts, correct donors' details,
  and void the gifts that they recorded themselves.
- **A manager** does all that, and alone enters pledges and sponsors' payments, voids other people's
  gifts, sets up the appeal, invites people and gives them roles, and changes a sponsor's name or
  address. Nobody else's address can be changed.

The money:
- No pledge matches more than its cap, even when two gifts arrive together.
- No pledge matches more than its limit for one donor, however their giving is split.
- No pledge matches more than the gift, a gift outside its dates, or a donor that it doesn't cover.
- No pledge matches a gift from its own sponsor. A donor is the sponsor if they have the sponsor's
  address, or have no address and the sponsor's name. Those are compared as donors' are, as they
  stand when the gift is previewed or recorded.
- Within those bounds, every pledge matches all that it can. So $100 under two pledges unlocks $200.
- Gifts are matched in the order they're recorded. A later gift never takes an earlier one's match.
- A gift's match is settled when it's recorded. A new or raised pledge doesn't add to it, and nor
  does the room that a voided gift frees.
- A preview uses up nothing, and gives the reason for each pledge that doesn't match in full.
- A gift is recorded with the match that its preview showed, or not at all.
- A gift is recorded once, and with no question, if the connection drops and the page sends it again.
- No gift repeats a standing gift's donor, amount and day unless staff confirmed that it's separate,
  even when two arrive together. A confirmation covers only the gifts that were shown.
- A recorded gift is never edited or removed. A mistake is voided, with a reason, and stays listed.
- A sponsor's payments on a pledge stay within its cap, so a cap can't be lowered below them. The
  app has no refunds. To show one, the manager removes the payment and enters what was kept.
- A sponsor owes the sum of their matches that aren't void, less what they've paid, or nothing if
  they've paid ahead.

## Other rules that a user would notice
- Amounts are US dollars and cents, from $0.01 to $1,000,000,000.
- A pledge's first and last days both count. A limit per donor can be left blank, for none.
- It's the day a gift was received that has to be within a pledge's dates. Staff may set that to an
  earlier day, even after the pledge has ended, which doesn't move the gift up the queue.
- A donor is new if they had never given before the pledge's first day: they aren't marked as having
  given before this ledger, and it has no earlier gift of theirs. They stay new for the whole of
  that pledge, so two gifts of $50 unlock what one of $100 would.
- "Today" is in the appeal's time zone, or in UTC until the appeal is set up.
- A gift can be previewed for a future day, but not recorded for one.
- The desk gives no preview until its amount and date both read, and is locked while a gift is saved.
- Staff are asked about a repeated gift when they record it, and are shown each earlier one's number
  and who recorded it. If two desks add the same newcomer, the later is told that they're already
  listed, and is asked once it has chosen them.
- The desk's search offers up to eight donors. Whoever has the very name or address comes first.
- While a pledge has matches that aren't void, its first day and whom it covers are
  fixed. Its limit per donor can only go up, its cap can't go below what it has matched,
  and it can't end before the latest gift that it has matched.
- A pledge that has a payment or a match, even a void one, can't be deleted or change its sponsor.
- Staff and managers change their own names. A sponsor's is the one that staff see in a preview.
- A sponsor's new address is mailed a link that lasts a week, and they're listed as invited until
  it's used. The change enables a disabled account. It's refused if the address doesn't read, is
  another account's, or is the one that they have. The old one is free to be used again.
- Two donors never share an email address. Capitals and a "+tag" don't make it a different one.
- Two donors can share a name only if each has an email address. Capitals, spacing, punctuation and
  unseen characters don't make it a different name. Nor does an accent or a stroke on a Latin
  letter, so ł counts as l, ð as d, and the Turkish ı and İ as i. Marks in other scripts do count,
  and æ, þ and hooked letters such as ɗ are letters of their own.
- If older data has two donors who break that rule, they still give and are matched. A correction to
  either has to tell them apart.
- A preview for someone who isn't listed needs no name or address. It gives no quote if what's typed
  is a listed donor's, or if the address doesn't read.
- Correcting a donor's or a sponsor's details changes no match that's already recorded.
- If a gift is its sponsor's own, the preview gives that reason ahead of any other.
- A sponsor may pay in advance, up to the cap. That isn't set against their other pledges.
- If older data has a pledge that's paid beyond its cap, it still matches gifts. It takes no more
  payments, and its cap can't go lower.
- A sponsor sees each match's date and amount, which is the gift's amount if it was matched in full.
  That names nobody, though someone who knows of a gift can pick it out, and a match that's cut
  short can show that its donor gave before.
- A void gift doesn't count against a donor's limit, or stop them from being new.
- The appeal lasts up to a year. Its progress counts the gifts received in its dates, and their
  matches. A gift on any other day is still recorded and matched.
