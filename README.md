# Is My Gift Matched

This is a charity's appeal ledger, a web app written in Stet. Sponsors pledge to match other people's gifts dollar for dollar. The app works out which pledges match a gift, so staff can truthfully tell a donor what it will unlock.

- **Staff** preview and record gifts, or import them from a CSV file. They can search and download the ledger, void a mistake, restore a void gift, and follow the appeal's progress.
- **The manager** also enters pledges and sponsors' payments, imports past donors, sets up the appeal, and looks after people's accounts.
- **Sponsors** see what they owe on their own pledges, with a statement that names no donor.

NOTES.md has the rules, and says what an import's file has to look like.

## A first gift
You need Stet, and Node 22.15 or later. In a fresh copy of this folder, start the server. It keeps its ledger in data/.

    ADMIN_EMAIL=you@example.org ADMIN_PASSWORD=choose-a-password stet run

1. Open http://127.0.0.1:8080, and sign in with that address and password. You're the first manager.
2. Under People, press "Invite someone", and invite Acme at acme@example.com as a sponsor. The terminal prints the invitation's link, instead of mailing it.
3. Under Pledges, press "New pledge". Name it Spring match, and choose Acme. Have it run from January 1, 2027 to December 31, 2099, with an overall cap of 1000 and a limit per donor of 250. Press "Add pledge".
4. At the Gift desk, type Ann Lee as the donor, choose "Someone who isn't on the list", and enter 300 as the amount. The preview says "Yes, it unlocks $250" and "Recorded now, this $300 gift becomes $550." Its reason is that "This donor has $250 left of its $250 limit per donor." Nothing has been saved yet.
5. Press "Record this gift". The desk says "Gift #1 is recorded. Its $300 unlocked $250."
6. Open the link from step 2, choose a password, and sign in with it as acme@example.com. Acme sees $250 under "Owed so far", and "$250 of $1,000 matched". Ann's name isn't shown.

For a real appeal, set the time zone under Appeal, and invite your staff under People.

## Limits to know
**Knowing who a donor is.** The app knows a donor only by their name and address.
- Someone who gives under a new address or another name can be listed twice. They then get a second limit, and count as new. At the desk, it's up to staff to choose the right donor.
- An import takes two people for one if they share an address, or if a row has no address and the name of just one listed donor, such as "Anonymous". They then share that donor's limit and past.
- A sponsor's own gift is only recognized by their present address, or by their name if the donor has no address. So their pledge matches a gift that they make in any other way, and doesn't match a stranger who has their name and no address.

Check each donor in the preview, and correct the file or the donor's details first. If a gift is already recorded, void it and record it again at the desk. It can't be imported again, since the void gift keeps its reference.

**Importing.** Compare the preview's total with the payment service's before you confirm, since the first two of these give no warning.
- An amount that a comma has split may still fit the columns. Under `Reference,Name,Received,Amount,Note`, the row `A1,Cy Diaz,2/27/2027,$1,250.50` is a gift of $1 with a note. Put quotes around such an amount.
- A file that's cut short loses its last rows, and a final 250.00 may have become 25.
- A file can have up to 5,000 rows. If about 80 pledges each match all of those, the import is too large to save and is refused whole, so split the file by date.

**Accounts.**
- Any manager can demote or disable another. A manager can also take over anyone's account, by making them a sponsor and changing their address, and can then record gifts as them.
- Changing only the capitals of a sponsor's address counts as a new address. They lose their password, and have to use the link that's mailed to them.
- If the mail relay refuses an invitation, only the server's log says so.
- A statement names nobody, but its dates and amounts can give hints. A match that's cut short can show that its donor gave before, and a pledge for new donors shows which gifts came from new ones.

**Gifts.**
- Amounts are in US dollars, from $0.01 to $1 billion. No gift can be entered for a day before January 1, 2000.
- The search overlooks a reference's capitals only from A to Z, so `é7` doesn't find `É7`.

## What's proved, and what's only tested
The proofs are about the server. They take Stet's store and accounts on trust, and say nothing of a call that panics. A "donor" here is one entry on the list of donors.

**These are proved of every change to the saved data,** even by code that's added later (src/state.stet). Of what an earlier release saved, only the totals are checked.
- Each total is the sum of its matches that aren't void, and a donor's never rises past the pledge's limit.
- A new gift gets all that each pledge allows, and no more. That respects the pledge's dates and whom it covers, and leaves out a donor who is taken for its sponsor.
- New gifts are numbered in order, are from 2000 or later, and never share a reference. A gift and its matches are never edited, but only voided or restored together, and each void and restore stays listed.
- While a pledge has matches that aren't void, its dates and limit can't be changed so as to rule them out. No change takes its payments past its cap.
- Only staff and managers change gifts or donors, and only a manager changes a pledge's terms or payments.

**These are proved of today's requests:**
- The desk's preview has the right amount and a true reason from every pledge. A gift is saved with the amount and day that were sent, and just the matches that were quoted.
- No gift is recorded, imported or restored with a standing gift's donor, amount and day, unless the request confirms that it's separate.
- Splitting a gift unlocks no more than giving it whole. That's proved of the function that decides a match, while nothing is voided or restored, and nobody changes the pledge's terms or the donor's or sponsor's details.
- An import's gifts are matched oldest day first, and a row that's left out changes nothing. A restore changes no other gift.
- On each pledge, a sponsor is shown as owing what it has matched less its payments, or nothing if they've paid ahead.
- Nothing that a sponsor's queries return is taken from the list of donors, from a gift's note or reference, or from another sponsor's pledge. That covers the seven in src/privacy.stet, which are all that they can call today. That nothing leaks in another way is only tested, and nothing covers how long a reply takes.

**These are checked on every save, but not proved.** A pledge's total is within its cap. An import is saved just as it was previewed. Only a manager gives a role, and someone who has a pledge stays a sponsor. Two donors never share an address, and only share a name if each has one.

**These are only tested:**
- The page shows what the server says, and sends only the confirmations that staff chose.
- Fair requests are accepted, and refusals say why.
- The right names and addresses count as the same, and a newcomer is listed as they were typed.
- An import reads its file rightly, leaves out the right rows, and gives each tick to the right one.
- Statements, downloads, the appeal's progress, time zones and accounts work as they should.
- Nothing is lost or saved twice when people act at once, a reply is lost or the server crashes.

The tests also compare the whole server with a slow model (src/model.tests), try each route as each role (src/access.tests), and run the built server on large inputs and older data (test/).

## Working on it
src/ is the server, site/ is the page, and share/ is used by both. AGENTS.md says where things go.

    stet run --watch          # serves it at http://127.0.0.1:8081, and follows your edits
    stet prove                # proves the claims
    stet test --scripts       # runs the tests, some in Chromium, and then tries the built server
    stet accept               # records the stored types, after they change

The page uses Stet's look, data tables, combobox, dialogs, toasts, tooltips, avatars and icons, and the file button and drop zone from uploads. It leaves out the upload queue, since no file is stored. The daily chart and the meters are plain markup, since there's no part for them.

## Putting it online
Stet's pages are experimental, and have been tried mostly in Chromium.

For a hosting service, run `stet release --verify --target x86_64-linux-gnu` and then `stet deploy docker`, which adds a Dockerfile and out/backup. Ship everything in out/, and give it these settings.
- HOST=0.0.0.0 serves other machines, and PORT is 8080 by default. HOSTS lists the names that people call it by, separated by commas, such as notes.example.com or a router's nas.lan or nas.fritz.box. The server refuses any other, apart from an address or a local name such as localhost.
- STET_BEHIND_PROXY=https says that a proxy in front of it handles TLS. With no proxy, as on a local network, set it to `none`. Passwords and cookies then travel unencrypted.
- DATA is the folder that it saves in, which has to be on a disk that lasts. After the first start, set DATA_THERE=1, so that it won't start empty if that disk is missing. Back it up with `out/backup --from FOLDER --to NEW_FOLDER`, and never with cp.
- ADMIN_EMAIL and ADMIN_PASSWORD add a manager. Use an address that's yours, since its mail can reset the password. If no manager can sign in, a new address adds another.
- SMTP is the mail relay's HOST:PORT, and SMTP_LOGIN is user:password@HOST if it needs a login. MAIL_FROM is the sender's address, and SITE_URL is where a mail's links lead.

An import of 5,000 rows takes under a second with a few pledges. If 40 pledges each match every row, it takes about four seconds and 400 MB.

Data from an earlier release opens as it is. That release may refuse data that this one has saved, so take a backup before you upgrade.
