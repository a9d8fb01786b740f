# Is My Gift Matched

A charity's appeal ledger, written in Stet. It works out which sponsors' pledges match a gift, so staff can truthfully tell a donor what it will unlock.

- **Staff** preview a gift, with each pledge's amount and reason, and record it. They import the payment service's export from a CSV file, with the same preview for each row. They can search and download the ledger, void a mistake, restore a void gift, and follow the appeal's progress.
- **The manager** also enters pledges and sponsors' payments, imports past donors, sets up the appeal, invites people, and changes a sponsor's name or address.
- **Sponsors** see what they owe on their own pledges, with a statement that names no donor.

A gift can't be previewed, recorded or imported for a day before January 1, 2000. NOTES.md has the other rules, and says what an import's file has to look like.

## Starting it

    ADMIN_EMAIL=you@example.org ADMIN_PASSWORD=choose-a-password stet run --watch

That needs Node 22.15 or later. Open http://127.0.0.1:8081 and sign in as that first manager. Set the time zone under Appeal, invite staff and sponsors under People, and enter the pledges. `stet run` prints each invitation instead of mailing it. The server starts with no settings too, but then nobody has an account. Any manager can demote or disable another. A manager who changes a sponsor's address to one of their own can sign in as that sponsor, and could do that to anyone else by first making them a sponsor.

    stet prove                # proves the claims
    stet test --scripts       # runs the tests, some in Chromium, and then tries the built server
    stet accept               # records the stored types, after they change

## What's proved, and what's tested

The proofs are about the server. They take Stet's store and accounts on trust, and say nothing of a call that panics. A call that's refused saves nothing. These are only tested, wherever a rule below relies on them:
- That fair requests are accepted.
- The page, including that it shows what the server says, and that it sends only the quotes and confirmations that staff saw and chose.
- Which names and addresses count as the same. A "donor" below is one entry on the list of donors, and the end of this section says how one person can get two.

**Proved of every change to the saved data, even by code that's added later** (src/state.stet and src/rules.stet). Each is also checked on every save. Of the data that an earlier release saved, only the first is checked.
- A pledge's total, and each donor's total under it, is the sum of their matches that aren't void.
- Every gift is from a listed donor, and a donor's total never rises past the pledge's limit.
- No gift is recorded for a day before January 1, 2000. One that an earlier release recorded isn't held to that.
- A new match is at most its gift, and within its pledge's dates.
- A pledge for new donors only matches a donor who is new when the gift is recorded. That's one who isn't marked as having given before, and has no standing gift from before its first day. The match stays if they're marked later, or if an older gift is then recorded or restored.
- No pledge matches a donor who is taken for its sponsor when the gift is recorded. That isn't asked again, even by a restore.
- Otherwise, each pledge whose dates cover a new gift matches all of it, unless that uses up its cap or the donor's limit. Where several gifts are saved together, a later one never takes what an earlier one went without.
- New gifts get the next numbers, with no gap, and a gift's matches are made along with it. All that can happen to them later is to be voided or restored, together.
- A restored gift gets back all of its matches, at their old amounts. Each is within its pledge's dates as they are now, and a pledge for new donors only gets one back for a donor who is still new.
- A gift's voids and restores are kept in order, and none is ever edited or lost. Each keeps the account that made it, and is shown under whatever name that account has now.
- No two gifts share a reference, whether or not they're void.
- While a pledge has matches that aren't void, it keeps its first day and whom it covers, its limit per donor doesn't go down, and it doesn't end before them.
- A pledge is only given to someone who is a sponsor. While it has a payment or a match, even a void one, it keeps that sponsor and isn't deleted.
- Neither a payment nor a lower cap takes a pledge's payments past its cap.
- Only staff and managers record, void or restore gifts, or change donors. Only a manager changes a pledge's terms or payments, voids a gift that someone else recorded, restores one that someone else recorded or last voided, sets up the appeal, or names someone else. A sponsor can't change even their own name.

**Proved of previewing and recording** (src/matching.stet, src/ledger.stet and src/desk.stet):
- The desk's preview has an amount and a reason from every pledge, for the gift and the donor that it was asked about. Each amount is all that the pledge's terms allow, each reason is true, and the total is their sum. The sponsor's name and the terms that are shown beside each are only tested.
- The desk gives no quote for a day before January 1, 2000. That the refusal says why is only tested.
- A gift is saved with the amount and the day that were sent, under the chosen donor or else a new one, and with just the matches that were quoted. That a newcomer is listed with the name, address and "given before" mark that were typed is only tested.
- A gift that has the donor, amount and day of standing gifts is only recorded if the request confirms each of those by its number. Otherwise nothing is saved, and the answer lists just those gifts. That it names who recorded each is only tested. Only the desk and an import may call the ledger's `record`.
- However a donor splits their giving, over any days and among other people's gifts, the pieces unlock no more than one gift of the whole would have. This is proved of the function that decides a match, while the pledge's terms stay the same, nothing is voided or restored, and nothing changes whether the donor is taken for its sponsor.

**Proved of a restore** (src/gifts.stet and src/ledger.stet), besides the rules above:
- The gift stands as it was recorded, with every match that it had and no other. No other gift or match changes.
- It repeats no standing gift's donor, amount and day, unless the request confirms each such gift by its number. Asking about that saves nothing. Only this request may call the ledger's `restore`.
- These are only tested: what a refusal says, that the reason and the time are saved as given, and the list on the gift's page.

**Proved of an import** (src/gift_import.stet, src/donor_import.stet and src/growth.stet), besides the rules above:
- Its gifts are numbered oldest day first, after every recorded gift. Each is in the importer's name and has a reference. No donor, gift or match that was already there changes. That a day's rows keep the file's order is only tested.
- A row that's left out changes nothing, so it lists nobody. One that's accepted becomes just one gift.
- No row repeats the donor, amount and day of a standing gift or an accepted row, unless it's ticked as separate from each of them. That a tick goes to the right row is only tested.
- An import of past donors changes nothing but the list of donors, and a row that's left out doesn't change that. That it only lists and marks them is only tested.
- That a gift has the amount, day, reference and donor that are written in the file is only tested. So are which rows are left out and why, and that the preview lists every row, with the right matches and totals.

That an import is saved as it was previewed is checked on every confirmation, and isn't proved. A preview carries out the import on a copy of the ledger, and takes a hash of each row with its donor and match, or its reason for being left out. The confirmation runs the same code as one change, and saves nothing unless it gets the same hash.

**Proved of what a sponsor owes** (src/pledges.stet and src/statements.stet). Their list has every pledge of theirs. On each they owe what it has matched less its payments, or nothing if they've paid ahead, and paying that never takes them past the cap. A statement's running total leaves out void matches. That it lists each match just once and in order is only tested, as are its pages and its download, and the page's sum over several pledges.

**Proved of what a sponsor can learn** (src/privacy.stet and src/access.stet):
- Nothing that they're told is taken from the list of donors, from a gift's note or reference, or from its list of voids and restores. A statement's line has just a match's place, day and amount, whether it's void, and the running total. That the lines' order says nothing of who gave is only tested, and so is that no donor's name is copied to somewhere that they can see.
- The matches themselves can still hint at something. One that's cut short can show that its donor has reached the limit, and a pledge for new donors shows which gifts came from new ones.
- No answer or refusal depends on another sponsor's pledge, or on whether it exists. The matches and payments that they're shown are their own pledge's. That another's matches and payments show in no other way is only tested.
- These proofs cover the seven queries that src/privacy.stet lists, which are all that a sponsor can call today. A query that's added later is only tested until it's listed there. So is what the reply to a change gives away, and nothing covers how long a reply takes.
- Only one function opens a donor's row, and it refuses a sponsor. The rules and the indexes that hash it can look inside too.
- Only one of the app's functions sets a role, and only one removes an account. Neither takes someone who has a pledge out of the sponsor's role. That a sponsor's address in ADMIN_EMAIL doesn't either is only tested.
- Only one function changes an address, and only when a manager asks it for a sponsor's. A manager can first make anyone else a sponsor, though. That the old address then loses everything is only tested.

**Checked on every save, but not proved:**
- A pledge's total is within its cap. Its row's type allows nothing else.
- Only a manager gives a role, and someone who has a pledge stays a sponsor.
- Two donors never share an email address, and they share a name only if each has an address.

**Only tested:**
- The whole server against a slow model, to the cent, with previews, repeated gifts, imports, voids, restores, changed terms, corrected donors and sponsors, payments and restarts (src/model.tests).
- That an import leaves the donors, gifts and matches that typing its accepted rows in at the desk would (src/import_twin.tests).
- Two people acting at once, on a cap, a donor's limit, the same check, a new donor, an import, a void, a restore, a payment, a role or an address (src/races.tests and src/desk.tests). On the built server, eight desks race for a cap and for a limit (test/busy_day.sh).
- That a sponsor's newest address gets to their pledge and no earlier one does, whatever has happened to the account (src/addresses.tests).
- That a gift is recorded once, and an import or a restore is saved whole and once, through lost replies, crashes and disk faults. The built server is also killed during imports of 5,000 rows (test/large_import.sh), and after 2,000 restores of one gift (test/many_restores.sh).
- That each route refuses whom it should, even after a change of role, and that no request gets as far as breaking a rule (src/access.tests). The first of those copies one working request to each route, and can't make up a donor's id or a newcomer's name. So it runs twice, with a listed giver and with a newcomer, and each run still notes that it lacks the other kind. The second can't make up a preview's hash, so it saves no import of gifts.
- That an open desk keeps up with other people, chooses the right donor on a bad network, and records just what its fields show (src/desk_page.tests).
- That a repeated gift is only recorded or restored when staff tick and choose Yes, and never by Enter in a field or a second press of one key or spot (src/question_page.tests).
- That data from the last release opens, with a gift from the year 27 and a donor whose address begins with a + (test/earlier_data.sh).
- "Today" in the appeal's time zone, the appeal's progress, and accounts.

The limit per donor relies on staff choosing the right donor. The app refuses a repeated name or address, but can't tell that someone with a new address or another name is the same person. If that happens, void the gift and record it again under the right donor.

An import has nobody to ask, and knows a donor only by a row's address, or by its name if it has no address. So its rule has a limit, in both directions:
- One person is taken for two if they give under an address that the ledger doesn't have for them, or under another name with no address. Unless the desk would refuse that, they're listed as a newcomer, get a second limit, and count as new even if they were imported as a past donor.
- Two people are taken for one if they share an address, or if a row with no address has the name of just one listed donor. They then share that donor's limit and past.

The preview shows each row's donor and marks the newcomers, so mend the file or the donor's details before you confirm. Afterwards, void the gift and record it at the desk, since the void gift keeps its reference.

An import leaves out a row that has more cells than the first row, or a value past the last named column, since a comma may have split one. But a row may leave off its last cells, so two mistakes can go unnoticed:
- A split amount that still fits the columns. Under `Reference,Name,Received,Amount,Note`, the row `A1,Cy Diaz,2/27/2027,$1,250.50` is a gift of $1 with a note. Put quotes around an amount that has a comma.
- A file that's cut short. Its last row's 250.00 may have become 25, and the rows after that are missing.

So compare the preview's total with the payment service's before you confirm.

The app can't always know that a gift is a sponsor's own. It takes a donor for the sponsor if they have the sponsor's address, or have no address and the sponsor's name. So a sponsor is still matched by their own pledge if they give under any other address, even the one that they used to sign in with, or under another name with no address. And a stranger who has the sponsor's name and no address isn't matched by that pledge. Staff can correct the donor's details before they record the gift, or else void it and record it again.

## The code
src/ is the server, site/ is the page, and share/ is used by both. Start with src/matching.stet, src/state.stet and src/access.stet, and for imports, with src/importing.stet. The page reads an import's file, by share/sheet.stet, and sends only the columns that are wanted. The server reads and checks each value. Each .tests file is beside what it tests.

The page uses Stet's look, data tables, combobox, dialogs, toasts, tooltips, avatars and icons, and the file button and drop zone from uploads. It leaves out the upload queue, since no file is stored. The daily chart and the meters are plain markup, since there's no part for them.

## Putting it online
Stet's pages are experimental, and `stet doc KNOWN.pages` lists their known bugs.

For a hosting service, run `stet release --verify --target x86_64-linux-gnu` and then `stet deploy docker`, which adds a Dockerfile and out/backup. Ship everything in out/, and give it these settings. `stet doc DEPLOY BACKUPS` has the rest.
- HOST=0.0.0.0 serves other machines, and PORT is 8080 by default. HOSTS lists the names that people call it by, separated by commas, such as notes.example.com or a router's nas.lan or nas.fritz.box. The server refuses any other, apart from an address or a local name such as localhost.
- STET_BEHIND_PROXY=https says that a proxy in front of it handles TLS. With no proxy, as on a local network, set it to `none`. Passwords and cookies then travel unencrypted.
- DATA is the folder that it saves in, which has to be on a disk that lasts. After the first start, set DATA_THERE=1, so that it won't start empty if that disk is missing. Back it up with `out/backup --from FOLDER --to NEW_FOLDER`, and never with cp.
- ADMIN_EMAIL and ADMIN_PASSWORD add a manager. Use an address that's yours, since its mail can reset the password. If no manager can sign in, a new address adds another.
- SMTP is the mail relay's HOST:PORT, and SMTP_LOGIN is user:password@HOST if it needs a login. MAIL_FROM is the sender's address, and SITE_URL is where a mail's links lead.

An import of 5,000 rows takes under a second with a few pledges. If 40 pledges each match every row, it takes about four seconds and 400 MB. At about 80, it's more than the store saves in one change, so it's refused whole, and the file has to be split by date.

Data from an earlier release opens as it is, and its void gifts can be restored. That release may refuse data that this one has saved, so take a backup before you upgrade.
