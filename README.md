# Is My Gift Matched

A charity's appeal ledger, written in Stet. It works out which sponsors' pledges match a gift, so staff can truthfully tell a donor what it will unlock.

- **Staff** preview a gift, with each pledge's amount and reason, and record it. They can search and download the ledger, void a mistake, and follow the appeal's progress.
- **The manager** also enters pledges and sponsors' payments, sets up the appeal, and invites people.
- **Sponsors** see what they owe on their own pledges, with a statement that names no donor.

NOTES.md has the rules, and the questions that the brief left open.

## Starting it

    ADMIN_EMAIL=you@example.org ADMIN_PASSWORD=choose-a-password stet run --watch

That needs Node 22.15 or later. Open http://127.0.0.1:8081 and sign in as that first manager. Set the time zone under Appeal, invite staff and sponsors under People, and enter the pledges. `stet run` prints each invitation instead of mailing it. The server starts with no settings too, but then nobody has an account. Any manager can demote or disable another.

    stet prove                # proves the claims
    stet test --scripts       # runs the tests, and then tries the built server
    stet accept               # records the stored types, after they change

## What's proved, and what's tested

**Proved for every mutation** (src/state.stet and src/rules.stet), taking Stet's store on trust:
- A pledge's total is the sum of its matches that aren't void.
- A listed donor's total under a pledge is the sum of their matches too, and never rises past its limit.
- A new match is at most its gift, and within its pledge's dates.
- A gift gets the next number, and its matches are made along with it. All that can happen to them later is to be voided.
- While a pledge has matches that aren't void, it keeps its sponsor, its first day and whom it covers, and its limit per donor doesn't go down.
- Only staff and managers record gifts or change donors. Only a manager changes a pledge's terms or payments, or voids a gift that someone else recorded.

**Proved of the function that decides a match** (src/matching.stet). It stays within the pledge's terms, matches all that they allow, and gives a true reason. Two gifts in a row on one day unlock what their sum would. Handing it the right totals and the donor's history, and saving its answer, are only tested, against a slow model.

**Proved of the functions that give out rows** (src/access.stet). A sponsor gets only their own pledges, and can't open a donor's row, which no other function can do, apart from the index that hashes it. That every query gets its pledges there, and gives away nothing else, is only tested.

**Checked on every save, but not proved:** a pledge's total is within its cap (its row's type allows nothing else), a void gift's matches are void, a pledge doesn't end before its matches, and only a manager sets up the appeal or names someone else.

**Only tested:** that a gift is recorded with the match that was previewed, gifts that arrive together, lost replies and restarts, what a sponsor owes after payments, that a sponsor who has a pledge keeps that role, noticing a donor who is entered twice, accounts, and the page.

The limit per donor relies on staff choosing the right donor. The app refuses a repeated name or address, but can't tell that someone with a new address or another name is the same person. If that happens, void the gift and record it again under the right donor.

## The code
src/ is the server, site/ is the page, and share/ is used by both. Start with src/matching.stet, src/state.stet and src/access.stet. Each .tests file is beside what it tests.

The page uses Stet's look, data tables, combobox, dialogs, toasts, avatars and icons. The daily chart and the meters are plain markup, since there's no part for them.

## Putting it online
Stet's pages are experimental, and `stet doc KNOWN.pages` lists their known bugs.

For a hosting service, run `stet release --verify --target x86_64-linux-gnu` and then `stet deploy docker`, which adds a Dockerfile and out/backup. Ship everything in out/, and give it these settings. `stet doc DEPLOY BACKUPS` has the rest.
- HOST=0.0.0.0 serves other machines, and PORT is 8080 by default. HOSTS lists the names that people call it by, separated by commas, such as notes.example.com or a router's nas.lan or nas.fritz.box. The server refuses any other, apart from an address or a local name such as localhost.
- STET_BEHIND_PROXY=https says that a proxy in front of it handles TLS. With no proxy, as on a local network, set it to `none`. Passwords and cookies then travel unencrypted.
- DATA is the folder that it saves in, which has to be on a disk that lasts. After the first start, set DATA_THERE=1, so that it won't start empty if that disk is missing. Back it up with `out/backup --from FOLDER --to NEW_FOLDER`, and never with cp.
- ADMIN_EMAIL and ADMIN_PASSWORD add a manager. Use an address that's yours, since its mail can reset the password. If no manager can sign in, a new address adds another.
- SMTP is the mail relay's HOST:PORT, and SMTP_LOGIN is user:password@HOST if it needs a login. MAIL_FROM is the sender's address, and SITE_URL is where a mail's links lead.
