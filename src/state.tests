// These tests break each rule in `State.rules` on purpose. The mutations never do, so nothing else
// would notice if a rule were weakened or removed.
import email { Email }
import ./access
import ./donor { DonorName }
import ./ledger
import ./office { date, march_gift, march_terms }

// One pledge, "p", which has matched gift 1, of $100 from Ann. Bo is listed too.
fn with_one_match() -> State {
  var db = State {}
  db.donors.put("ann", donor_row("Ann", ""))
  db.donors.put("bo", donor_row("Bo", ""))
  db.pledges.insert("p", Pledge { terms: march_terms("acme", donor_limit: 150) })
  _ = ledger.record(edit db, march_gift("ann", 100), gave_before: false, sponsor_ids: [])
  db
}

// One pledge, "p", for new donors. Ann is new, Bo gave before the ledger, Cy gave the day before
// the pledge began, and so did Di, whose gift is void.
fn with_new_donor_pledge() -> State {
  var db = State {}
  db.pledges.insert("p", Pledge { terms: march_terms("acme", cap: 80, new_donors_only: true) })
  for id in ["ann", "bo", "cy", "di"] {
    db.donors.put(id, access.for_staff(Donor { name: "A", email: none, gave_before: id == "bo" }))
  }

  early = Gift { ..march_gift("cy", 5), received: date("2027-02-28") }
  db.gifts.put(1, early)
  db.gifts.put(2, Gift { ..early, donor_id: "di", voided: by_sam() })
  db
}

fn with_pledge_of(sponsor_id: Str) -> State {
  var db = State {}
  db.pledges.put("p", Pledge { terms: march_terms(sponsor_id) })
  db
}

fn donor_row(name: DonorName, address: Str) -> Private<DonorRow> {
  access.for_staff(Donor { name, email: Email.read(address), gave_before: false })
}

fn by_sam() -> Voiding {
  Voiding { by: "sam", at: Moment.epoch(), reason: "It bounced" }
}

fn broken_by(role: Role, make_edit: fn(edit State)) -> Text {
  broken_from(with_one_match(), role, make_edit)
}

// Returns the rule that Sam would break by this edit, or "" if it's allowed.
fn broken_from(before: State, role: Role, make_edit: fn(edit State)) -> Text {
  var after = copy before, tx = saved_state.fake_tx("sam", Moment.epoch(), role.rank())
  make_edit(edit after)
  broken_in(edit tx, before, after)
}

fn broken_in(edit tx: saved_state.Tx, before: State, after: State) -> Text {
  saved_state.run_rules(before, after, edit tx)
  if tx.broken_rule is some(rule) { "{rule.text()}" } else { "" }
}

// Returns Sam's change, and the id of an account that it has added in this role.
fn adding_account(role: Role, by: Role = :manager) -> (saved_state.Tx, Text) {
  var tx = saved_state.fake_tx("sam", Moment.epoch(), by.rank())
  id = copy members.add_account(edit tx, "acme", members.no_password(), database).id
  members.set_role(edit tx, id, role.rank(), members.allowed_by_app(), database)
  (tx, id)
}

// ## Accounts

test "only a manager can set someone else's name" {
  expect broken_by(:sponsor, db => db.names.put("sam", "Sam")) == ""
  expect broken_by(:staff, db => db.names.put("ann", "Ann")).contains("someone else's name")
  expect broken_by(:manager, db => db.names.put("ann", "Ann")) == ""
}

test "a sponsor can't change or remove even their own name" {
  var named = State {}
  named.names.put("sam", "Sam")
  expect broken_from(named, :sponsor, db => db.names.put("sam", "Bolt")).contains("nobody's name")
  expect broken_from(named, :sponsor, db => db.names.remove("sam")).contains("nobody's name")
  expect broken_from(named, :staff, db => db.names.put("sam", "Samuel")) == ""
}

test "only a manager gives a role" {
  role = each(Role.sponsor, Role.staff, Role.manager)
  var (tx, _) = adding_account(:staff, by: role)
  broken = broken_in(edit tx, State {}, State {})
  expect if role is :manager { broken == "" } else { broken.contains("only a manager gives") }
}

// ## The appeal

test "only a manager sets up the appeal" {
  day = date("2027-03-01")
  details = Appeal { title: "Spring", goal: 5, starts: day, ends: day, time_zone: none }
  role = each(Role.sponsor, Role.staff, Role.manager)
  expect (broken_by(role, db => { db.appeal = AppealRow { details } }) == "") == (role is :manager)
}

// ## Donors

test "only staff change a donor" {
  (id, row) = (each("ann", "cy"), donor_row("Cy", ""))
  expect broken_by(:staff, db => db.donors.put(id, row)) == ""
  expect broken_by(:sponsor, db => db.donors.put(id, row)).contains("only staff change a donor")
}

test "not even a manager removes a donor" {
  expect broken_from(with_new_donor_pledge(), :manager, db => db.donors.remove("ann"))
    .contains("nobody removes one")
}

test "two donors share a name only if each has an email address" {
  (first, second) = (each("", "ann@example.com"), each("", "lee@example.com"))
  var before = State {}
  before.donors.put("1", donor_row("Ann Lee", first))
  broken = broken_from(before, :staff, db => db.donors.put("2", donor_row("ANN-LEE", second)))
  expect if first == "" or second == "" { broken.contains("share a name") } else { broken == "" }
  expect broken_from(before, :staff, db => db.donors.put("2", donor_row("Bo Chen", second))) == ""
}

test "two donors whom older data lists under one name still give, and are told apart to be corrected" {
  var older = with_one_match()
  older.donors.put("ann", donor_row("José Díaz", ""))
  older.donors.put("bo", donor_row("Jose Diaz", ""))
  expect broken_from(older, :staff, db => {
    _ = ledger.record(edit db, march_gift("bo", 5), gave_before: false, sponsor_ids: [])
  }) == ""

  for (name, is_apart) in [("José Diaz", false), ("Jose M. Diaz", true)] {
    broken = broken_from(older, :staff, db => db.donors.put("bo", donor_row(name, "")))
    expect if is_apart { broken == "" } else { broken.contains("share a name") }
  }

  past_donor = access.for_staff(Donor { name: "Jose Diaz", email: none, gave_before: true })
  expect broken_from(older, :manager, db => db.donors.put("bo", past_donor)) == ""
}

// ## Pledges

test "only a manager sets a pledge's terms" {
  (id, raised) = (each("p", "another"), march_terms("acme", cap: 2_000))
  pledge = Pledge { terms: raised, matched: if id == "p" { 100 } else { 0 } }

  // A manager's new pledge needs a sponsor's account, so "only a sponsor is given a pledge" has it.
  if id == "p" {
    expect broken_by(:manager, db => db.pledges.put(id, pledge)) == ""
  }

  role = each(Role.sponsor, Role.staff)
  expect broken_by(role, db => db.pledges.put(id, pledge)).contains("only a manager sets")
  expect broken_by(role, db => db.pledges.remove("p")).contains("only a manager sets")
}

test "a pledge that has matched a gift can't be changed so as to rule it out" {
  was = march_terms("acme", donor_limit: 150)
  terms = each(
    Terms { ..was, donor_limit: 149 },
    Terms { ..was, sponsor_id: "bolt" },
    Terms { ..was, new_donors_only: true },
    Terms { ..was, starts: date("2027-03-11") },
    Terms { ..was, ends: date("2027-03-09") },
  )
  rule = if terms.ends == was.ends { "keeps its word" } else { "doesn't end before" }
  expect broken_by(:manager, db => db.pledges.put("p", Pledge { terms, matched: 100 }))
    .contains(rule)
  expect broken_by(:manager, db => db.pledges.remove("p")).contains("keeps its word")
}

test "a pledge with a payment or a void match isn't deleted, or given to another sponsor" {
  var voided = with_one_match(), paid = State {}
  ledger.void(edit voided, 1, by_sam())
  paid.pledges.put("p", Pledge { terms: march_terms("acme") })
  paid.payments.put(("p", "1"), payment_of(5))
  for before in [voided, paid] {
    expect broken_from(before, :manager, db => db.pledges.remove("p")).contains("its sponsor's")
    expect broken_from(before, :manager, db => db.pledges.put("p", Pledge {
      terms: march_terms("bolt"),
    })).contains("its sponsor's")
  }
}

test "only a sponsor is given a pledge" {
  role = each(Role.sponsor, Role.staff, Role.manager)
  var (tx, id) = adding_account(role)
  broken = broken_in(edit tx, State {}, with_pledge_of(id))
  expect if role is :sponsor { broken == "" } else { broken.contains("only a sponsor is given") }
}

test "someone who has a pledge can't be given another role, but anyone else can" {
  (role, has_pledge) = (each(Role.sponsor, Role.staff, Role.manager), each(true, false))
  var (tx, id) = adding_account(role)
  db = with_pledge_of(if has_pledge { id } else { "bolt" })
  broken = broken_in(edit tx, db, db)
  expect if has_pledge and role is not :sponsor {
    broken.contains("stays a sponsor")
  } else {
    broken == ""
  }
}

// ## Payments

fn payment_of(amount: Amount) -> Payment { Payment { amount, day: date("2027-03-01") } }

test "only a manager changes payments" {
  (role, payment) =
    (each(Role.sponsor, Role.staff, Role.manager), Payment { amount: 5, day: date("2027-03-01") })
  expect (broken_by(role, db => db.payments.put(("p", "1"), payment)) == "") == (role is :manager)
}

test "payments stay within the cap, whether they go up or it comes down" {
  var paid = with_one_match()
  paid.payments.put(("p", "1"), payment_of(500))
  just_enough = Pledge { terms: march_terms("acme", cap: 500), matched: 100 }
  too_low = Pledge { terms: march_terms("acme", cap: 499.99), matched: 100 }
  expect broken_from(paid, :manager, db => db.payments.put(("p", "2"), payment_of(500))) == ""
  expect broken_from(paid, :manager, db => db.payments.put(("p", "2"), payment_of(500.01)))
    .contains("payments stay within")
  expect broken_from(paid, :manager, db => db.payments.put(("nothing", "2"), payment_of(1)))
    .contains("payments stay within")
  expect broken_from(paid, :manager, db => db.pledges.put("p", just_enough)) == ""
  expect broken_from(paid, :manager, db => db.pledges.put("p", too_low))
    .contains("payments stay within")
}

test "a pledge that an earlier release left overpaid still matches gifts, and can be mended" {
  var overpaid = with_one_match()
  overpaid.payments.put(("p", "1"), payment_of(2_000))
  expect broken_from(overpaid, :staff, db => {
    _ = ledger.record(edit db, march_gift("ann", 5), gave_before: false, sponsor_ids: [])
  }) == ""

  expect broken_from(overpaid, :manager, db => db.payments.remove(("p", "1"))) == ""
}

// ## Gifts

test "only staff record a gift, in their own name and with the next number" {
  gift = Gift { ..march_gift("bo", 5), received: date("2027-04-01") }  // No pledge covers it.
  expect broken_by(:staff, db => db.gifts.put(2, gift)) == ""
  expect broken_by(:sponsor, db => db.gifts.put(2, gift)).contains("only staff record")
  expect broken_by(:staff, db => db.gifts.put(2, Gift { ..gift, recorded_by: "cy" }))
    .contains("own name")
  expect broken_by(:staff, db => db.gifts.put(each(0, 3), gift)).contains("next number")
}

test "gifts that are recorded together leave no gap, and share no reference" {
  gift = Gift { ..march_gift("bo", 5), received: date("2027-04-01") }
  expect broken_by(:staff, db => for number in [2, 3] { db.gifts.put(number, gift) }) == ""
  expect broken_by(:staff, db => for number in [2, 4] { db.gifts.put(number, gift) })
    .contains("next number")
  imported = Gift { ..gift, reference: "A1" }
  expect broken_by(:staff, db => for number in [2, 3] { db.gifts.put(number, imported) })
    .contains("share a reference")
}

test "a gift is recorded just if its day is in 2000 or later" (drawn: Date) {
  day = each(drawn, date("1999-12-31"), date("2000-01-01"))
  var before = State {}
  before.donors.put("bo", donor_row("Bo", ""))
  gift = Gift { ..march_gift("bo", 5), received: day }
  broken = broken_from(before, :manager, db => db.gifts.put(1, gift))
  expect if day < date("2000-01-01") { broken.contains("before 2000") } else { broken == "" }
}

test "no gift takes another's reference, even a void one's" {
  gift = Gift { ..march_gift("bo", 5), received: date("2027-04-01"), reference: "A1" }
  var before = with_one_match()
  before.gifts.put(2, Gift { ..gift, voided: each(none, some(by_sam())) })
  expect broken_from(before, :staff, db => db.gifts.put(3, gift)).contains("share a reference")
  expect broken_from(before, :staff, db => db.gifts.put(3, Gift { ..gift, reference: "a1" })) == ""
}

test "not even a manager can edit or remove a gift or its match" {
  expect broken_by(:manager, db => db.gifts.put(1, march_gift("ann", 500))).contains("never edited")
  expect broken_by(:manager, db => db.gifts.remove(1)).contains("never edited")
  expect broken_by(:manager, db => db.matches.remove((1, "p"))).contains("is settled")
  expect broken_by(:manager, db => db.matches.put((1, "q"), match_of(march_gift("ann", 100), 1)))
    .contains("is settled")
}

test "a gift is from a listed donor" {
  gift = Gift { ..march_gift(each("", "nobody"), 5), received: date("2027-04-01") }
  expect broken_by(:staff, db => db.gifts.put(2, gift)).contains("from a listed donor")
}

// ## Voids and restores

fn with_void_match() -> State {
  var db = with_one_match()
  ledger.void(edit db, 1, by_sam())
  db
}

fn undoing(undid: Voiding) -> Restore {
  Restore { undid, by: "sam", at: Moment.epoch(), reason: "It cleared" }
}

// Restores gift 1 whether or not its match fits, and keeps the totals right.
fn force_restore(edit db: State, restore: Restore) {
  _ = db.gifts.update(1, gift => { gift.voided = none })
  db.restores.put((1, db.restores.count_under(1) + 1), restore)
  _ = db.matches.update((1, "p"), made => { made.is_void = false })
  _ = db.pledges.update("p", pledge => { pledge.matched += 100 })
  db.donor_totals.put(("p", "ann"), 100)
}

test "a gift is voided in the voider's own name, and along with its matches" {
  voided = Gift { ..march_gift("ann", 100), voided: by_sam() }
  expect broken_by(:staff, db => ledger.void(edit db, 1, by_sam())) == ""
  expect broken_by(:staff, db => ledger.void(edit db, 1, Voiding { ..by_sam(), by: "cy" }))
    .contains("voids")
  expect broken_by(:staff, db => db.gifts.put(1, voided)).contains("a void gift's matches")
  expect broken_by(:manager, db => {
    _ = db.matches.update((1, "p"), made => { made.is_void = true })
  }).contains("is settled")
}

test "staff void only their own gifts, and lose that once they're made a sponsor" {
  var by_cy = State {}
  by_cy.gifts.put(1, Gift { ..march_gift("ann", 100), recorded_by: "cy" })
  expect broken_from(by_cy, :manager, db => ledger.void(edit db, 1, by_sam())) == ""
  expect broken_from(by_cy, :staff, db => ledger.void(edit db, 1, by_sam())).contains("voids")
  expect broken_by(:sponsor, db => ledger.void(edit db, 1, by_sam())).contains("only staff void")
}

test "a void gift isn't given another reason, or edited as it's restored" {
  voided = Voiding { ..by_sam(), reason: "Something else" }
  edited = each(Gift { ..march_gift("ann", 100), voided }, march_gift("ann", 500))
  expect broken_from(with_void_match(), :manager, db => db.gifts.put(1, edited))
    .contains("never edited")
}

test "a restore goes at the end of its gift's list, with the void that it undid" {
  (before, restore, rule) = (with_void_match(), undoing(by_sam()), "voids and restores")
  reworded = undoing(Voiding { ..by_sam(), reason: "Something else" })
  expect broken_from(before, :manager, db => force_restore(edit db, restore)) == ""
  expect broken_from(before, :manager, db => force_restore(edit db, reworded)).contains(rule)
  expect broken_from(before, :manager, db => db.gifts.put(1, march_gift("ann", 100))).contains(rule)
  expect broken_from(before, :manager, db => db.restores.put((1, 1), restore)).contains(rule)
  expect broken_by(:manager, db => db.restores.put((1, 1), restore)).contains(rule)
  expect broken_from(before, :manager, db => {
    force_restore(edit db, restore)
    db.restores.put((1, 2), restore)
  }).contains(rule)
}

test "not even a manager can edit or remove a restore" {
  var before = with_void_match()
  force_restore(edit before, undoing(by_sam()))
  reworded = Restore { ..undoing(by_sam()), reason: "Something else" }
  expect broken_from(before, :manager, db => db.restores.remove((1, 1))).contains("and restores")
  expect broken_from(before, :manager, db => db.restores.put((1, 1), reworded))
    .contains("and restores")
}

test "staff restore only what they both recorded and voided, and everyone in their own name" {
  role = each(Role.sponsor, Role.staff, Role.manager)
  (recorder, voider, restorer) = (each("sam", "cy"), each("sam", "cy"), each("sam", "cy"))
  voiding = Voiding { ..by_sam(), by: voider }
  var before = with_void_match()
  before.gifts.put(1, Gift { ..march_gift("ann", 100), recorded_by: recorder, voided: voiding })
  restore = Restore { ..undoing(voiding), by: restorer }
  broken = broken_from(before, role, db => force_restore(edit db, restore))
  is_own = role is :staff and recorder == "sam" and voider == "sam"
  expect if restorer == "sam" and (role is :manager or is_own) {
    broken == ""
  } else {
    broken.contains("only a manager restores")
  }
}

test "a gift and its match only come back together, and as they were" {
  (before, restore) = (with_void_match(), undoing(by_sam()))
  expect broken_from(before, :manager, db => {
    db.gifts.put(1, march_gift("ann", 100))
    db.restores.put((1, 1), restore)
  }).contains("all its matches back")

  expect broken_from(before, :manager, db => {
    _ = db.matches.update((1, "p"), made => { made.is_void = false })
  }).contains("is settled")

  key = each((1, "p"), (1, "q"))
  expect broken_from(before, :manager, db => {
    force_restore(edit db, restore)
    db.matches.put(key, match_of(march_gift("ann", 100), 99))
  }).contains("is settled")
}

test "a match doesn't come back past its pledge's limit or dates, or for a donor who isn't new" {
  was = march_terms("acme")
  (terms, rule) = each(
    (Terms { ..was, donor_limit: 99.99 }, "limit"),
    (Terms { ..was, starts: date("2027-03-11") }, "only comes back"),
    (Terms { ..was, ends: date("2027-03-09") }, "only comes back"),
    (Terms { ..was, new_donors_only: true }, "only comes back"),
  )
  var before = with_void_match()
  before.pledges.put("p", Pledge { terms })
  before.gifts.put(2, Gift { ..march_gift("ann", 5), received: date("2027-02-28") })
  expect broken_from(before, :manager, db => force_restore(edit db, undoing(by_sam())))
    .contains(rule)
}

// ## Matches

fn match_of(gift: Gift, amount: Amount) -> Match {
  Match { pledge_id: "p", donor_id: gift.donor_id, amount, day: gift.received }
}

// Records the next gift with any match from "p", or with none for 0, and keeps the totals right.
fn force_match(edit db: State, gift: Gift, matched: Total) {
  number = db.gifts.size() + 1
  db.gifts.put(number, gift)
  amount = Amount.of(matched) else return
  db.matches.put((number, "p"), match_of(gift, amount))
  _ = db.pledges.update("p", pledge => { pledge.matched += amount })
  for_donor = db.donor_totals.get(("p", gift.donor_id)) else 0
  db.donor_totals.put(("p", gift.donor_id), for_donor + amount)
}

test "a match stays within its gift, its pledge's dates and its donor's limit" {
  late = Gift { ..march_gift("ann", 50), received: date("2027-04-01") }
  expect broken_by(:staff, db => force_match(edit db, march_gift("ann", 60), 50)) == ""
  expect broken_by(:staff, db => force_match(edit db, march_gift("ann", 60), 50.01))
    .contains("limit")
  expect broken_by(:staff, db => force_match(edit db, march_gift("ann", 49), 50))
    .contains("at most its gift")
  expect broken_by(:staff, db => force_match(edit db, late, 50)).contains("pledge's dates")
}

test "a pledge can't match one gift twice, under another's id" {
  expect broken_by(:staff, db => {
    force_match(edit db, march_gift("ann", 10), 10)
    db.matches.put((2, "q"), match_of(march_gift("ann", 10), 10))
  }).contains("at most its gift")
}

test "a pledge for new donors matches every new donor, and nobody else" {
  (donor_id, is_new) = each(("ann", true), ("bo", false), ("cy", false), ("di", true))
  (before, gift) = (with_new_donor_pledge(), march_gift(donor_id, 10))
  if_matched = broken_from(before, :staff, db => force_match(edit db, gift, 10))
  if_not = broken_from(before, :staff, db => force_match(edit db, gift, 0))
  if is_new {
    expect if_matched == "" and if_not.contains("all that each pledge allows")
  } else {
    expect if_matched.contains("only a new donor") and if_not == ""
  }
}

test "a donor isn't new if a gift from before the pledge is recorded along with their next" {
  (gift, matched) = (march_gift("ann", 10), each(Total(0), Total(10)))
  early = Gift { ..gift, received: date("2027-02-28") }
  broken = broken_from(with_new_donor_pledge(), :staff, db => {
    force_match(edit db, early, 0)
    force_match(edit db, gift, matched)
  })

  expect if matched == 0 { broken == "" } else { broken.contains("only a new donor") }
}

test "a pledge matches everyone's gift but its sponsor's" {
  (name, address, is_sponsor) = each(
    ("Acme Giving", "ACME+gala@example.org", true),
    ("ACMÉ", "", true),
    ("Acme", "acme@other.org", false),
    ("Acme Giving", "", false),
  )
  is_matched = each(true, false)
  var tx = saved_state.fake_tx("sam", Moment.epoch(), Role.staff.rank())
  id = copy members.add_account(edit tx, "acme@example.org", members.no_password(), database).id
  var before = with_pledge_of(id)
  before.names.put(id, "Acme")
  before.donors.put("giver", donor_row(name, address))
  var after = copy before
  force_match(edit after, march_gift("giver", 10), if is_matched { 10 } else { 0 })
  broken = broken_in(edit tx, before, after)
  expect match (is_sponsor, is_matched) {
    (true, true) => broken.contains("its sponsor's own gift")
    (false, false) => broken.contains("all that each pledge allows")
    else => broken == ""
  }
}

test "a gift isn't left a cent short of its amount, the cap or the donor's limit" {
  (before, short) = (with_new_donor_pledge(), "all that each pledge allows")
  (small, large) = (march_gift("ann", 10), march_gift("ann", 100))
  expect broken_from(before, :staff, db => force_match(edit db, small, 9.99)).contains(short)
  expect broken_from(before, :staff, db => force_match(edit db, large, 79.99)).contains(short)
  expect broken_from(before, :staff, db => force_match(edit db, large, 80)) == ""
  expect broken_by(:staff, db => force_match(edit db, large, 49.99)).contains(short)
}

test "of gifts that are recorded together, a later one doesn't take an earlier one's match" {
  first = each(Total(50), Total(49.99), Total(30))
  (ann, di) = (march_gift("ann", 50), march_gift("di", 50))
  under_cap = broken_from(with_new_donor_pledge(), :staff, db => {
    force_match(edit db, ann, first)
    force_match(edit db, di, 80 - first)
  })

  under_limit = broken_by(:staff, db => {
    force_match(edit db, ann, first)
    force_match(edit db, ann, 50 - first)
    force_match(edit db, march_gift("bo", 5), 5)
  })

  for broken in [under_cap, under_limit] {
    expect if first == 50 { broken == "" } else { broken.contains("all that each pledge allows") }
  }
}

// ## Totals

test "a total can't be reset to make room" {
  expect broken_by(:manager, db => db.donor_totals.remove(("p", "ann"))).contains("a donor's total")
  expect broken_by(:manager, db => {
    _ = db.pledges.update("p", pledge => { pledge.matched = 1 })
  }).contains("a pledge's total")
}
