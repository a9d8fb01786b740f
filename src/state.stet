// What the server saves, and the rules that it follows. Rows are held in memory, and each change is
// synced to a log on disk before the reply is sent.
import time { Date }
import server/members
import server/private_rows { Private }
import server/saved_state
import server/store
import ../share/money { Amount, Total, Usd }
import ./access
import ./appeal { Appeal }
import ./donor { Donor }
import ./roles { Role }
import ./rules
import ./terms { Terms }

// A form shows the message that follows each `where`.
pub type UserName = Text
  where not it.is_blank() and it.char_count() <= 100, "Enter a name of up to 100 characters."

pub type Note = Text where it.char_count() <= 300, "Keep the note to 300 characters."

// `matched` is the sum of the pledge's matches. No row can be made in which it's over the cap.
pub data Pledge { terms: Terms, matched: Total = 0 } where matched <= terms.cap

pub data DonorRow { details: Donor }

pub data DonorIndexes {
  name: store.Index<donor.Key>,
  email: store.Index<donor.Key>,
  name_without_email: store.Index<donor.Key>,
}

pub DonorIndexes is store.Indexes<Text, Private<DonorRow>> {
  fn add_keys(edit self, _id: Text, row: Private<DonorRow>) {
    details = copy row.read_for_index(@name).details
    name = donor.name_key(details.name)
    @name.add(name)
    match details.email {
      some(address) => @email.add_unique(donor.email_key(address))
      none => @name_without_email.add(name)
    }
  }
}

pub type VoidReason = Text
  where not it.is_blank() and it.char_count() <= 300, "Give a reason of up to 300 characters."

pub data Voiding { by: Text, at: Moment, reason: VoidReason }

// A gift's row only has the void that's in force, so a restore keeps the one that it undid.
pub data Restore { undid: Voiding, by: Text, at: Moment, reason: VoidReason }

// A payment's own id. Only a gift that was imported has one.
pub type Reference = Text where not it.is_empty() and it.char_count() <= 100

pub data Gift {
  donor_id: Text,
  amount: Amount,
  received: Date,
  note: Note,
  recorded_by: Text,
  recorded_at: Moment,
  voided: Voiding? = none,
  reference: Reference? = none,
}

pub data GiftIndexes {
  donor: store.Index<Text>,
  standing: store.Index<(Text, Date, Int)>,  // by donor, day and cents, if it isn't void
  cents_on: store.Index<Date>,
  reference: store.Index<Text>,
  lowercase_reference: store.Index<Text>,  // for the search
}

pub GiftIndexes is store.Indexes<Int, Gift> {
  fn add_keys(edit self, _number: Int, gift: Gift) {
    @donor.add(gift.donor_id)
    if gift.voided is none {
      @standing.add((gift.donor_id, gift.received, gift.amount.units))
      @cents_on.add_amount(gift.received, gift.amount.units)
    }

    if gift.reference is some(reference) {
      @reference.add_unique(reference)
      @lowercase_reference.add(reference.lower_ascii())
    }
  }
}

// What one pledge adds to one gift. `day` is when the gift was received.
pub data Match { pledge_id: Text, donor_id: Text, amount: Amount, day: Date, is_void: Bool = false }

// What the match adds to its pledge's total, in cents.
pub fn Match.cents(self) -> Int {
  if @is_void { 0 } else { @amount.units }
}

pub data MatchIndexes {
  pledge: store.Index<Text>,
  pledge_and_donor: store.Index<(Text, Text)>,
  cents_on: store.Index<Date>,
}

pub MatchIndexes is store.Indexes<(Int, Text), Match> {
  fn add_keys(edit self, _key: (Int, Text), made: Match) {
    @pledge.add(made.pledge_id)
    @pledge_and_donor.add((made.pledge_id, made.donor_id))
    @cents_on.add_amount(made.day, made.cents())
  }
}

pub data Payment { amount: Amount, day: Date }

pub data AppealRow { details: Appeal }

pub type State {
  pub appeal: AppealRow? = none,

  // By user id. Show these to others, and not email addresses.
  pub names: store.Table<Text, UserName> = store.Table(),
  pub pledges: store.Table<Text, Pledge> = store.Table(),  // by id
  pub donors: store.Table<Text, Private<DonorRow>, store.InMemory, DonorIndexes> = store.Table(),
  // numbered from 1, in the order recorded
  pub gifts: store.Table<Int, Gift, store.InMemory, GiftIndexes> = store.Table(),

  // By the gift's number and the pledge's id.
  pub matches: store.Table<(Int, Text), Match, store.InMemory, MatchIndexes> = store.Table(),

  // The sum of a pledge's matches for one donor, by the pledge's id and the donor's.
  pub donor_totals: store.Table<(Text, Text), Total> = store.Table(),

  // By the pledge's id and the payment's own.
  pub payments: store.Table<(Text, Text), Payment> = store.Table(),

  // By the gift's number, and then numbered from 1.
  pub restores: store.Table<(Int, Int), Restore> = store.Table(),
}

pub State is store.Tables

pub fn State.paid_on(self, pledge_id: Str) -> Usd {
  claim result.units == @payments_on(pledge_id).sum(row => row.1.amount.units)

  @payments_on(pledge_id).sum(row => row.1.amount)
}

pub fn State.payments_on(self, pledge_id: Str) -> List<((Text, Text), Payment)> {
  // These are all of this pledge's payments, once each, and none of another's.
  claim every row in result { row.0.0 == pledge_id and @payments.row(row.0) == row.1 }
  claim every id: Text {
    if @payments.row((pledge_id, id)) is some(payment) { result.has(((pledge_id, id), payment)) }
  }

  claim result.all_distinct(row => row.0)

  @payments.all().under(pledge_id).to_list()
}

// The number of the donor's standing gift that has the earliest day. An import asks this for every
// row, so it doesn't read their other gifts.
pub fn State.earliest_gift_of(self, donor_id: Str) -> Int? {
  claim if result is some(first) {
    @gifts.row(first) is some(gift) and gift.donor_id == donor_id and gift.voided is none
  }

  claim every number: Int {
    if @gifts.row(number) is some(other) and other.donor_id == donor_id and other.voided is none {
      result is some(first) and @gifts.row(first) is some(gift) and gift.received <= other.received
    }
  }

  @gifts.all_by(it => it.standing).under(donor_id).limit(1).keys().first()
}

pub const database = saved_state.Database<State>.new()

// Users sign in with an email address that they've shown is theirs. Their session is in a cookie.
pub const store_options: saved_state.Options = saved_state.Options {
  members: members.Options {
    token_transport: :cookie,
    names: :confirmed_emails,
    // So that an admin who leaves can be removed by another. Any admin can then demote or disable
    // the rest, so say that in your README.
    top_role: Role.manager.rank(),
  },
}

pub State is saved_state.Stored {
  keeps_members = true
  keeps_jobs = true
  staff_role = Role.staff.rank()  // The lowest rank for an export that takes `Staff`.

  // This runs after every change, whichever mutation or job made it. If a rule is broken, nothing
  // is saved. To add a rule, copy one under its subject. rules.stet has the longer conditions, and
  // state.tests the tests, under the same headings.
  fn rules(before: State, after: State, edit tx: saved_state.Tx) {
    // A new table won't compile until it's listed here. Give it a rule, or write `name: _`.
    State {
      appeal: _,
      names,
      pledges: _,
      donors,
      gifts: _,
      matches: _,
      donor_totals: _,
      payments,
      restores: _,
    } = after

    (is_staff, is_manager) = (tx.role >= Role.staff.rank(), tx.role >= Role.manager.rank())
    reader = private_rows.read_as(access.staff_owner)

    // ## Accounts

    only_own_name = names.all_changes(before.names, (member_id, _, _) => member_id == tx.user_id)
    only_managers_name_others =
      tx.keeps_rule("only a manager can set someone else's name", only_own_name or is_manager)
    proved require only_managers_name_others

    // Staff know a pledge by its sponsor's name. With the rule above, only a manager changes that.
    sponsors_rename_nobody = tx.keeps_rule(
      "a sponsor changes nobody's name",
      names.all_changes(before.names, (_, was, _) => was is none or is_staff),
    )
    proved require sponsors_rename_nobody

    // A rule's proof can't follow a change of role, so this is only checked.
    tx.guard_rule("only a manager gives a role", is_manager or tx.members.new_roles().is_empty())

    // ## The appeal

    only_managers_set_up = tx.keeps_rule(
      "only a manager sets up the appeal",
      is_manager or after.appeal == before.appeal,
    )
    proved require only_managers_set_up

    // ## Donors

    only_staff_change_donors = tx.keeps_rule(
      "only staff change a donor, and nobody removes one",
      donors.all_changes(before.donors, (_, _, now) => is_staff and now is not none),
    )
    proved require only_staff_change_donors

    tx.guard_rule(
      "two donors share a name only if each has an email address",
      rules.namesakes_have_addresses(before, after, reader),
    )

    // ## Pledges

    only_managers_set_terms = tx.keeps_rule(
      "only a manager sets a pledge's terms",
      is_manager or rules.terms_are_unchanged(before, after),
    )
    proved require only_managers_set_terms

    pledges_keep_their_word = tx.keeps_rule(
      "a pledge that has matched gifts keeps its word",
      rules.used_pledges_keep_their_word(before, after),
    )
    proved require pledges_keep_their_word

    pledges_outlast_matches = tx.keeps_rule(
      "a pledge doesn't end before its matches",
      rules.pledges_outlast_their_matches(before, after),
    )
    proved require pledges_outlast_matches

    pledges_keep_their_sponsors = tx.keeps_rule(
      "a pledge with matches or payments stays its sponsor's",
      rules.histories_keep_their_sponsors(before, after),
    )
    proved require pledges_keep_their_sponsors

    only_sponsors_get_pledges = tx.keeps_rule(
      "only a sponsor is given a pledge",
      rules.pledges_go_to_sponsors(before, after, tx.members),
    )
    proved require only_sponsors_get_pledges

    // This is about a change of role too, so it's only checked. people.stet has claims about it.
    tx.guard_rule(
      "someone who has a pledge stays a sponsor",
      rules.sponsors_keep_their_role(after, tx.members),
    )

    // ## Payments

    only_managers_change_payments = tx.keeps_rule(
      "only a manager changes payments",
      payments.all_changes(before.payments, (_, _, _) => is_manager),
    )
    proved require only_managers_change_payments

    payments_fit_caps = tx.keeps_rule(
      "payments stay within their pledge's cap",
      rules.payments_are_within_caps(before, after),
    )
    proved require payments_fit_caps

    // ## Gifts

    only_staff_record = tx.keeps_rule(
      "only staff record gifts, each in their own name",
      rules.gifts_are_recorded_by(before, after, tx.user_id, is_staff),
    )
    proved require only_staff_record

    numbers_leave_no_gap =
      tx.keeps_rule("a gift gets the next number", rules.gifts_join_the_end(before, after))
    proved require numbers_leave_no_gap

    days_are_from_2000_on = tx.keeps_rule(
      "no gift is recorded for a day before 2000",
      rules.gifts_are_from_2000_on(before, after),
    )
    proved require days_are_from_2000_on

    references_are_unique =
      tx.keeps_rule("no two gifts share a reference", rules.references_are_unique(before, after))
    proved require references_are_unique

    gifts_are_never_edited =
      tx.keeps_rule("a gift is never edited or removed", rules.gifts_are_fixed(before, after))
    proved require gifts_are_never_edited

    gifts_have_listed_donors = tx.keeps_rule(
      "a gift is from a listed donor",
      rules.gifts_are_from_listed_donors(before, after),
    )
    proved require gifts_have_listed_donors

    // ## Voids and restores

    staff_void_only_their_own = tx.keeps_rule(
      "only staff void a gift, and only a manager voids someone else's",
      rules.gifts_are_voided_by(before, after, tx.user_id, is_staff, is_manager),
    )
    proved require staff_void_only_their_own

    matches_are_voided_too =
      tx.keeps_rule("a void gift's matches are void", rules.void_gifts_have_no_match(before, after))
    proved require matches_are_voided_too

    history_is_complete = tx.keeps_rule(
      "a gift's list has each of its voids and restores, in order",
      rules.voids_and_restores_stay_listed(before, after),
    )
    proved require history_is_complete

    staff_restore_only_their_own = tx.keeps_rule(
      "only a manager restores a gift that someone else recorded or voided",
      rules.gifts_are_restored_by(before, after, tx.user_id, is_staff, is_manager),
    )
    proved require staff_restore_only_their_own

    matches_are_restored_too = tx.keeps_rule(
      "a restored gift has all its matches back",
      rules.restored_gifts_have_their_matches(before, after),
    )
    proved require matches_are_restored_too

    restored_matches_are_covered = tx.keeps_rule(
      "a match only comes back for a day and a donor that its pledge covers",
      rules.restored_matches_are_covered(before, after, reader),
    )
    proved require restored_matches_are_covered

    // ## Matches

    matches_are_settled = tx.keeps_rule(
      "a gift's match is settled when it's recorded",
      rules.matches_are_fixed(before, after),
    )
    proved require matches_are_settled

    matches_fit_gifts_and_dates = tx.keeps_rule(
      "a match is at most its gift, and within its pledge's dates",
      rules.matches_fit_their_gifts(before, after),
    )
    proved require matches_fit_gifts_and_dates

    donors_are_within_limits = tx.keeps_rule(
      "no donor is matched beyond a pledge's limit",
      rules.donors_are_within_limits(before, after),
    )
    proved require donors_are_within_limits

    new_donors_are_new = tx.keeps_rule(
      "a pledge for new donors matches only a new donor",
      rules.matches_are_for_covered_donors(before, after, reader),
    )
    proved require new_donors_are_new

    own_gifts_are_unmatched = tx.keeps_rule(
      "no pledge matches its sponsor's own gift",
      rules.matches_are_for_other_people(before, after, reader, tx.members),
    )
    proved require own_gifts_are_unmatched

    gifts_get_all_they_can = tx.keeps_rule(
      "a gift gets all that each pledge allows",
      rules.gifts_get_all_they_can(before, after, reader, tx.members),
    )
    proved require gifts_get_all_they_can
  }

  // The cap and the limit per donor are held on totals, so these tie each total to its matches.
  fn invariants(before: State, after: State, edit checks: saved_state.Checks) {
    pledge_totals_add_up = checks.keeps_rule(
      "a pledge's total is the sum of its matches",
      rules.pledge_totals_add_up(before, after),
    )
    proved require pledge_totals_add_up

    donor_totals_add_up = checks.keeps_rule(
      "a donor's total is the sum of their matches",
      rules.donor_totals_add_up(before, after),
    )
    proved require donor_totals_add_up
  }
}
