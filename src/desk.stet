// Previewing a gift at the desk, and recording it.
import calls { Seen }
import email { Email }
import time { Date }
import unicode
import server/backend { Staff, Tx, User }
import server/members { Members }
import server/saved_state
import ../share/days { after_today_refusal, before_2000_refusal, start_of_2000 }
import ../share/money { Amount, dollars }
import ./access
import ./account
import ./appeal
import ./donor { Donor, DonorName }
import ./donors
import ./growth
import ./intake { Line, Preview, Share }
import ./ledger
import ./matching { Offer }
import ./repeats { Repeat }
import ./state { Gift, State, database }

pub type Note = state.Note

// Someone who isn't on the list, as far as they've been typed in. A preview needs no name.
pub data Unlisted { name: Text = "", email: Text = "", gave_before: Bool = false }

pub type Giver = listed(id: Text) | unlisted(Unlisted)

pub data Proposal { giver: Giver, amount: Amount, day: Date }

// An open page keeps its last answer if the next call is refused. So any reason that other people's
// work can bring about, such as that this donor has just been listed, has to be a `no_quote`.
pub type Answer = quote(Preview) | no_quote(why: Text)

// A query can't change the saved data, so this uses up nothing. It needs the sponsors' addresses,
// which a query that takes `db` can't read.
export query preview(staff: Staff, proposal: Proposal) -> Answer {
  // A quote is for what was asked, from the ledger and the accounts that this call read.
  claim if succeeds and result is :quote(shown) {
    any saved_state.Database<State>.state(_) returned db {
      any saved_state.Database<State>.members(_) returned accounts {
        is_quote_for(db, accounts, staff, proposal, shown)
      }
    }
  }

  claim if succeeds and result is :quote(_) { proposal.day.year >= 2000 }

  answer_to(database.state(), database.members(), staff, proposal)
}

spec fn is_quote_for(
  db: State,
  accounts: Members,
  staff: Staff,
  proposal: Proposal,
  shown: Preview,
) -> Bool {
  // It's for the amount and the day that were asked about, and for that donor's own past giving.
  has_true_verdicts = every line in shown.lines {
    is_verdict_on(db, accounts, staff, proposal, line)
  }

  has_true_verdicts
    and shown.unlocked.units == shown.lines.sum(line => line.verdict.amount.units)
    and shown.lines.map(line => line.pledge_id)
      == access.pledges(db, User.of_staff(staff)).map(row => row.0)
}

fn answer_to(db: State, accounts: Members, staff: Staff, proposal: Proposal) -> Answer {
  claim if succeeds and result is :quote(shown) {
    is_quote_for(db, accounts, staff, proposal, shown) and proposal.day.year >= 2000
  }

  if proposal.day < start_of_2000 { return :no_quote(before_2000_refusal) }
  match proposal.giver {
    :listed(id) => {
      giver = access.read_donor(db, staff, id)
      offer = intake.offer_from(db, accounts, id, giver, proposal.amount, proposal.day)
      :quote(intake.preview_for(db, staff, id, offer))
    }
    :unlisted(typed) => {
      if objection(db, staff, typed) is some(why) { return :no_quote(why) }
      offer = Offer {
        amount: proposal.amount,
        day: proposal.day,
        first_gift: ledger.first_gift(db, none, typed.gave_before),
        sponsor_ids: donors.sponsors_known_as(
          db,
          accounts,
          unicode.trim(typed.name),
          typed.address(),
        ),
      }

      :quote(intake.preview_for(db, staff, none, offer))
    }
  }
}

spec fn is_verdict_on(
  db: State,
  accounts: Members,
  staff: Staff,
  proposal: Proposal,
  line: Line,
) -> Bool {
  pledge = db.pledges.row(line.pledge_id) else return false
  donor_id = if proposal.giver is :listed(id) { some(id) } else { none }
  (gave_before, name, address) = match proposal.giver {
    :listed(id) if access.read_donor(db, staff, id) returns saved =>
      (saved.gave_before, saved.name, saved.email)
    :listed(_) => return false
    :unlisted(typed) => (typed.gave_before, unicode.trim(typed.name), typed.address())
  }

  sponsor_ids = donors.sponsors_known_as(db, accounts, name, address)
  first_gift = ledger.first_gift(db, donor_id, gave_before)
  offer = Offer { amount: proposal.amount, day: proposal.day, first_gift, sponsor_ids }
  line.verdict == ledger.verdict(db, line.pledge_id, pledge, donor_id, offer)
}

// After `repeats`, nothing has been saved, and staff are asked whether this is a separate gift.
pub type Outcome = recorded(number: Int) | repeats(List<Repeat>)

// `quoted` is what the preview showed, and so what the donor may have been told. `separate_from`
// has the numbers of the gifts that staff were shown, and said that this one isn't. Mutations run
// one at a time, so nothing can change between those checks and the save.
export mutation record(
  staff: Staff,
  edit db: State,
  edit tx: Tx,
  proposal: Proposal,
  quoted: Seen<List<Share>>,
  note: Note,
  separate_from: List<Int> = [],
) -> Outcome {
  // What's saved is the gift that was sent, with the shares that were quoted and no others.
  claim if succeeds and result is :recorded(number) {
    db.gifts.row(number) is some(saved)
      and saved.amount == proposal.amount
      and saved.received == proposal.day
      and match proposal.giver {
        :listed(id) => saved.donor_id == id
        :unlisted(_) => (old db).donors.row(saved.donor_id) is none
      }
  }

  claim if succeeds and result is :recorded(number) {
    every share in quoted.value {
      db.matches.row((number, share.pledge_id))?.cents() == share.amount.units
    }
  }

  claim if succeeds and result is :recorded(number) {
    every id: Text {
      db.matches.row((number, id)) == (old db).matches.row((number, id))
        or quoted.value.any(share => share.pledge_id == id)
    }
  }

  // No check is recorded twice, unless staff have said of each earlier gift that this is another.
  claim if succeeds and result is :recorded(_) {
    every earlier: Int {
      if would_repeat(old db, earlier, proposal) { separate_from.has(earlier) }
    }
  }

  // A question saves nothing, and is only asked if there's a gift that they haven't confirmed.
  claim if succeeds and result is :repeats(shown) {
    identical(db, old db) and shown.any(it => not separate_from.has(it.number))
  }

  claim if succeeds and result is :repeats(shown) {
    every earlier: Int {
      shown.any(it => it.number == earlier) == would_repeat(db, earlier, proposal)
    }
  }

  if proposal.day < start_of_2000 { fail calls.invalid(before_2000_refusal) }
  if proposal.day > appeal.date_at(db, tx.now) { fail calls.invalid(after_today_refusal) }

  // This comes before the quote is checked, since the same check's first entry may have changed it.
  if proposal.giver is :listed(id)
      and repeats.question_about(db, staff, id, proposal.amount, proposal.day, separate_from)
        is some(shown) {
    return :repeats(shown)
  }

  number = save_gift(edit db, edit tx, staff, proposal, quoted, note)
  proof growth.keeps_rules(old db, db, tx.members)
  :recorded(number)
}

// Someone who isn't listed has no gift to repeat.
spec fn would_repeat(db: State, number: Int, proposal: Proposal) -> Bool {
  proposal.giver is :listed(id) and repeats.is_repeat(db, number, id, proposal.amount, proposal.day)
}

// Returns the gift's number.
fn save_gift(
  edit db: State,
  edit tx: Tx,
  staff: Staff,
  proposal: Proposal,
  quoted: Seen<List<Share>>,
  note: Note,
) -> Int {
  proved require proposal.day.year >= 2000
  claim if succeeds { growth.adds_gifts(old db, db, tx.members) }

  // A refusal saves nothing, so the quote can be checked against the gift as it would be saved.
  donor_id = match proposal.giver {
    :listed(id) => copy id
    :unlisted(typed) => add_donor(edit db, edit tx, staff, typed)
  }

  spec listed = db
  (number, current) = intake.enter(edit db, tx.members, staff, Gift {
    donor_id,
    amount: proposal.amount,
    received: proposal.day,
    note,
    recorded_by: tx.user_id,
    recorded_at: tx.now,
  })

  proof growth.adding_more(old db, listed, db, tx.members)
  quoted.check_unchanged(
    current.shares,
    message: "The match has changed, and this gift now unlocks {dollars(current.unlocked)}. It hasn't been recorded yet, so check the preview and record it again.",
  )

  number
}

fn Unlisted.address(self) -> Email? { Email.read(unicode.trim(@email)) }

// Why this can't be taken for someone who isn't listed, whether in a preview or to record a gift.
fn objection(db: State, staff: Staff, typed: Unlisted) -> Text? {
  if typed.address() is none and not typed.email.is_blank() {
    return "That isn't an email address."
  }

  donors.clash(db, staff, none, typed.name, typed.address())
}

fn add_donor(edit db: State, edit tx: Tx, staff: Staff, typed: Unlisted) -> Text {
  name = DonorName.of(unicode.trim(typed.name))
    else fail calls.invalid("Enter the donor's name, in up to 100 characters.")
  if objection(db, staff, typed) is some(why) { fail calls.invalid(why) }
  id = tx.new_id()
  db.donors.insert(id, access.for_staff(Donor {
    name,
    email: typed.address(),
    gave_before: typed.gave_before,
  }))

  id
}
