// Previewing a gift, and recording it.
import calls { Seen }
import email { Email }
import time { Date }
import unicode
import server/backend { Request, Staff, Tx, User }
import server/members { Members }
import ../share/money { Amount, Usd, dollars }
import ./access
import ./account
import ./appeal
import ./donor { Donor, DonorName }
import ./donors
import ./ledger
import ./matching { Offer, Verdict }
import ./state { Gift, State, database }
import ./terms { Terms }

pub type Note = state.Note

// Someone who isn't on the list, as far as they've been typed in. A preview needs no name.
pub data Unlisted { name: Text = "", email: Text = "", gave_before: Bool = false }

pub type Giver = listed(id: Text) | unlisted(Unlisted)

pub data Proposal { giver: Giver, amount: Amount, day: Date }

// One pledge's answer to a proposal.
pub data Line { key pledge_id: Text, sponsor: Text, terms: Terms, verdict: Verdict }

// What a donor is told that one pledge will add.
pub data Share { pledge_id: Text, amount: Usd }

// `lines` has every pledge, and `shares` just those that add something.
pub data Preview { lines: List<Line>, shares: List<Share>, unlocked: Usd }

// An open page keeps its last answer if the next call is refused. So any reason that other people's
// work can bring about, such as that this donor has just been listed, has to be a `no_quote`.
pub type Answer = quote(Preview) | no_quote(why: Text)

// A query can't change the saved data, so this uses up nothing. It needs the sponsors' addresses,
// which a query that takes `db` can't read.
export query preview(staff: Staff, request: Request, proposal: Proposal) -> Answer {
  accounts = database.members()
  database.read(request, db => answer_to(db, accounts, staff, proposal))
}

fn answer_to(db: State, accounts: Members, staff: Staff, proposal: Proposal) -> Answer {
  // It's for the amount and the day that were asked about, and for that donor's own past giving.
  claim if succeeds and result is :quote(shown) {
    every line in shown.lines { is_verdict_on(db, accounts, staff, proposal, line) }
  }

  claim if succeeds and result is :quote(shown) {
    shown.unlocked.units == shown.lines.sum(line => line.verdict.amount.units)
      and shown.lines.map(line => line.pledge_id)
        == access.pledges(db, User.of_staff(staff)).map(row => row.0)
  }

  match proposal.giver {
    :listed(id) => {
      offer = offer_from(db, accounts, id, access.read_donor(db, staff, id), proposal)
      :quote(preview_for(db, staff, id, offer))
    }
    :unlisted(typed) => {
      if objection(db, staff, typed) is some(why) { return :no_quote(why) }
      offer = Offer {
        amount: proposal.amount,
        day: proposal.day,
        first_gift: ledger.first_gift(db, "", typed.gave_before),
        sponsor_ids: donors.sponsors_known_as(
          db,
          accounts,
          unicode.trim(typed.name),
          typed.address(),
        ),
      }

      :quote(preview_for(db, staff, "", offer))
    }
  }
}

spec fn is_verdict_on(
  db: State,
  accounts: Members,
  staff: Staff,
  proposal: Proposal,
  line: Line,
) -> Bool {
  pledge = db.pledges.row(line.pledge_id) else return false
  (donor_id, gave_before, name, address) = match proposal.giver {
    :listed(id) if access.read_donor(db, staff, id) returns saved =>
      (id, saved.gave_before, saved.name, saved.email)
    :listed(_) => return false
    :unlisted(typed) => ("", typed.gave_before, unicode.trim(typed.name), typed.address())
  }

  sponsor_ids = donors.sponsors_known_as(db, accounts, name, address)
  first_gift = ledger.first_gift(db, donor_id, gave_before)
  offer = Offer { amount: proposal.amount, day: proposal.day, first_gift, sponsor_ids }
  line.verdict == ledger.verdict(db, line.pledge_id, pledge, donor_id, offer)
}

fn offer_from(
  db: State,
  accounts: Members,
  donor_id: Str,
  giver: Donor,
  proposal: Proposal,
) -> Offer {
  Offer {
    amount: proposal.amount,
    day: proposal.day,
    first_gift: ledger.first_gift(db, donor_id, giver.gave_before),
    sponsor_ids: donors.sponsors_known_as(db, accounts, giver.name, giver.email),
  }
}

// `donor_id` is "" for someone who isn't listed.
fn preview_for(db: State, staff: Staff, donor_id: Str, offer: Offer) -> Preview {
  // Staff are given every pledge's verdict, and a total that's the sum of those.
  claim if access.is_staff(staff.role) {
    result.lines.map(line => line.pledge_id) == db.pledges.entries().map(row => row.0)
  }

  claim every line in result.lines {
    db.pledges.row(line.pledge_id) is some(pledge)
      and line.verdict == ledger.verdict(db, line.pledge_id, pledge, donor_id, offer)
  }

  claim result.unlocked.units == result.lines.sum(line => line.verdict.amount.units)

  // The shares are just the verdicts that add something.
  claim every share in result.shares {
    db.pledges.row(share.pledge_id) is some(pledge)
      and 0 < share.amount == ledger.verdict(db, share.pledge_id, pledge, donor_id, offer).amount
  }

  claim if access.is_staff(staff.role) {
    every id: Text {
      if db.pledges.row(id) is some(pledge)
          and ledger.verdict(db, id, pledge, donor_id, offer).amount > 0 {
        result.shares.any(share => share.pledge_id == id)
      }
    }
  }

  lines = access.pledges(db, User.of_staff(staff)).map(((id, pledge)) => Line {
    pledge_id: id,
    sponsor: account.name_of(db, pledge.terms.sponsor_id),
    terms: pledge.terms,
    verdict: ledger.verdict(db, id, pledge, donor_id, offer),
  })

  shares = lines
    .filter(line => line.verdict.amount > 0)
    .map(line => Share { pledge_id: line.pledge_id, amount: line.verdict.amount })
  Preview { lines, unlocked: shares.sum(share => share.amount), shares }
}

// Returns the gift's number. `quoted` is what the preview showed, and so what the donor may have
// been told. Mutations run one at a time, so nothing can change between this check and the save.
export mutation record(
  staff: Staff,
  edit db: State,
  edit tx: Tx,
  proposal: Proposal,
  quoted: Seen<List<Share>>,
  note: Note,
) -> Int {
  // What's saved is the gift that was sent, with the shares that were quoted and no others.
  claim if succeeds {
    db.gifts.row(result) is some(saved)
      and saved.amount == proposal.amount
      and saved.received == proposal.day
      and match proposal.giver {
        :listed(id) => saved.donor_id == id
        :unlisted(_) => (old db).donors.row(saved.donor_id) is none
      }
  }

  claim if succeeds {
    every share in quoted.value {
      db.matches.row((result, share.pledge_id))?.cents() == share.amount.units
    }
  }

  claim if succeeds {
    every id: Text {
      db.matches.row((result, id)) == (old db).matches.row((result, id))
        or quoted.value.any(share => share.pledge_id == id)
    }
  }

  // Nobody's check is recorded twice.
  claim if succeeds {
    every earlier: Int { not is_repeat_of(old db, proposal, earlier) }
  }

  if proposal.day > appeal.date_at(db, tx.now) {
    fail calls.invalid("A gift can't be recorded before the day it's received.")
  }

  // A refusal saves nothing, so the quote can be checked against the donor as they'd be saved.
  donor_id = match proposal.giver {
    :listed(id) => copy id
    :unlisted(typed) => add_donor(edit db, edit tx, staff, typed)
  }

  giver = access.read_donor(db, staff, donor_id)
  offer = offer_from(db, tx.members, donor_id, giver, proposal)
  current = preview_for(db, staff, donor_id, offer)
  quoted.check_unchanged(
    current.shares,
    message: "The match has changed, and this gift now unlocks {dollars(current.unlocked)}. It hasn't been recorded yet, so check the preview and record it again.",
  )

  gift = Gift {
    donor_id,
    amount: proposal.amount,
    received: proposal.day,
    note,
    recorded_by: tx.user_id,
    recorded_at: tx.now,
  }

  ledger.record(edit db, gift, giver.gave_before, offer.sponsor_ids)
}

spec fn is_repeat_of(db: State, proposal: Proposal, number: Int) -> Bool {
  gift = db.gifts.row(number) else return false
  proposal.giver == :listed(gift.donor_id)
    and gift.voided is none
    and gift.amount == proposal.amount
    and gift.received == proposal.day
}

fn Unlisted.address(self) -> Email? { Email.read(unicode.trim(@email)) }

// Why this can't be taken for someone who isn't listed, whether in a preview or to record a gift.
fn objection(db: State, staff: Staff, typed: Unlisted) -> Text? {
  if typed.address() is none and not typed.email.is_blank() {
    return "That isn't an email address."
  }

  donors.clash(db, staff, "", typed.name, typed.address())
}

fn add_donor(edit db: State, edit tx: Tx, staff: Staff, typed: Unlisted) -> Text {
  name = DonorName.of(unicode.trim(typed.name))
    else fail calls.invalid("Enter the donor's name, in up to 100 characters.")
  if objection(db, staff, typed) is some(why) { fail calls.invalid(why) }
  id = tx.new_id()
  db.donors.insert(id, access.for_staff(Donor {
    name,
    email: typed.address(),
    gave_before: typed.gave_before,
  }))

  id
}
