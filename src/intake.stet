// What a gift would unlock, and entering it with just that. The desk and an import both come here,
// once they've found its donor and judged its day.
import time { Date }
import server/backend { Staff, User }
import server/members { Members }
import ../share/money { Amount, Usd }
import ./access
import ./account
import ./donor { Donor }
import ./donors
import ./growth
import ./ledger
import ./matching { Offer, Verdict }
import ./rules
import ./state { Gift, State }
import ./terms { Terms }

// One pledge's answer to a gift.
pub data Line { key pledge_id: Text, sponsor: Text, terms: Terms, verdict: Verdict }

// What a donor is told that one pledge will add.
pub data Share { pledge_id: Text, amount: Usd }

// `lines` has every pledge, and `shares` just those that add something.
pub data Preview { lines: List<Line>, shares: List<Share>, unlocked: Usd }

pub fn offer_from(
  db: State,
  accounts: Members,
  donor_id: Str,
  giver: Donor,
  amount: Amount,
  day: Date,
) -> Offer {
  Offer {
    amount,
    day,
    first_gift: ledger.first_gift(db, donor_id, giver.gave_before),
    sponsor_ids: donors.sponsors_known_as(db, accounts, giver.name, giver.email),
  }
}

// `donor_id` is none for someone who isn't listed.
pub fn preview_for(db: State, staff: Staff, donor_id: Str?, offer: Offer) -> Preview {
  // Staff are given every pledge's verdict, and a total that's the sum of those.
  claim if access.is_staff(staff.role) {
    result.lines.map(line => line.pledge_id) == db.pledges.entries().map(row => row.0)
  }

  claim every line in result.lines {
    db.pledges.row(line.pledge_id) is some(pledge)
      and line.verdict == ledger.verdict(db, line.pledge_id, pledge, donor_id, offer)
  }

  claim result.unlocked.units == result.lines.sum(line => line.verdict.amount.units)

  // The shares are just the verdicts that add something.
  claim every share in result.shares {
    db.pledges.row(share.pledge_id) is some(pledge)
      and 0 < share.amount == ledger.verdict(db, share.pledge_id, pledge, donor_id, offer).amount
  }

  claim if access.is_staff(staff.role) {
    every id: Text {
      if db.pledges.row(id) is some(pledge)
          and ledger.verdict(db, id, pledge, donor_id, offer).amount > 0 {
        result.shares.any(share => share.pledge_id == id)
      }
    }
  }

  lines = access.pledges(db, User.of_staff(staff)).map(((id, pledge)) => Line {
    pledge_id: id,
    sponsor: account.name_of(db, pledge.terms.sponsor_id),
    terms: pledge.terms,
    verdict: ledger.verdict(db, id, pledge, donor_id, offer),
  })

  shares = lines
    .filter(line => line.verdict.amount > 0)
    .map(line => Share { pledge_id: line.pledge_id, amount: line.verdict.amount })
  Preview { lines, unlocked: shares.sum(share => share.amount), shares }
}

// Matches and records a listed donor's gift. Returns its number, and the preview that it had just
// beforehand.
pub fn enter(edit db: State, accounts: Members, staff: Staff, gift: Gift) -> (Int, Preview) {
  proved require gift.received.year >= 2000
  claim if succeeds { growth.adds_gifts(old db, db, accounts) }
  claim if succeeds {
    result.0 == (old db).gifts.size() + 1
      and db.gifts.size() == result.0
      and (old db).gifts.row(result.0) is none
      and identical(db.gifts.row(result.0), some(gift))
      and db.gifts.differs_only_at((old db).gifts, result.0)
  }

  claim if succeeds {
    every share in result.1.shares {
      db.matches.row((result.0, share.pledge_id))?.cents() == share.amount.units
    }
  }

  claim if succeeds {
    every id: Text {
      db.matches.row((result.0, id)) == (old db).matches.row((result.0, id))
        or result.1.shares.any(share => share.pledge_id == id)
    }
  }

  claim identical(db.donors, (old db).donors)

  giver = access.read_donor(db, staff, gift.donor_id)
  offer = offer_from(db, accounts, gift.donor_id, giver, gift.amount, gift.received)
  current = preview_for(db, staff, gift.donor_id, offer)
  number = ledger.record(edit db, gift, giver.gave_before, offer.sponsor_ids)

  prove growth.only_grows(old db, db)
  prove growth.has_sound_gifts(old db, db)
  prove growth.has_sound_matches(old db, db)
  prove every day: Date {
    if day <= gift.received {
      growth.has_gift_before(db, gift.donor_id, day)
        == rules.has_gift_before(old db, gift.donor_id, day)
    }
  }

  prove every id: Text {
    if db.pledges.row(id)?.terms.sponsor_id is some(sponsor) {
      offer.sponsor_ids.has(sponsor)
        == (growth.is_sponsor(giver, db.names.row(sponsor), accounts.get(sponsor)) == true)
    }
  }

  prove growth.matches_the_right_donors(old db, db, accounts)
  proof growth.adding_one(old db, db, accounts, number, gift)
  (number, current)
}
