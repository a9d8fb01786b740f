// Puts gifts in the ledger, with their matches, and voids them.
import ./matching { FirstGift, Offer, Used, Verdict }
import ./state { Gift, Match, Pledge, State, Voiding }

// What `pledge` would match of this offer if it were recorded now.
pub fn verdict(db: State, pledge_id: Str, pledge: Pledge, donor_id: Str, offer: Offer) -> Verdict {
  for_donor = db.donor_totals.get((pledge_id, donor_id)) else 0
  matching.decide(pledge.terms, Used { in_all: pledge.matched, for_donor }, offer)
}

// `gave_before` says that the donor made a gift before there was a ledger.
pub fn first_gift(db: State, donor_id: Str, gave_before: Bool) -> FirstGift {
  if gave_before { return :before_the_ledger }
  given = db.gifts.all_with_key(it => it.donor, donor_id).values()
  days = given.filter(gift => gift.voided is none).map(gift => gift.received)
  if days.min() is some(day) { :received(day) } else { :not_yet }
}

// Returns the gift's number.
pub fn record(edit db: State, gift: Gift, gave_before: Bool) -> Int {
  claim every id: Text { db.pledges.row(id)?.terms == (old db).pledges.row(id)?.terms }

  offer = Offer {
    amount: gift.amount,
    day: gift.received,
    first_gift: first_gift(db, gift.donor_id, gave_before),
  }

  number = db.gifts.size() + 1
  db.gifts.insert(number, gift)
  for pledge_id in db.pledges.all().keys() {
    match_gift(edit db, number, pledge_id, gift.donor_id, offer)
  }

  number
}

fn match_gift(edit db: State, number: Int, pledge_id: Str, donor_id: Str, offer: Offer) {
  pledge = db.pledges.get(pledge_id) else panic("its id has just been listed")
  amount = verdict(db, pledge_id, pledge, donor_id, offer).amount
  if amount == 0 { return }
  for_donor = db.donor_totals.get((pledge_id, donor_id)) else 0
  db.matches.insert((number, pledge_id), Match { pledge_id, donor_id, amount, day: offer.day })
  db.pledges.put(pledge_id, Pledge { ..pledge, matched: pledge.matched + amount })
  db.donor_totals.put((pledge_id, donor_id), for_donor + amount)
}

pub fn void(edit db: State, number: Int, voiding: Voiding) {
  claim every id: Text { db.pledges.row(id)?.terms == (old db).pledges.row(id)?.terms }

  gift = db.gifts.get(number) else panic("the caller has found it")
  db.gifts.put(number, Gift { ..gift, voided: voiding })
  for pledge_id in db.pledges.all().keys() { void_match(edit db, number, pledge_id) }
}

fn void_match(edit db: State, number: Int, pledge_id: Str) {
  made = db.matches.get((number, pledge_id)) else return
  if made.is_void { panic("a gift is only voided once") }
  pledge = db.pledges.get(made.pledge_id) else panic("a pledge that has matches is never deleted")
  for_donor = db.donor_totals.get((made.pledge_id, made.donor_id)) else 0
  db.matches.put((number, pledge_id), Match { ..made, is_void: true })
  db.pledges.put(made.pledge_id, Pledge { ..pledge, matched: pledge.matched - made.amount })
  db.donor_totals.put((made.pledge_id, made.donor_id), for_donor - made.amount)
}
