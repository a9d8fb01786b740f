import ./office { date, march_terms }

const unused = Used { in_all: 0, for_donor: 0 }

fn offer_of(amount: Amount, day: Str = "2027-03-10", first_gift: FirstGift = :not_yet) -> Offer {
  Offer { amount, day: date(day), first_gift, sponsor_ids: [] }
}

test "a pledge's first and last days both count" {
  days = ["2027-02-28", "2027-03-01", "2027-03-31", "2027-04-01", "9999-12-31"]
  reasons = days.map(day => decide(march_terms("acme"), unused, offer_of(10, day)).reason)
  expect reasons == [:not_started, :in_full, :in_full, :ended, :ended]
}

test "the tighter of the cap and the donor's limit decides, and the cap if they tie" {
  (terms, offer) = (march_terms("acme", cap: 1_000, donor_limit: 250), offer_of(200))
  expect decide(terms, Used { in_all: 100, for_donor: 100 }, offer)
    == Verdict { amount: 150, reason: :donor_limit }
  expect decide(terms, Used { in_all: 999.99, for_donor: 100 }, offer)
    == Verdict { amount: 0.01, reason: :cap }
  expect decide(terms, Used { in_all: 850, for_donor: 100 }, offer)
    == Verdict { amount: 150, reason: :cap }
  expect decide(terms, Used { in_all: 800, for_donor: 50 }, offer)
    == Verdict { amount: 200, reason: :in_full }
}

test "a donor is new if they hadn't given before the pledge's first day" {
  terms = march_terms("acme", new_donors_only: true)
  firsts: List<FirstGift> = [
    :not_yet, :received(date("2027-03-01")), :received(date("2027-02-28")), :before_the_ledger,
  ]
  reasons = firsts.map(first => decide(terms, unused, offer_of(10, first_gift: first)).reason)
  expect reasons == [:in_full, :in_full, :not_new, :not_new]
}

// The proof says nothing of a call that panics, so this shows that an ordinary one doesn't.
test "pieces that are backdated, late or interrupted unlock no more than their sum" {
  terms = march_terms("acme", cap: 300, donor_limit: 250, new_donors_only: each(true, false))
  pieces: List<Piece> = [
    Piece { amount: 200, day: date("2027-03-31"), by_others: 0 },
    Piece { amount: 0.01, day: date("2027-02-28"), by_others: 60 },
    Piece { amount: 99.99, day: date("2027-03-01"), by_others: 0 },
    Piece { amount: 100, day: date("9999-12-31"), by_others: 1_000 },
  ]
  expect splitting_gains_nothing(terms, unused, offer_of(400), pieces)
}
