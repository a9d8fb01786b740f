// Compares the ledger with a slow model, which keeps no totals and matches one dollar at a time.
import time { Date }
import ../share/money { Amount, Usd }
import ./office { date, march_gift, march_terms }
import ./terms { Terms }

type Dollars = Int where 1 <= it <= 12
type DayNumber = Int where 0 <= it <= 4
type GiftNumber = Int where 1 <= it <= 6
type DonorNumber = Int where 0 <= it <= 2

data Promise { starts: DayNumber, lasts: DayNumber, cap: Dollars, limit: Dollars?, new_only: Bool }
data Giving { donor: DonorNumber, dollars: Dollars, day: DayNumber }
type Step = promise(Promise) | give(Giving) | void_gift(GiftNumber) | restore_gift(GiftNumber)

data MatchedDollar { gift: Int, pledge: Int, donor: Int }

data Model {
  promises: List<Promise> = [],
  gifts: List<Giving?> = [],  // A void gift is none.

  dollars: List<MatchedDollar> = [],
  set_aside: Map<Int, (Giving, List<MatchedDollar>)> = Map(),  // for each void gift
}

// Donor 0 gave before there was a ledger.
fn Model.gave_before(self, donor: Int, day: Int) -> Bool {
  donor == 0 or @gifts.any(it => it is some(other) and other.donor == donor and other.day < day)
}

// Caps are tripled, so that one lasts for several gifts.
fn Model.give(edit self, gift: Giving) {
  for pledge, promise in copy @promises {
    if not (promise.starts <= gift.day <= promise.starts + promise.lasts) { continue }
    if promise.new_only and @gave_before(gift.donor, promise.starts) { continue }
    for _ in 0..gift.dollars {
      if @dollars.count(it => it.pledge == pledge) == promise.cap * 3 { break }
      if @dollars.count(it => it.pledge == pledge and it.donor == gift.donor) == promise.limit {
        break
      }

      @dollars.push(MatchedDollar { gift: @gifts.size + 1, pledge, donor: gift.donor })
    }
  }

  @gifts.push(gift)
}

// Returns false if any of the gift's dollars would break its pledge.
fn Model.restore(edit self, number: Int) -> Bool {
  (gift, own) = copy @set_aside.get(number) else panic("it's void")
  dollars = @dollars + own
  for dollar in own {
    (promise, pledges) =
      (@promises[dollar.pledge], dollars.filter(it => it.pledge == dollar.pledge))
    if pledges.size > promise.cap * 3 { return false }
    if pledges.count(it => it.donor == gift.donor) > (promise.limit else 1_000) { return false }
    if promise.new_only and @gave_before(gift.donor, promise.starts) { return false }
  }

  @gifts[number - 1] = gift
  @dollars = dollars
  true
}

fn amount_of(dollars: Int) -> Amount {
  Amount.of(Usd.units(dollars * 100)) else panic("it's small")
}

fn march(day: Int) -> Date { date("2027-03-01").plus_days(day) else panic("it's small") }

fn terms_of(promise: Promise) -> Terms {
  Terms {
    ..march_terms("acme"),
    starts: march(promise.starts),
    ends: march(promise.starts + promise.lasts),
    cap: amount_of(promise.cap * 3),
    donor_limit: promise.limit.map(limit => amount_of(limit)),
    new_donors_only: promise.new_only,
  }
}

test "the ledger matches what the model does" (steps: List<Step>) {
  var db = State {}, model = Model {}
  for step in steps {
    match step {
      :promise(promise) => {
        db.pledges.insert("{model.promises.size}", Pledge { terms: terms_of(promise) })
        model.promises.push(promise)
      }
      :void_gift(number) => {
        if number > model.gifts.size { continue }
        gift = model.gifts[number - 1] else continue
        model.set_aside[number] = (gift, model.dollars.filter(it => it.gift == number))
        model.gifts[number - 1] = none
        model.dollars.retain(it => it.gift != number)
        void(edit db, number, Voiding { by: "sam", at: Moment.epoch(), reason: "A mistake" })
      }
      :restore_gift(number) => {
        gift = db.gifts.get(number) else continue
        undid = gift.voided else continue
        done = Restore { undid, by: "sam", at: Moment.epoch(), reason: "It wasn't" }
        if model.restore(number) {
          restore(edit db, number, done, gave_before: gift.donor_id == "0")
        } else {
          var unsaved = copy db
          expect restore(
            edit unsaved,
            number,
            done,
            gave_before: gift.donor_id == "0",
          ) fails Misfit { .. }
        }
      }
      :give(giving) => {
        gift = Gift {
          ..march_gift("{giving.donor}", amount_of(giving.dollars)),
          received: march(giving.day),
        }

        model.give(giving)
        expect record(edit db, gift, gave_before: giving.donor == 0, sponsor_ids: [])
          == model.gifts.size
      }
    }
  }

  for pledge in 0..model.promises.size {
    dollars = model.dollars.filter(it => it.pledge == pledge)
    expect db.pledges.get("{pledge}")?.matched.units == dollars.size * 100
    for gift in 1..=model.gifts.size {
      cents = db.matches.get((gift, "{pledge}"))?.cents() else 0
      expect cents == dollars.count(it => it.gift == gift) * 100
    }
  }
}
