// What the scenes share. Each starts on March 1, 2027.
import time { Date }
import server/scenarios { TestClient }
import ../share/money { Amount }
import ./account { signed_in }
import ./people { invited }
import ./pledges { PledgeView }
import ./state { Gift }
import ./terms { Terms, Title }

// A manager, Sam from the staff, and a sponsor called Acme.
pub data Office { manager: TestClient, sam: TestClient, acme: TestClient, acme_id: Text }

pub fn open_office() -> Office {
  (acme, acme_id) = invited("Acme")
  Office { manager: signed_in("admin"), sam: invited("Sam", :staff).0, acme, acme_id }
}

pub fn date(text: Str) -> Date { Date.parse(text) else panic("that isn't a date") }

pub fn march_terms(
  sponsor_id: Str,
  title: Str = "Spring match",
  cap: Amount = 1_000,
  donor_limit: Amount? = none,
  new_donors_only: Bool = false,
) -> Terms {
  Terms {
    title: Title.of(title) else panic("that isn't a title"),
    sponsor_id,
    starts: date("2027-03-01"),
    ends: date("2027-03-31"),
    cap,
    donor_limit,
    new_donors_only,
  }
}

pub fn march_gift(donor_id: Str, amount: Amount) -> Gift {
  Gift { donor_id, amount, received: date("2027-03-10"), note: "", recorded_by: "sam", recorded_at: Moment.epoch() }
}

// Returns the new pledge's id.
pub fn Office.add_pledge(self, terms: Terms) -> Text { @manager.send(Server.pledges.add(terms)) }
