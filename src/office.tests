// What the scenes share, apart from signing in (logins.tests) and files to import
// (importing.tests). Each starts on March 1, 2027.
import calls { Seen }
import test_tabs { BrowserTab, css }
import time { Date }
import server/scenarios { TestClient, checkpoint }
import ../share/money { Amount, Usd, dollars }
import ./desk { Giver, Proposal, Unlisted }
import ./donors
import ./gifts { RestoreOutcome }
import ./intake { Preview }
import ./logins { code_mailed_to, invited, signed_in }
import ./people
import ./pledges { PledgeView }
import ./state { Gift, VoidReason }
import ./terms { Terms, Title }

// A manager, Sam from the staff, and a sponsor called Acme.
pub data Office { manager: TestClient, sam: TestClient, acme: TestClient, acme_id: Text }

pub fn open_office() -> Office {
  (acme, acme_id) = invited("Acme")
  Office { manager: signed_in("admin"), sam: invited("Sam", :staff).0, acme, acme_id }
}

// Two pledges run from February 20. Acme's has a cap of $1,000 and a limit of $250, and Bolt's has
// $300 for new donors. On February 25, Ann Lee, who had given before, gave $100, and Bo Chen $50.
// So Acme has matched $150, and Bolt $50.
pub fn open_appeal() -> Office {
  office = open_office()
  for terms in [
    march_terms(office.acme_id, donor_limit: 250),
    march_terms(invited("Bolt").1, title: "New friends", cap: 300, new_donors_only: true),
  ] {
    _ = office.add_pledge(Terms { ..terms, starts: date("2027-02-20") })
  }

  ann = Unlisted { name: "Ann Lee", email: "ann@x.org", gave_before: true }
  _ = record_as(office.sam, Proposal {
    giver: :unlisted(ann),
    amount: 100,
    day: date("2027-02-25"),
  })

  _ = record_as(office.sam, office.bos_gift())
  office
}

pub fn date(text: Str) -> Date { Date.parse(text) else panic("that isn't a date") }

pub fn march_terms(
  sponsor_id: Str,
  title: Str = "Spring match",
  cap: Amount = 1_000,
  donor_limit: Amount? = none,
  new_donors_only: Bool = false,
) -> Terms {
  Terms {
    title: Title.of(title) else panic("that isn't a title"),
    sponsor_id,
    starts: date("2027-03-01"),
    ends: date("2027-03-31"),
    cap,
    donor_limit,
    new_donors_only,
  }
}

pub fn march_gift(donor_id: Str, amount: Amount) -> Gift {
  Gift {
    donor_id,
    amount,
    received: date("2027-03-10"),
    note: "",
    recorded_by: "sam",
    recorded_at: Moment.epoch(),
  }
}

// Returns the new pledge's id.
pub fn Office.add_pledge(self, terms: Terms) -> Text { @manager.send(Server.pledges.add(terms)) }

// `code` is from the link in her invitation.
pub data Ruth { id: Text, code: Text }

// Invites Ruth Cole at a mistyped address. She and then Acme each get a pledge that covers
// yesterday and today, with a cap of $1,000 and a limit of $250.
pub fn Office.add_two_pledges(self) -> Ruth {
  since = checkpoint()
  @manager.send(Server.people.invite("Ruth Cole", "ruth@exmaple.org", :sponsor))
  id = copy @manager.send(Server.pledges.sponsors()).filter(it => it.name == "Ruth Cole")[0].id
  for sponsor_id in [copy id, copy @acme_id] {
    terms = march_terms(sponsor_id, donor_limit: 250)
    _ = @add_pledge(Terms { ..terms, starts: date("2027-02-28") })
  }

  Ruth { id, code: code_mailed_to("ruth@exmaple.org", since) }
}

// What each pledge has matched, in the order that they were entered.
pub fn Office.matched(self) -> List<Usd> { @sam.send(Server.pledges.list()).map(it => it.matched) }

// A gift on March 1 from the donor with this name, who is added if they aren't listed.
pub fn Office.proposal(self, name: Str, amount: Amount) -> Proposal {
  found = @sam.send(Server.donors.suggest(name))
  giver: Giver = if found.first_where(it => it.details.name == name) is some(listed) {
    :listed(listed.id)
  } else {
    :unlisted(Unlisted { name })
  }

  Proposal { giver, amount, day: date("2027-03-01") }
}

// Gift 2 of `open_appeal`, to be entered again or for another day.
pub fn Office.bos_gift(self, day: Str = "2027-02-25") -> Proposal {
  Proposal { ..@proposal("Bo Chen", 50), day: date(day) }
}

// A gift of $10 on March 1, from someone who is typed in.
pub fn from_unlisted(name: Str, address: Str) -> Proposal {
  Proposal {
    giver: :unlisted(Unlisted { name, email: address }),
    amount: 10,
    day: date("2027-03-01"),
  }
}

// Fails if the desk gives no quote.
pub fn quote_for(staff: TestClient, proposal: Proposal) -> Preview {
  match staff.send(Server.desk.preview(proposal)) {
    :quote(preview) => preview
    :no_quote(why) => fail calls.invalid(why)
  }
}

// Previews a gift and records it, as the page does. Returns its number, or fails if staff are asked
// whether it repeats another.
pub fn record_as(staff: TestClient, proposal: Proposal, separate_from: List<Int> = []) -> Int {
  shares = quote_for(staff, proposal).shares
  match staff.send(Server.desk.record(proposal, Seen.of(shares), "", separate_from)) {
    :recorded(number) => number
    :repeats(_) => fail calls.invalid("Is this a separate gift?")
  }
}

pub fn Office.give(self, name: Str, amount: Amount, separate_from: List<Int> = []) -> Int {
  record_as(@sam, @proposal(name, amount), separate_from: separate_from)
}

// Fills in the desk's donor and amount. `option` is the one to pick, of those that `typed` finds.
pub fn describe_gift(tab: BrowserTab, typed: Str, option: Str, amount: Str) {
  tab.type("Donor", typed)
  tab.click(css("[role=option] > *", text: option))
  tab.type("Amount", amount)
  expect not tab.screen().contains("may not have been saved")
}

// The call that the gift's page would make, if it were opened now.
pub fn Office.restoring(
  self,
  number: Int,
  reason: VoidReason = "It cleared",
  separate_from: List<Int> = [],
) -> calls.ExportCall<RestoreOutcome> {
  void_count = @sam.send(Server.gifts.one(number)).history.count(it => it is :voided(_))
  Server.gifts.restore(number, Seen.of(void_count), separate_from, reason)
}

// A line for each of the gift's voids and restores.
pub fn Office.history(self, number: Int) -> List<Text> {
  @sam.send(Server.gifts.one(number)).history.map(event => match event {
    :voided(act) => "{act.by} voided: {act.note}"
    :restored(act) => "{act.by} restored: {act.note}"
  })
}

// A line for each gift from `first` on, with its reference, its donor and its matches.
pub fn Office.ledger_from(self, first: Int) -> List<Text> {
  count = @sam.send(Server.gifts.as_csv()).lines().size - 1
  List.filled_by(count + 1 - first, offset => {
    saved = @sam.send(Server.gifts.one(first + offset))
    matches = saved.matches.map(made => ", {made.sponsor} {dollars(made.amount)}").join("")
    "{saved.reference else "-"} {saved.gift.donor} {dollars(saved.gift.amount)}{matches}"
  })
}
