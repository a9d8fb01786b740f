// Restoring a void gift. Each scene starts from `open_appeal`, where Acme has matched $100 of gift
// 1 and $50 of gift 2, and Bolt $50 of gift 2.
import calls { Edit }
import extra/data_table { Query }
import server/scenarios { anonymous, kill, start, stored_rows }
import ../share/money { Usd }
import ./appeal { Appeal }
import ./donor { Donor }
import ./donors
import ./gifts
import ./importing { file_of, import_as, preview_of, summary }
import ./logins { invited }
import ./main { play }
import ./office { Office, date, march_terms, open_appeal, quote_for, record_as }
import ./payments
import ./pledges
import ./repeats { Repeat }
import ./statements
import ./terms { Terms }

with scenarios

fn void(office: Office, number: Int) { office.sam.send(Server.gifts.void(number, "Check bounced")) }

fn restore(office: Office, number: Int) {
  expect office.sam.send(office.restoring(number)) is :restored
}

fn owed(office: Office) -> List<Usd> { office.sam.send(Server.pledges.list()).map(it => it.owed) }

fn acmes_pledge(office: Office) -> pledges.PledgeView {
  copy office.acme.send(Server.pledges.list())[0]
}

// Each line's amount, running total and whether it's void, from the oldest.
fn acmes_statement(office: Office) -> List<(Usd, Usd, Bool)> {
  page = office.acme.send(Server.statements.lines(acmes_pledge(office).id, Query {}))
  page.rows.reversed().map(line => (line.amount, line.total, line.is_void))
}

test "a restored gift counts again for its sponsors, its donor, the appeal and the download" {
  play(() => {
    (office, day) = (open_appeal(), date("2027-02-25"))
    details = Appeal { title: "Spring", goal: 1_000, starts: day, ends: day, time_zone: none }
    _ = office.manager.send(Server.appeal.save(Edit.of(none, some(details))))
    before = office.sam.send(Server.gifts.one(2))
    void(office, 2)
    expect owed(office) == [100, 0]
    restore(office, 2)
    expect owed(office) == [150, 50]
    expect office.history(2) == ["Sam voided: Check bounced", "Sam restored: It cleared"]
    expect gifts.GiftDetail { ..office.sam.send(Server.gifts.one(2)), history: [] } == before

    bo = office.sam.send(Server.donors.one(before.gift.donor_id)).totals
    expect (bo.gift_count, bo.given, bo.unlocked) == (1, 50, 100)
    expect office.sam.send(Server.appeal.progress()) is some(progress)
      and progress.days.map(it => (it.gift_count, it.given, it.matched)) == [(2, 150, 200)]
    expect office.sam.send(Server.gifts.as_csv()).replace("\"", "").lines()[1..]
      == ["1,2027-02-25,Ann Lee,100.00,100.00,,", "2,2027-02-25,Bo Chen,50.00,100.00,,"]
  })
}

test "a restored gift has its old number and its old line, and uses its donor's limit again" {
  play(() => {
    office = open_appeal()
    void(office, 1)
    expect office.give("Cy Diaz", 20) == 3
    restore(office, 1)
    expect office.ledger_from(3) == ["- Cy Diaz $20, Acme $20, Bolt $20"]
    expect acmes_statement(office) == [(100, 100, false), (50, 150, false), (20, 170, false)]
    quote = quote_for(office.sam, office.proposal("Ann Lee", 200))
    expect quote.lines.map(line => line.verdict.amount) == [150, 0]
    expect office.give("Ann Lee", 200) == 4
  })
}

test "a restored gift that was imported still has its reference" {
  play(() => {
    (office, file) = (open_appeal(), file_of(["A7,Di Fox,,40,2/27/2027"]))
    _ = import_as(office.sam, file)
    void(office, 3)
    restore(office, 3)
    expect office.ledger_from(3) == ["A7 Di Fox $40, Acme $40, Bolt $40"]
    found = office.sam.send(Server.gifts.list(Query { search: "A7" })).rows
    expect found.map(it => (it.number, it.is_void)) == [(3, false)]
    expect summary(preview_of(office.sam, file)) == ["2: is gift 3"]
    expect import_as(office.sam, file).count == 0 and owed(office) == [190, 90]
  })
}

// Changes the terms of Acme's pledge, which is 0, or of Bolt's.
fn amend(office: Office, place: Int, change: fn(Terms) -> Terms) {
  pledge = copy office.manager.send(Server.pledges.list())[place]
  _ = office.manager.send(
    Server.pledges.update(pledge.id, Edit.of(pledge.terms, change(pledge.terms)))
  )
}

test "a restored gift gains nothing from a pledge that was entered or raised since" {
  play(() => {
    office = open_appeal()
    _ = office.give("Ann Lee", 200)
    for number in [2, 3] { void(office, number) }
    cogs = march_terms(invited("Cog").1, cap: 500)
    _ = office.add_pledge(Terms { ..cogs, starts: date("2027-02-20") })
    amend(office, 0, was => Terms { ..was, donor_limit: 500 })
    for number in [2, 3] { restore(office, number) }
    expect office.ledger_from(2)
      == ["- Bo Chen $50, Acme $50, Bolt $50", "- Ann Lee $200, Acme $150"]
    expect owed(office) == [300, 50, 0]
  })
}

test "staff restore only a gift that they recorded and last voided, and a manager any" {
  play(() => {
    (office, (tia, _)) = (open_appeal(), invited("Tia", :staff))
    void(office, 2)
    office.manager.send(Server.gifts.void(1, "Entered twice"))
    for number in [1, 2] {
      call = office.restoring(number)
      expect not tia.send(Server.gifts.one(number)).may_restore
      expect tia.send(call) fails e and e.message.starts_with("Only a manager can restore")
      expect office.acme.send(call) fails e and e.kind is :forbidden
      expect anonymous().send(call) fails e and e.kind is :signed_out
      expect office.sam.send(Server.gifts.one(number)).may_restore == (number == 2)
    }

    expect office.sam.send(office.restoring(1)) fails e and e.kind is :forbidden
    blank = `{"number":2,"void_count":1,"separate_from":[],"reason":" "}`
    expect office.manager.post("/_calls/gifts/restore", blank).contains("Give a reason")
    expect owed(office) == [0, 0]

    for number in [1, 2] {
      expect office.manager.send(office.restoring(number)) is :restored
    }

    expect office.manager.send(office.restoring(2)) fails e
      and e.message == "This gift already stands."
    expect office.history(2) == ["Sam voided: Check bounced", "Manager restored: It cleared"]

    // It's the latest void that counts.
    void(office, 1)
    restore(office, 1)
    office.manager.send(Server.gifts.void(2, "Refunded"))
    expect office.sam.send(office.restoring(2)) fails e and e.kind is :forbidden
  })
}

test "a gift can be voided again, and its list outlasts a restart" {
  play(() => {
    office = open_appeal()
    paying = Server.payments.add(acmes_pledge(office).id, calls.Seen.of(0), 150, date("2027-03-01"))
    office.manager.send(paying)
    void(office, 2)
    expect acmes_pledge(office).in_advance == 50
    restore(office, 2)
    expect acmes_pledge(office).in_advance == 0 and acmes_pledge(office).owed == 0
    office.sam.send(Server.gifts.void(2, "Bo asked for a refund"))
    expect acmes_pledge(office).in_advance == 50
    kill()
    start([])
    expect office.history(2) == [
      "Sam voided: Check bounced",
      "Sam restored: It cleared",
      "Sam voided: Bo asked for a refund",
    ]
    expect acmes_statement(office) == [(100, 100, false), (50, 100, true)]
  })
}

test "a restore doesn't undo a void that came after it was asked for" {
  play(() => {
    office = open_appeal()
    void(office, 2)
    late = office.restoring(2)
    restore(office, 2)
    office.sam.send(Server.gifts.void(2, "Bo asked for a refund"))
    expect office.manager.send(late) fails e and e.message.contains("voided again")
    expect owed(office) == [100, 0]
  })
}

// ## Where the rules about money outrank a restore

fn expect_refused(office: Office, number: Int, why: Str) {
  tables = ["gifts", "matches", "pledges", "donor_totals", "restores"]
  before = tables.map(name => stored_rows(name))
  expect office.manager.send(office.restoring(number)) fails e and e.message.contains(why)
  expect tables.map(name => stored_rows(name)) == before
}

test "a restore is refused whole if later gifts have used a cent too much of a cap" {
  play(() => {
    office = open_appeal()
    void(office, 2)
    _ = (office.give("Cy Diaz", 250), office.give("Di Fox", 0.01))
    expect_refused(office, 2, "It had $50 from Bolt, but “New friends” has $49.99 left of its cap.")
    void(office, 4)
    restore(office, 2)
    expect office.matched() == [400, 300]
  })
}

test "voiding and restoring doesn't get around a donor's limit" {
  play(() => {
    office = open_appeal()
    void(office, 1)
    _ = office.give("Ann Lee", 150.01)
    expect_refused(office, 1, "has $99.99 left of its limit for this donor")
    amend(office, 0, was => Terms { ..was, donor_limit: 250.01 })
    restore(office, 1)
    expect office.matched() == [300.01, 50]
  })
}

test "a restore is refused while its pledge's new terms rule its match out" {
  play(() => {
    office = open_appeal()
    for number in [1, 2] { void(office, number) }
    (first, day) = (acmes_pledge(office).terms, date("2027-02-25"))
    for (terms, why) in [
      (Terms { ..first, cap: 99 }, "$99 left of its cap"),
      (Terms { ..first, donor_limit: 99 }, "$99 left of its limit"),
      (Terms { ..first, starts: date("2027-02-26") }, "now starts after"),
      (Terms { ..first, ends: date("2027-02-24") }, "now ends before"),
      (Terms { ..first, new_donors_only: true }, "only for new donors"),
    ] {
      amend(office, 0, _ => copy terms)
      expect_refused(office, 1, why)
    }

    amend(office, 0, _ => Terms { ..first, cap: 100, donor_limit: 100, starts: day, ends: day })
    restore(office, 1)
  })
}

fn correct_bo(office: Office, change: fn(Donor) -> Donor) {
  bo = copy office.sam.send(Server.donors.suggest("Bo Chen"))[0]
  _ = office.sam.send(Server.donors.update(bo.id, Edit.of(bo.details, change(bo.details))))
}

test "a pledge for new donors doesn't get back a match for one who turned out not to be" {
  is_marked = each(false, true)
  play(() => {
    office = open_appeal()
    void(office, 2)
    if is_marked {
      correct_bo(office, was => Donor { ..was, gave_before: true })
    } else {
      _ = record_as(office.sam, office.bos_gift(day: "2027-02-19"))
    }

    expect_refused(office, 2, "only for new donors")
  })
}

test "restoring a gift from before a pledge leaves its donor's matches, and ends their being new" {
  play(() => {
    office = open_appeal()
    void(office, record_as(office.sam, office.bos_gift(day: "2027-02-19")))
    _ = office.give("Bo Chen", 10)
    restore(office, 3)
    expect office.matched() == [160, 60]
    expect quote_for(office.sam, office.proposal("Bo Chen", 5)).lines[1].verdict.reason is :not_new
  })
}

test "whether a gift is its sponsor's own stays as it was when it was recorded" {
  play(() => {
    office = open_appeal()
    void(office, 2)
    correct_bo(office, was => Donor { ..was, name: "Acme" })
    restore(office, 2)
    expect office.matched() == [150, 50]
  })
}

test "a gift that was recorded again is only restored if staff say that each is separate" {
  play(() => {
    office = open_appeal()
    void(office, 2)
    again = office.bos_gift()
    _ = record_as(office.manager, again)
    expect office.sam.send(office.restoring(2))
      == :repeats([Repeat { number: 3, recorded_by: "Manager" }])

    _ = record_as(office.sam, again, separate_from: [3])
    expect office.sam.send(office.restoring(2, separate_from: [3])) is :repeats(shown)
      and shown.map(it => it.number) == [3, 4]
    expect office.matched() == [200, 100] and office.history(2).size == 1
    expect office.sam.send(office.restoring(2, separate_from: [3, 4])) is :restored
    expect office.matched() == [250, 150]
  })
}
