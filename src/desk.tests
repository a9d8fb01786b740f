import calls { Edit }
import server/scenarios { anonymous, kill, start, stored_rows }
import ../share/money { Usd }
import ./gifts
import ./importing { file_of, import_as, preview_of, summary }
import ./main { play }
import ./matching { Verdict }
import ./office { date, from_unlisted, march_terms, open_appeal, open_office, quote_for, record_as }
import ./people

test "pledges stack, and a split gift stops at the donor's limit" with scenarios {
  play(() => {
    office = open_office()
    _ = office.add_pledge(march_terms(office.acme_id, donor_limit: 250))
    _ = office.add_pledge(march_terms(office.acme_id, cap: 450))
    for _ in 0..4 { _ = office.give("Ann Lee", 100, separate_from: [1, 2, 3]) }
    expect office.matched() == [250, 400]
    _ = office.give("Bo Chen", 80)
    expect office.matched() == [330, 450]
  })
}

test "on their second gift, a new donor is still new, and a past donor still isn't" with scenarios {
  play(() => {
    office = open_office()
    _ = office.add_pledge(march_terms(office.acme_id, new_donors_only: true))
    past_donor = Unlisted { name: "Bo Chen", gave_before: true }
    _ = record_as(office.sam, Proposal {
      giver: :unlisted(past_donor),
      amount: 1,
      day: date("2027-03-01"),
    })

    _ = (office.give("Bo Chen", 2), office.give("Ann Lee", 10), office.give("Ann Lee", 20))
    expect office.matched() == [30]
  })
}

test "a preview saves nothing" with scenarios {
  play(() => {
    office = open_office()
    _ = office.add_pledge(march_terms(office.acme_id))
    for _ in 0..3 {
      expect quote_for(office.sam, office.proposal("Ann Lee", 900)).unlocked == 900
    }

    expect office.matched() == [0]
    expect stored_rows("gifts").is_empty() and stored_rows("donors").is_empty()
  })
}

test "a gift whose quote is wrong in any way saves nothing, not even its donor" with scenarios {
  play(() => {
    office = open_office()
    (large, small) = (
      office.add_pledge(march_terms(office.acme_id)),
      office.add_pledge(march_terms(office.acme_id, cap: 4)),
    )
    (ann, in_full) = (from_unlisted("Ann Lee", ""), Share { pledge_id: large, amount: 10 })
    right: List<Share> = [copy in_full, Share { pledge_id: small, amount: 4 }]
    wrong: List<List<Share>> = [
      [],
      [copy in_full],
      [copy in_full, Share { pledge_id: small, amount: 4.01 }],
      right + [Share { pledge_id: "another", amount: 1 }],
    ]
    for quoted in wrong {
      expect office.sam.send(Server.desk.record(ann, Seen.of(quoted), "")) fails e
        and e.message.contains("now unlocks $14.")
    }

    expect stored_rows("gifts").is_empty() and stored_rows("donors").is_empty()
    expect office.sam.send(Server.desk.record(ann, Seen.of(right), "")) == :recorded(1)
  })
}

test "a donor can't get a second limit by being entered again" with scenarios {
  play(() => {
    office = open_office()
    _ = record_as(office.sam, from_unlisted("Ann Lee", "ann@example.com"))
    _ = record_as(office.sam, from_unlisted("Bo Chen", ""))
    for (name, address) in [
      ("ann  LEE ", ""), ("A. Lee", " Ann+2@Example.com"), ("Bo Chen", "bo@example.com"),
    ] {
      again = from_unlisted(name, address)
      expect office.sam.send(Server.desk.preview(again)) is :no_quote(why)
        and why.contains("already on the list")
      expect office.sam.send(Server.desk.record(again, Seen.of([]), "")) fails e
        and e.message.contains("already on the list")
    }

    expect record_as(office.sam, from_unlisted("Ann Lee", "another.ann@example.com")) == 3
  })
}

test "a mistake is refused in plain words" with scenarios {
  play(() => {
    (sam, ann) = (open_office().sam, from_unlisted("Ann Lee", ""))
    expect record_as(sam, from_unlisted(" ", "")) fails e
      and e.message.contains("Enter the donor's name")
    expect sam.send(Server.desk.record(from_unlisted("Ann", "ann@"), Seen.of([]), "")) fails e
      and e.message == "That isn't an email address."
    expect record_as(sam, Proposal { ..ann, day: date("2027-03-02") }) fails e
      and e.message.contains("before the day")
    expect record_as(sam, Proposal { ..ann, giver: :listed("nobody") }) fails e
      and e.message == "There's no such donor."
  })
}

test "a gift from before 2000 gets no quote and isn't recorded, however it's sent" with scenarios {
  day = each("0001-01-01", "1027-02-26", "1970-01-01", "1999-12-31")
  play(() => {
    (office, why) = (open_appeal(), "A gift can't be received before January 1, 2000.")
    before = (stored_rows("gifts"), stored_rows("donors"))
    for name in ["Bo Chen", "Cy Diaz"] {
      gift = Proposal { ..office.proposal(name, 5), day: date(day) }
      expect office.sam.send(Server.desk.preview(gift)) == :no_quote(why)
      expect office.sam.send(Server.desk.record(gift, Seen.of([]), "")) fails e and e.message == why
      file = file_of(["A1,{name},,5,{day}"])
      expect summary(preview_of(office.sam, file)) == ["2: {why}"]
      expect import_as(office.sam, file).count == 0
    }

    expect (stored_rows("gifts"), stored_rows("donors")) == before
    _ = record_as(office.sam, Proposal { ..office.proposal("Bo Chen", 5), day: date("2000-01-01") })
    _ = import_as(office.sam, file_of(["A1,Cy Diaz,,5,1/1/2000"]))
    expect office.ledger_from(3) == ["- Bo Chen $5", "A1 Cy Diaz $5"]
  })
}

test "neither a sponsor nor a visitor can preview or record a gift, or look for a donor"
    with scenarios {
  play(() => {
    office = open_office()
    _ = office.give("Bo Chen", 5)
    gift = office.proposal(each("Ann Lee", "Bo Chen"), 10)  // She isn't listed, and he is.
    for (caller, status) in [(copy office.acme, 403), (anonymous(), 401), (copy office.sam, 200)] {
      expect caller.post_call(Server.desk.preview(gift)).status() == status
      expect caller.post_call(Server.desk.record(gift, Seen.of([]), "")).status() == status
      expect caller.post_call(Server.donors.suggest("a")).status() == status
      expect stored_rows("gifts").size == if status == 200 { 2 } else { 1 }
    }
  })
}

test "a gift is recorded once, even if it's sent again after the server is killed" with scenarios {
  play(() => {
    office = open_office()
    pledge_id = office.add_pledge(march_terms(office.acme_id, donor_limit: 150))
    same_call = office.sam.with_header("idempotency-key", "k1")
    recording = Server.desk.record(
      office.proposal("Ann", 100),
      Seen.of([Share { pledge_id, amount: 100 }]),
      "",
    )
    expect same_call.send(recording) == :recorded(1)
    kill()
    start([])
    expect same_call.send(recording) == :recorded(1)
    expect office.give("Ann", 100, separate_from: [1]) == 2
    expect office.matched() == [150]
  })
}

// Staff have told the donor by the time that they record the gift, so a refusal then is too late.
test "a newcomer who has a name and a quote can be recorded" with scenarios {
  set_time_limit(2m)
  name = each("Ann Lee", "Bo Chen")
  (before, after) = (each("", " ", "<", "mailto:"), each("", "\u{a0}", ">", ".", ", b@example.com"))
  play(() => {
    sam = open_office().sam
    _ = record_as(sam, from_unlisted("Ann Lee", "ann@example.com"))
    for address in ["", "ann@", "ann@example.com", "new@example.com"] {
      proposal = from_unlisted(name, "{before}{address}{after}")
      if sam.send(Server.desk.preview(proposal)) is :quote(preview) {
        expect sam.send(Server.desk.record(proposal, Seen.of(preview.shares), "")) succeeds
      }
    }
  })
}

test "Turkish capitals, another apostrophe or an unseen mark don't get a donor a second limit"
    with scenarios {
  (listed, again) = each(
    ("Işık Demir", "IŞIK DEMİR"),
    ("Jo O'Neil", "Jo O\u{2bc}Neil"),
    ("Ann Lee", "Ann Lee\u{fe0f}"),
  )
  play(() => {
    sam = open_office().sam
    _ = record_as(sam, from_unlisted(listed, ""))
    expect sam.send(Server.desk.record(from_unlisted(again, ""), Seen.of([]), "")) fails e
      and e.message.contains("already on the list")
  })
}

test "leaving off an accent or a stroke doesn't get a donor a second limit" with scenarios {
  play(() => {
    sam = open_office().sam
    for name in ["José Díaz", "Łukasz Bąk", "राम"] { _ = record_as(sam, from_unlisted(name, "")) }
    for name in ["Jose Diaz", "Lukasz Bak"] {
      again = from_unlisted(name, "")
      expect sam.send(Server.desk.preview(again)) is :no_quote(why) and why.contains("already")
      expect sam.send(Server.desk.record(again, Seen.of([]), "")) fails e
        and e.message.contains("already on the list")
    }

    expect record_as(sam, from_unlisted("रमा", "")) == 4

    jose = copy sam.send(Server.donors.suggest("Jose Diaz"))[0]
    with_address = Donor { ..jose.details, email: Email.read("jose@example.com") }
    _ = sam.send(Server.donors.update(jose.id, Edit.of(jose.details, with_address)))
    expect record_as(sam, from_unlisted("Jose Diaz", "jd@example.com")) == 5
  })
}

test "a pledge adds nothing to its sponsor's own gift, and the others match it" with scenarios {
  (name, address, from_ruth, from_acme) = each(
    ("Acme Giving", "ACME+gala@example.com", 100, 0),
    ("ruth cole", "", 0, 100),
    ("Ruth Cole", "ruth@other.org", 100, 100),
  )
  play(() => {
    office = open_office()
    _ = office.add_two_pledges()
    proposal = Proposal { ..from_unlisted(name, address), amount: 100 }
    expected: List<Usd> = [Usd.units(from_ruth * 100), Usd.units(from_acme * 100)]
    lines = quote_for(office.sam, proposal).lines
    expect lines.map(line => Usd(line.verdict.amount)) == expected
    expect lines.all(line => line.verdict.reason is :in_full | :own_gift)
    _ = record_as(office.sam, proposal)
    expect office.matched() == expected
  })
}

test "an address that begins with a + isn't taken for a sponsor's or a donor's that does too"
    with scenarios {
  play(() => {
    (office, acmes) = (open_appeal(), "+15550000001@tmomail.net")
    _ = office.manager.send(
      Server.people.change_address(office.acme_id, Edit.of("acme@example.com", acmes))
    )
    own = Proposal { ..from_unlisted("Cy Diaz", acmes), amount: 20 }
    other = Proposal { ..from_unlisted("Di Fox", "+15550000002@tmomail.net"), amount: 20 }
    expect quote_for(office.sam, own).lines[0].verdict == Verdict { amount: 0, reason: :own_gift }
    expect quote_for(office.sam, other).lines[0].verdict == Verdict { amount: 20, reason: :in_full }

    _ = (record_as(office.sam, own), record_as(office.sam, other))
    expect office.ledger_from(3) == ["- Cy Diaz $20, Bolt $20", "- Di Fox $20, Acme $20, Bolt $20"]
  })
}

test "there's no question for another amount, day or donor, or once the first gift is void"
    with scenarios {
  play(() => {
    office = open_office()
    _ = (office.add_two_pledges(), office.give("Ann Lee", 100))
    again = office.proposal("Ann Lee", 100)
    expect office.give("Ann Lee", 100.01) == 2
    expect record_as(office.sam, Proposal { ..again, day: date("2027-02-28") }) == 3
    expect office.give("Bo Chen", 100) == 4
    expect office.sam.send(Server.desk.record(again, Seen.of([]), "", separate_from: [2, 3, 4]))
      == :repeats([Repeat { number: 1, recorded_by: "Sam" }])
    office.sam.send(Server.gifts.void(1, "It bounced"))
    expect record_as(office.sam, again) == 5
  })
}
