// The gift desk, as staff use it. Its question about a repeated gift is in question_page.tests.
import calls { Edit }
import email { Email }
import test_tabs { BrowserTab, css }
import server/scenarios { move_clock, stored_rows, wait }
import ./donors
import ./gifts
import ./main { play }
import ./office {
  Office, date, describe_gift, from_unlisted, march_terms, open_appeal, open_office, record_as,
}
import ./people
import ./pledges
import ./terms { Terms }

const not_listed = "Someone who isn't on the list"

test "a preview gives each pledge's amount and reason" with scenarios, test_tabs {
  play(() => {
    office = open_office()
    march = march_terms(office.acme_id)
    for promised in [
      Terms { ..march, starts: date("2027-02-01"), ends: date("2027-02-28") },
      Terms { ..march, starts: date("2027-03-15") },
      Terms { ..march, cap: 100 },
      Terms { ..march, donor_limit: 90 },
      Terms { ..march, cap: 130 },
      Terms { ..march, donor_limit: 150.50 },
      copy march,
    ] {
      _ = office.add_pledge(promised)
    }

    _ = office.give("Ann Lee", 100)
    tab = office.sam.open_tab("/")
    describe_gift(tab, "lee an", "Ann Lee", "80")
    expect tab.texts(css(".headline > *"))
      == ["Yes, it unlocks $160.50", "Recorded now, this $80 gift becomes $240.50."]
    expect tab.texts(css(".verdicts b")) == ["+$80", "+$50.50", "+$30", "$0", "$0", "$0", "$0"]
    expect tab.texts(css(".verdicts small")) == [
      "Matches the whole gift.",
      "This donor has $50.50 left of its $150.50 limit per donor.",
      "Only $30 is left of its $130 cap.",
      "It doesn't start until Mar 15, 2027.",
      "It has reached its $100 cap.",
      "This donor has reached its $90 limit per donor.",
      "Its last day is Feb 28, 2027, before this gift.",
    ]

    tab.type("Date received", "2027-03-15")
    expect tab.is_visible("Yes, it unlocks $240.50") and not tab.is_visible("Record this gift")
    tab.type("Date received", "")
    expect tab.is_visible("Now enter the date received, with its year in full.")
    tab.type("Date received", "2027-02-28")
    expect tab.is_visible("It will be recorded as received on Feb 28, 2027.")
    tab.click("Record this gift")
    expect tab.is_visible("Gift #2 is recorded. Its $80 unlocked $80.")
    expect tab.value("Date received") == "2027-03-01" and tab.value("Amount") == ""
  })
}

test "a sponsor who gives is told why their own pledge adds nothing" with scenarios, test_tabs {
  play(() => {
    office = open_office()
    _ = office.add_two_pledges()
    tab = office.sam.open_tab("/")
    describe_gift(tab, "acme@example.com", not_listed, "100")
    expect tab.is_visible("Yes, it unlocks $100")
      and tab.texts(css(".verdicts b")) == ["+$100", "$0"]
    expect tab.texts(css(".verdicts small"))[1]
      == "This is its sponsor's own gift, and it only matches other people's."
  })
}

test "a preview follows another desk's gift at once" with scenarios, test_tabs {
  delay = each(0ms, 700ms, 1400ms)
  play(() => {
    office = open_office()
    _ = office.add_pledge(march_terms(office.acme_id, cap: 150))
    tab = office.sam.open_tab("/")
    describe_gift(tab, "Ann Lee", not_listed, "100")
    wait(5s + delay)
    _ = office.give("Bo Chen", 120)
    wait(500ms)
    expect tab.is_visible("Yes, it unlocks $30")
  })
}

test "a preview needs no name, but a recorded gift does" with scenarios, test_tabs {
  play(() => {
    office = open_office()
    _ = office.give("Bo Chen", 5)
    _ = office.add_pledge(march_terms(office.acme_id, new_donors_only: true))
    tab = office.sam.open_tab("/")
    describe_gift(tab, " ", not_listed, "40")
    expect tab.is_visible("Yes, it unlocks $40")
    tab.click("They've given to us before")
    expect tab.is_visible("No, it isn't matched")
    expect tab.is_visible("It's only for new donors, and this donor has given before.")
    tab.click("Record this gift")
    expect tab.has_text(css("form"), "Enter the donor's name")
    tab.type("Name", "bo chen")
    expect tab.has_text(css(".alert"), "Bo Chen is already on the list.")
    tab.type("Name", "Cy Diaz")
    tab.type("Note for staff", "Check 1041")
    tab.type("Amount", "4o")
    expect tab.is_visible("Now enter an amount, such as 100 or 25.50.")
    tab.type("Amount", "1,040")
    tab.click("Record this gift")
    expect tab.is_visible("Gift #2 is recorded. Its $1,040 unlocked $0.")
    expect not tab.screen().contains("Check 1041") and not tab.screen().contains("Cy Diaz")
    tab.click("Gift #2")
    expect tab.is_visible("Note: Check 1041")
  })
}

test "a gift isn't recorded at once if another has just taken its match" with scenarios, test_tabs {
  is_overtaken = each(false, true)  // The other gift comes in after the button is pressed.
  play(() => {
    office = open_office()
    _ = office.add_pledge(march_terms(office.acme_id, cap: 150))
    tab = office.sam.open_tab("/")
    describe_gift(tab, "Ann Lee", not_listed, "100")
    if is_overtaken {
      tab.set_network(:late_request(1s))
      tab.click("Record this gift")
    }

    _ = office.give("Bo Chen", 120)
    wait(3s)
    if not is_overtaken { tab.click("Record this gift") }
    expect tab.has_text(css("form"), "has changed") and tab.is_visible("Yes, it unlocks $30")
    expect office.matched() == [120]
    tab.click("Record this gift")
    expect tab.is_visible("Gift #2 is recorded. Its $100 unlocked $30.")
  })
}

test "a gift whose reply is lost is recorded once" with scenarios, test_tabs {
  play(() => {
    office = open_office()
    _ = office.add_pledge(march_terms(office.acme_id))
    tab = office.sam.open_tab("/")
    describe_gift(tab, "Ann Lee", not_listed, "100")
    tab.set_network(:lost_reply(1))
    tab.click("Record this gift")
    wait(10s)
    expect tab.is_visible("Gift #1 is recorded. Its $100 unlocked $100.")
    expect office.matched() == [100] and stored_rows("gifts").size == 1
  })
}

test "a newcomer's quote goes once another desk has listed them" with scenarios, test_tabs {
  play(() => {
    office = open_office()
    _ = office.add_pledge(march_terms(office.acme_id, donor_limit: 150))
    tab = office.sam.open_tab("/")
    describe_gift(tab, "Bo Chen", not_listed, "100")
    expect tab.is_visible("Yes, it unlocks $100")
    _ = office.give("Bo Chen", 150)
    wait(3s)
    expect not tab.is_visible("Yes, it unlocks $100")
    expect tab.has_text(css(".desk .alert"), "Bo Chen is already on the list.")
  })
}

// What someone else can do while a preview is on the screen.
type Interruption =
  | gift_from_ann
  | gift_from_bo
  | void_gift
  | rename_ann
  | give_ann_an_address
  | mark_ann_as_known
  | lower_cap
  | add_pledge
  | name_sponsor_after_ann
  | give_sponsor_bos_address

fn interrupt(office: Office, interruption: Interruption) {
  ann = copy office.sam.send(Server.donors.suggest("Ann"))[0]
  pledge = copy office.sam.send(Server.pledges.list())[0]
  var details = copy ann.details, terms = copy pledge.terms
  match interruption {
    :gift_from_ann => { _ = office.give("Ann Lee", 100) }
    :gift_from_bo => { _ = office.give("Bo Chen", 100) }
    :void_gift => office.sam.send(Server.gifts.void(1, "It bounced"))
    :rename_ann => details.name = "Bo Chen"
    :give_ann_an_address => details.email = Email.read("bo@example.com")
    :mark_ann_as_known => details.gave_before = true
    :lower_cap => terms.cap = 90
    :add_pledge => { _ = office.add_pledge(terms) }
    :name_sponsor_after_ann => {
      _ = office.manager.send(
        Server.people.rename_sponsor(office.acme_id, Edit.of("Acme", "Ann Lee"))
      )
    }
    :give_sponsor_bos_address => {
      _ = office.manager.send(
        Server.people.change_address(office.acme_id, Edit.of("acme@example.com", "bo@example.com"))
      )
    }
  }

  _ = office.sam.send(Server.donors.update(ann.id, Edit.of(ann.details, details)))
  _ = office.manager.send(Server.pledges.update(pledge.id, Edit.of(pledge.terms, terms)))
}

test "whatever others do, an open desk says what a fresh one would" with scenarios, test_tabs {
  set_time_limit(2m)
  interruption = each(Interruption.all)
  typed = each("Ann Lee", "Bo Chen", "bo@example.com")
  play(() => {
    office = open_office()
    _ = office.add_pledge(march_terms(office.acme_id, donor_limit: 150, new_donors_only: true))
    _ = office.give("Ann Lee", 70)
    open = office.sam.open_tab("/")
    describe_gift(open, typed, if typed == "Ann Lee" { typed } else { not_listed }, "100")
    interrupt(office, interruption)
    wait(3s)

    fresh = office.manager.open_tab("/")
    if typed == "Ann Lee" {
      name = copy office.sam.send(Server.gifts.one(1)).gift.donor
      describe_gift(fresh, name, name, "100")
    } else {
      describe_gift(fresh, typed, not_listed, "100")
    }

    answer = css(".desk > :last-child")
    expect open.texts(answer) == fresh.texts(answer)
  })
}

test "an address that's pasted with its name isn't taken for a stranger's"
    with scenarios, test_tabs {
  play(() => {
    office = open_office()
    _ = office.add_pledge(march_terms(office.acme_id, donor_limit: 10))
    _ = record_as(office.sam, from_unlisted("Ann Lee", "ann@example.com"))
    tab = office.sam.open_tab("/")
    describe_gift(tab, "Ann Lee <ann@example.com>", not_listed, "10")
    expect not tab.is_visible("Yes, it unlocks $10")
    tab.type("Email, if they have one", "ann@example.com")
    expect tab.is_visible("Ann Lee is already on the list with that email address.")
  })
}

test "Enter doesn't choose a donor who was found for earlier text" with scenarios, test_tabs {
  play(() => {
    office = open_office()
    _ = office.give("Ann Lee", 5)
    tab = office.sam.open_tab("/")
    tab.type("Donor", "Ann")
    tab.set_network(:offline)
    tab.type("Donor", "Anna Smith")
    tab.press("enter")
    expect tab.texts(css(".chosen-donor strong")) == []
  })
}

test "Enter chooses the same donor on a bad network as on a good one" with scenarios, test_tabs {
  set_time_limit(2m)
  (earlier, typed) = (each("A", "Anna", "Bo", "Nobody"), each("Ann Lee", "Anna Smith", "Anna Wu"))
  is_offline = each(false, true)
  play(() => {
    office = open_office()
    _ = (office.give("Ann Lee", 5), office.give("Anna Smith", 5), office.give("Bo Chen", 5))
    tab = office.sam.open_tab("/")
    tab.type("Donor", earlier)
    if is_offline { tab.set_network(:offline) }
    tab.type("Donor", typed)
    tab.press("enter")
    tab.set_network(:ok)
    wait(10s)
    if typed == "Anna Wu" {
      expect tab.is_visible("Name") and tab.value("Name") == typed
    } else {
      expect tab.texts(css(".chosen-donor strong")) == [typed]
    }
  })
}

test "a date with a short year isn't taken for one in this year" with scenarios, test_tabs {
  play(() => {
    tab = open_office().sam.open_tab("/")
    describe_gift(tab, "Ann Lee", not_listed, "100")
    tab.type("Date received", "0026-02-15")  // as a browser reads 02/15/26
    expect not tab.is_visible("Record this gift")
  })
}

test "the desk says that a gift can't be from before 2000, and gives it no quote"
    with scenarios, test_tabs {
  day = each("0001-01-01", "1027-02-26", "1970-01-01", "1999-12-31")
  play(() => {
    tab = open_office().sam.open_tab("/")
    describe_gift(tab, "Bo Chen", not_listed, "5")
    tab.type("Date received", day)
    expect tab.count(css(".headline, .desk form")) == 0
    expect tab.is_visible("A gift can't be received before January 1, 2000.")
    tab.type("Date received", "2000-01-01")
    tab.click("Record this gift")
    expect tab.is_visible("Gift #1 is recorded. Its $5 unlocked $0.")
  })
}

test "a day before 2000 is refused ahead of a listed name, and a future day isn't"
    with scenarios, test_tabs {
  play(() => {
    tab = open_appeal().sam.open_tab("/")
    describe_gift(tab, "Bo Chen", not_listed, "5")
    for day in ["2027-03-01", "2027-03-02"] {
      tab.type("Date received", day)
      expect tab.has_text(css(".desk .alert"), "Bo Chen is already on the list.")
    }

    tab.type("Date received", "1999-12-31")
    expect tab.texts(css(".desk .alert")) == ["A gift can't be received before January 1, 2000."]
  })
}

test "a gift is recorded as its fields read, or not at all" with scenarios, test_tabs {
  set_time_limit(2m)
  (amount, cents) = each(("1,040.5", some(104_050)), ("12,50", none), ("0", none), ("", none))
  (day, is_day) = each(("2027-02-15", true), ("0027-02-15", false), ("", false))
  play(() => {
    office = open_office()
    tab = office.sam.open_tab("/")
    describe_gift(tab, "Ann Lee", not_listed, "100")
    tab.type("Date received", "2027-02-03")
    tab.type("Amount", amount)
    tab.type("Date received", day)
    if tab.is_visible("Record this gift") { tab.click("Record this gift") }
    if is_day and cents is not none {
      saved = office.sam.send(Server.gifts.one(1)).gift
      expect saved.amount.units == cents and saved.received == date(day)
    } else {
      expect stored_rows("gifts").is_empty()
    }
  })
}

test "the date follows today past midnight, unless one has been typed" with scenarios, test_tabs {
  is_typed = each(false, true)
  play(() => {
    tab = open_office().sam.open_tab("/")
    if is_typed { tab.type("Date received", "2027-02-15") }
    move_clock(24h)
    wait(5s)
    expect tab.value("Date received") == if is_typed { "2027-02-15" } else { "2027-03-02" }
  })
}

test "a note can't be typed while its gift is being saved without it" with scenarios, test_tabs {
  play(() => {
    tab = open_office().sam.open_tab("/")
    describe_gift(tab, "Ann Lee", not_listed, "100")
    tab.set_network(:late_reply(1s))
    tab.click("Record this gift")
    expect tab.is_disabled("Note for staff")
  })
}

test "nothing on the desk takes a change during a save, and it all does afterwards"
    with scenarios, test_tabs {
  set_time_limit(2m)
  (is_listed, is_saved) = (each(false, true), each(false, true))
  play(() => {
    office = open_office()
    if is_listed { _ = office.give("Ann Lee", 5) }
    tab = office.sam.open_tab("/")
    describe_gift(tab, "Ann Lee", if is_listed { "Ann Lee" } else { not_listed }, "100")
    tab.set_network(if is_saved { :late_reply(1s) } else { :late_request(1s) })
    tab.click("Record this gift")
    controls = ".desk > :first-child :is(input, button)"
    expect tab.count(css(controls)) >= 4 and tab.count(css("{controls}:enabled")) == 0

    if not is_saved { _ = office.add_pledge(march_terms(office.acme_id)) }
    wait(5s)
    expect tab.count(css("{controls}:disabled")) == 0
    expect tab.value("Amount") == if is_saved { "" } else { "100" }
  })
}
