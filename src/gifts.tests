import test_tabs { css }
import server/scenarios
import ./main { play }
import ./office { march_terms, open_office, record_as }

test "a voided gift frees its match for later gifts, and not for those already recorded"
    with scenarios {
  play(() => {
    office = open_office()
    _ = office.add_pledge(march_terms(office.acme_id, cap: 150, donor_limit: 100))
    (first, second) = (office.give("Ann", 100), office.give("Bo", 100))
    office.sam.send(Server.gifts.void(first, "It bounced"))
    expect office.matched() == [50]
    expect office.sam.send(Server.gifts.one(second)).gift.unlocked == 50
    expect office.manager.send(Server.gifts.void(first, "Again")) fails e
      and e.message == "This gift has already been voided."
    _ = office.give("Ann", 100)
    expect office.matched() == [150]
  })
}

test "staff void only the gifts that they recorded, and a manager any" with scenarios {
  play(() => {
    office = open_office()
    (sams, managers) = (office.give("Ann", 5), record_as(office.manager, office.proposal("Bo", 5)))
    expect not office.sam.send(Server.gifts.one(managers)).may_void
    expect office.sam.send(Server.gifts.void(managers, "No")) fails e and e.kind is :forbidden
    expect office.acme.send(Server.gifts.void(sams, "No")) fails e and e.kind is :forbidden
    expect office.acme.send(Server.gifts.one(sams)) fails e and e.kind is :forbidden
    office.manager.send(Server.gifts.void(sams, "Entered twice"))
  })
}

// ## Through the page

test "a gift's screen lists its matches, and voids it" with scenarios, test_tabs {
  play(() => {
    office = open_office()
    _ = office.add_pledge(march_terms(office.acme_id))
    _ = office.add_pledge(march_terms(office.acme_id, cap: 30))
    _ = office.give("Ann Lee", 100)
    tab = office.sam.open_tab("/gifts/1")
    expect tab.texts(css("dd")) == ["$100", "$130", "$230"]
    expect tab.texts(css(".list b")) == ["$100", "$30"]
    tab.click("Void this gift")
    tab.type("Reason", "It bounced")
    tab.click("Void it")
    expect tab.is_visible("Sam voided this gift and its matches on Mar 1, 2027: It bounced")
    expect not tab.is_visible("Void this gift") and office.matched() == [0, 0]
    tab.visit("/gifts/2")
    expect tab.is_visible("There's no such gift.")
  })
}

test "the ledger lists gifts newest first, and can be sorted, searched and downloaded"
    with scenarios, test_tabs {
  play(() => {
    office = open_office()
    tab = office.sam.open_tab("/gifts")
    expect tab.is_visible("No gifts have been recorded yet.")
    _ = office.give("Zoë Lee", 100)
    _ = office.add_pledge(march_terms(office.acme_id, donor_limit: 250))
    _ = office.give("Bo Chen", 300)
    office.sam.send(Server.gifts.void(office.give("Zoë Lee", 20), "Entered twice"))
    tab.reload()
    expect tab.texts(css("tbody a")) == ["#3", "#2", "#1"]
    expect tab.texts(css("tbody span")) == ["$20", "Void", "$300", "+$250", "$100", "Not matched"]
    tab.visit("/gifts?sort=amount")
    expect tab.texts(css("tbody a")) == ["#3", "#1", "#2"]
    tab.visit("/gifts?search=zoe")
    expect tab.texts(css("tbody a")) == ["#3", "#1"]
    second_page = office.sam.send(Server.gifts.list(Query { page: 2, page_size: 2 }))
    expect second_page.total == 3 and second_page.rows.map(it => it.number) == [1]
    expect office.sam.send(Server.gifts.as_csv()).replace("\"", "").lines()[1..] == [
      "1,2027-03-01,Zoë Lee,100.00,0.00,,",
      "2,2027-03-01,Bo Chen,300.00,250.00,,",
      "3,2027-03-01,Zoë Lee,,,20.00,",
    ]
  })
}
