import test_tabs { css }
import server/scenarios { anonymous }
import ./logins { invited }
import ./main { play }
import ./office { date, march_terms, open_office }

test "staff see every pledge, a sponsor their own, and a visitor none" with scenarios {
  play(() => {
    (office, (_, bolt_id)) = (open_office(), invited("Bolt"))
    _ = office.add_pledge(march_terms(office.acme_id))
    _ = office.add_pledge(march_terms(bolt_id))
    expect office.sam.send(Server.pledges.list()).map(it => it.sponsor) == ["Acme", "Bolt"]
    expect office.acme.send(Server.pledges.list()).map(it => it.sponsor) == ["Acme"]
    expect anonymous().send(Server.pledges.list()) fails e and e.kind is :signed_out
  })
}

test "only a manager enters a pledge, and only for a sponsor" with scenarios {
  play(() => {
    (office, (_, clerk_id)) = (open_office(), invited("Cy", :staff))
    adding = Server.pledges.add(march_terms(office.acme_id))
    expect office.sam.send(adding) fails e and e.message == "Only a manager can do that."
    expect office.acme.send(adding) fails e and e.kind is :forbidden
    for id in [clerk_id, "nobody"] {
      expect office.add_pledge(march_terms(id)) fails e
        and e.message == "Choose one of the sponsors."
    }
  })
}

test "nobody but a manager edits or deletes a pledge, and not from an old screen" with scenarios {
  play(() => {
    office = open_office()
    was = march_terms(office.acme_id)
    id = office.add_pledge(was)
    for caller in [copy office.sam, copy office.acme] {
      expect caller.send(Server.pledges.update(id, Edit.of(was, was))) fails e
        and e.kind is :forbidden
      expect caller.send(Server.pledges.delete(id, Seen.of(was))) fails e and e.kind is :forbidden
    }

    _ = office.manager.send(Server.pledges.update(id, Edit.of(was, Terms { ..was, cap: 5 })))
    expect office.manager.send(Server.pledges.update(id, Edit.of(was, Terms {
      ..was,
      cap: 6,
    }))) fails e and e.message.contains("changed")

    expect office.manager.send(Server.pledges.delete(id, Seen.of(was))) fails e
      and e.message.contains("changed")
  })
}

test "a pledge's new terms have to allow the matches that it has made" with scenarios {
  play(() => {
    (office, (_, bolt_id)) = (open_office(), invited("Bolt"))
    was = Terms { ..march_terms(office.acme_id, donor_limit: 100), starts: date("2027-02-01") }
    id = office.add_pledge(was)
    _ = office.give("Ann", 300)
    refused: List<(Terms, Text)> = [
      (Terms { ..was, cap: 99.99 }, "can't go below $100"),
      (Terms { ..was, donor_limit: 99 }, "can only be raised"),
      (Terms { ..was, starts: date("2027-02-02") }, "first day is fixed"),
      (Terms { ..was, ends: date("2027-02-28") }, "can't end before Mar 1, 2027"),
      (Terms { ..was, new_donors_only: true }, "whom it covers is fixed"),
      (Terms { ..was, sponsor_id: bolt_id }, "keeps its sponsor"),
    ]
    for (terms, why) in refused {
      expect office.manager.send(Server.pledges.update(id, Edit.of(was, terms))) fails e
        and e.message.contains(why)
    }

    expect office.manager.send(Server.pledges.delete(id, Seen.of(was))) fails e
      and e.message.contains("can't be deleted")

    raised = Terms { ..was, donor_limit: 130, ends: date("2027-03-01") }
    _ = office.manager.send(Server.pledges.update(id, Edit.of(was, raised)))
    expect office.matched() == [100]
    _ = office.give("Ann", 50)
    expect office.matched() == [130]
  })
}

// ## Through the page

test "a manager enters a pledge, and is told what's wrong with it" with scenarios, test_tabs {
  play(() => {
    office = open_office()
    tab = office.manager.open_tab("/pledges")
    expect tab.is_visible("No pledges have been entered yet.")
    tab.click("New pledge")
    tab.type("Name of the pledge", "Spring match")
    tab.type("Sponsor", office.acme_id)
    tab.type("First day", "2027-03-01")
    tab.type("Last day", "2027-02-28")
    tab.type("Overall cap", "0")
    tab.type("Limit per donor", "250.50")
    tab.click("New donors only")
    tab.click("Add pledge")
    expect tab.is_visible("Enter an amount from $0.01 to $1 billion.")
    tab.type("Overall cap", "5,000")
    tab.click("Add pledge")
    expect tab.has_text(css("form"), "The last day can't be before the first.")
    tab.type("Last day", "2027-03-31")
    tab.click("Add pledge")
    expect office.sam.send(Server.pledges.list()).map(it => it.terms)
      == [march_terms(office.acme_id, cap: 5_000, donor_limit: 250.50, new_donors_only: true)]
  })
}

test "each card shows its pledge's status, terms and figures" with scenarios, test_tabs {
  play(() => {
    office = open_office()
    march = march_terms(office.acme_id)
    _ = office.add_pledge(Terms { ..march, starts: date("2026-12-01"), ends: date("2027-02-28") })
    _ = office.add_pledge(Terms { ..march, cap: 40, new_donors_only: true })
    _ = office.add_pledge(Terms { ..march, starts: date("2027-03-02") })
    _ = office.add_pledge(Terms { ..march, ends: date("2027-03-01"), donor_limit: 60.50 })
    _ = office.give("Ann Lee", 100)
    tab = office.sam.open_tab("/pledges")
    expect tab.texts(css(".badge")) == ["Matching now", "Not started", "Cap reached", "Ended"]
    expect tab.texts(css(".dates")) == [
      "Mar 1, 2027",
      "Mar 2 to Mar 31, 2027",
      "Mar 1 to Mar 31, 2027",
      "Dec 1, 2026 to Feb 28, 2027",
    ]
    expect tab.texts(css(".covers"))[..3] == [
      "All donors, up to $60.50 each",
      "All donors, no limit per donor",
      "New donors only, no limit per donor",
    ]
    expect tab.texts(css(".figures > span"))[..2] == ["$60.50 of $1,000 matched", "$60.50 owed"]
    expect not tab.is_visible("New pledge")
    tab.click("Gift desk")
    expect tab.texts(css(".list b")) == ["$939.50 left"]
  })
}

test "a manager edits a pledge, and deletes it while it's unused" with scenarios, test_tabs {
  play(() => {
    office = open_office()
    tab = office.manager.open_tab("/pledges/{office.add_pledge(march_terms(office.acme_id))}")
    tab.click("Edit")
    tab.type("Overall cap", "2500")
    tab.click("Save")
    expect tab.is_visible("of $2,500 pledged")
    tab.click("Edit")
    tab.click("Delete pledge")
    tab.click("Delete")
    expect tab.is_visible("No pledges have been entered yet.")
  })
}
