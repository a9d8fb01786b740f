import calls { Edit }
import test_tabs { css }
import server/scenarios { wait }
import ./logins { invited }
import ./main { play }
import ./office { date, march_terms, open_office }
import ./terms { Terms }
import ./pledges

test "only a manager changes payments, and no other sponsor sees them" with scenarios {
  play(() => {
    office = open_office()
    id = office.add_pledge(march_terms(office.acme_id))
    office.manager.send(Server.payments.add(id, Seen.of(0), 10, date("2027-03-01")))
    payment_id = office.acme.send(Server.payments.list(id))[0].id
    for caller in [copy office.sam, copy office.acme] {
      expect caller.send(Server.payments.add(id, Seen.of(10), 10, date("2027-03-01"))) fails e
        and e.kind is :forbidden
      expect caller.send(Server.payments.remove(id, payment_id)) fails e and e.kind is :forbidden
    }

    expect invited("Bolt").0.send(Server.payments.list(id)) fails e and e.kind is :not_found
  })
}

test "a payment is refused from an old screen, for a future day, or past the cap" with scenarios {
  play(() => {
    office = open_office()
    (id, today) = (office.add_pledge(march_terms(office.acme_id)), date("2027-03-01"))
    office.manager.send(Server.payments.add(id, Seen.of(0), 400, today))
    expect office.manager.send(Server.payments.add(id, Seen.of(0), 400, today)) fails e
      and e.message.contains("changed since")
    expect office.manager.send(Server.payments.add(id, Seen.of(400), 1, date("2027-03-02"))) fails e
      and e.message == "That day hasn't come yet."
    expect office.manager.send(Server.payments.add(id, Seen.of(400), 600.01, today)) fails e
      and e.message.contains("past the $1,000 cap")
    office.manager.send(Server.payments.add(id, Seen.of(400), 600, today))
  })
}

test "a cap can't be lowered below what has been paid" with scenarios {
  play(() => {
    office = open_office()
    was = march_terms(office.acme_id, cap: 600)
    id = office.add_pledge(was)
    office.manager.send(Server.payments.add(id, Seen.of(0), 500, date("2027-03-01")))
    for lowered in [Terms { ..was, cap: 100 }, Terms { ..was, cap: 499.99 }] {
      expect office.manager.send(Server.pledges.update(id, Edit.of(was, lowered))) fails e
        and e.message == "The cap can't go below the $500 that has been paid."
    }

    _ = office.manager.send(Server.pledges.update(id, Edit.of(was, Terms { ..was, cap: 500 })))
  })
}

test "a sponsor owes what's matched less what's paid, pledge by pledge" with scenarios, test_tabs {
  play(() => {
    office = open_office()
    (large, small) = (
      office.add_pledge(march_terms(office.acme_id)),
      office.add_pledge(march_terms(office.acme_id, cap: 500, donor_limit: 50)),
    )
    _ = office.give("Ann Lee", 300)
    (tab, theirs) = (office.manager.open_tab("/"), office.acme.open_tab("/"))
    for (id, amount) in [(large, "120"), (small, "80")] {
      tab.visit("/pledges/{id}")
      tab.click("Add a payment")
      tab.type("Amount", amount)
      tab.click("Save payment")
    }

    wait(3s)
    expect tab.texts(css("dd")) == ["$0", "$50", "of $500 pledged", "$80", "$30 of it in advance"]
    expect theirs.texts(css("dd"))
      == ["$180", "$350", "of $1,500 pledged", "$200", "$30 of it in advance"]
    expect theirs.texts(css(".figures .muted")) == ["$180 owed", "$0 owed"]
    theirs.visit(tab.address())
    expect theirs.texts(css(".list li > *")) == ["Mar 1, 2027", "$80"]
      and not theirs.is_visible("Add a payment")
    tab.click("Remove the payment of $80")
    tab.click("Remove")
    expect tab.texts(css("dd")) == ["$50", "$50", "of $500 pledged", "$0"]
  })
}
