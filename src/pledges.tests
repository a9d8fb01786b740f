import server/scenarios { anonymous }
import ./main { play }
import ./office { march_terms, open_office }
import ./people { invited }

test "staff see every pledge, a sponsor their own, and a visitor none" with scenarios {
  play(() => {
    (office, (_, bolt_id)) = (open_office(), invited("Bolt"))
    _ = office.add_pledge(march_terms(office.acme_id))
    _ = office.add_pledge(march_terms(bolt_id))
    expect office.sam.send(Server.pledges.list()).map(it => it.sponsor) == ["Acme", "Bolt"]
    expect office.acme.send(Server.pledges.list()).map(it => it.sponsor) == ["Acme"]
    expect anonymous().send(Server.pledges.list()) fails e and e.kind is :signed_out
  })
}

test "only a manager enters a pledge, and only for a sponsor" with scenarios {
  play(() => {
    (office, (_, clerk_id)) = (open_office(), invited("Cy", :staff))
    adding = Server.pledges.add(march_terms(office.acme_id))
    expect office.sam.send(adding) fails e and e.message == "Only a manager can do that."
    expect office.acme.send(adding) fails e and e.kind is :forbidden
    for id in [clerk_id, "nobody"] {
      expect office.add_pledge(march_terms(id)) fails e
        and e.message == "Choose one of the sponsors."
    }
  })
}
