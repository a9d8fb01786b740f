import calls { Edit }
import test_tabs { open_tab }
import server/scenarios { TestClient, anonymous, checkpoint, kill, start }
import ./account
import ./logins { code_mailed_to, follow_link, id_of, invited, signed_in }
import ./main { play }
import ./office { march_terms, open_office, quote_for }
import ./people
import ./reset
import ./roles { Role }
import ./donors

test "a manager invites someone as staff, demotes them, and disables them"
    with scenarios, test_tabs {
  play(() => {
    (office, since) = (signed_in("admin").open_tab("/account"), checkpoint())
    office.click("People")
    office.click("Invite someone")
    office.type("Their name", "ann")
    office.type("Their email", "ann@example.com")
    office.type("Their role", "staff")
    office.click("Invite")

    ann = follow_link(code_mailed_to("ann@example.com", since), "ann@example.com")
    expect ann.send(Server.account.me()).is_staff
    office.click("Manage ann@example.com")
    office.click("Make ann@example.com sponsor")
    expect not ann.send(Server.account.me()).is_staff
    office.click("Disable account")
    expect ann.send(Server.people.list()) fails e and e.kind is :signed_out
  })
}

test "staff can't list, invite or change anyone" with scenarios {
  play(() => {
    ((ann, _), _, _) = (invited("ann", :staff), invited("bo", :staff), invited("acme"))
    expect ann.send(Server.people.list()) fails e and e.kind is :forbidden
    for role in Role.all {
      expect ann.send(Server.people.invite("cy", "cy@example.com", role)) fails e
        and e.kind is :forbidden
    }

    for person in signed_in("admin").send(Server.people.list()) {
      expect ann.send(Server.people.set_disabled(person.id, true)) fails e and e.kind is :forbidden
      expect ann.send(Server.people.set_role(person.id, :staff)) fails e and e.kind is :forbidden
      expect ann.send(Server.people.withdraw(person.id)) fails e and e.kind is :forbidden
    }
  })
}

test "a manager can disable another, even the first, but not themselves" with scenarios {
  play(() => {
    ((ann, ann_id), first) = (invited("ann", :manager), signed_in("admin"))
    ann.send(Server.people.set_disabled(id_of(ann, "admin"), true))
    expect first.send(Server.people.list()) fails e and e.kind is :signed_out
    expect ann.send(Server.people.set_disabled(ann_id, true)) fails e and e.kind is :forbidden
  })
}

test "someone who has a pledge stays a sponsor, even if they're invited again" with scenarios {
  play(() => {
    office = open_office()
    office.manager.send(Server.people.invite("Bolt", "bolt@example.com", :sponsor))
    id = id_of(office.manager, "bolt")
    _ = office.add_pledge(march_terms(id))
    for call in [
      Server.people.set_role(id, :staff),
      Server.people.withdraw(id),
      Server.people.invite("Bolt", "bolt@example.com", :staff),
    ] {
      expect office.manager.send(call) fails e and e.message.contains("have to stay a sponsor")
    }
  })
}

test "naming a sponsor in ADMIN_EMAIL doesn't make them a manager" with scenarios {
  play(() => {
    office = open_office()
    _ = office.add_pledge(march_terms(office.acme_id))
    kill()
    start(["ADMIN_EMAIL=acme@example.com"])
    expect not office.acme.send(Server.account.me()).is_staff
  })
}

test "a clerk who becomes a sponsor can't fetch a donor's name by repeating an old call"
    with scenarios {
  play(() => {
    (office, (cy, cy_id)) = (open_office(), invited("Cy", :staff))
    _ = office.give("Ann Lee", 5)
    ann = copy cy.send(Server.donors.suggest("Ann"))[0]
    same_call = cy.with_header("idempotency-key", "k1")
    saving = Server.donors.update(ann.id, Edit.of(ann.details, ann.details))
    expect same_call.post_call(saving).contains("Ann Lee")
    office.manager.send(Server.people.set_role(cy_id, :sponsor))
    _ = office.add_pledge(march_terms(cy_id))
    repeated = same_call.post_call(saving)
    expect repeated.status() == 403 and not repeated.contains("Ann Lee")
  })
}

test "an invitation's link ends if it's withdrawn, disabled or sent again" with scenarios {
  ending = each("withdrawn", "disabled", "sent again")
  play(() => {
    (manager, since) = (signed_in("admin"), checkpoint())
    manager.send(Server.people.invite("Cy", "cy@example.com", :manager))
    (code, id) = (code_mailed_to("cy@example.com", since), id_of(manager, "cy"))
    match ending {
      "withdrawn" => manager.send(Server.people.withdraw(id))
      "disabled" => manager.send(Server.people.set_disabled(id, true))
      else => manager.send(Server.people.invite("Cy", "cy@example.com", :sponsor))
    }

    expect anonymous().send(Server.reset.set_password(code, "a-password")) fails e
      and e.message == "This link has been used or has expired."
  })
}

// ## A sponsor's name

test "a manager renames a sponsor, and previews show that" with scenarios, test_tabs {
  play(() => {
    office = open_office()
    _ = office.add_pledge(march_terms(office.acme_id))
    tab = office.manager.open_tab("/people")
    tab.click("Manage acme@example.com")
    tab.type("Their name", "Acme Foundation")
    tab.click("Change name")
    expect quote_for(office.sam, office.proposal("Ann", 5)).lines.map(it => it.sponsor)
      == ["Acme Foundation"]
    tab.click("Done")
    tab.click("Manage sam@example.com")
    expect tab.is_visible("Disable account") and not tab.is_visible("Change name")
  })
}

test "only a manager renames a sponsor, and staff rename only themselves" with scenarios {
  play(() => {
    office = open_office()
    renaming = Server.people.rename_sponsor(office.acme_id, Edit.of("Acme", "Bolt"))
    for caller in [copy office.sam, copy office.acme] {
      expect caller.send(renaming) fails e and e.kind is :forbidden
    }

    sam_id = id_of(office.manager, "sam")
    expect office.manager.send(Server.people.rename_sponsor(sam_id, Edit.of("Sam", "Bo"))) fails e
      and e.kind is :forbidden
    _ = office.sam.send(Server.account.rename(Edit.of("Sam", "Sam Reyes")))
    expect office.manager.send(Server.people.list()).map(it => it.name).sorted()
      == ["Acme", "Manager", "Sam Reyes"]
  })
}
