import test_tabs { css }
import server/scenarios
import ./main { play }
import ./office { from_unlisted, march_terms, open_office, record_as }
import ./desk

test "donors' totals leave out void gifts, and their details can be corrected"
    with scenarios, test_tabs {
  play(() => {
    office = open_office()
    _ = office.add_pledge(march_terms(office.acme_id, donor_limit: 250))
    _ = (office.give("Bo Chen", 200), office.give("ann Lee", 40), office.give("Bo Chen", 100))
    office.sam.send(Server.gifts.void(office.give("ann Lee", 900), "A slip"))
    tab = office.sam.open_tab("/donors")
    expect tab.texts(css("tbody td")).filter(it => not it.is_empty())
      == ["ann Lee", "1", "$40", "$40", "Bo Chen", "2", "$300", "$250"]
    tab.visit("/donors?sort=-given")
    expect tab.texts(css("tbody a")) == ["Bo Chen", "ann Lee"]

    tab.click("Bo Chen")
    expect tab.texts(css("dd")) == ["2", "$300", "$250"]
      and tab.texts(css("tbody a")) == ["#3", "#1"]
    tab.click("Edit")
    tab.type("Name", "Ann Lee")
    tab.click("Save")
    expect tab.has_text(css("dialog"), "ann Lee is already on the list.")
    tab.type("Name", "Bo Chen")
    tab.type("Email", "bo@example.com")
    tab.click("Save")
    expect tab.is_visible("bo@example.com")
  })
}

test "a donor who is renamed keeps their used limit, and a sponsor can't reach them"
    with scenarios {
  play(() => {
    office = open_office()
    _ = office.add_pledge(march_terms(office.acme_id, donor_limit: 100))
    _ = office.give("Ann Lee", 100)
    ann = copy office.sam.send(Server.donors.suggest("ANN"))[0]
    renaming =
      Server.donors.update(ann.id, Edit.of(ann.details, Donor { ..ann.details, name: "Ann Ruiz" }))
    expect office.acme.send(renaming) fails e and e.kind is :forbidden
    expect office.acme.send(Server.donors.one(ann.id)) fails e and e.kind is :forbidden
    expect office.acme.send(Server.donors.list(Query {})) fails e and e.kind is :forbidden
    _ = office.sam.send(renaming)
    _ = office.give("Ann Ruiz", 100, separate_from: [1])
    expect office.matched() == [100]
  })
}

test "a correction can't list someone twice" with scenarios {
  play(() => {
    office = open_office()
    _ = (office.give("?", 5), office.give("Ann Lee", 5), office.give("Bo Chen", 5))
    (ann, bo) = (
      copy office.sam.send(Server.donors.suggest("Ann"))[0],
      copy office.sam.send(Server.donors.suggest("Bo"))[0],
    )
    with_address = Donor { ..ann.details, email: Email.read("ann@example.com") }
    _ = office.sam.send(Server.donors.update(ann.id, Edit.of(ann.details, with_address)))
    for details in [
      Donor { ..bo.details, name: "? " },
      Donor { ..bo.details, name: "ann lee" },
      Donor { ..bo.details, email: Email.read("Ann+2@example.com") },
    ] {
      expect office.sam.send(Server.donors.update(bo.id, Edit.of(bo.details, details))) fails e
        and e.message.contains("already on the list")
    }
  })
}

test "a company that gives isn't crowded out of the search by its employees" with scenarios {
  play(() => {
    sam = open_office().sam
    _ = record_as(sam, from_unlisted("Birch Bank", ""))
    for number in 0..8 {
      _ = record_as(sam, from_unlisted("Teller {number}", "teller{number}@birchbank.example"))
    }

    expect sam.send(Server.donors.suggest("Birch Bank"))[0].details.name == "Birch Bank"
  })
}

// Otherwise staff are told that someone is on the list, and can't choose them.
test "whoever is already on the list is offered first, however many others fit" with scenarios {
  play(() => {
    sam = open_office().sam
    _ = record_as(sam, from_unlisted("Ann O'Lee-Ruiz", "ann@example.com"))
    for number in 0..max_suggestions {
      _ = record_as(sam, from_unlisted("Jo {number}", "o'lee-ruiz{number}.joann@example.com"))
    }

    names: List<Text> = ["Ann O'Lee-Ruiz", "ann olee ruiz", "ANN O LEE, RUIZ."]
    for typed in names + ["ann@example.com", " Ann+gala@Example.com "] {
      again = if typed.has('@') { from_unlisted("", typed) } else { from_unlisted(typed, "") }
      expect sam.send(Server.desk.preview(again)) is :no_quote(why) and why.contains("already")
      offered = sam.send(Server.donors.suggest(typed)).map(it => it.details.name)
      expect offered.first() == "Ann O'Lee-Ruiz" and Set.of(offered).size == offered.size
    }
  })
}
