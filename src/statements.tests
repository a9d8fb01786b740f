import test_tabs { css }
import server/scenarios { wait }
import ./gifts
import ./logins { invited }
import ./main { play }
import ./office { march_terms, open_office }
import ./pledges

test "someone else's pledge looks like one that doesn't exist" with scenarios {
  play(() => {
    (office, (bolt, _)) = (open_office(), invited("Bolt"))
    for id in [office.add_pledge(march_terms(office.acme_id)), "nothing"] {
      expect bolt.send(Server.pledges.one(id)) fails e and e.message == "There's no such pledge."
      expect bolt.send(Server.statements.lines(id, Query {})) fails e and e.kind is :not_found
      expect bolt.send(Server.statements.as_csv(id)) fails e and e.kind is :not_found
    }
  })
}

test "a sponsor's statement follows the gifts, and names no donor" with scenarios, test_tabs {
  play(() => {
    (office, (_, bolt_id)) = (open_office(), invited("Bolt"))
    _ = office.add_pledge(march_terms(bolt_id, title: "Bolt's match"))
    _ = office.give("Ann Lee", 7)
    id = office.add_pledge(march_terms(office.acme_id, donor_limit: 250))
    tab = office.acme.open_tab("/")
    expect tab.texts(css("h2")) == ["Spring match"] and tab.texts(css("nav a")) == ["Your pledges"]
    tab.click("Spring match")
    expect tab.is_visible("No gifts have been matched yet.")

    (_, bounced, _) =
      (office.give("Ann Lee", 400), office.give("Bo Chen", 60), office.give("Cy Diaz", 12.50))
    office.sam.send(Server.gifts.void(bounced, "Bo Chen's check bounced"))
    wait(3s)
    expect tab.texts(css("dd")) == ["$262.50", "$262.50", "of $1,000 pledged", "$0"]
    expect tab.texts(css("tbody td")) == [
      "Mar 1, 2027", "$12.50", "$262.50", "Mar 1, 2027 Void", "$60", "$250", "Mar 1, 2027", "$250",
      "$250",
    ]
    expect office.acme.send(Server.statements.as_csv(id)).replace("\"", "").lines()[1..]
      == ["1,2027-03-01,250.00,250.00", "3,2027-03-01,12.50,262.50"]
  })
}
