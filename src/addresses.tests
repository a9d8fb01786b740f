// A manager changes a sponsor's address.
import calls { Seen }
import test_tabs
import server/scenarios { TestClient, anonymous, as_user, checkpoint }
import ./account { code_mailed_to }
import ./main { play }
import ./office { Office, date, open_office }
import ./payments
import ./pledges
import ./reset

// Returns the code that's mailed to the new address.
fn change_by_page(office: Office, was: Str, now: Str) -> Text {
  (tab, since) = (office.manager.open_tab("/people"), checkpoint())
  tab.click("Manage {was}")
  tab.type("Their email", now)
  tab.click("Change address")
  code = code_mailed_to(now, since)
  tab.close()
  code
}

fn follow_link(code: Str, address: Str, password: Str) -> TestClient {
  anonymous().send(Server.reset.set_password(code, password))
  as_user(address).with_login(anonymous().post_call(Server.account.sign_in(address, password)))
}

fn is_dead_link(code: Str) -> Bool {
  anonymous()
    .post_call(Server.reset.set_password(code, "a-thiefs-password"))
    .contains("This link has been used or has expired.")
}

test "a sponsor whose address was mistyped can still get to their pledge"
    with scenarios, test_tabs {
  play(() => {
    office = open_office()
    invitee = office.add_two_pledges()
    _ = office.give("Ann Lee", 100)
    pledge_id = copy office.sam.send(Server.pledges.list())[0].id
    office.manager.send(Server.payments.add(pledge_id, Seen.of(0), 40, date("2027-03-01")))

    code = change_by_page(office, "ruth@exmaple.org", "ruth@example.org")
    expect is_dead_link(invitee.code)
    listed = follow_link(code, "ruth@example.org", "a-password").send(Server.pledges.list())
    expect listed.map(it => (it.id, it.sponsor)) == [(pledge_id, "Ruth Cole")]
    expect listed[0].matched == 100 and listed[0].paid == 40 and listed[0].owed == 60
    _ = office.give("Ann Lee", 200)
    expect office.matched() == [250, 250]
  })
}
