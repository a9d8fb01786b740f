import calls { Edit }
import test_tabs { css, open_tab }
import server/scenarios { anonymous, checkpoint, wait }
import ./logins { invited, sign_in_by_form, signed_in }
import ./main { play }
import ./office { march_terms, open_office, quote_for }
import ./people

test "signing in takes the right password, which its owner can change" with scenarios, test_tabs {
  play(() => {
    (_, tab) = (invited("ann"), open_tab("/"))
    sign_in_by_form(tab, "ann", "a-wrong-one")
    expect tab.is_visible("Those details don't match an account.")
    sign_in_by_form(tab, "ann", "a-password")
    tab.visit("/account")
    tab.type("Current password", "a-password")
    tab.type("New password", "another-password")
    tab.click("Change password")
    expect tab.is_visible("Your password has been changed.")
  })
}

test "nobody joins without an invitation" with scenarios {
  play(() => {
    (since, code) = (checkpoint(), each(none, some(""), some("k7qm-2x9d-ht4b")))
    refusal = anonymous().post_call(Server.account.join("Zed", "zed@x.org", "a-password", code))
    expect refusal.status() == 403 and refusal.contains("You need an invitation to join.")
    wait(1m)
    expect since.outgoing_calls("MAIL zed@x.org").is_empty()
    expect anonymous().send(Server.account.sign_in("zed@x.org", "a-password")) fails _
    expect signed_in("admin").send(Server.people.list()).map(it => it.email)
      == ["admin@example.com"]
  })
}

test "a visitor can sign in or ask for a link, and isn't offered an account"
    with scenarios, test_tabs {
  play(() => {
    expect open_tab("/").texts(css(".sign-in :is(a, button)"))
      == ["Sign in", "Forgot your password?"]
  })
}

test "someone changes their own name" with scenarios, test_tabs {
  play(() => {
    manager = signed_in("admin")
    tab = manager.open_tab("/account")
    tab.type("Your name", "Maya Ortiz")
    tab.click("Change name")
    expect manager.send(Server.account.me()).name == "Maya Ortiz"
  })
}

test "a sponsor can't take another's name, and their page doesn't offer it"
    with scenarios, test_tabs {
  play(() => {
    (office, _) = (open_office(), invited("Bolt"))
    _ = office.add_pledge(march_terms(office.acme_id))
    expect office.acme.send(Server.account.rename(Edit.of("Acme", "Bolt"))) fails e
      and e.kind is :forbidden
    expect quote_for(office.sam, office.proposal("Ann", 5)).lines.map(it => it.sponsor) == ["Acme"]
    tab = office.acme.open_tab("/account")
    expect tab.is_visible("Change password") and not tab.is_visible("Change name")
  })
}
