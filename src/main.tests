// Scenes run the real main on a simulated network, disk and clock.
import test_tabs { css, open_tab }
import server/scenarios
import ./logins { code_mailed_to, sign_in_by_form }
import ./office { describe_gift, open_appeal, open_office }  // The last two are for stet eval.

// Starts the server and runs a scene. Put any settings that the server needs here, as in "LIMIT=5".
pub fn play(scene: fn()) {
  settings: [Str] = [
    "ADMIN_EMAIL=admin@example.com",
    "ADMIN_PASSWORD=a-password",
    "SMTP={scenarios.mail_relay_address("smtp")}",
    "MAIL_FROM=app@example.com",
    "SITE_URL=https://app.example",
  ]

  scenarios.run(main, settings: settings, scene)
}

test "README.md's example shows the figures that it says" with scenarios, test_tabs {
  play(() => {
    (tab, since) = (open_tab("/"), scenarios.checkpoint())
    sign_in_by_form(tab, "admin", "a-password")
    tab.click("People")
    tab.click("Invite someone")
    tab.type("Their name", "Acme")
    tab.type("Their email", "acme@example.com")
    tab.click("Invite")

    tab.click("Pledges")
    tab.click("New pledge")
    tab.type("Name of the pledge", "Spring match")
    tab.type("Sponsor", "Acme (acme@example.com)")
    tab.type("First day", "2027-01-01")
    tab.type("Last day", "2099-12-31")
    tab.type("Overall cap", "1000")
    tab.type("Limit per donor", "250")
    tab.click("Add pledge")

    tab.click("Gift desk")
    describe_gift(tab, "Ann Lee", "Someone who isn't on the list", "300")
    expect tab.texts(css(".headline > *, .verdicts small")) == [
      "Yes, it unlocks $250",
      "Recorded now, this $300 gift becomes $550.",
      "This donor has $250 left of its $250 limit per donor.",
    ]
    tab.click("Record this gift")
    expect tab.is_visible("Gift #1 is recorded. Its $300 unlocked $250.")

    tab.visit("/reset#{code_mailed_to("acme@example.com", since)}")
    tab.type("Password", "another-password")
    tab.click("Set password")
    tab.click("Sign in with it")
    sign_in_by_form(tab, "acme", "another-password")
    expect tab.texts(css(".stats > :first-child > *")) == ["Owed so far", "$250"]
    expect tab.is_visible("$250 of $1,000 matched") and not tab.screen().contains("Ann Lee")
  })
}
