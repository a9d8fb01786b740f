// Restoring a gift from its page. Its question about a repeated gift is in question_page.tests.
import test_tabs { BrowserTab, css }
import server/scenarios { TestClient, wait }
import ./gifts
import ./logins { invited }
import ./main { play }
import ./office { Office, open_appeal }

with scenarios, test_tabs

// Sam has voided gift 2, which is $50 from Bo Chen, and had $50 from each pledge.
fn after_a_void() -> Office {
  office = open_appeal()
  office.sam.send(Server.gifts.void(2, "Check bounced"))
  office
}

fn open_form(staff: TestClient) -> BrowserTab {
  tab = staff.open_tab("/gifts/2")
  tab.click("Restore this gift")
  tab.type("Reason", "It cleared")
  tab
}

test "a void gift's page restores it, and lists who did what, when and why" {
  set_time_limit(2m)
  play(() => {
    office = after_a_void()
    expect not invited("Tia", :staff).0.open_tab("/gifts/2").is_visible("Restore this gift")
    wait(1h)
    tab = office.sam.open_tab("/gifts/1")
    expect not tab.is_visible("Restore this gift") and not tab.is_visible("Voids and restores")
    tab.visit("/gifts/2")
    tab.click("Restore this gift")
    tab.type("Reason", " ")
    tab.click("Restore it")
    expect tab.screen().contains("Give a reason") and office.matched() == [100, 0]
    tab.type("Reason", "It cleared")
    tab.click("Restore it")
    expect office.matched() == [150, 50] and tab.count(css("dialog, .void, .alert")) == 0
    expect not tab.is_visible("Restore this gift")

    wait(1h)
    tab.click("Void this gift")
    tab.type("Reason", "Bo asked for a refund")
    tab.click("Void it")
    expect tab.texts(css(".history span"))
      == ["Voided: Check bounced", "Restored: It cleared", "Voided: Bo asked for a refund"]
    expect tab.texts(css(".history small")) == [
      "By Sam on Mar 1, 2027, 9:00 AM",
      "By Sam on Mar 1, 2027, 10:00 AM",
      "By Sam on Mar 1, 2027, 11:00 AM",
    ]

    sponsor = office.acme.open_tab("/")
    sponsor.click("Spring match")
    expect sponsor.texts(css("tbody td"))
      == ["Feb 25, 2027 Void", "$50", "$100", "Feb 25, 2027", "$100", "$100"]
    expect not sponsor.screen().contains("refund")
  })
}

test "the page says why a restore is refused" {
  (what_happens, why) = each(
    ("restored", "This gift already stands."),
    ("cap used", "It had $50 from Bolt, but “New friends” has $20 left of its cap."),
  )
  play(() => {
    office = after_a_void()
    tab = open_form(office.sam)
    if what_happens == "restored" {
      _ = office.manager.send(office.restoring(2))
    } else {
      _ = office.give("Cy Diaz", 280)
    }

    before = office.history(2)
    wait(3s)
    tab.click("Restore it")
    expect tab.has_text(css("dialog"), why) and office.history(2) == before
  })
}

test "a restore whose reply is lost reports success, even if the gift has been voided again" {
  is_voided_again = each(false, true)
  play(() => {
    office = after_a_void()
    tab = open_form(office.sam)
    tab.set_network(:lost_reply(1))
    tab.click("Restore it")
    expect office.matched() == [150, 50] and tab.count(css("dialog")) == 1
    if is_voided_again { office.sam.send(Server.gifts.void(2, "Refunded")) }
    wait(10s)
    expect tab.count(css("dialog")) == 0 and tab.count(css("[role=alert]")) == 0
    expect office.history(2).count(it => it.contains("restored")) == 1
    expect office.matched() == if is_voided_again { [100, 0] } else { [150, 50] }
  })
}

test "a form that's open while the gift is restored and voided again shows the new void first" {
  play(() => {
    office = after_a_void()
    tab = open_form(office.manager)
    _ = office.sam.send(office.restoring(2))
    office.sam.send(Server.gifts.void(2, "Refunded"))
    wait(3s)
    tab.click("Restore it")
    expect tab.is_visible("Sam voided it: Refunded") and office.matched() == [100, 0]
    tab.click("Restore it")
    expect office.matched() == [150, 50]
  })
}
