// The question whether a gift is separate, at the desk and in a restore. Only a Yes answers it.
import test_tabs { BrowserTab, css }
import server/scenarios
import ./gifts
import ./importing { import_as, open_appeal }
import ./main { play }
import ./office { Office }

with scenarios, test_tabs

const question = "Is this a separate gift?"
const yes = "Yes, it's a separate gift"

// Gift 2 is void, and the same check has been imported as gift 3.
fn begin_restore(office: Office) -> BrowserTab {
  office.sam.send(Server.gifts.void(2, "Check bounced"))
  _ = import_as(office.sam, "Reference,Name,Email,Amount,Received\nA1,Bo Chen,,50,2/25/2027")
  tab = office.sam.open_tab("/gifts/2")
  tab.click("Restore this gift")
  tab.type("Reason", "A slip")
  tab
}

test "Enter in a restore's reason leaves the question open, and the keyboard can then choose Yes" {
  play(() => {
    office = open_appeal()
    tab = begin_restore(office)
    tab.press_in("Reason", "enter")
    expect tab.texts(css(".repeats li")) == ["Gift #3, recorded by Sam"]
    tab.type("Reason", "It cleared")
    tab.press_in("Reason", "enter")
    expect tab.is_visible(question) and office.matched() == [150, 50]
    expect office.history(2) == ["Sam voided: Check bounced"]

    for key in ["tab", "tab", "tab", "enter"] { tab.press(key) }
    expect office.history(2) == ["Sam voided: Check bounced", "Sam restored: It cleared"]
    expect office.matched() == [200, 100]
  })
}
