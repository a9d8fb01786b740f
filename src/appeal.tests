import test_tabs { css, role }
import server/scenarios { move_clock, wait }
import ./desk { Proposal }
import ./gifts
import ./main { play }
import ./office { date, march_terms, open_office, record_as }

fn appeal_in(time_zone: Str) -> Appeal? {
  Appeal {
    title: "Spring",
    goal: 1_000,
    starts: date("2027-03-01"),
    ends: date("2027-03-31"),
    time_zone: Text(time_zone),
  }
}

test "only a manager sets up the appeal, and its time zone decides the day" with scenarios {
  play(() => {
    office = open_office()
    saving = Server.appeal.save(Edit.of(none, appeal_in("Pacific/Honolulu")))
    expect office.sam.send(saving) fails e and e.kind is :forbidden
    expect office.acme.send(Server.appeal.progress()) fails e and e.kind is :forbidden
    expect office.manager.send(Server.appeal.save(Edit.of(none, appeal_in("Mars")))) fails e
      and e.message.contains("Choose a time zone")
    _ = office.manager.send(saving)

    // At 09:00 in UTC it's 23:00 on the day before in Honolulu.
    expect office.acme.send(Server.appeal.today()) == date("2027-02-28")
    expect office.give("Ann", 5) fails e and e.message.contains("before the day")
    move_clock(1h)
    expect office.give("Ann", 5) == 1
  })
}

test "the appeal's figures and chart leave out void gifts and other dates"
    with scenarios, test_tabs {
  play(() => {
    office = open_office()
    tab = office.manager.open_tab("/appeal")
    tab.click("Settings")
    tab.type("Name of the appeal", "Spring appeal")
    tab.type("Goal, with matches", "1000")
    tab.type("First day", "2027-02-28")
    tab.type("Last day", "2027-03-02")
    tab.type("Time zone", "new york")
    tab.click("America/New York")
    tab.click("Save")
    expect tab.is_visible("No gifts have been received in these dates yet.")

    _ = office.add_pledge(march_terms(office.acme_id, donor_limit: 100))
    for day in ["2027-02-27", "2027-02-28"] {
      _ = record_as(office.sam, Proposal { ..office.proposal("Ann", 50), day: date(day) })
    }

    _ = office.give("Bo", 300)
    office.sam.send(Server.gifts.void(office.give("Cy", 70), "A slip"))
    tab.reload()
    expect tab.texts(css("dd")) == ["$450", "45% of the $1,000 goal", "$350", "2 gifts", "$100"]
    expect tab.attribute(css(".goal .given"), "style")?.contains("35") == true
    expect tab.count(css(".chart > div")) == 3
    expect tab.attribute(css(".chart > :nth-child(2)"), "data-tip")
      == "Mar 1: $300 given, $100 matched"
    expect tab.attribute(css(".chart > :nth-child(1) .given"), "style")?.contains("12.5") == true
    expect tab.attribute(css(".chart > :nth-child(2) > :first-child"), "style")?.contains("25")
      == true
  })
}

test "the keyboard can read each day's figures off the chart" with scenarios, test_tabs {
  play(() => {
    office = open_office()
    _ = office.manager.send(Server.appeal.save(Edit.of(none, appeal_in("Europe/London"))))
    _ = office.add_pledge(march_terms(office.acme_id, donor_limit: 100))
    _ = office.give("Bo", 300)
    tab = office.manager.open_tab("/appeal")
    tab.press_in("Settings", "tab")
    wait(1s)
    expect tab.texts(role(:tooltip)) == ["Mar 1: $300 given, $100 matched"]
  })
}
