// The question whether a gift is separate, at the desk and in a restore. Only a Yes answers it.
import test_tabs { BrowserTab, css, role }
import server/scenarios { stored_rows, wait }
import ./gifts
import ./importing { file_of, import_as }
import ./main { play }
import ./office { Office, describe_gift, march_terms, open_appeal, open_office, record_as }

with scenarios, test_tabs

const question = "Is this a separate gift?"
const yes = "Yes, it's a separate gift"

// Each would repeat the gift that has Bo Chen's $50 on February 25.
table Place | button: Str        | last_field: Str  | repeated: Int {
  desk      | "Record this gift" | "Note for staff" | 2
  restore   | "Restore it"       | "Reason"         | 3
}

// The form is filled in, and its button hasn't been pressed. For a restore, gift 2 is void, and the
// same check has been imported as gift 3.
fn Place.open(self, office: Office) -> BrowserTab {
  if self is :restore {
    office.sam.send(Server.gifts.void(2, "Check bounced"))
    _ = import_as(office.sam, file_of(["A1,Bo Chen,,50,2/25/2027"]))
  }

  tab = office.sam.open_tab(if self is :restore { "/gifts/2" } else { "/" })
  @fill_in(tab)
  tab
}

fn Place.fill_in(self, tab: BrowserTab) {
  if self is :restore {
    tab.click("Restore this gift")
    tab.type("Reason", "A slip")
  } else {
    describe_gift(tab, "Bo Chen", "Bo Chen", "50")
    tab.type("Date received", "2027-02-25")
  }
}

fn choose_yes(tab: BrowserTab) {
  tab.click("I've checked that it isn't the same payment")
  tab.click(yes)
}

// ## When it's asked, and what each answer does

test "a check that's entered twice isn't recorded until staff say that it's a separate gift" {
  play(() => {
    office = open_office()
    _ = (office.add_two_pledges(), office.give("Ann Lee", 100))
    tab = office.manager.open_tab("/")
    describe_gift(tab, "Ann Lee", "Ann Lee", "100")
    tab.click("Record this gift")
    expect office.matched() == [100, 100] and stored_rows("gifts").size == 1
    expect tab.texts(css(".repeats li")) == ["Gift #1, recorded by Sam"]
    choose_yes(tab)
    expect tab.is_visible("Gift #2 is recorded. Its $100 unlocked $200.")
  })
}

test "a Yes covers only the gifts that were shown, and a No or a new amount drops the question" {
  play(() => {
    office = open_office()
    _ = office.give("Ann Lee", 100)
    tab = office.manager.open_tab("/")
    describe_gift(tab, "Ann Lee", "Ann Lee", "100")
    tab.click("Record this gift")
    expect tab.is_focused("No, don't record it")
    tab.press("enter")
    tab.click("Record this gift")
    tab.type("Amount", "10")
    expect not tab.is_visible("Is this a separate gift?")
    tab.type("Amount", "100")
    tab.click("Record this gift")

    _ = office.give("Ann Lee", 100, separate_from: [1])
    wait(3s)
    choose_yes(tab)
    expect tab.texts(css(".repeats li")) == ["Gift #1, recorded by Sam", "Gift #2, recorded by Sam"]
    expect stored_rows("gifts").size == 2 and tab.is_focused("No, don't record it")
    choose_yes(tab)
    expect tab.is_visible("Gift #3 is recorded. Its $100 unlocked $0.")
  })
}

test "a listed donor's gift whose reply is lost is one gift, with no question about itself" {
  is_repeat = each(false, true)
  play(() => {
    office = open_office()
    _ = (office.add_two_pledges(), office.give("Ann Lee", if is_repeat { 100 } else { 5 }))
    tab = office.sam.open_tab("/")
    describe_gift(tab, "Ann Lee", "Ann Lee", "100")
    if is_repeat { tab.click("Record this gift") }
    tab.set_network(:lost_reply(1))
    if is_repeat { choose_yes(tab) } else { tab.click("Record this gift") }
    expect not tab.screen().contains("Gift #2, recorded by")
    wait(10s)
    expect tab.is_visible("Gift #2 is recorded. Its $100 unlocked $200.")
    expect stored_rows("gifts").size == 2
  })
}

test "the page asks before it restores a gift that has been recorded again" {
  is_separate = each(false, true)
  play(() => {
    office = open_appeal()
    office.sam.send(Server.gifts.void(2, "Check bounced"))
    _ = record_as(office.manager, office.bos_gift())
    tab = office.sam.open_tab("/gifts/2")
    Place.restore.fill_in(tab)
    tab.click("Restore it")
    expect tab.texts(css(".repeats li")) == ["Gift #3, recorded by Manager"]
    expect tab.is_focused("No, don't restore it") and office.matched() == [150, 50]
    if is_separate { choose_yes(tab) } else { tab.click("No, don't restore it") }
    expect tab.count(css("dialog")) == 0
    expect office.matched() == if is_separate { [200, 100] } else { [150, 50] }
  })
}

test "a No leaves the desk as it was typed, and a later Yes records that" {
  play(() => {
    office = open_appeal()
    tab = Place.desk.open(office)
    tab.type("Note for staff", "Check 1042")
    tab.click("Record this gift")
    tab.click("No, don't record it")
    expect ["Amount", "Date received", "Note for staff"].map(field => tab.value(field))
      == ["50", "2027-02-25", "Check 1042"]
    tab.click("Record this gift")
    choose_yes(tab)
    expect office.sam.send(Server.gifts.one(3)).recorded.note == "Check 1042"
    expect office.matched() == [200, 100]
  })
}

test "a restore asks before it looks at the pledges, and the question stays if they refuse it" {
  play(() => {
    office = open_appeal()
    tab = Place.restore.open(office)
    _ = office.give("Cy Diaz", 250)
    tab.click("Restore it")
    expect tab.texts(css(".repeats a")) == ["Gift #3"]
    choose_yes(tab)
    expect tab.is_visible(question)
      and tab.is_visible(
        "This gift can't be restored. It had $50 from Bolt, but “New friends” has $0 left of its cap."
      )
    expect office.history(2) == ["Sam voided: Check bounced"] and office.matched() == [400, 300]
  })
}

// ## No Yes by accident

test "Enter in a restore's reason leaves the question open, and the keyboard can then choose Yes" {
  play(() => {
    office = open_appeal()
    tab = Place.restore.open(office)
    tab.press_in("Reason", "enter")
    expect tab.texts(css(".repeats li")) == ["Gift #3, recorded by Sam"]
    tab.type("Reason", "It cleared")
    tab.press_in("Reason", "enter")
    expect tab.is_visible(question) and office.matched() == [150, 50]
    expect office.history(2) == ["Sam voided: Check bounced"]

    for key in ["tab", "tab", "space", "tab", "tab", "enter"] { tab.press(key) }
    expect office.history(2) == ["Sam voided: Check bounced", "Sam restored: It cleared"]
    expect office.matched() == [200, 100]
  })
}

// The focus is moved back this many controls, or as far as the last field, and then a key is
// pressed.
type Back = Int where 0 <= it <= 3
data Press { back: Back, is_enter: Bool }
type Presses = List<Press> where it.size <= 6

test "no key saves a repeated gift, unless it's pressed on Yes" (presses: Presses) {
  set_time_limit(2m)
  place = each(Place.all)
  play(() => {
    office = open_appeal()
    tab = place.open(office)
    tab.click(place.button)
    for press in presses {
      for _ in 0..press.back {
        if not tab.is_focused(place.last_field) { tab.press("shift+tab") }
      }

      if tab.is_focused(css(".repeats a")) { continue }  // It only opens another tab.
      tab.press(if press.is_enter { "enter" } else { "space" })
      expect office.matched() == [150, 50]
      if not tab.is_visible(question) { return }
    }
  })
}

test "a Yes that's refused says why in its form, and counts for nothing until it's pressed again" {
  place = each(Place.all)
  play(() => {
    office = open_appeal()
    tab = place.open(office)
    tab.click(place.button)
    if place is :desk { _ = office.give("Cy Diaz", 240) } else { tab.type("Reason", " ") }
    wait(3s)
    before = office.matched()
    choose_yes(tab)
    expect tab.has_text(css("form"), if place is :desk { "has changed" } else { "Give a reason" })
    expect office.matched() == before

    tab.type(place.last_field, "It cleared")
    tab.press_in(place.last_field, "enter")
    expect office.matched() == before
    tab.click(yes)
    expect office.matched()[0] == before[0] + 50
  })
}

test "the form is busy while a Yes is on its way, so No can't seem to take it back" {
  place = each(Place.all)
  play(() => {
    office = open_appeal()
    tab = place.open(office)
    tab.click(place.button)
    tab.set_network(:late_request(2s))
    choose_yes(tab)
    expect tab.attribute(css("form"), "aria-busy") == "true"
    tab.press_in(css("footer > :first-child"), "enter")
    expect tab.is_visible(question)
    wait(10s)
    expect office.matched() == [200, 100] and not tab.is_visible(question)
  })
}

// Taps whatever is at this point of the window, which has to be within the dialog if one is open.
fn tap_at(tab: BrowserTab, x: F64, y: F64) {
  layer = css(if tab.is_visible(role(:dialog)) { "dialog" } else { "html" })
  box = tab.bounding_box(layer)
  tab.finger_down(layer, x - box.x, y - box.y)
  tab.finger_up()
}

test "a second tap on the spot that brought up the question saves nothing" {
  set_time_limit(5m)
  (place, delay) = (each(Place.all), each(0s, 5s))
  (width, height, more_pledges) = each((390, 800, 0), (1_280, 720, 4))
  play(() => {
    office = open_appeal()
    for _ in 0..more_pledges { _ = office.add_pledge(march_terms(office.acme_id)) }
    tab = place.open(office)
    tab.resize(width, height)
    if place is :desk { tab.scroll_by(css(".headline"), 0, 5_000) }
    wait(1s)
    (before, button) = (office.matched(), tab.bounding_box(place.button))
    (x, y) = (button.x + button.width * 0.75, button.y + button.height / 2)
    tap_at(tab, x, y)
    expect tab.is_visible(question)
    wait(delay)
    tap_at(tab, x, y)
    wait(1s)
    expect office.matched() == before
  })
}

test "on a phone, a tick moves nothing under the finger, and Yes then saves the gift" {
  set_time_limit(2m)
  place = each(Place.all)
  play(() => {
    office = open_appeal()
    tab = place.open(office)
    tab.resize(390, 800)
    tab.tap(place.button)
    wait(1s)
    was = tab.bounding_box(yes)
    tab.tap(css("form [type=checkbox]"))
    expect tab.bounding_box(yes) == was
    tab.tap(yes)
    expect office.matched() == [200, 100]
  })
}

test "a tick isn't kept for the next time that the question is asked" {
  (place, is_reloaded) = (each(Place.all), each(false, true))
  play(() => {
    tab = place.open(open_appeal())
    tab.click(place.button)
    tab.click(css("form [type=checkbox]"))
    if is_reloaded { tab.reload() } else { tab.click(css("footer > :first-child")) }
    if is_reloaded or place is :restore { place.fill_in(tab) }
    tab.click(place.button)
    expect tab.is_disabled(yes)
  })
}

// It's asked again if another such gift is recorded or restored before the Yes arrives.
type Asking = once | again_for_a_newer_gift | again_for_an_older_gift

fn ask(office: Office, tab: BrowserTab, place: Place, asking: Asking) {
  again = office.bos_gift()
  (older, newer) = (place.repeated, place.repeated + 1)
  if asking is :again_for_an_older_gift {
    _ = record_as(office.sam, again, separate_from: [older])
    office.sam.send(Server.gifts.void(older, "Entered twice"))
  }

  tab.click(place.button)
  match asking {
    :once => return
    :again_for_a_newer_gift => { _ = record_as(office.sam, again, separate_from: [older]) }
    :again_for_an_older_gift => {
      _ = office.sam.send(office.restoring(older, separate_from: [newer]))
    }
  }

  choose_yes(tab)
  expect tab.count(css(".repeats li")) == 2
  wait(3s)
}

test "a second Enter on Yes doesn't answer a question about a further gift" {
  play(() => {
    office = open_appeal()
    tab = Place.desk.open(office)
    ask(office, tab, :desk, :again_for_an_older_gift)
    expect tab.texts(css(".repeats a")) == ["Gift #2", "Gift #3"]
    tab.press("enter")
    expect office.matched() == [200, 100]
  })
}

// On some screen, any control may be the one that comes up under a finger.
test "however the question came up, no one control answers Yes, even if it's pressed again" {
  set_time_limit(2m)
  (place, asking, pressed) = (each(Place.all), each(Asking.all), each(0..3))
  play(() => {
    office = open_appeal()
    tab = place.open(office)
    ask(office, tab, place, asking)
    controls = tab.texts(css("form :is(button, label:has([type=checkbox]))"))
    expect controls.has(yes) and controls.size <= 3 and not tab.is_focused(yes)
    (before, control) = (office.matched(), controls.get(pressed) else return)
    for _ in 0..3 {
      if tab.is_visible(control) and tab.is_enabled(control) { tab.click(control) }
      wait(5s)
      expect office.matched() == before
    }
  })
}
