// A manager changes a sponsor's address.
import calls { Edit, Seen }
import test_tabs
import server/scenarios {
  TestClient, anonymous, as_user, checkpoint, kill, move_clock, start, wait,
}
import ./account
import ./logins { code_mailed_to, follow_link, id_of, invited }
import ./main { play }
import ./office { Office, date, open_office }
import ./payments
import ./people
import ./pledges
import ./reset

// Returns the code that's mailed to the new address.
fn change_by_page(office: Office, was: Str, now: Str) -> Text {
  (tab, since) = (office.manager.open_tab("/people"), checkpoint())
  tab.click("Manage {was}")
  tab.type("Their email", now)
  tab.click("Change address")
  code = code_mailed_to(now, since)
  tab.close()
  code
}

fn is_dead_link(code: Str) -> Bool {
  anonymous()
    .post_call(Server.reset.set_password(code, "a-thiefs-password"))
    .contains("This link has been used or has expired.")
}

test "a sponsor whose address was mistyped can still get to their pledge"
    with scenarios, test_tabs {
  play(() => {
    office = open_office()
    invitee = office.add_two_pledges()
    _ = office.give("Ann Lee", 100)
    pledge_id = copy office.sam.send(Server.pledges.list())[0].id
    office.manager.send(Server.payments.add(pledge_id, Seen.of(0), 40, date("2027-03-01")))

    code = change_by_page(office, "ruth@exmaple.org", "ruth@example.org")
    expect is_dead_link(invitee.code)
    listed = follow_link(code, "ruth@example.org").send(Server.pledges.list())
    expect listed.map(it => (it.id, it.sponsor)) == [(pledge_id, "Ruth Cole")]
    expect listed[0].matched == 100 and listed[0].paid == 40 and listed[0].owed == 60
    _ = office.give("Ann Lee", 200)
    expect office.matched() == [250, 250]
  })
}

test "a contact who has left loses their open page, their link and their password"
    with scenarios, test_tabs {
  play(() => {
    office = open_office()
    _ = office.add_two_pledges()
    (tab, since) = (office.acme.open_tab("/"), checkpoint())
    anonymous().send(Server.reset.send_link("acme@example.com"))
    reset_code = code_mailed_to("acme@example.com", since)

    pats_code = change_by_page(office, "acme@example.com", "pat@example.org")
    wait(3s)
    expect tab.is_visible("Your session has ended.") and is_dead_link(reset_code)
    for address in ["acme@example.com", "pat@example.org"] {
      expect anonymous().send(Server.account.sign_in(address, "a-password")) fails _
    }

    code = change_by_page(office, "pat@example.org", "acme@example.com")
    expect is_dead_link(pats_code) and is_dead_link(reset_code)
    acme = follow_link(code, "acme@example.com", password: "another-password")
    expect acme.send(Server.pledges.list()).map(it => it.sponsor) == ["Acme"]
  })
}

test "an address that doesn't read, is taken or is unchanged is refused, and nothing changes"
    with scenarios {
  play(() => {
    office = open_office()
    invitee = office.add_two_pledges()
    (was, everyone) = ("ruth@exmaple.org", office.manager.send(Server.people.list()))
    taken = "That name or email address already has an account."
    for (address, why) in [
      ("ruth@", "That isn't an email address."),
      ("", "That isn't an email address."),
      ("ruth@example", "That isn't an email address."),
      ("acme@example.com", taken),
      ("SAM@example.com", taken),
      (was, "That's their address already."),
    ] {
      changing = Server.people.change_address(invitee.id, Edit.of(was, address))
      expect office.manager.send(changing) fails e and e.message == why
    }

    from_old_screen: Edit<Text> = Edit.of("ruth@example.net", "ruth@example.org")
    expect office.manager.send(Server.people.change_address(invitee.id, from_old_screen)) fails e
      and e.message.contains("changed")
    expect office.manager.send(Server.people.list()) == everyone
    expect follow_link(invitee.code, was).send(Server.pledges.list()).size == 1
  })
}

test "only a manager changes an address, and only a sponsor's" with scenarios {
  play(() => {
    office = open_office()
    _ = (office.add_two_pledges(), invited("Maya", :manager))
    everyone = office.manager.send(Server.people.list())
    for person in everyone {
      changing = Server.people.change_address(person.id, Edit.of(person.email, "new@example.org"))
      var refused: List<TestClient> = [copy office.sam, copy office.acme]
      if person.role is not :sponsor { refused.push(office.manager) }
      for caller in refused {
        expect caller.send(changing) fails e and e.kind is :forbidden
      }
    }

    expect office.manager.send(Server.people.list()) == everyone
  })
}

test "a replaced address can be invited afresh, and sees nothing of its old account"
    with scenarios, test_tabs {
  play(() => {
    office = open_office()
    _ = office.add_two_pledges()
    _ = change_by_page(office, "acme@example.com", "pat@example.org")
    expect invited("Acme").0.send(Server.pledges.list()).is_empty()
  })
}

test "a new contact who lets their link expire can be invited again, to the same pledge"
    with scenarios, test_tabs {
  play(() => {
    office = open_office()
    _ = office.add_two_pledges()
    code = change_by_page(office, "acme@example.com", "pat@example.com")
    move_clock(200h)
    expect is_dead_link(code)
    expect invited("Pat").0.send(Server.pledges.list()).size == 1
  })
}

test "a corrected invitation can still be withdrawn" with scenarios, test_tabs {
  play(() => {
    office = open_office()
    office.manager.send(Server.people.invite("Bolt", "blot@example.com", :sponsor))
    code = change_by_page(office, "blot@example.com", "bolt@example.com")
    office.manager.send(Server.people.withdraw(id_of(office.manager, "bolt")))
    expect is_dead_link(code)
  })
}

// ## Whatever has happened to the account

type Step = accept | ask_for_link | disable | restart | change_address(goes_back: Bool)
type Steps = List<Step> where it.size <= 6

// All that has been given to whoever has one address.
data Holder {
  address: Text,
  codes: List<Text> = [],
  passwords: List<Text> = [],
  sessions: List<TestClient> = [],
}

// Follows the newest link, which has to lead to this pledge alone.
fn Holder.accept(edit self, password: Str, pledge_id: Str) {
  code = @codes.pop() else return
  @codes.clear()  // A newer link has ended these.
  session = follow_link(code, @address, password: password)
  expect session.send(Server.pledges.list()).map(it => it.id) == [pledge_id]
  @passwords.push(password)
  @sessions.push(session)
}

fn Holder.check_shut_out(self, newest_address: Str) {
  for code in @codes { expect is_dead_link(code) }
  for session in @sessions {
    expect session.send(Server.pledges.list()) fails e and e.kind is :signed_out
  }

  password = @passwords.last() else return
  for address in [copy @address, Text(newest_address)] {
    expect anonymous().send(Server.account.sign_in(address, password)) fails e
      and e.message == "Those details don't match an account."
  }
}

test "a sponsor's newest address gets to their pledge, and no earlier one does" (steps: Steps)
    with scenarios, test_tabs {
  set_time_limit(5m)
  play(() => {
    office = open_office()
    invitee = office.add_two_pledges()
    _ = office.give("Ann Lee", 100)
    pledge_id = copy office.sam.send(Server.pledges.list())[0].id
    var holder = Holder { address: "ruth@exmaple.org", codes: [invitee.code] }
    var earlier = List<Holder>(), is_disabled = false
    for number, step in steps + [Step.change_address(false), Step.accept] {
      match step {
        :accept => if not is_disabled { holder.accept("a-password-of-step-{number}", pledge_id) }
        :ask_for_link => {
          if is_disabled { continue }
          wait(11m)  // At most one link is sent every ten minutes.
          since = checkpoint()
          anonymous().send(Server.reset.send_link(holder.address))
          holder.codes.push(code_mailed_to(holder.address, since))
        }
        :disable => {
          office.manager.send(Server.people.set_disabled(invitee.id, true))
          is_disabled = true
        }
        :restart => {
          kill()
          start([])
        }
        :change_address(goes_back) => {
          address = if goes_back and earlier.last() is some(last) {
            copy last.address
          } else {
            "contact{number}@example.org"
          }

          code = change_by_page(office, holder.address, address)
          earlier.push(replace(edit holder, Holder { address, codes: [code] }))
          is_disabled = false
          for replaced in earlier { replaced.check_shut_out(holder.address) }
        }
      }
    }
  })
}
