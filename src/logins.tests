// How the scenes get their users. Someone called Sam has the address sam@example.com.
import server/scenarios {
  Checkpoint, TestClient, anonymous, as_user, becomes_true, checkpoint, last_as_reply,
}
import test_tabs { BrowserTab }
import ./account
import ./people
import ./reset
import ./roles { Role }

pub fn address_of(name: Str) -> Text { "{name.lower_ascii()}@example.com" }

// The settings in `play` add a manager, who is `signed_in("admin")`.
//
// `Server.FILE.NAME(…)` makes the call that the page would. A client's `send` sends it and returns
// the result, or fails as it would on the page. `post_call` returns the whole reply.
pub fn signed_in(name: Str) -> TestClient { sign_in(address_of(name), "a-password") }

fn sign_in(address: Str, password: Str) -> TestClient {
  as_user(address).with_login(anonymous().post_call(Server.account.sign_in(address, password)))
}

pub fn sign_in_by_form(tab: BrowserTab, name: Str, password: Str) {
  tab.type("Email", address_of(name))
  tab.type("Password", password)
  tab.click("Sign in")
}

// Returns someone whom the manager has invited, and their account's id.
pub fn invited(name: Str, role: Role = :sponsor) -> (TestClient, Text) {
  (admin, since, address) = (signed_in("admin"), checkpoint(), address_of(name))
  admin.send(Server.people.invite(name, address, role))
  (follow_link(code_mailed_to(address, since), address), id_of(admin, name))
}

// Chooses a password by a mailed link, and signs in with it.
pub fn follow_link(code: Str, address: Str, password: Str = "a-password") -> TestClient {
  anonymous().send(Server.reset.set_password(code, password))
  sign_in(address, password)
}

// The code at the end of the link in the newest mail to this address.
pub fn code_mailed_to(address: Str, since: Checkpoint) -> Text {
  to_them: Text = "MAIL {address}"
  expect becomes_true(20s, () => not since.outgoing_calls(to_them).is_empty())
  link = copy last_as_reply(since.outgoing_calls(to_them)).body.lines()[0]
  Text(link.cut('#').1 else panic("a mail begins with its link"))
}

pub fn id_of(manager: TestClient, name: Str) -> Text {
  everyone = manager.send(Server.people.list())
  copy (everyone.first_where(it => it.email == address_of(name)) else panic("not listed")).id
}
