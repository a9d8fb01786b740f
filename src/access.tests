import calls { Seen }
import server/access_test { Customer }
import server/scenarios { anonymous }
import server/two_worlds
import ./account { joined, signed_in }
import ./desk { Proposal, Share, Unlisted }
import ./main { play }
import ./office { date, march_terms, open_office, record_as }
import ./payments
import ./people { invited }
import ./pledges

// This fails if a user can see or change what's another's, or use what's only for staff. It finds
// each export by itself.
test "each route keeps users apart" with scenarios {
  set_time_limit(5m)
  access_test.run(play, set_up_users, [
    :shared("/_calls/account/join"),
    :shared("/_calls/reset/*"),
  ])
}

// The test above lets a `:shared` route send anything. This one plays a scene twice, changing only
// a secret, and fails if any route then sends an outsider something different.
test "only staff can tell what a member's email address is" with scenarios {
  set_time_limit(5m)
  two_worlds.run(play, worlds => {
    (admin, (bo, _)) = (signed_in("admin"), invited("bo"))
    _ = worlds.secretly_either(
      owner: admin,
      outsiders: [bo, anonymous()],
      () => admin.post_call(Server.people.invite("Ann", "ann@example.com", :sponsor)),
      () => admin.post_call(Server.people.invite("Ann", "amy@example.com", :sponsor)),
    )
  })
}

test "a sponsor can't tell who gave, or what staff noted about it" with scenarios {
  set_time_limit(5m)
  two_worlds.run(play, worlds => {
    office = open_office()
    quoted: List<Share> = [
      Share { pledge_id: office.add_pledge(march_terms(office.acme_id)), amount: 50 },
    ]
    (ann, bo) = (office.proposal("Ann Lee", 50), office.proposal("Bo Chen", 50))
    _ = worlds.secretly_either(
      owner: office.sam,
      outsiders: [office.acme, anonymous()],
      () => office.sam.post_call(Server.desk.record(ann, Seen.of(quoted), "Ann phoned")),
      () => office.sam.post_call(Server.desk.record(bo, Seen.of(quoted), "Bo wrote")),
    )
  })
}

test "a sponsor can't tell what another has pledged" with scenarios {
  set_time_limit(5m)
  two_worlds.run(play, worlds => {
    (office, (_, bolt_id)) = (open_office(), invited("Bolt"))
    _ = office.add_pledge(march_terms(office.acme_id))
    _ = worlds.secretly_either(
      owner: office.manager,
      outsiders: [office.acme, anonymous()],
      () => office.manager.post_call(
        Server.pledges.add(march_terms(bolt_id, title: "Small", cap: 20))
      ),
      () => office.manager.post_call(
        Server.pledges.add(march_terms(bolt_id, title: "Large", cap: 900))
      ),
    )
    _ = office.give("Ann Lee", 50)
  })
}

// List what a lower role may use after `except`, so that a route that's added later is refused too.
const only_for_managers = """
  /_calls/* except /_calls/account/* /_calls/reset/* /_calls/session /_calls/sign_out
  /_calls/pledges/list /_calls/appeal/today /_calls/desk/* /_calls/donors/* /_calls/gifts/*
  /_calls/pledges/one /_calls/statements/* /_calls/payments/list /_calls/appeal/progress
  """

// This is called for each of two users, on one server. If the test can't make an export work, it
// prints a line to add here, and a release waits for that.
fn set_up_users(name: Str) -> Customer {
  ((user, sponsor_id), signed_out, admin) =
    (invited(name), joined("old-{name}"), signed_in("admin"))
  pledge_id = admin.send(Server.pledges.add(march_terms(sponsor_id, title: "{name}'s match")))
  expect signed_out.post("/_calls/sign_out", "").status() == 204
  ((clerk, _), (leaver, leaver_id)) =
    (invited("clerk-{name}", :staff), invited("left-{name}", :staff))
  admin.send(Server.payments.add(pledge_id, Seen.of(0), 10, date("2027-03-01")))
  donor = Unlisted { name: "{name}'s friend" }
  _ = record_as(admin, Proposal { giver: :unlisted(donor), amount: 1_000, day: date("2027-03-01") })

  Customer {
    people: [user],
    staff: [copy admin, copy clerk],  // They may see every user's data.
    staff_only: [
      "/_calls/people/*", "/_calls/pledges/add", "/_calls/pledges/update", "/_calls/pledges/delete",
      "/_calls/pledges/sponsors", "/_calls/payments/add", "/_calls/payments/remove",
      "/_calls/appeal/progress", "/_calls/appeal/settings", "/_calls/appeal/save", "/_calls/desk/*",
      "/_calls/gifts/*", "/_calls/donors/*",
    ],
    refused: [(signed_out, "/_calls/account/me"), (clerk, only_for_managers)],
    leavers: [(leaver, admin.new_call(Server.people.set_disabled(leaver_id, true)))],
  }
}
