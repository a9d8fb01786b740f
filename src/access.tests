import calls { Edit, Seen }
import server/access_test { Customer }
import server/request_search
import server/scenarios { anonymous }
import server/two_worlds
import ./account
import ./desk { Proposal, Unlisted }
import ./donor { Donor }
import ./donor_import
import ./donors
import ./gift_import { Tick }
import ./gifts
import ./importing { file_of, import_as, import_donors, rows_in }
import ./intake { Share }
import ./logins { id_of, invited, signed_in }
import ./main { play }
import ./office { Office, date, march_terms, open_office, record_as }
import ./payments
import ./people
import ./pledges
import ./roles { Role }
import ./terms { Terms }

// This fails if a user can see or change what's another's, or use what's only for staff. It finds
// each export by itself. It copies one working request to each, and can't make up a donor's id or a
// newcomer's name. So it runs once for each kind of giver, and each run notes that it lacks the
// other.
test "each route keeps users apart" with scenarios {
  set_time_limit(5m)
  giver_is_listed = each(false, true)
  access_test.run(play, name => set_up_users(name, giver_is_listed), [
    :shared("/_calls/account/join"),
    :shared("/_calls/reset/*"),
  ])
}

// The test above lets a `:shared` route send anything. This one plays a scene twice, changing only
// a secret, and fails if any route then sends an outsider something different.
test "only staff can tell what a member's email address is" with scenarios {
  set_time_limit(5m)
  two_worlds.run(play, worlds => {
    office = open_office()
    _ = office.give("Ann Lee", 50)
    _ = worlds.secretly_either(
      owner: office.manager,
      outsiders: [office.acme, anonymous()],
      () => office.manager.post_call(Server.people.invite("Ann", "ann@example.com", :sponsor)),
      () => office.manager.post_call(Server.people.invite("Ann", "amy@example.com", :sponsor)),
    )
    try_donor_writes(office, [])
  })
}

test "a sponsor can't tell who gave, or what staff noted about it" with scenarios {
  set_time_limit(5m)
  two_worlds.run(play, worlds => {
    office = open_office()
    quoted: List<Share> = [
      Share { pledge_id: office.add_pledge(march_terms(office.acme_id)), amount: 50 },
    ]
    (ann, bo) = (office.proposal("Ann Lee", 50), office.proposal("Bo Chen", 50))
    _ = worlds.secretly_either(
      owner: office.sam,
      outsiders: [office.acme, anonymous()],
      () => office.sam.post_call(Server.desk.record(ann, Seen.of(quoted), "Ann phoned")),
      () => office.sam.post_call(Server.desk.record(bo, Seen.of(quoted), "Bo wrote")),
    )
    try_donor_writes(office, quoted)
  })
}

test "a sponsor can't tell whether one donor gave twice or two gave once, or why a gift is void"
    with scenarios {
  set_time_limit(5m)
  two_worlds.run(play, worlds => {
    office = open_office()
    quoted: List<Share> = [
      Share { pledge_id: office.add_pledge(march_terms(office.acme_id)), amount: 50 },
    ]
    _ = (office.give("Ann Lee", 50), office.give("Bo Chen", 50))
    (ann, bo) = (office.proposal("Ann Lee", 50), office.proposal("Bo Chen", 50))
    _ = worlds.secretly_either(
      owner: office.sam,
      outsiders: [office.acme, anonymous()],
      () => {
        _ = office.sam.send(Server.desk.record(ann, Seen.of(quoted), ""))
        office.sam.post_call(Server.gifts.void(1, "Ann's check bounced"))
      },
      () => {
        _ = office.sam.send(Server.desk.record(bo, Seen.of(quoted), ""))
        office.sam.post_call(Server.gifts.void(1, "Entered twice"))
      },
    )
    try_donor_writes(office, quoted)
  })
}

test "a sponsor can't tell that a gift was voided and restored" with scenarios {
  set_time_limit(5m)
  two_worlds.run(play, worlds => {
    office = open_office()
    _ = (office.add_pledge(march_terms(office.acme_id)), office.give("Ann Lee", 50))
    _ = worlds.secretly(owner: office.sam, outsiders: [office.acme, anonymous()], () => {
      office.sam.send(Server.gifts.void(1, "Ann's check bounced"))
      office.sam.post_call(office.restoring(1))
    })

    try_donor_writes(office, [])
  })
}

test "a sponsor can't tell that another has paid" with scenarios {
  set_time_limit(5m)
  two_worlds.run(play, worlds => {
    (office, (_, bolt_id)) = (open_office(), invited("Bolt"))
    (own, bolts) =
      (office.add_pledge(march_terms(office.acme_id)), office.add_pledge(march_terms(bolt_id)))
    office.manager.send(Server.payments.add(own, Seen.of(0), 10, date("2027-03-01")))
    _ = worlds.secretly(
      owner: office.manager,
      outsiders: [office.acme, anonymous()],
      () => office.manager.post_call(
        Server.payments.add(bolts, Seen.of(0), 70, date("2027-03-01"))
      ),
    )
    _ = office.give("Ann Lee", 50)
    try_donor_writes(office, [])
  })
}

test "a sponsor can't tell what another has pledged" with scenarios {
  set_time_limit(5m)
  two_worlds.run(play, worlds => {
    (office, (_, bolt_id)) = (open_office(), invited("Bolt"))
    _ = office.add_pledge(march_terms(office.acme_id))
    _ = worlds.secretly_either(
      owner: office.manager,
      outsiders: [office.acme, anonymous()],
      () => office.manager.post_call(
        Server.pledges.add(march_terms(bolt_id, title: "Small", cap: 20))
      ),
      () => office.manager.post_call(
        Server.pledges.add(march_terms(bolt_id, title: "Large", cap: 900))
      ),
    )
    _ = office.give("Ann Lee", 50)
    try_donor_writes(office, [])
  })
}

// `two_worlds` can't make up these calls. If one got as far as gift 1's donor, its answer would
// show whether that's Ann.
fn try_donor_writes(office: Office, quoted: List<Share>) {
  donor_id = copy office.sam.send(Server.gifts.one(1)).gift.donor_id
  details = Donor { name: "Ann Lee", email: none, gave_before: false }
  proposal = Proposal {
    giver: :unlisted(Unlisted { name: "Ann Lee" }),
    amount: 50,
    day: date("2027-03-01"),
  }

  rows = rows_in(file_of(["A1,Ann Lee,,50,3/1/2027"]))
  for outsider in [copy office.acme, anonymous()] {
    _ = outsider.post_call(Server.donor_import.confirm(rows, Seen.of("")))
    _ = outsider.post_call(Server.gift_import.confirm(rows, [], Seen.of("")))
    _ = outsider.post_call(Server.desk.record(proposal, Seen.of(quoted), ""))
    _ = outsider.post_call(Server.donors.update(donor_id, Edit.of(details, details)))
    _ = outsider.post_call(Server.account.rename(Edit.of("Acme", "Ann Lee")))
  }
}

// List what a lower role may use after `except`, so that a route that's added later is refused too.
const only_for_managers = """
  /_calls/* except /_calls/account/* /_calls/reset/* /_calls/session /_calls/sign_out
  /_calls/pledges/list /_calls/appeal/today /_calls/desk/* /_calls/donors/* /_calls/gifts/*
  /_calls/pledges/one /_calls/statements/* /_calls/payments/list /_calls/appeal/progress
  /_calls/gift_import/*
  """

// This is called for each of two users, on one server. If the test can't make an export work, it
// prints a line to add here, and a release waits for that.
fn set_up_users(name: Str, giver_is_listed: Bool) -> Customer {
  // The sponsor has been staff and the clerk a manager, so each has to have lost those rights.
  ((user, sponsor_id), signed_out, admin) =
    (invited(name, :staff), invited("old-{name}").0, signed_in("admin"))
  ((clerk, clerk_id), (leaver, leaver_id)) =
    (invited("clerk-{name}", :manager), invited("left-{name}", :staff))
  admin.send(Server.people.set_role(sponsor_id, :sponsor))
  admin.send(Server.people.set_role(clerk_id, :staff))
  terms = march_terms(sponsor_id, title: "{name}'s match", donor_limit: 1_000)
  pledge_id = admin.send(Server.pledges.add(terms))
  expect signed_out.post("/_calls/sign_out", "").status() == 204
  admin.send(Server.payments.add(pledge_id, Seen.of(0), 10, date("2027-03-01")))

  // These give the tests a working request of each kind to copy.
  raised = Terms { ..terms, donor_limit: 1_020 }
  _ = admin.send(Server.pledges.update(pledge_id, Edit.of(terms, raised)))
  admin.send(Server.pledges.delete(admin.send(Server.pledges.add(terms)), Seen.of(terms)))
  _ = admin.send(Server.people.rename_sponsor(sponsor_id, Edit.of(name, name)))
  admin.send(Server.people.invite("Spare", "spare-{name}@example.com", :sponsor))
  spare_id = id_of(admin, "spare-{name}")
  for role in [Role.manager, :staff] { admin.send(Server.people.set_role(spare_id, role)) }
  admin.send(Server.people.invite("Typo", "typo-{name}@example.com", :sponsor))
  (typo_id, typo, mended) =
    (id_of(admin, "typo-{name}"), "typo-{name}@example.com", "mended-{name}@example.com")
  _ = admin.send(Server.people.change_address(typo_id, Edit.of(typo, mended)))
  _ = admin.send(Server.people.change_address(typo_id, Edit.of(mended, typo)))

  // These only work once, so they come last. The gifts use up the pledge's cap.
  _ = import_donors(admin, "{name}'s old friend,")
  friend = Unlisted { name: "{name}'s friend" }
  old_friend_id = copy admin.send(Server.donors.suggest("{name}'s old friend"))[0].id
  proposal = if giver_is_listed {
    Proposal { giver: :listed(old_friend_id), amount: 7, day: date("2027-02-01") }
  } else {
    Proposal { giver: :unlisted(friend), amount: 1_000, day: date("2027-03-01") }
  }

  number = record_as(admin, proposal, separate_from: [1, 2])
  ticks = [2, 3].map(row => Tick { row, separate_from: [:gift(1), :row(2)] })
  rows = [1, 2].map(count => "{name}-{count},{name}'s neighbor,,500,3/1/2027")
  _ = import_as(admin, file_of([rows[0], rows[1]]), ticks: ticks)
  admin.send(Server.gifts.void(number, "It bounced"))
  _ = admin.send(Server.gifts.restore(number, Seen.of(1), [], "It cleared"))

  Customer {
    people: [user],
    staff: [copy admin, copy clerk],  // They may see every user's data.
    staff_only: [
      "/_calls/people/*", "/_calls/pledges/add", "/_calls/pledges/update", "/_calls/pledges/delete",
      "/_calls/pledges/sponsors", "/_calls/payments/add", "/_calls/payments/remove",
      "/_calls/appeal/progress", "/_calls/appeal/settings", "/_calls/appeal/save", "/_calls/desk/*",
      "/_calls/gifts/*", "/_calls/donors/*", "/_calls/account/rename", "/_calls/gift_import/*",
      "/_calls/donor_import/*",
    ],
    refused: [(signed_out, "/_calls/account/me"), (clerk, only_for_managers)],
    leavers: [(leaver, admin.new_call(Server.people.set_disabled(leaver_id, true)))],
  }
}

// A 500 here means that a route let a request get as far as breaking one of `State.rules`.
test "no request breaks a rule" (seed: request_search.Seed) with scenarios {
  set_time_limit(10m)
  request_search.run(play, seed, name => set_up_users(name, giver_is_listed: false), requests: 200)
}
