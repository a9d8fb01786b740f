// Two people act at the same moment. Either may win, and each test says exactly what follows then.
import calls { Edit, Seen }
import tasks
import server/scenarios { Reply, anonymous, as_user, checkpoint, power_loss, start, stored_rows }
import ../share/money { Amount }
import ./account
import ./desk
import ./donor_import
import ./gifts
import ./importing { confirming, donors_in, export_file, preview_of, summary }
import ./intake { Share }
import ./logins { code_mailed_to, invited }
import ./main { play }
import ./office { date, march_terms, open_appeal, open_office, quote_for, record_as }
import ./payments
import ./people
import ./pledges
import ./repeats { Repeat }
import ./reset
import ./terms { Terms }

with scenarios

// Sends both at once, in many orders of the server's tasks. Each gets a turn at a head start, or
// one of them might always win.
fn race(first: concurrent fn() -> Reply, second: concurrent fn() -> Reply) -> (Reply, Reply) {
  is_swapped = each(false, true)
  var replies = List<Reply>()
  simulate(only: [], () => {
    replies = tasks.map_index(2, i => if (i == 0) != is_swapped { first() } else { second() })
  })

  if is_swapped { (replies[1], replies[0]) } else { (replies[0], replies[1]) }
}

fn won(reply: Reply) -> Bool { reply.status() == 200 }

fn quote(pledge_id: Str, amount: Amount) -> Seen<List<Share>> {
  Seen.of([Share { pledge_id, amount }])
}

test "of two gifts that arrive together, the second is told what's left of the cap" {
  set_time_limit(5m)
  play(() => {
    office = open_office()
    id = office.add_pledge(march_terms(office.acme_id, cap: 150))
    (ann, bo) = (office.proposal("Ann", 100), office.proposal("Bo", 100))
    (sams, managers) = race(
      () => office.sam.post_call(Server.desk.record(ann, quote(id, 100), "")),
      () => office.manager.post_call(Server.desk.record(bo, quote(id, 100), "")),
    )
    expect won(sams) != won(managers)
    (refused, later_desk, later_gift) = if won(sams) {
      (managers, copy office.manager, bo)
    } else {
      (sams, copy office.sam, ann)
    }

    expect refused.contains("now unlocks $50.") and office.matched() == [100]
    expect record_as(later_desk, later_gift) == 2
    expect office.matched() == [150]
  })
}

test "two desks can't both use what's left of one donor's limit" {
  set_time_limit(5m)
  play(() => {
    office = open_office()
    id = office.add_pledge(march_terms(office.acme_id, donor_limit: 150))
    _ = office.give("Ann", 20)

    // The later one would otherwise be asked about the other's gift before it got to the limit.
    call = Server.desk.record(office.proposal("Ann", 100), quote(id, 100), "", separate_from: [2])
    (sams, managers) = race(() => office.sam.post_call(call), () => office.manager.post_call(call))
    expect won(sams) != won(managers)
    expect (if won(sams) { managers } else { sams }).contains("now unlocks $30.")
    expect office.matched() == [120] and stored_rows("gifts").size == 2
  })
}

// A void gift puts Ann on the list, so these are gifts 2 to 4.
test "of two desks that enter one check, the later is asked, and a third is asked about both" {
  set_time_limit(5m)
  play(() => {
    office = open_office()
    _ = office.add_two_pledges()
    office.sam.send(Server.gifts.void(office.give("Ann Lee", 100), "A slip"))
    proposal = office.proposal("Ann Lee", 100)
    quoted = Seen.of(quote_for(office.sam, proposal).shares)
    call = Server.desk.record(proposal, quoted, "")
    (sams, managers) = race(() => office.sam.post_call(call), () => office.manager.post_call(call))
    (saved, asked, first_by, later_desk, later_by) = if sams.contains("repeats") {
      (managers, sams, "Manager", copy office.sam, "Sam")
    } else {
      (sams, managers, "Sam", copy office.manager, "Manager")
    }

    expect saved.int_at("recorded") == 2 and office.matched() == [100, 100]
    expect asked.json_at("repeats") == `[{"number":2,"recorded_by":"` + first_by + `"}]`

    confirming = Server.desk.record(proposal, quoted, "", separate_from: [2])
    expect later_desk.send(confirming) == :recorded(3) and office.matched() == [200, 200]
    third_desk = invited("Cy", :staff).0
    expect third_desk.send(confirming) == :repeats([
      Repeat { number: 2, recorded_by: first_by },
      Repeat { number: 3, recorded_by: later_by },
    ])

    expect third_desk.send(Server.desk.record(proposal, quoted, "", separate_from: [2, 3])) fails e
      and e.message.contains("now unlocks $100.")
    expect record_as(third_desk, proposal, separate_from: [2, 3]) == 4
    expect office.matched() == [250, 250]
  })
}

test "two desks that add the same unlisted donor list them once" {
  set_time_limit(5m)
  play(() => {
    office = open_office()
    id = office.add_pledge(march_terms(office.acme_id, donor_limit: 100))
    (one, other) = (
      Server.desk.record(office.proposal("Ann Lee", 100), quote(id, 100), ""),
      Server.desk.record(office.proposal("ann  lee", 100), quote(id, 100), ""),
    )
    (sams, managers) = race(() => office.sam.post_call(one), () => office.manager.post_call(other))
    expect won(sams) != won(managers)
    expect (if won(sams) { managers } else { sams }).contains("already on the list")
    expect office.matched() == [100]
    expect stored_rows("donors").size == 1 and stored_rows("gifts").size == 1
  })
}

test "a gift that arrives with a void gets its quote, or is told of the room that was freed" {
  set_time_limit(5m)
  play(() => {
    office = open_office()
    id = office.add_pledge(march_terms(office.acme_id, cap: 150))
    voiding = Server.gifts.void(office.give("Ann", 100), "It bounced")
    giving = Server.desk.record(office.proposal("Bo", 100), quote(id, 50), "")
    (gift, void) = race(() => office.sam.post_call(giving), () => office.manager.post_call(voiding))
    expect won(void)
    if won(gift) {
      expect office.matched() == [50]
    } else {
      expect gift.contains("now unlocks $100.") and office.matched() == [0]
    }
  })
}

test "a gift and a lowered cap that it wouldn't fit under aren't both saved" {
  set_time_limit(5m)
  play(() => {
    office = open_office()
    was = march_terms(office.acme_id)
    id = office.add_pledge(was)
    lowering = Server.pledges.update(id, Edit.of(was, Terms { ..was, cap: 60 }))
    giving = Server.desk.record(office.proposal("Ann", 100), quote(id, 100), "")
    (gift, lowered) =
      race(() => office.sam.post_call(giving), () => office.manager.post_call(lowering))
    pledge = office.acme.send(Server.pledges.one(id))
    if won(gift) {
      expect lowered.contains("can't go below $100")
        and pledge.matched == 100
        and pledge.terms.cap == 1_000
    } else {
      expect won(lowered) and gift.contains("now unlocks $60.")
      expect pledge.matched == 0 and pledge.terms.cap == 60
    }
  })
}

test "a payment and a lowered cap that it wouldn't fit under aren't both saved" {
  set_time_limit(5m)
  play(() => {
    office = open_office()
    was = march_terms(office.acme_id, cap: 500)
    id = office.add_pledge(was)
    lowering = Server.pledges.update(id, Edit.of(was, Terms { ..was, cap: 100 }))
    paying = Server.payments.add(id, Seen.of(0), 500, date("2027-03-01"))
    (payment, lowered) =
      race(() => office.manager.post_call(paying), () => office.manager.post_call(lowering))
    pledge = office.acme.send(Server.pledges.one(id))
    if won(payment) {
      expect lowered.contains("can't go below the $500")
        and pledge.paid == 500
        and pledge.terms.cap == 500
    } else {
      expect won(lowered) and payment.contains("past the $100 cap")
      expect pledge.paid == 0 and pledge.terms.cap == 100
    }
  })
}

test "a gift that two people void at once frees its match once" {
  set_time_limit(5m)
  play(() => {
    office = open_office()
    _ = office.add_pledge(march_terms(office.acme_id))
    _ = office.give("Ann", 300)
    call = Server.gifts.void(office.give("Ann", 100), "Entered twice")
    (sams, managers) = race(() => office.sam.post_call(call), () => office.manager.post_call(call))
    expect won(sams) != won(managers)
    expect (if won(sams) { managers } else { sams }).contains("already been voided")
    expect office.matched() == [300]
  })
}

test "nobody is given both a pledge and a role that sees donors" {
  set_time_limit(5m)
  play(() => {
    office = open_office()
    (adding, promoting) = (
      Server.pledges.add(march_terms(office.acme_id)),
      Server.people.set_role(office.acme_id, :staff),
    )
    (pledge, promotion) =
      race(() => office.manager.post_call(adding), () => office.manager.post_call(promoting))
    is_staff = office.acme.send(Server.account.me()).is_staff
    if won(pledge) {
      expect promotion.contains("have to stay a sponsor")
        and not is_staff
        and office.matched() == [0]
    } else {
      expect won(promotion) and pledge.contains("Choose one of the sponsors.")
      expect is_staff and office.matched().is_empty()
    }
  })
}

test "an address gets nothing by signing in or using its link just as it's replaced" {
  set_time_limit(5m)
  uses_link = each(false, true)
  play(() => {
    (office, since) = (open_office(), checkpoint())
    _ = office.add_pledge(march_terms(office.acme_id))
    anonymous().send(Server.reset.send_link("acme@example.com"))
    code = code_mailed_to("acme@example.com", since)
    changing =
      Server.people.change_address(office.acme_id, Edit.of("acme@example.com", "pat@example.org"))
    entering = if uses_link {
      Server.reset.set_password(code, "a-password")
    } else {
      Server.account.sign_in("acme@example.com", "a-password")
    }

    (change, entry) =
      race(() => office.manager.post_call(changing), () => anonymous().post_call(entering))
    expect won(change)
    if won(entry) and not uses_link {
      expect as_user("Acme").with_login(entry).send(Server.pledges.list()) fails e
        and e.kind is :signed_out
    }

    for address in ["acme@example.com", "pat@example.org"] {
      expect anonymous().send(Server.account.sign_in(address, "a-password")) fails _
    }
  })
}

test "whatever fails while two gifts are recorded, each is saved once, with its match" {
  set_time_limit(5m)
  play(() => {
    office = open_office()
    id = office.add_pledge(march_terms(office.acme_id))
    desks = [
      office.sam.with_header("idempotency-key", "k1"),
      office.manager.with_header("idempotency-key", "k2"),
    ]
    gifts = [
      Server.desk.record(office.proposal("Ann", 100), quote(id, 100), ""),
      Server.desk.record(office.proposal("Bo", 20), quote(id, 20), ""),
    ]
    var replies = List<Reply>()
    simulate(() => {
      replies = tasks.map_index(2, i => desks[i].post_call(gifts[i]))
    })

    // A gift that was acknowledged is there before anyone sends it again.
    power_loss()
    start([])
    for i, reply in replies {
      if reply.end is :status(200) {
        number = reply.int_at("recorded")
        expect office.sam.send(Server.gifts.one(number)).gift.donor == ["Ann", "Bo"][i]
      }
    }

    expect [0, 1].map(i => desks[i].post_call(gifts[i]).int_at("recorded")).sorted() == [1, 2]
    expect office.matched() == [120] and stored_rows("donors").size == 2
  })
}

// ## Imports

test "of two people who confirm one export together, the later is shown that it's all imported" {
  set_time_limit(5m)
  play(() => {
    office = open_appeal()
    _ = office.give("Eve Gray", 10)
    call = confirming(export_file, preview_of(office.sam, export_file))
    (sams, managers) = race(() => office.sam.post_call(call), () => office.manager.post_call(call))
    expect won(sams) != won(managers)
    (saved, refused) = if won(sams) { (sams, managers) } else { (managers, sams) }
    expect saved.int_at("count") == 4 and refused.contains("nothing was imported")
    expect summary(preview_of(office.sam, export_file))
      == ["4: is gift 4", "5: is gift 5", "3: is gift 6", "2: is gift 7"]
    expect office.matched() == [560, 300] and stored_rows("donors").size == 5
  })
}

test "an import and a desk can't both have what's left of a cap" {
  set_time_limit(5m)
  play(() => {
    office = open_appeal()
    eve = office.proposal("Eve Gray", 10)
    (importing, recording) = (
      confirming(export_file, preview_of(office.sam, export_file)),
      Server.desk.record(eve, Seen.of(quote_for(office.manager, eve).shares), ""),
    )
    (sams, managers) =
      race(() => office.sam.post_call(importing), () => office.manager.post_call(recording))
    expect won(sams) != won(managers)
    expect office.matched() == if won(sams) { [550, 300] } else { [160, 60] }
  })
}

test "a donor who is in both kinds of import at once is listed once" {
  set_time_limit(5m)
  play(() => {
    office = open_appeal()
    rows = donors_in("Cy Diaz,cy@x.org")
    previewed = Seen.of(office.manager.send(Server.donor_import.preview(rows)).fingerprint)
    gifts = confirming(export_file, preview_of(office.sam, export_file))
    (sams, managers) = race(
      () => office.sam.post_call(gifts),
      () => office.manager.post_call(Server.donor_import.confirm(rows, previewed)),
    )
    expect won(sams) != won(managers)
    expect stored_rows("donors").size == if won(sams) { 4 } else { 3 }
  })
}

test "whatever fails during an import, it's saved whole or not at all, and only once" {
  set_time_limit(5m)
  play(() => {
    office = open_appeal()
    sam = office.sam.with_header("idempotency-key", "k1")
    call = confirming(export_file, preview_of(office.sam, export_file))
    var was_acknowledged = false
    simulate(() => { was_acknowledged = sam.post_call(call).end is :status(200) })

    power_loss()
    start([])
    counts = ["gifts", "donors", "matches"].map(table => stored_rows(table).size)
    expect counts == [6, 4, 8] or (counts == [2, 2, 3] and not was_acknowledged)
    done = sam.send(call)
    expect (done.first, done.count) == (3, 4) and office.matched() == [550, 300]
    expect office.ledger_from(6) == ["A4 Cy Diaz $200, Acme $150"]
  })
}

// ## Restores

test "of two people who restore a gift together, the later is told that it already stands" {
  set_time_limit(5m)
  play(() => {
    office = open_appeal()
    office.sam.send(Server.gifts.void(2, "Check bounced"))
    call = office.restoring(2)
    (sams, managers) = race(() => office.sam.post_call(call), () => office.manager.post_call(call))
    expect won(sams) != won(managers)
    expect (if won(sams) { managers } else { sams }).contains("already stands")
    expect office.matched() == [150, 50]
    expect office.history(2)[1..]
      == ["{if won(sams) { "Sam" } else { "Manager" }} restored: It cleared"]
  })
}

test "a restore and a desk can't both have what's left of a cap, or both enter one check" {
  set_time_limit(5m)
  is_same_check = each(false, true)
  play(() => {
    office = open_office()
    id = office.add_pledge(march_terms(office.acme_id, cap: 150))
    office.sam.send(Server.gifts.void(office.give("Ann", 100), "It bounced"))
    proposal = office.proposal(if is_same_check { "Ann" } else { "Bo" }, 100)
    (restoring, giving) = (office.restoring(1), Server.desk.record(proposal, quote(id, 100), ""))
    (restore, gift) =
      race(() => office.sam.post_call(restoring), () => office.manager.post_call(giving))
    is_restored = restore.contains(`"restored"`)
    later = if is_restored { gift } else { restore }
    expect later.contains(match (is_same_check, is_restored) {
      (true, _) => "repeats"
      (false, true) => "now unlocks $50."
      (false, false) => "has $50 left of its cap"
    })

    expect office.matched() == [100]
      and stored_rows("gifts").size == if is_restored { 1 } else { 2 }
  })
}

test "whatever fails during a restore, it's saved whole or not at all, and only once" {
  set_time_limit(5m)
  play(() => {
    office = open_appeal()
    office.sam.send(Server.gifts.void(2, "Check bounced"))
    (sam, call) = (office.sam.with_header("idempotency-key", "k1"), office.restoring(2))
    var was_acknowledged = false
    simulate(() => { was_acknowledged = sam.post_call(call).end is :status(200) })

    power_loss()
    start([])
    is_void = office.sam.send(Server.gifts.one(2)).gift.is_void
    expect if is_void {
      not was_acknowledged and office.matched() == [100, 0] and office.history(2).size == 1
    } else {
      office.matched() == [150, 50] and office.history(2).size == 2
    }

    expect sam.send(call) is :restored
    expect office.matched() == [150, 50] and office.history(2).size == 2
  })
}
