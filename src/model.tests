// Compares the whole server with a slow model, which is written from NOTES.md. It keeps no totals,
// matches a cent at a time, and shares no code with the server.
import calls { Edit, Seen }
import time { Date }
import extra/data_table { Query }
import server/scenarios { TestClient, anonymous, checkpoint, kill, start }
import ../share/money { Amount, Usd }
import ./account { UserName }
import ./desk { Giver, Proposal, Unlisted }
import ./donor { Donor, DonorName }
import ./donors
import ./gift_import { Earlier, Tick }
import ./gifts
import ./importing { confirming, file_of, import_donors, preview_of }
import ./intake { Share }
import ./logins { address_of, code_mailed_to, follow_link, invited }
import ./main { play }
import ./matching { Reason }
import ./office { Office, date, march_terms, open_office, quote_for }
import ./payments
import ./people
import ./pledges
import ./state { VoidReason }
import ./statements
import ./terms { Terms }

type Cents = Int where 1 <= it <= 150
type Day = Int where 0 <= it <= 4
type GiftDay = Int where -1 <= it <= 4
type Pick = Int where 0 <= it <= 5  // Which pledge or gift. It wraps around.
type DonorNumber = Int where 0 <= it <= 2
type SponsorNumber = Int where 0 <= it <= 1

const today = 3
const last_day_of_1999 = -1

data Promise { sponsor: SponsorNumber, days: (Day, Day), cap: Cents, limit: Cents?, new_only: Bool }
data Giving { donor: DonorNumber, cents: Cents, day: GiftDay }

// A ticked row is said to be separate from every gift and row.
data FileRow { giving: Giving, reference: Pick, is_ticked: Bool }

type Amendment = cap(Cents) | limit(Cents?) | starts(Day) | ends(Day) | whom | sponsor

type Meanwhile = give(Giving) | give_again | amend(Pick, Amendment) | correct

type Step =
  | promise(Promise)
  | amend(Pick, Amendment)
  | preview(Giving)
  | give(Giving)
  | give_twice(Giving, Giving)  // This makes gifts the commonest step.
  | give_again(Pick, confirms: Bool)
  | import_gifts(FileRow, FileRow, FileRow)
  | import_past_donor(DonorNumber)
  | void_gift(Pick)
  | restore_gift(Pick, confirms: Bool)
  | void_and_restore(Pick, Meanwhile)  // This makes a restore likelier to be refused.
  | correct(DonorNumber)
  | name_sponsor_after(SponsorNumber, DonorNumber)
  | change_address(SponsorNumber)  // to donor 1's, or away from it
  | pay(Pick, Cents)
  | restart

// ## The model

data ModelPledge {
  sponsor: Int,
  starts: Int,
  ends: Int,
  cap: Int,
  limit: Int?,
  new_only: Bool,
  paid: Int = 0,
}

// `matches` has what each pledge added, for those that there were at the time.
data ModelGift {
  giving: Giving,
  matches: List<Int>,
  is_void: Bool = false,
  reference: Int? = none,
  history: List<Text> = [],
}

data Model {
  pledges: List<ModelPledge> = [],
  gifts: List<ModelGift> = [],
  gave_before: List<Bool> = [true, false, false],
  donor_names: List<Text> = ["Donor 0", "Donor 1", "Donor 2"],
  sponsor_names: List<Text> = ["Acme", "Bolt"],
  has_donors_address: List<Bool> = [false, false],  // by sponsor
}

// Only donor 1 has an address.
fn Model.is_sponsor(self, donor: Int, sponsor: Int) -> Bool {
  if donor == 1 { return @has_donors_address[sponsor] }
  @donor_names[donor] == @sponsor_names[sponsor]
}

fn ModelGift.matched_by(self, pledge: Int) -> Int { @matches.get(pledge) else 0 }

fn Model.standing(self) -> List<ModelGift> { @gifts.filter(gift => not gift.is_void) }

fn Model.matched(self, pledge: Int) -> Int { @standing().sum(gift => gift.matched_by(pledge)) }

fn Model.verdict(self, number: Int, giving: Giving) -> (Int, Reason) {
  pledge = @pledges[number]
  theirs = @standing().filter(gift => gift.giving.donor == giving.donor)
  is_known = @gave_before[giving.donor] or theirs.any(gift => gift.giving.day < pledge.starts)
  if @is_sponsor(giving.donor, pledge.sponsor) { return (0, :own_gift) }
  if giving.day < pledge.starts { return (0, :not_started) }
  if giving.day > pledge.ends { return (0, :ended) }
  if pledge.new_only and is_known { return (0, :not_new) }
  (in_all, for_donor) = (@matched(number), theirs.sum(gift => gift.matched_by(number)))
  for cents in 0..giving.cents {
    if in_all + cents == pledge.cap { return (cents, :cap) }
    if for_donor + cents == pledge.limit { return (cents, :donor_limit) }
  }

  (giving.cents, :in_full)
}

fn Model.verdicts(self, giving: Giving) -> List<(Int, Reason)> {
  List.filled_by(@pledges.size, number => @verdict(number, giving))
}

// The numbers of the standing gifts that have this donor, amount and day.
fn Model.repeats_of(self, giving: Giving) -> List<Int> {
  var numbers = List<Int>()
  for index, gift in @gifts {
    if gift.giving == giving and not gift.is_void { numbers.push(index + 1) }
  }

  numbers
}

// Whether each pledge that matched this void gift would keep its word if the gift stood again.
fn Model.has_room_for(self, gift: ModelGift) -> Bool {
  standing = @standing() + [copy gift]
  theirs = standing.filter(it => it.giving.donor == gift.giving.donor)
  for number, pledge in @pledges {
    if gift.matched_by(number) == 0 { continue }
    is_known = @gave_before[gift.giving.donor] or theirs.any(it => it.giving.day < pledge.starts)
    if standing.sum(it => it.matched_by(number)) > pledge.cap
        or theirs.sum(it => it.matched_by(number)) > (pledge.limit else 1_000)
        or gift.giving.day < pledge.starts
        or gift.giving.day > pledge.ends
        or (pledge.new_only and is_known) {
      return false
    }
  }

  true
}

fn amended(pledge: ModelPledge, amendment: Amendment) -> ModelPledge {
  match amendment {
    :cap(cents) => ModelPledge { ..pledge, cap: cents }
    :limit(cents) => ModelPledge { ..pledge, limit: cents.map(it => Int(it)) }
    :starts(day) => ModelPledge { ..pledge, starts: min(day, pledge.ends) }
    :ends(day) => ModelPledge { ..pledge, ends: max(day, pledge.starts) }
    :whom => ModelPledge { ..pledge, new_only: not pledge.new_only }
    :sponsor => ModelPledge { ..pledge, sponsor: 1 - pledge.sponsor }
  }
}

fn Model.allows(self, number: Int, now: ModelPledge) -> Bool {
  was = @pledges[number]
  has_history = was.paid > 0 or @gifts.any(gift => gift.matched_by(number) > 0)
  if now.cap < was.paid or (has_history and now.sponsor != was.sponsor) { return false }
  matched = @standing().filter(gift => gift.matched_by(number) > 0)
  matched.is_empty()
    or (now.starts == was.starts
      and now.new_only == was.new_only
      and now.cap >= @matched(number)
      and (now.limit else 1_000) >= (was.limit else 1_000)
      and matched.all(gift => gift.giving.day <= now.ends))
}

// ## Taking each step on both

data Run {
  office: Office,
  sponsors: List<(TestClient, Text)>,
  model: Model = Model {},
  pledge_ids: List<Text> = [],
  donor_ids: List<Text?> = [none, none, none],
}

fn amount_of(cents: Int) -> Amount { Amount.of(Usd.units(cents)) else panic("it's small") }

fn date_of(day: Int) -> Date {
  if day == last_day_of_1999 { return date("1999-12-31") }
  date("2027-03-01").plus_days(day - today) else panic("it's near")
}

fn Run.terms(self, pledge: ModelPledge) -> Terms {
  Terms {
    ..march_terms(@sponsors[pledge.sponsor].1),
    starts: date_of(pledge.starts),
    ends: date_of(pledge.ends),
    cap: amount_of(pledge.cap),
    donor_limit: pledge.limit.map(cents => amount_of(cents)),
    new_donors_only: pledge.new_only,
  }
}

// A cap is tripled, so that it lasts for several gifts.
fn Run.promise(edit self, promise: Promise) {
  pledge = ModelPledge {
    sponsor: promise.sponsor,
    starts: min(promise.days.0, promise.days.1),
    ends: max(promise.days.0, promise.days.1),
    cap: promise.cap * 3,
    limit: promise.limit.map(it => Int(it)),
    new_only: promise.new_only,
  }

  @pledge_ids.push(@office.add_pledge(@terms(pledge)))
  @model.pledges.push(pledge)
}

fn Run.amend(edit self, number: Int, amendment: Amendment) {
  now = amended(@model.pledges[number], amendment)
  change = Edit.of(@terms(@model.pledges[number]), @terms(now))
  call = Server.pledges.update(@pledge_ids[number], change)
  if @model.allows(number, now) {
    _ = @office.manager.send(call)
    @model.pledges[number] = now
  } else {
    expect @office.manager.send(call) fails e and e.kind is :invalid
  }
}

// Returns the gift and its quote, as they'd be sent to record it.
fn Run.preview(self, giving: Giving) -> (Proposal, Seen<List<Share>>) {
  giver: Giver = if @donor_ids[giving.donor] is some(id) {
    :listed(id)
  } else {
    :unlisted(Unlisted {
      name: @model.donor_names[giving.donor],
      email: if giving.donor == 1 { "Donor@Example.com" } else { "" },
      gave_before: @model.gave_before[giving.donor],
    })
  }

  proposal = Proposal { giver, amount: amount_of(giving.cents), day: date_of(giving.day) }
  if giving.day == last_day_of_1999 {
    expect @office.sam.send(Server.desk.preview(proposal)) is :no_quote(_)
    return (proposal, Seen.of([]))
  }

  (shown, verdicts) = (quote_for(@office.sam, proposal), @model.verdicts(giving))
  expect shown.lines.map(line => (line.verdict.amount.units, line.verdict.reason)) == verdicts
  expect shown.unlocked.units == verdicts.sum(verdict => verdict.0)
  (proposal, Seen.of(shown.shares))
}

// If staff are asked whether it's a separate gift, `confirms` is their answer.
fn Run.give(edit self, giving: Giving, confirms: Bool = true) {
  (proposal, quoted) = @preview(giving)
  var call = Server.desk.record(proposal, quoted, "")
  if giving.day > today or giving.day == last_day_of_1999 {
    expect @office.sam.send(call) fails e and e.kind is :invalid
    return
  }

  repeats = @model.repeats_of(giving)
  if not repeats.is_empty() {
    expect @office.sam.send(call) is :repeats(shown) and shown.map(it => it.number) == repeats
    if not confirms { return }
    call = Server.desk.record(proposal, quoted, "", separate_from: repeats)
  }

  @model.gifts.push(ModelGift {
    giving,
    matches: @model.verdicts(giving).map(verdict => verdict.0),
  })

  expect @office.sam.send(call) == :recorded(@model.gifts.size)
  saved = @office.sam.send(Server.gifts.one(@model.gifts.size))
  @donor_ids[giving.donor] = saved.gift.donor_id
}

fn Run.name_and_address(self, donor: Int) -> Text {
  "{@model.donor_names[donor]},{if donor == 1 { "Donor@Example.com" } else { "" }}"
}

fn Run.import_gifts(edit self, rows: [FileRow]) {
  var file = file_of([]), ticks = List<Tick>()
  everything = List.filled_by(100, index => Earlier.gift(index + 1)) + [:row(2), :row(3), :row(4)]
  for index, row in rows {
    (amount, day) = (amount_of(row.giving.cents), date_of(row.giving.day))
    file.add("R{row.reference},{@name_and_address(row.giving.donor)},{amount},{day}\n")
    if row.is_ticked {
      ticks.push(Tick { row: index + 2, separate_from: everything })
    }
  }

  (shown, first) = (preview_of(@office.sam, file, ticks: ticks), @model.gifts.size)
  for day in 0..=today {
    for index, row in rows {
      if row.giving.day != day { continue }
      outcome = shown.lines.filter(line => line.row.number == index + 2)[0].outcome
      if @model.gifts.any(gift => gift.reference == Int(row.reference)) {
        expect outcome is :left_out(:imported(_))
      } else if not row.is_ticked and not @model.repeats_of(row.giving).is_empty() {
        expect outcome is :left_out(:repeats(_))
      } else {
        // A newcomer isn't marked as having given before.
        if @donor_ids[row.giving.donor] is none { @model.gave_before[row.giving.donor] = false }
        verdicts = @model.verdicts(row.giving)
        expect outcome is :accepted(gift)
          and gift.verdicts.map(it => (it.amount.units, it.reason)) == verdicts
        matches = verdicts.map(verdict => verdict.0)
        @model.gifts.push(ModelGift { giving: row.giving, matches, reference: row.reference })
      }
    }
  }

  expect @office.sam.send(confirming(file, shown, ticks: ticks)).count == @model.gifts.size - first
  for index in first..@model.gifts.size {
    saved = @office.sam.send(Server.gifts.one(index + 1))
    @donor_ids[@model.gifts[index].giving.donor] = saved.gift.donor_id
  }
}

fn Run.import_past_donor(edit self, donor: Int) {
  _ = import_donors(@office.manager, @name_and_address(donor))
  @model.gave_before[donor] = true
  @donor_ids[donor] = @office.sam.send(Server.donors.suggest(@model.donor_names[donor]))[0].id
}

// No two of a gift's reasons are alike, so that they show the order of its list.
fn Run.next_reason(self, index: Int) -> VoidReason {
  VoidReason.of("Reason {@model.gifts[index].history.size}") else panic("it's short")
}

fn Run.void(edit self, index: Int) {
  reason = @next_reason(index)
  call = Server.gifts.void(index + 1, reason)
  if @model.gifts[index].is_void {
    expect @office.sam.send(call) fails e and e.kind is :forbidden
  } else {
    @office.sam.send(call)
    @model.gifts[index].is_void = true
    @model.gifts[index].history.push("Sam voided: {reason}")
  }
}

// If the manager is asked whether it's a separate gift, `confirms` is their answer.
fn Run.restore(edit self, index: Int, confirms: Bool = true) {
  (gift, reason) = (copy @model.gifts[index], @next_reason(index))
  var call = @office.restoring(index + 1, reason: reason)
  if not gift.is_void {
    expect @office.manager.send(call) fails e and e.message == "This gift already stands."
    return
  }

  repeats = @model.repeats_of(gift.giving)
  if not repeats.is_empty() {
    expect @office.manager.send(call) is :repeats(shown) and shown.map(it => it.number) == repeats
    if not confirms { return }
    call = @office.restoring(index + 1, reason: reason, separate_from: repeats)
  }

  if @model.has_room_for(gift) {
    expect @office.manager.send(call) is :restored
    @model.gifts[index].is_void = false
    @model.gifts[index].history.push("Manager restored: {reason}")
  } else {
    expect @office.manager.send(call) fails e and e.kind is :invalid
  }
}

fn Run.void_and_restore(edit self, index: Int, meanwhile: Meanwhile) {
  giving = copy @model.gifts[index].giving
  @void(index)
  match meanwhile {
    :give(other) => @give(other)
    :give_again => @give(giving)
    :amend(pick, amendment) => @amend(pick % @pledge_ids.size, amendment)
    :correct => @correct(giving.donor)
  }

  @restore(index)
}

// Renames the donor, and changes whether they gave before the ledger.
fn Run.correct(edit self, donor: Int) {
  @model.gave_before[donor] = not @model.gave_before[donor]
  id = @donor_ids[donor] else return
  was = copy @office.sam.send(Server.donors.one(id)).details
  name = DonorName.of("{was.name}x") else panic("it's short")
  @model.donor_names[donor] = name
  now = Donor { ..was, name, gave_before: @model.gave_before[donor] }
  _ = @office.sam.send(Server.donors.update(id, Edit.of(was, now)))
}

fn Run.name_sponsor_after(edit self, sponsor: Int, donor: Int) {
  (client, id) = copy @sponsors[sponsor]
  name = UserName.of(@model.donor_names[donor].upper_ascii()) else panic("it's short")
  change = Edit.of(client.send(Server.account.me()).name, name)
  _ = @office.manager.send(Server.people.rename_sponsor(id, change))
  @model.sponsor_names[sponsor] = @model.donor_names[donor]
}

fn Run.change_address(edit self, sponsor: Int) {
  (id, since) = (copy @sponsors[sponsor].1, checkpoint())
  (own, donors_own) = (address_of(["acme", "bolt"][sponsor]), address_of("donor+{sponsor}"))
  (was, now) = if @model.has_donors_address[sponsor] {
    (donors_own, own)
  } else {
    (own, donors_own)
  }

  _ = @office.manager.send(Server.people.change_address(id, Edit.of(was, now)))
  @sponsors[sponsor].0 = follow_link(code_mailed_to(now, since), now)
  @model.has_donors_address[sponsor] = not @model.has_donors_address[sponsor]
}

fn Run.pay(edit self, number: Int, cents: Int) {
  (paid, cap) = (@model.pledges[number].paid, @model.pledges[number].cap)
  call = Server.payments.add(
    @pledge_ids[number],
    Seen.of(Usd.units(paid)),
    amount_of(cents),
    date_of(today),
  )
  if paid + cents <= cap {
    @office.manager.send(call)
    @model.pledges[number].paid += cents
  } else {
    expect @office.manager.send(call) fails e and e.kind is :invalid
  }
}

fn Run.take_step(edit self, step: Step) {
  match step {
    :promise(promise) => @promise(promise)
    :amend(pick, amendment) => @amend(pick % @pledge_ids.size, amendment)
    :preview(giving) => { _ = @preview(giving) }
    :give(giving) => @give(giving)
    :give_twice(first, second) => {
      @give(first)
      @give(second)
    }
    :give_again(pick, confirms) => {
      if @model.gifts.is_empty() { return }
      @give(copy @model.gifts[pick % @model.gifts.size].giving, confirms: confirms)
    }
    :import_gifts(first, second, third) => @import_gifts([first, second, third])
    :import_past_donor(donor) => @import_past_donor(donor)
    :void_gift(pick) => if not @model.gifts.is_empty() { @void(pick % @model.gifts.size) }
    :restore_gift(pick, confirms) => {
      if not @model.gifts.is_empty() { @restore(pick % @model.gifts.size, confirms: confirms) }
    }
    :void_and_restore(pick, meanwhile) => {
      if not @model.gifts.is_empty() { @void_and_restore(pick % @model.gifts.size, meanwhile) }
    }
    :correct(donor) => @correct(donor)
    :name_sponsor_after(sponsor, donor) => @name_sponsor_after(sponsor, donor)
    :change_address(sponsor) => @change_address(sponsor)
    :pay(pick, cents) => @pay(pick % @pledge_ids.size, cents)
    :restart => {
      kill()
      start([])
    }
  }
}

// Each sponsor is shown just their own pledges, with the model's terms and figures.
fn Run.check_sponsors(self) {
  for sponsor, (client, _) in @sponsors {
    var expected = List<(Text, Terms, Int, Int, Int)>()
    for number, pledge in @model.pledges {
      if pledge.sponsor != sponsor { continue }
      matched = @model.matched(number)
      expected.push(
        (@pledge_ids[number], @terms(pledge), matched, pledge.paid, max(matched - pledge.paid, 0))
      )
    }

    expect client.send(Server.pledges.list())
        .map(it => (it.id, it.terms, it.matched.units, it.paid.units, it.owed.units))
      == expected
  }
}

// Every gift still has the matches that it was recorded with, and so does each statement.
fn Run.check_history(self) {
  for number, id in @pledge_ids {
    matched = @model.gifts.filter(gift => gift.matched_by(number) > 0)
    sponsor = @sponsors[@model.pledges[number].sponsor].0
    lines = sponsor.send(Server.statements.lines(id, Query { page_size: 100 })).rows.reversed()
    expect lines.map(line => (line.day, line.amount.units, line.is_void))
      == matched.map(gift => (date_of(gift.giving.day), gift.matched_by(number), gift.is_void))
  }

  for index, gift in @model.gifts {
    saved = @office.sam.send(Server.gifts.one(index + 1)).gift
    expect (saved.amount.units, saved.unlocked.units, saved.is_void)
      == (Int(gift.giving.cents), gift.matches.sum(), gift.is_void)
    expect @office.history(index + 1) == gift.history
  }
}

type Steps = List<Step> where it.size <= 40

// The first pledge lasts for all the days, so that every run has matches.
test "the server agrees with the model" (cap: Cents, limit: Cents?, second: Promise, steps: Steps)
    with scenarios {
  set_time_limit(5m)
  play(() => {
    office = open_office()
    var run = Run { sponsors: [(copy office.acme, copy office.acme_id), invited("Bolt")], office }
    run.promise(Promise { sponsor: 0, days: (0, 4), cap, limit, new_only: false })
    run.promise(second)
    for step in steps {
      run.take_step(step)
      run.check_sponsors()
    }

    run.check_history()
  })
}
