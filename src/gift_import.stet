// Previewing an import of gifts, and confirming it. importing.stet says how the two are tied.
import calls { Seen }
import json { Json }
import time { Date }
import unicode
import server/backend { Now, Request, Staff, Tx, User }
import server/members { Members }
import ../share/days { after_today_refusal, before_2000_refusal, start_of_2000 }
import ../share/money { Amount, Usd }
import ../share/sheet { Row, Rows }
import ./access
import ./account
import ./appeal
import ./donor { Donor }
import ./growth
import ./importing { BadRow, Newcomers, Who }
import ./intake
import ./matching { Verdict }
import ./repeats
import ./state { Gift, Reference, State, database }
import ./terms { Terms }

// A gift that was recorded before this import, or a row that it has already accepted.
pub type Earlier = gift(number: Int) | row(number: Int)
pub Earlier is Json

// Staff were shown that this row repeats these, and said that it's a separate gift.
pub data Tick { row: Int, separate_from: List<Earlier> }

// `verdicts` has one for each of the preview's pledges. `repeats` is empty unless it was ticked.
pub data Accepted {
  donor: Who,
  donor_name: Text,
  amount: Amount,
  day: Date,
  verdicts: List<Verdict>,
  repeats: List<Earlier>,
}

// What already has a row's reference. `differs` says that the row has another amount or day.
pub data Holder { earlier: Earlier, amount: Amount, day: Date, differs: Bool }
pub Holder is Json

pub type Reason = imported(Holder) | bad(why: Text) | repeats(List<Earlier>)
pub Reason is Json

pub type Outcome = accepted(Accepted) | left_out(Reason)

pub data Line { row: Row, outcome: Outcome }

pub data PledgeTotal { key id: Text, sponsor: Text, terms: Terms, total: Usd }

// `lines` has every row, in the order that they're taken.
pub data Preview {
  lines: List<Line>,
  pledges: List<PledgeTotal>,
  gift_count: Int,
  newcomer_count: Int,
  given: Usd,
  fingerprint: Text,
}

export query preview(
  staff: Staff,
  request: Request,
  now: Now,
  rows: Rows,
  ticks: List<Tick>,
) -> Preview {
  importer = Importer { staff, accounts: database.members(), id: staff.id, now }
  database.read(request, db => {
    var scratch = copy db

    // allow(lost-edit): a preview saves nothing
    take_rows(edit scratch, importer, "new", rows, ticks)
  })
}

// The gifts got `count` numbers in a row, starting with `first`.
pub data Imported { first: Int, count: Int, given: Usd, unlocked: Usd }

// `previewed` is the fingerprint of the preview that staff were shown.
export mutation confirm(
  staff: Staff,
  edit db: State,
  edit tx: Tx,
  rows: Rows,
  ticks: List<Tick>,
  previewed: Seen<Text>,
) -> Imported {
  first = db.gifts.size() + 1
  stem = tx.new_id()
  importer = Importer { staff, accounts: tx.members, id: tx.user_id, now: tx.now }
  done = take_rows(edit db, importer, stem, rows, ticks)
  proof growth.keeps_rules(old db, db, tx.members)
  previewed.check_unchanged(
    done.fingerprint,
    message: "The ledger has changed since the preview, so nothing was imported.",
  )

  Imported {
    first,
    count: done.gift_count,
    given: done.given,
    unlocked: done.pledges.sum(pledge => pledge.total),
  }
}

// ## Taking the rows

// Who is importing, and when. `accounts` is where the sponsors' addresses are.
data Importer { staff: read Staff, accounts: read Members, id: Text, now: Moment }

// One run through a file. `accepted` has the number of each row that has become a gift so far, the
// first of which got `first`.
data Run {
  today: Date,
  ticks: Map<Int, List<Earlier>>,  // by row
  first: Int,
  accepted: List<Int> = [],
  newcomers: Newcomers,
}

fn Run.earlier(self, number: Int) -> Earlier {
  if number < @first { :gift(number) } else { :row(@accepted[number - @first]) }
}

// A row, and its day if that reads.
data Turn { row: Row, day: Date? }

// A row whose day doesn't read is taken last, when every reference is known.
fn Turn.sort_key(self) -> Date { @day else end_of_time }

const end_of_time: Date = Date.of(9_999, 12, 31) else panic("that's a date")

// Newcomers' ids begin with `stem`.
fn take_rows(edit db: State, importer: Importer, stem: Str, rows: [Row], ticks: [Tick]) -> Preview {
  claim if succeeds {
    growth.adds_gifts(old db, db, importer.accounts) and has_imported_gifts(old db, db, importer.id)
  }

  // The gifts are numbered, and so matched, oldest day first.
  claim if succeeds { is_in_day_order(old db, db) }

  var run = Run {
    today: appeal.date_at(db, importer.now),
    ticks: Map.of(ticks, tick => (tick.row, tick.separate_from)),
    first: db.gifts.size() + 1,
    newcomers: Newcomers { stem },
  }

  var lines = List<Line>()
  turns =
    rows.map(row => Turn { row, day: sheet.read_day(row.received) }).sorted_by(it => it.sort_key())
  for done, turn in turns {
    invariant growth.adds_gifts(old db, db, importer.accounts)
    invariant has_imported_gifts(old db, db, importer.id) and is_in_day_order(old db, db)
    invariant every number: Int {
      if growth.new_gift(old db, db, number) is some(gift) {
        done > 0 and gift.received <= turns[done - 1].sort_key()
      }
    }

    spec before = db
    outcome = take_row(edit db, edit run, importer, turn)
    prove done == 0 or turns[done - 1].sort_key() <= turn.sort_key()
    proof growth.adding_more(old db, before, db, importer.accounts)
    lines.push(Line { row: turn.row, outcome })
  }

  sum_up(db, importer.staff, lines, run.newcomers.rows.size)
}

// Each new gift stands in the importer's name, and has a reference that no other gift has.
spec fn has_imported_gifts(was: State, now: State, by: Str) -> Bool {
  every number: Int {
    if growth.new_gift(was, now, number) is some(gift) {
      gift.recorded_by == by
        and gift.voided is none
        and gift.reference is not none
        and every other: Int {
          other == number or now.gifts.row(other)?.reference != gift.reference
        }
    }
  }
}

spec fn is_in_day_order(was: State, now: State) -> Bool {
  every earlier: Int, later: Int {
    if earlier < later
        and growth.new_gift(was, now, earlier) is some(first)
        and growth.new_gift(was, now, later) is some(second) {
      first.received <= second.received
    }
  }
}

fn take_row(edit db: State, edit run: Run, importer: Importer, turn: Turn) -> Outcome {
  claim if succeeds { growth.adds_gifts(old db, db, importer.accounts) }
  claim if succeeds { has_imported_gifts(old db, db, importer.id) }

  // A row that's left out lists nobody, and changes nothing else either.
  claim if succeeds and result is :left_out(_) { identical(db, old db) }

  // One that's accepted becomes the next gift and no other, with the amount and day that it shows.
  spec number = (old db).gifts.size() + 1
  claim if succeeds and result is :accepted(shown) {
    growth.new_gift(old db, db, number) is some(saved)
      and db.gifts.differs_only_at((old db).gifts, number)
      and saved.amount == shown.amount
      and saved.received == shown.day
      and saved.received == turn.day
  }

  // It repeats no standing gift, whether or not that's from this import, unless its tick says so.
  claim if succeeds and result is :accepted(_) and db.gifts.row(number) is some(saved) {
    every other: Int {
      if (old db).donors.row(saved.donor_id) is not none
          and repeats.is_repeat(old db, other, saved.donor_id, saved.amount, saved.received) {
        (old run).ticks.get(turn.row.number) is some(tick) and tick.has((old run).earlier(other))
      }
    }
  }

  entry = judge(db, run, importer.staff, turn) catch failure {
    match failure {
      BadRow(bad) => return :left_out(:bad(bad.why))
      Reason(reason) => return :left_out(reason)
      else => fail failure
    }
  }

  :accepted(record(edit db, edit run, importer, entry))
}

// ## Judging a row

// A row that's fit to be recorded. `listed_id` is none for a newcomer.
data Entry {
  row: Int,
  reference: Reference,
  details: Donor,
  listed_id: Text?,
  amount: Amount,
  day: Date,
  repeats: List<Earlier>,
}

// Fails with the first reason for leaving the row out, so these lines are in the reasons' order.
fn judge(db: State, run: Run, staff: Staff, turn: Turn) -> Entry {
  claim if succeeds {
    result.day == turn.day and start_of_2000 <= result.day <= run.today
  }

  claim if succeeds { is_free(db, result.reference) }
  claim if succeeds and result.listed_id is some(id) {
    every other: Int {
      if repeats.is_repeat(db, other, id, result.amount, result.day) {
        run.ticks.get(turn.row.number) is some(tick) and tick.has(run.earlier(other))
      }
    }
  }

  // These two need attention even if the row's reference is taken.
  row = turn.row
  importing.check_cells(row)
  if turn.day is some(day) and day < start_of_2000 { fail BadRow { why: before_2000_refusal } }

  reference = read_reference(row)
  if holder_of(db, run, reference, turn) is some(holder) { fail Reason.imported(holder) }

  details = importing.read_donor(row, gave_before: false)
  amount = read_amount(row)
  day = read_day(turn)
  if day > run.today { fail BadRow { why: after_today_refusal } }
  listed_id = importing.find_donor(db, staff, details)

  repeated = if listed_id is some(id) { repeats_of(db, run, id, amount, day) } else { [] }
  confirmed = Set.of(run.ticks.get(row.number) else [])
  if not repeated.all(earlier => confirmed.has(earlier)) { fail Reason.repeats(repeated) }

  Entry { row: row.number, reference, details, listed_id, amount, day, repeats: repeated }
}

spec fn is_free(db: State, reference: Reference) -> Bool {
  every number: Int { db.gifts.row(number)?.reference != reference }
}

fn read_reference(row: Row) -> Reference fails BadRow {
  text = unicode.trim(row.reference)
  if text.is_empty() { fail BadRow { why: "It has no reference." } }
  Reference.of(text) else fail BadRow { why: "Its reference is over 100 characters." }
}

fn holder_of(db: State, run: Run, reference: Reference, turn: Turn) -> Holder? {
  (number, gift) = try db.gifts.find(it => it.reference, reference)
  Holder {
    earlier: run.earlier(number),
    amount: gift.amount,
    day: gift.received,
    differs: sheet.read_amount(turn.row.amount) != gift.amount or turn.day != gift.received,
  }
}

fn read_amount(row: Row) -> Amount fails BadRow {
  if row.amount.is_empty() { fail BadRow { why: "It has no amount." } }
  sheet.read_amount(row.amount) else fail BadRow {
    why: "Its amount isn't from $0.01 to $1 billion, written like 1250.5 or $1,250.50.",
  }
}

fn read_day(turn: Turn) -> Date fails BadRow {
  if turn.row.received.is_empty() { fail BadRow { why: "It has no date." } }
  turn.day
    else fail BadRow { why: "Its date isn't a real one, written like 2027-02-27 or 2/27/2027." }
}

fn repeats_of(db: State, run: Run, donor_id: Str, amount: Amount, day: Date) -> List<Earlier> {
  claim every number: Int {
    if repeats.is_repeat(db, number, donor_id, amount, day) { result.has(run.earlier(number)) }
  }

  repeats.find(db, donor_id, amount, day).map(number => run.earlier(number))
}

// ## Recording a row

fn record(edit db: State, edit run: Run, importer: Importer, take entry: Entry) -> Accepted {
  proved require entry.day.year >= 2000
  claim if succeeds { growth.adds_gifts(old db, db, importer.accounts) }

  donor_id = entry.listed_id else run.newcomers.list(edit db, entry.details, entry.row)
  spec listed = db
  prove growth.adds_gifts(old db, listed, importer.accounts)
  (_, quote) = intake.enter(edit db, importer.accounts, importer.staff, Gift {
    donor_id,
    amount: entry.amount,
    received: entry.day,
    note: "",
    recorded_by: importer.id,
    recorded_at: importer.now,
    reference: entry.reference,
  })

  proof growth.adding_more(old db, listed, db, importer.accounts)
  run.accepted.push(entry.row)
  Accepted {
    donor: run.newcomers.who(donor_id),
    donor_name: access.read_donor(db, importer.staff, donor_id).name,
    amount: entry.amount,
    day: entry.day,
    verdicts: quote.lines.map(line => line.verdict),
    repeats: entry.repeats,
  }
}

// ## The totals, and the fingerprint

fn sum_up(db: State, staff: Staff, take lines: List<Line>, newcomer_count: Int) -> Preview {
  var pledges = access.pledges(db, User.of_staff(staff)).map(((id, pledge)) => PledgeTotal {
    id,
    sponsor: account.name_of(db, pledge.terms.sponsor_id),
    terms: pledge.terms,
    total: 0,
  })

  var gift_count = 0, given: Usd = 0
  for line in lines {
    :accepted(gift) = line.outcome else continue
    gift_count += 1
    given += gift.amount
    for place, verdict in gift.verdicts { pledges[place].total += verdict.amount }
  }

  fingerprint = importing.fingerprint(lines.map(line => (line.row, decision_in(line, pledges))))
  Preview { lines, pledges, gift_count, newcomer_count, given, fingerprint }
}

// What a confirmation has to find unchanged of a row. As at the desk, a pledge that adds nothing
// isn't part of its match.
type Decision = accepted(donor: Who, cents: List<(Text, Int)>) | left_out(Reason)
Decision is Json

fn decision_in(line: Line, pledges: [PledgeTotal]) -> Decision {
  match line.outcome {
    :left_out(reason) => :left_out(reason)
    :accepted(gift) => {
      var cents = List<(Text, Int)>()
      for place, verdict in gift.verdicts {
        if verdict.amount > 0 { cents.push((pledges[place].id, verdict.amount.units)) }
      }

      :accepted(gift.donor, cents)
    }
  }
}
