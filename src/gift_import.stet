// Previewing an import of gifts, and confirming it. importing.stet says how the two are tied.
import calls { Seen }
import json { Json }
import time { Date }
import unicode
import server/backend { Now, Request, Staff, Tx, User }
import server/members { Members }
import ../share/days { first_day, too_early }
import ../share/money { Amount, Usd }
import ../share/sheet { Row, Rows }
import ./access
import ./account
import ./appeal
import ./desk
import ./donor { Donor }
import ./growth
import ./importing { BadRow, Newcomers, Who }
import ./intake
import ./matching { Verdict }
import ./repeats
import ./state { Gift, Reference, State, database }
import ./terms { Terms }

// A gift that was recorded before this import, or a row that it has already accepted.
pub type Earlier = gift(number: Int) | row(number: Int)
pub Earlier is Json

// Staff were shown that this row repeats these, and said that it's a separate gift.
pub data Tick { row: Int, separate_from: List<Earlier> }

// `verdicts` has one for each of the preview's pledges. `repeats` is empty unless it was ticked.
pub data Accepted {
  donor: Who,
  donor_name: Text,
  amount: Amount,
  day: Date,
  verdicts: List<Verdict>,
  repeats: List<Earlier>,
}

// What already has a row's reference. `differs` says that the row has another amount or day.
pub data Holder { earlier: Earlier, amount: Amount, day: Date, differs: Bool }
pub Holder is Json

pub type Reason = imported(Holder) | bad(why: Text) | repeats(List<Earlier>)
pub Reason is Json

pub type Outcome = accepted(Accepted) | left_out(Reason)

pub data Line { row: Row, outcome: Outcome }

pub data PledgeTotal { key id: Text, sponsor: Text, terms: Terms, total: Usd }

// `lines` has every row, in the order that they're taken.
pub data Preview {
  lines: List<Line>,
  pledges: List<PledgeTotal>,
  gift_count: Int,
  newcomer_count: Int,
  given: Usd,
  fingerprint: Text,
}

export query preview(
  staff: Staff,
  request: Request,
  now: Now,
  rows: Rows,
  ticks: List<Tick>,
) -> Preview {
  accounts = database.members()
  database.read(request, db => {
    var scratch = copy db

    // allow(lost-edit): a preview saves nothing
    take_rows(
      edit scratch,
      accounts,
      staff,
      Stamp { by: staff.id, at: now, id: "new" },
      rows,
      ticks,
    )
  })
}

// The gifts got `count` numbers in a row, starting with `first`.
pub data Imported { first: Int, count: Int, given: Usd, unlocked: Usd }

// `previewed` is the fingerprint of the preview that staff were shown.
export mutation confirm(
  staff: Staff,
  edit db: State,
  edit tx: Tx,
  rows: Rows,
  ticks: List<Tick>,
  previewed: Seen<Text>,
) -> Imported {
  first = db.gifts.size() + 1
  stamp = Stamp { id: tx.new_id(), by: tx.user_id, at: tx.now }
  done = take_rows(edit db, tx.members, staff, stamp, rows, ticks)
  proof growth.keeps_rules(old db, db, tx.members)
  previewed.check_unchanged(
    done.fingerprint,
    message: "The ledger has changed since the preview, so nothing was imported.",
  )

  Imported {
    first,
    count: done.gift_count,
    given: done.given,
    unlocked: done.pledges.sum(pledge => pledge.total),
  }
}

// ## Taking the rows

// Who is importing, and when. Newcomers' ids are made from `id`.
data Stamp { by: Text, at: Moment, id: Text }

// `accepted` has the number of each row that has become a gift, the first of which got `first`.
data Progress { today: Date, first: Int, accepted: List<Int> = [], newcomers: Newcomers }

fn Progress.earlier(self, number: Int) -> Earlier {
  if number < @first { :gift(number) } else { :row(@accepted[number - @first]) }
}

fn take_rows(
  edit db: State,
  accounts: Members,
  staff: Staff,
  stamp: Stamp,
  rows: [Row],
  ticks: [Tick],
) -> Preview {
  claim if succeeds {
    growth.adds_gifts(old db, db, accounts) and has_imported_gifts(old db, db, stamp.by)
  }

  // The gifts are numbered, and so matched, oldest day first.
  claim if succeeds { is_in_day_order(old db, db) }

  var progress = Progress {
    today: appeal.date_at(db, stamp.at),
    first: db.gifts.size() + 1,
    newcomers: Newcomers { stem: stamp.id },
  }

  ticked = Map.of(ticks, tick => (tick.row, tick.separate_from))
  var lines = List<Line>()
  turns = rows.map(row => (sheet.read_day(row.received), row)).sorted_by(it => it.0 else last_day)
  for done, (day, row) in turns {
    invariant growth.adds_gifts(old db, db, accounts)
    invariant has_imported_gifts(old db, db, stamp.by) and is_in_day_order(old db, db)
    invariant every number: Int {
      if growth.new_gift(old db, db, number) is some(gift) {
        done > 0 and gift.received <= (turns[done - 1].0 else last_day)
      }
    }

    spec before = db
    separate_from = ticked.get(row.number) else []
    outcome = take_row(edit db, edit progress, accounts, staff, stamp, row, day, separate_from)
    prove done == 0 or (turns[done - 1].0 else last_day) <= (day else last_day)
    proof growth.adding_more(old db, before, db, accounts)
    lines.push(Line { row, outcome })
  }

  sum_up(db, staff, lines, progress.newcomers.rows.size)
}

// A row whose day doesn't read is taken last, when every reference is known.
const last_day: Date = Date.of(9_999, 12, 31) else panic("that's a date")

// Each new gift stands in the importer's name, and has a reference that no other gift has.
spec fn has_imported_gifts(was: State, now: State, by: Str) -> Bool {
  every number: Int {
    if growth.new_gift(was, now, number) is some(gift) {
      gift.recorded_by == by
        and gift.voided is none
        and gift.reference is not none
        and every other: Int {
          other == number or now.gifts.row(other)?.reference != gift.reference
        }
    }
  }
}

spec fn is_in_day_order(was: State, now: State) -> Bool {
  every earlier: Int, later: Int {
    if earlier < later
        and growth.new_gift(was, now, earlier) is some(first)
        and growth.new_gift(was, now, later) is some(second) {
      first.received <= second.received
    }
  }
}

fn take_row(
  edit db: State,
  edit progress: Progress,
  accounts: Members,
  staff: Staff,
  stamp: Stamp,
  row: Row,
  received: Date?,
  separate_from: [Earlier],
) -> Outcome {
  claim if succeeds { growth.adds_gifts(old db, db, accounts) }
  claim if succeeds { has_imported_gifts(old db, db, stamp.by) }

  // A row that's left out lists nobody, and changes nothing else either.
  claim if succeeds and result is :left_out(_) { identical(db, old db) }

  // One that's accepted becomes the next gift and no other, with the amount and day that it shows.
  spec number = (old db).gifts.size() + 1
  claim if succeeds and result is :accepted(shown) {
    growth.new_gift(old db, db, number) is some(saved)
      and db.gifts.differs_only_at((old db).gifts, number)
      and saved.amount == shown.amount
      and saved.received == shown.day
      and saved.received == received
  }

  // It repeats no standing gift, whether or not that's from this import, unless its tick says so.
  claim if succeeds and result is :accepted(_) and db.gifts.row(number) is some(saved) {
    every other: Int {
      if (old db).donors.row(saved.donor_id) is not none
          and repeats.is_repeat(old db, other, saved.donor_id, saved.amount, saved.received) {
        separate_from.has((old progress).earlier(other))
      }
    }
  }

  // These need attention even if the row's reference is taken.
  reference = {
    importing.check_cells(row)
    if received is some(day) and day < first_day { fail BadRow { why: too_early } }
    read_reference(row)
  } catch bad {
    return :left_out(:bad(bad.why))
  }

  if db.gifts.find(it => it.reference, reference) is some((held_by, holder)) {
    return :left_out(:imported(Holder {
      earlier: progress.earlier(held_by),
      amount: holder.amount,
      day: holder.received,
      differs: sheet.read_amount(row.amount) != holder.amount or received != holder.received,
    }))
  }

  prove every other: Int { db.gifts.row(other)?.reference != reference }
  Entry { details, listed_id, amount, day } = read_entry(
    db, staff, row, received, progress.today,
  ) catch BadRow(bad) {
    return :left_out(:bad(bad.why))
  }

  repeated = if listed_id is some(id) { repeats_of(db, progress, id, amount, day) } else { [] }
  confirmed = Set.of(separate_from)
  if not repeated.all(earlier => confirmed.has(earlier)) { return :left_out(:repeats(repeated)) }

  donor_id = listed_id else progress.newcomers.list(edit db, details, row.number)
  spec listed = db
  prove growth.adds_gifts(old db, listed, accounts)
  (_, quote) = intake.enter(edit db, accounts, staff, Gift {
    donor_id,
    amount,
    received: day,
    note: "",
    recorded_by: stamp.by,
    recorded_at: stamp.at,
    reference,
  })

  proof growth.adding_more(old db, listed, db, accounts)
  progress.accepted.push(row.number)
  :accepted(Accepted {
    donor: progress.newcomers.who(donor_id),
    donor_name: access.read_donor(db, staff, donor_id).name,
    amount,
    day,
    verdicts: quote.lines.map(line => line.verdict),
    repeats: repeated,
  })
}

fn repeats_of(
  db: State,
  progress: Progress,
  donor_id: Str,
  amount: Amount,
  day: Date,
) -> List<Earlier> {
  claim every number: Int {
    if repeats.is_repeat(db, number, donor_id, amount, day) { result.has(progress.earlier(number)) }
  }

  repeats.find(db, donor_id, amount, day).map(number => progress.earlier(number))
}

// ## Reading a row

// `listed_id` is none for a newcomer.
data Entry { details: Donor, listed_id: Text?, amount: Amount, day: Date }

fn read_entry(db: State, staff: Staff, row: Row, received: Date?, today: Date) -> Entry {
  claim if succeeds { result.day == received and result.day <= today }

  details = importing.read_donor(row, gave_before: false)
  (amount, day) = (read_amount(row), check_day(row, received, today))
  Entry { listed_id: importing.find_donor(db, staff, details), details, amount, day }
}

fn read_reference(row: Row) -> Reference fails BadRow {
  text = unicode.trim(row.reference)
  if text.is_empty() { fail BadRow { why: "It has no reference." } }
  Reference.of(text) else fail BadRow { why: "Its reference is over 100 characters." }
}

fn read_amount(row: Row) -> Amount fails BadRow {
  if row.amount.is_empty() { fail BadRow { why: "It has no amount." } }
  sheet.read_amount(row.amount) else fail BadRow {
    why: "Its amount isn't from $0.01 to $1 billion, written like 1250.5 or $1,250.50.",
  }
}

fn check_day(row: Row, received: Date?, today: Date) -> Date fails BadRow {
  if row.received.is_empty() { fail BadRow { why: "It has no date." } }
  day = received
    else fail BadRow { why: "Its date isn't a real one, written like 2027-02-27 or 2/27/2027." }
  if day > today { fail BadRow { why: desk.too_soon } }
  day
}

// ## The totals, and the fingerprint

fn sum_up(db: State, staff: Staff, take lines: List<Line>, newcomer_count: Int) -> Preview {
  var pledges = access.pledges(db, User.of_staff(staff)).map(((id, pledge)) => PledgeTotal {
    id,
    sponsor: account.name_of(db, pledge.terms.sponsor_id),
    terms: pledge.terms,
    total: 0,
  })

  var gift_count = 0, given: Usd = 0
  for line in lines {
    :accepted(gift) = line.outcome else continue
    gift_count += 1
    given += gift.amount
    for place, verdict in gift.verdicts { pledges[place].total += verdict.amount }
  }

  fingerprint = importing.fingerprint(lines.map(line => (line.row, decision_in(line, pledges))))
  Preview { lines, pledges, gift_count, newcomer_count, given, fingerprint }
}

// What a confirmation has to find unchanged of a row. As at the desk, a pledge that adds nothing
// isn't part of its match.
type Decision = accepted(donor: Who, cents: List<(Text, Int)>) | left_out(Reason)
Decision is Json

fn decision_in(line: Line, pledges: [PledgeTotal]) -> Decision {
  match line.outcome {
    :left_out(reason) => :left_out(reason)
    :accepted(gift) => {
      var cents = List<(Text, Int)>()
      for place, verdict in gift.verdicts {
        if verdict.amount > 0 { cents.push((pledges[place].id, verdict.amount.units)) }
      }

      :accepted(gift.donor, cents)
    }
  }
}
