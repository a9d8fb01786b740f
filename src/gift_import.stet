// Previewing an import of gifts, and confirming it. importing.stet says how the two are tied.
import calls { Seen }
import json { Json }
import time { Date }
import unicode
import server/backend { Now, Request, Staff, Tx, User }
import server/members { Members }
import ../share/money { Amount, Usd }
import ../share/sheet { Row, Rows }
import ./access
import ./account
import ./appeal
import ./desk { Proposal }
import ./importing { BadRow, Newcomers, Who }
import ./matching { Verdict }
import ./state { Gift, Reference, State, database }
import ./terms { Terms }

// A gift that was recorded before this import, or a row that it has already accepted.
pub type Earlier = gift(number: Int) | row(number: Int)
pub Earlier is Json

// Staff were shown that this row repeats these, and said that it's a separate gift.
pub data Tick { row: Int, separate_from: List<Earlier> }

// `verdicts` has one for each of the preview's pledges. `repeats` is empty unless it was ticked.
pub data Accepted {
  donor: Who,
  donor_name: Text,
  amount: Amount,
  day: Date,
  verdicts: List<Verdict>,
  repeats: List<Earlier>,
}

// What already has a row's reference. `differs` says that the row has another amount or day.
pub data Holder { earlier: Earlier, amount: Amount, day: Date, differs: Bool }
pub Holder is Json

pub type Reason = imported(Holder) | bad(why: Text) | repeats(List<Earlier>)
pub Reason is Json

pub type Outcome = accepted(Accepted) | left_out(Reason)

pub data Line { row: Row, outcome: Outcome }

pub data PledgeTotal { key id: Text, sponsor: Text, terms: Terms, total: Usd }

// `lines` has every row, in the order that they're taken.
pub data Preview {
  lines: List<Line>,
  pledges: List<PledgeTotal>,
  gift_count: Int,
  newcomer_count: Int,
  given: Usd,
  fingerprint: Text,
}

export query preview(
  staff: Staff,
  request: Request,
  now: Now,
  rows: Rows,
  ticks: List<Tick>,
) -> Preview {
  accounts = database.members()
  database.read(request, db => {
    var scratch = copy db

    // allow(lost-edit): a preview saves nothing
    take_rows(
      edit scratch,
      accounts,
      staff,
      Stamp { by: staff.id, at: now, id: "new" },
      rows,
      ticks,
    )
  })
}

// The gifts got `count` numbers in a row, starting with `first`.
pub data Imported { first: Int, count: Int, given: Usd, unlocked: Usd }

// `previewed` is the fingerprint of the preview that staff were shown.
export mutation confirm(
  staff: Staff,
  edit db: State,
  edit tx: Tx,
  rows: Rows,
  ticks: List<Tick>,
  previewed: Seen<Text>,
) -> Imported {
  first = db.gifts.size() + 1
  stamp = Stamp { id: tx.new_id(), by: tx.user_id, at: tx.now }
  done = take_rows(edit db, tx.members, staff, stamp, rows, ticks)
  previewed.check_unchanged(
    done.fingerprint,
    message: "The ledger has changed since the preview, so nothing was imported.",
  )

  Imported {
    first,
    count: done.gift_count,
    given: done.given,
    unlocked: done.pledges.sum(pledge => pledge.total),
  }
}

// ## Taking the rows

// Who is importing, and when. Newcomers' ids are made from `id`.
data Stamp { by: Text, at: Moment, id: Text }

// `accepted` has the number of each row that has become a gift, the first of which got `first`.
data Progress { today: Date, first: Int, accepted: List<Int> = [], newcomers: Newcomers }

fn Progress.earlier(self, number: Int) -> Earlier {
  if number < @first { :gift(number) } else { :row(@accepted[number - @first]) }
}

fn take_rows(
  edit db: State,
  accounts: Members,
  staff: Staff,
  stamp: Stamp,
  rows: [Row],
  ticks: [Tick],
) -> Preview {
  var progress = Progress {
    today: appeal.date_at(db, stamp.at),
    first: db.gifts.size() + 1,
    newcomers: Newcomers { stem: stamp.id },
  }

  ticked = Map.of(ticks, tick => (tick.row, tick.separate_from))
  var lines = List<Line>()
  for row in rows.sorted_by(row => turn_of(row)) {
    separate_from = ticked.get(row.number) else []
    outcome = take_row(edit db, edit progress, accounts, staff, stamp, row, separate_from)
    lines.push(Line { row, outcome })
  }

  sum_up(db, staff, lines, progress.newcomers.rows.size)
}

// The oldest come first. A row whose day doesn't read comes last, when every reference is known.
fn turn_of(row: Row) -> Int {
  day = sheet.read_day(row.received) else return Int.max_value()
  (day.year * 100 + day.month) * 100 + day.day
}

fn take_row(
  edit db: State,
  edit progress: Progress,
  accounts: Members,
  staff: Staff,
  stamp: Stamp,
  row: Row,
  separate_from: [Earlier],
) -> Outcome {
  if holder_of(db, progress, row) is some(holder) { return :left_out(:imported(holder)) }
  (reference, details, amount, day, listed_id) = {
    (reference, details) = (read_reference(row), importing.read_donor(row, gave_before: false))
    (amount, day) = (read_amount(row), read_day(row, progress.today))
    (reference, details, amount, day, importing.find_donor(db, staff, details))
  } catch BadRow(bad) {
    return :left_out(:bad(bad.why))
  }

  var repeats = List<Earlier>()
  if listed_id is some(id) {
    numbers = desk.repeats_of(db, Proposal { giver: :listed(id), amount, day })
    repeats = numbers.map(number => progress.earlier(number))
    confirmed = Set.of(separate_from)
    if not repeats.all(earlier => confirmed.has(earlier)) { return :left_out(:repeats(repeats)) }
  }

  donor_id = listed_id else progress.newcomers.list(edit db, details, row.number)
  (_, quote) = desk.enter(edit db, accounts, staff, Gift {
    donor_id,
    amount,
    received: day,
    note: "",
    recorded_by: stamp.by,
    recorded_at: stamp.at,
    reference,
  })

  progress.accepted.push(row.number)
  :accepted(Accepted {
    donor: progress.newcomers.who(donor_id),
    donor_name: access.read_donor(db, staff, donor_id).name,
    amount,
    day,
    verdicts: quote.lines.map(line => line.verdict),
    repeats,
  })
}

fn holder_of(db: State, progress: Progress, row: Row) -> Holder? {
  reference = read_reference(row) catch _ { return none }
  (number, gift) = try db.gifts.find(it => it.reference, reference)
  Holder {
    earlier: progress.earlier(number),
    amount: gift.amount,
    day: gift.received,
    differs: sheet.read_amount(row.amount) != gift.amount
      or sheet.read_day(row.received) != gift.received,
  }
}

fn read_reference(row: Row) -> Reference fails BadRow {
  text = unicode.trim(row.reference)
  if text.is_empty() { fail BadRow { why: "It has no reference." } }
  Reference.of(text) else fail BadRow { why: "Its reference is over 100 characters." }
}

fn read_amount(row: Row) -> Amount fails BadRow {
  if row.amount.is_empty() { fail BadRow { why: "It has no amount." } }
  sheet.read_amount(row.amount) else fail BadRow {
    why: "Its amount isn't from $0.01 to $1 billion, written like 1250.5 or $1,250.50.",
  }
}

fn read_day(row: Row, today: Date) -> Date fails BadRow {
  if row.received.is_empty() { fail BadRow { why: "It has no date." } }
  day = sheet.read_day(row.received)
    else fail BadRow { why: "Its date isn't a real one, written like 2027-02-27 or 2/27/2027." }
  if day > today { fail BadRow { why: desk.too_soon } }
  day
}

// ## The totals, and the fingerprint

fn sum_up(db: State, staff: Staff, take lines: List<Line>, newcomer_count: Int) -> Preview {
  var pledges = access.pledges(db, User.of_staff(staff)).map(((id, pledge)) => PledgeTotal {
    id,
    sponsor: account.name_of(db, pledge.terms.sponsor_id),
    terms: pledge.terms,
    total: 0,
  })

  var gift_count = 0, given: Usd = 0
  for line in lines {
    :accepted(gift) = line.outcome else continue
    gift_count += 1
    given += gift.amount
    for place, verdict in gift.verdicts { pledges[place].total += verdict.amount }
  }

  fingerprint = importing.fingerprint(lines.map(line => (line.row, decision_in(line, pledges))))
  Preview { lines, pledges, gift_count, newcomer_count, given, fingerprint }
}

// What a confirmation has to find unchanged of a row. As at the desk, a pledge that adds nothing
// isn't part of its match.
type Decision = accepted(donor: Who, cents: List<(Text, Int)>) | left_out(Reason)
Decision is Json

fn decision_in(line: Line, pledges: [PledgeTotal]) -> Decision {
  match line.outcome {
    :left_out(reason) => :left_out(reason)
    :accepted(gift) => {
      var cents = List<(Text, Int)>()
      for place, verdict in gift.verdicts {
        if verdict.amount > 0 { cents.push((pledges[place].id, verdict.amount.units)) }
      }

      :accepted(gift.donor, cents)
    }
  }
}
