// Previewing an import of past donors, and confirming it. importing.stet says how the two are tied.
import calls { Seen }
import json { Json }
import server/backend { Request, Staff, Tx }
import ../share/sheet { Row, Rows }
import ./access
import ./donor { Donor }
import ./importing { BadRow, Newcomers, Who }
import ./state { State, database }

pub type Change = list | mark | already_marked
pub Change is Json

pub type Outcome = accepted(donor: Who, change: Change) | left_out(why: Text)
pub Outcome is Json

// `donor_name` is the name that the row's donor is listed by, or "" if it's left out.
pub data Line { row: Row, outcome: Outcome, donor_name: Text = "" }

// How many donors are listed, and how many who were already listed are marked.
pub data Counts { listed: Int, marked: Int }

pub data Preview { lines: List<Line>, counts: Counts, fingerprint: Text }

export query preview(staff: Staff, request: Request, rows: Rows) -> Preview {
  access.check_manager(staff)
  database.read(request, db => {
    var scratch = copy db

    // allow(lost-edit): a preview saves nothing
    take_rows(edit scratch, staff, "new", rows)
  })
}

// `previewed` is the fingerprint of the preview that the manager was shown.
export mutation confirm(
  staff: Staff,
  edit db: State,
  edit tx: Tx,
  rows: Rows,
  previewed: Seen<Text>,
) -> Counts {
  access.check_manager(staff)
  done = take_rows(edit db, staff, tx.new_id(), rows)
  previewed.check_unchanged(
    done.fingerprint,
    message: "The donors have changed since the preview, so nothing was imported.",
  )

  done.counts
}

// Newcomers' ids begin with `stem`.
fn take_rows(edit db: State, staff: Staff, stem: Str, rows: [Row]) -> Preview {
  // No gift, match or total changes.
  claim identical(db, State { ..old db, donors: db.donors })

  var newcomers = Newcomers { stem }, lines = List<Line>()
  for row in rows { lines.push(take_row(edit db, edit newcomers, staff, row)) }

  Preview {
    counts: Counts {
      listed: lines.count(line => line.outcome is :accepted(_, :list)),
      marked: lines.count(line => line.outcome is :accepted(_, :mark)),
    },
    fingerprint: importing.fingerprint(lines.map(line => (line.row, line.outcome))),
    lines,
  }
}

fn take_row(edit db: State, edit newcomers: Newcomers, staff: Staff, row: Row) -> Line {
  // A row that's left out lists and marks nobody.
  claim if succeeds and result.outcome is :left_out(_) { identical(db, old db) }

  (details, listed_id) = {
    importing.check_cells(row)
    details = importing.read_donor(row, gave_before: true)
    (details, importing.find_donor(db, staff, details))
  } catch BadRow(bad) {
    return Line { row, outcome: :left_out(bad.why) }
  }

  id = listed_id else {
    _ = newcomers.list(edit db, details, row.number)
    return Line { row, outcome: :accepted(:newcomer(row.number), :list), donor_name: details.name }
  }

  saved = access.read_donor(db, staff, id)
  if not saved.gave_before {
    db.donors.put(id, access.for_staff(Donor { ..saved, gave_before: true }))
  }

  change: Change = if saved.gave_before { :already_marked } else { :mark }
  Line { row, outcome: :accepted(newcomers.who(id), change), donor_name: saved.name }
}
