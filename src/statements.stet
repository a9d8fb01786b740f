// What a sponsor owes on a pledge, line by line. Sponsors call these, so nothing here says who
// gave, or which lines came from one donor.
import csv
import fields
import time { Date }
import extra/data_table { Query, ServerPage }
import server/backend { User }
import ../share/money { Usd }
import ./access
import ./state { Match, State }

// `position` counts only this pledge's lines, since gifts' numbers would show how many others there
// are. `total` is what has been matched up to and including this line.
pub data StatementLine { position: Int, day: Date, amount: Usd, total: Usd, is_void: Bool }
pub StatementLine is fields.Fields

fn all_lines(db: State, user: User, pledge_id: Str) -> List<StatementLine> {
  claim if succeeds {
    access.matches_of(db, user, pledge_id) returns matches and result == lines_for(matches)
  }

  lines_for(access.matches_of(db, user, pledge_id))
}

fn lines_for(matches: [Match]) -> List<StatementLine> {
  // Each match has a line, and the running total leaves out those that are void. This fixes every
  // field of a line without the donor's id, so nothing in a statement depends on who gave.
  claim result.size == matches.size
  claim every i in 0..result.size {
    result[i].position == i + 1
      and result[i].day == matches[i].day
      and result[i].amount == matches[i].amount
      and result[i].is_void == matches[i].is_void
      and result[i].total.units
        == matches[..i + 1].sum(made => if made.is_void { 0 } else { made.amount.units })
  }

  var found = List<StatementLine>(), total: Usd = 0
  for made in matches {
    total += Usd.units(made.cents())
    found.push(StatementLine {
      position: found.size + 1,
      day: made.day,
      amount: made.amount,
      total,
      is_void: made.is_void,
    })
  }

  found
}

// The newest come first.
export query lines(
  user: User,
  db: State,
  pledge_id: Text,
  query: Query,
) -> ServerPage<StatementLine> {
  query.page_of(all_lines(db, user, pledge_id).reversed())
}

export query as_csv(user: User, db: State, pledge_id: Text) -> Text {
  csv_of(all_lines(db, user, pledge_id))
}

fn csv_of(listed: [StatementLine]) -> Text {
  var sheet = csv.Writer.for_people(',')
  sheet.write_row(["Line", "Gift received", "Matched", "Running total"])
  for line in listed {
    if not line.is_void {
      sheet.write_row(["{line.position}", "{line.day}", "{line.amount}", "{line.total}"])
    }
  }

  sheet.take_text()
}
