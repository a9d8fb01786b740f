// The appeal's settings, its calendar, and what it has raised.
import calls { Edit }
import time { Date }
import tzdata
import server/backend { Now, Staff, User }
import ../share/money { Amount, Usd }
import ./access
import ./state { AppealRow, State }
import ./terms { Title }

// With no `time_zone`, days begin and end as they do in UTC.
pub data Appeal { title: Title, goal: Amount, starts: Date, ends: Date, time_zone: Text? }
  where 0 <= time.days_between(starts, ends) <= 365,
    "The last day has to be within a year after the first."

// The day that it is for the charity. Pledges begin and end by this, wherever their readers are.
pub fn date_at(db: State, moment: Moment) -> Date {
  name = db.appeal?.details.time_zone else return time.date(moment)
  tzdata.load(name)?.to_local(moment).date else panic("only a known zone is saved")
}

export query today(_: User, db: State, now: Now) -> Date { date_at(db, now) }

// ## Settings

pub data Settings { current: Appeal?, time_zones: List<Text> }

export query settings(staff: Staff, db: State) -> Settings {
  access.check_manager(staff)
  Settings { current: db.appeal?.details, time_zones: tzdata.names() }
}

export mutation save(staff: Staff, edit db: State, change: Edit<Appeal?>) -> Appeal? {
  access.check_manager(staff)
  details = change.over(db.appeal?.details) else fail calls.invalid("Enter the appeal's details.")
  if details.time_zone is some(name) and tzdata.load(name) is none {
    fail calls.invalid("Choose a time zone from the list.", field: "time_zone")
  }

  db.appeal = AppealRow { details }
  details
}

// ## Progress

pub data DayTotal { key day: Date, gift_count: Int, given: Usd, matched: Usd }

// `days` has each of the appeal's days, and leaves out void gifts.
pub data Progress { details: Appeal, days: List<DayTotal> }

// This is none until the appeal has been set up.
export query progress(_: Staff, db: State) -> Progress? {
  details = try db.appeal?.details
  days = details.starts.through(details.ends).map(day => DayTotal {
    day,
    gift_count: db.gifts.count_by(it => it.cents_on, day),
    given: Usd.units(db.gifts.sum_by(it => it.cents_on, day)),
    matched: Usd.units(db.matches.sum_by(it => it.cents_on, day)),
  })

  Progress { details, days }
}
