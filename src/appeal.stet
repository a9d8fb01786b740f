// The appeal's calendar.
import time { Date }
import server/backend { Now, User }
import ./state { State }

pub fn date_at(_db: State, moment: Moment) -> Date { time.date(moment) }

export query today(_: User, db: State, now: Now) -> Date { date_at(db, now) }
