// The town's quarters, and the day on which each is replastered.
import calls { Edit, Seen }
import time
import unicode
import server/backend { Now, Staff, Tx, User }
import ./access
import ./rows { Name, Quarter }
import ./state { State }

pub data QuarterDetails { name: Name, replastering: time.Date }

// `days_left` is negative once the replastering day has passed.
pub data ShownQuarter { key id: Text, details: QuarterDetails, days_left: Int }

fn QuarterDetails.new(quarter: Quarter) -> QuarterDetails {
  QuarterDetails { name: quarter.name, replastering: quarter.replastering }
}

fn ShownQuarter.new(id: Str, quarter: Quarter, now: Moment) -> ShownQuarter {
  days_left = Int(quarter.replastering.day_number()) - time.date(now).day_number()
  ShownQuarter { id, details: QuarterDetails(quarter), days_left }
}

export query list(_user: User, db: State, now: Now) -> List<ShownQuarter> {
  db.quarters.all().map(row => ShownQuarter(row.key(), row.value(), now))
}

export query one(_user: User, db: State, now: Now, id: Text) -> ShownQuarter {
  ShownQuarter(id, access.quarter(db, id), now)
}

export mutation add(_: Staff, edit db: State, edit tx: Tx, details: QuarterDetails) -> Text {
  QuarterDetails { name, replastering } = details
  id = tx.new_id()
  check_name_is_free(db, id, name)
  check_day(replastering, tx.now)
  db.quarters.insert(id, Quarter { name, replastering })
  id
}

export mutation update(
  _: Staff,
  edit db: State,
  edit tx: Tx,
  id: Text,
  change: Edit<QuarterDetails>,
) -> QuarterDetails {
  saved = access.quarter(db, id)
  QuarterDetails { name, replastering } = change.over(QuarterDetails(saved))
  check_name_is_free(db, id, name)
  if replastering != saved.replastering { check_day(replastering, tx.now) }
  if replastering.year != saved.year() {
    fail calls.invalid(
      "This is the survey of {saved.year()}, so choose a day in that year.",
      field: "replastering",
    )
  }

  db.quarters.put(id, Quarter { name, replastering })
  QuarterDetails { name, replastering }
}

// This can't be undone. The houses and walls carry over, and every face has to be inspected again.
export mutation open_next_survey(
  _: Staff,
  edit db: State,
  edit tx: Tx,
  id: Text,
  seen: Seen<QuarterDetails>,
  replastering: time.Date,
) {
  saved = access.quarter(db, id)
  seen.check_unchanged(QuarterDetails(saved))
  if time.date(tx.now) < saved.replastering {
    fail calls.invalid("The survey of {saved.year()} stays open until its replastering day.")
  }

  check_day(replastering, tx.now)
  if replastering.year <= saved.year() {
    fail calls.invalid("Choose a day in a year after {saved.year()}.", field: "replastering")
  }

  db.quarters.put(id, Quarter { ..saved, replastering })
}

export mutation remove(_: Staff, edit db: State, id: Text, seen: Seen<QuarterDetails>) {
  seen.check_unchanged(QuarterDetails(access.quarter(db, id)))
  if db.houses.count_by(it => it.quarter, id) > 0 {
    fail calls.invalid("Remove this quarter's houses first.")
  }

  db.quarters.remove(id)
}

fn check_name_is_free(db: State, id: Str, name: Str) {
  for row in db.quarters.all() {
    if row.key() != id and unicode.name_key(row.value().name) == unicode.name_key(name) {
      fail calls.invalid("There's already a quarter with that name.", field: "name")
    }
  }
}

// A survey's year can never go back, so a mistyped one far in the future has to be caught here.
fn check_day(day: time.Date, now: Moment) {
  today = time.date(now)
  if day < today {
    fail calls.invalid("That day has already passed.", field: "replastering")
  }

  if Int(day.year) > Int(today.year) + 1 {
    fail calls.invalid("Choose a day this year or next.", field: "replastering")
  }
}
