// The town's quarters, and the day on which each is replastered.
import calls { Edit, Seen }
import json { Json }
import time
import unicode
import server/backend { Now, Staff, Tx, User }
import ../share/verdicts { Verdict }
import ./access
import ./rows { Name, Quarter }
import ./state { State }
import ./survey

pub data QuarterDetails is Json { name: Name, replastering: time.Date }

// `days_left` is negative once the replastering day has passed.
pub data ShownQuarter is Json {
  key id: Text,
  details: QuarterDetails,
  days_left: Int,
  is_archived: Bool,
}

pub data Tally { key verdict: Verdict, walls: Int }

// `tallies` leaves out the verdicts that no wall has.
pub data ListedQuarter { quarter: ShownQuarter, tallies: List<Tally> }

fn QuarterDetails.new(quarter: Quarter) -> QuarterDetails {
  QuarterDetails { name: quarter.name, replastering: quarter.replastering }
}

fn ShownQuarter.new(id: Str, quarter: Quarter, now: Moment) -> ShownQuarter {
  days_left = Int(quarter.replastering.day_number()) - time.date(now).day_number()
  ShownQuarter { id, details: QuarterDetails(quarter), days_left, is_archived: quarter.is_archived }
}

export query list(_user: User, db: State, now: Now) -> List<ListedQuarter> {
  access.quarters(db).map(((id, quarter)) => ListedQuarter {
    quarter: ShownQuarter(id, quarter, now),
    tallies: tally(db, id),
  })
}

fn tally(db: State, id: Str) -> List<Tally> {
  walls = survey.in_quarter(db, id)
  Verdict.all
    .map(verdict => Tally { verdict, walls: walls.count(wall => wall.verdict == verdict) })
    .filter(it => it.walls > 0)
}

export query one(_user: User, db: State, now: Now, id: Text) -> ShownQuarter {
  ShownQuarter(id, access.quarter(db, id), now)
}

export mutation add(_: Staff, edit db: State, edit tx: Tx, details: QuarterDetails) -> Text {
  QuarterDetails { name, replastering } = details
  id = tx.new_id()
  check_name_is_free(db, id, name)
  check_day(replastering, tx.now)
  db.quarters.insert(id, Quarter { name, replastering })
  id
}

export mutation update(
  _: Staff,
  edit db: State,
  edit tx: Tx,
  id: Text,
  change: Edit<QuarterDetails>,
) -> QuarterDetails {
  saved = access.quarter(db, id)
  QuarterDetails { name, replastering } = change.over(QuarterDetails(saved))
  check_name_is_free(db, id, name)
  if replastering != saved.replastering { check_day(replastering, tx.now) }
  if replastering.year != saved.year() {
    fail calls.invalid(
      "This is the survey of {saved.year()}, so choose a day in that year.",
      field: "replastering",
    )
  }

  db.quarters.put(id, Quarter { ..saved, name, replastering })
  QuarterDetails { name, replastering }
}

// This can't be undone. The houses and walls carry over, and every face has to be inspected again.
export mutation open_next_survey(
  _: Staff,
  edit db: State,
  edit tx: Tx,
  id: Text,
  seen: Seen<QuarterDetails>,
  replastering: time.Date,
) {
  // What's carried into the new year is worked out from the old one's rows, which stay as they are.
  claim identical(db, State { ..old db, quarters: db.quarters })

  saved = access.quarter(db, id)
  seen.check_unchanged(QuarterDetails(saved))
  if time.date(tx.now) < saved.replastering {
    fail calls.invalid("The survey of {saved.year()} stays open until its replastering day.")
  }

  check_day(replastering, tx.now)
  if replastering.year <= saved.year() {
    fail calls.invalid("Choose a day in a year after {saved.year()}.", field: "replastering")
  }

  db.quarters.put(id, Quarter { ..saved, replastering })
}

export mutation set_archived(_: Staff, edit db: State, id: Text, is_archived: Bool) {
  db.quarters.put(id, Quarter { ..access.quarter(db, id), is_archived })
}

export mutation remove(_: Staff, edit db: State, id: Text, seen: Seen<QuarterDetails>) {
  seen.check_unchanged(QuarterDetails(access.quarter(db, id)))
  if db.houses.count_by(it => it.quarter, id) > 0 {
    fail calls.invalid("Remove this quarter's houses first, or archive it instead.")
  }

  db.quarters.remove(id)
}

fn check_name_is_free(db: State, id: Str, name: Str) {
  for (other_id, other) in access.quarters(db) {
    if other_id != id and unicode.name_key(other.name) == unicode.name_key(name) {
      fail calls.invalid("There's already a quarter with that name.", field: "name")
    }
  }
}

// A survey's year can never go back, so a mistyped one far in the future has to be caught here.
fn check_day(day: time.Date, now: Moment) {
  today = time.date(now)
  if day < today {
    fail calls.invalid("That day has already passed.", field: "replastering")
  }

  if Int(day.year) > Int(today.year) + 1 {
    fail calls.invalid("Choose a day this year or next.", field: "replastering")
  }
}
