// Damage that's carried into a later year's repair list. Nothing is copied when a year closes, so
// a carried face is just that face as an earlier year left it.
import ../share/due { Due, DueFace }
import ./access
import ./faces { Face }
import ./rows { FaceId, Side }
import ./state { State }

pub fn due(db: State, wall_id: Str, year: Int) -> Due {
  claim is_due(result, db, wall_id, year)

  sources = years(db, wall_id, year)
  (near, far) = sources.faces(db, wall_id)
  Due {
    near: DueFace {
      findings: near.findings(),
      carried_from: if sources.near != year { sources.near } else { none },
    },
    far: DueFace {
      findings: far.findings(),
      carried_from: if sources.far != year { sources.far } else { none },
    },
  }
}

// Returns the near and the far face that count for repairs in that year.
pub fn due_faces(db: State, wall_id: Str, year: Int) -> (Face, Face) {
  years(db, wall_id, year).faces(db, wall_id)
}

// The year that each of a wall's faces is taken from.
data Years { near: Int, far: Int }

fn years(db: State, wall_id: Str, year: Int) -> Years {
  claim result.near == source_year(db, wall_id, year, :near)
  claim result.far == source_year(db, wall_id, year, :far)
  claim terminates
  decreases max(year - (access.first_year(db, wall_id) else year), 0)

  none_carried = Years { near: year, far: year }
  first = access.first_year(db, wall_id) else return none_carried
  if year <= first { return none_carried }

  is_near_seen = db.report_count(FaceId { wall_id, year, side: :near }) > 0
  is_far_seen = db.report_count(FaceId { wall_id, year, side: :far }) > 0
  if is_near_seen and is_far_seen { return none_carried }

  // A year that had no survey has no rows, so it passes everything on.
  // allow(deep-input): it goes back one calendar year at a time, to the wall's first report
  last = years(db, wall_id, year - 1)
  (near, far) = last.faces(db, wall_id)
  if faces.repaired_at(access.repair(db, wall_id, year - 1), near, far) is not none {
    return none_carried
  }

  Years {
    near: if not is_near_seen and near.findings()?.has_damage() == true { last.near } else { year },
    far: if not is_far_seen and far.findings()?.has_damage() == true { last.far } else { year },
  }
}

fn Years.faces(self, db: State, wall_id: Str) -> (Face, Face) {
  (
    access.face(db, FaceId { wall_id, year: @near, side: :near }),
    access.face(db, FaceId { wall_id, year: @far, side: :far }),
  )
}

// ## The rules, as NOTES.md gives them

// A face that has no report is carried if it was damaged as the year before closed, and its wall
// was then waiting for repair.
spec fn source_year(db: State, wall_id: Text, year: Int, side: Side) -> Int {
  claim result == year or (access.first_year(db, wall_id) is some(first) and first <= result < year)
  decreases max(year - (access.first_year(db, wall_id) else year), 0)

  if year <= (access.first_year(db, wall_id) else year) { return year }
  if is_reported(db, FaceId { wall_id, year, side }) { return year }
  near_year = source_year(db, wall_id, year - 1, :near)
  far_year = source_year(db, wall_id, year - 1, :far)
  near = access.face(db, FaceId { wall_id, year: near_year, side: :near })
  far = access.face(db, FaceId { wall_id, year: far_year, side: :far })
  if not faces.is_waiting(db.repairs.row((wall_id, year - 1)), near, far) { return year }
  match side {
    :near => if near.shows_damage() { near_year } else { year }
    :far => if far.shows_damage() { far_year } else { year }
  }
}

spec fn is_reported(db: State, face: FaceId) -> Bool {
  any id: Text { db.reports.row(id)?.face == face }
}

// The face that counts for repairs in that year, whether it's that year's own or carried.
pub spec fn due_face(db: State, wall_id: Text, year: Int, side: Side) -> Face {
  access.face(db, FaceId { wall_id, year: source_year(db, wall_id, year, side), side })
}

pub spec fn is_due(shown: Due, db: State, wall_id: Text, year: Int) -> Bool {
  is_due_on(shown.near, db, wall_id, year, :near) and is_due_on(shown.far, db, wall_id, year, :far)
}

pub spec fn is_due_on(shown: DueFace, db: State, wall_id: Text, year: Int, side: Side) -> Bool {
  source = source_year(db, wall_id, year, side)
  due_face(db, wall_id, year, side).is_shown_as(shown.findings)
    and (if source == year { shown.carried_from is none } else { shown.carried_from == source })
}

// ## Closing a year

// Says that the wall has no rows for a later year. That's so of the open one, as rows are only ever
// saved in it.
pub spec fn has_nothing_after(db: State, wall_id: Text, closed: Int) -> Bool {
  every year: Int {
    if year > closed {
      db.repairs.row((wall_id, year)) is none
        and not is_reported(db, FaceId { wall_id, year, side: :near })
        and not is_reported(db, FaceId { wall_id, year, side: :far })
    }
  }
}

// The prover won't take it for granted that the store's lookups don't panic.
pub spec fn can_read(db: State, wall_id: Text) -> Bool {
  (access.first_year(db, wall_id) returns _) and every id: FaceId { access.face(db, id) returns _ }
}

pub spec fn is_waiting_in(db: State, wall_id: Text, year: Int) -> Bool {
  near = due_face(db, wall_id, year, :near)
  far = due_face(db, wall_id, year, :far)
  faces.is_waiting(db.repairs.row((wall_id, year)), near, far)
}

spec fn carries(db: State, wall_id: Text, closed: Int, year: Int, side: Side) -> Bool {
  if due_face(db, wall_id, closed, side).shows_damage() {
    source_year(db, wall_id, year, side) == source_year(db, wall_id, closed, side)
  } else {
    true
  }
}

pub proof fn damage_is_carried(db: State, wall_id: Text, closed: Int, year: Int) {
  require closed <= year and has_nothing_after(db, wall_id, closed)
  require can_read(db, wall_id) and is_waiting_in(db, wall_id, closed)
  claim carries(db, wall_id, closed, year, :near) and carries(db, wall_id, closed, year, :far)
  claim is_waiting_in(db, wall_id, year)
  decreases year - closed

  if year > closed {
    damage_is_carried(db, wall_id, closed, year - 1)
    is_after_first(db, FaceId {
      wall_id,
      year: source_year(db, wall_id, closed, :near),
      side: :near,
    })

    // The same goes for the far face. The wall was reported on by then, so both faces carry.
    is_after_first(db, FaceId { wall_id, year: source_year(db, wall_id, closed, :far), side: :far })
    prove access.first_year(db, wall_id) is some(first) and first <= closed
    prove carries(db, wall_id, closed, year, :near)
    prove carries(db, wall_id, closed, year, :far)
  }
}

proof fn is_after_first(db: State, id: FaceId) {
  claim if access.face(db, id).shows_damage() {
    access.first_year(db, id.wall_id) is some(first) and first <= id.year
  }

  if access.face(db, id).sightings.first() is some(it) { prove access.is_saved_on(db, id, it) }
}

pub proof fn quarters_change_nothing(before: State, after: State, wall_id: Text, year: Int) {
  require identical(after, State { ..before, quarters: after.quarters })
  claim source_year(after, wall_id, year, :near) == source_year(before, wall_id, year, :near)
  claim source_year(after, wall_id, year, :far) == source_year(before, wall_id, year, :far)
  decreases max(year - (access.first_year(before, wall_id) else year), 0)

  if year > (access.first_year(before, wall_id) else year) {
    quarters_change_nothing(before, after, wall_id, year - 1)
  }
}
