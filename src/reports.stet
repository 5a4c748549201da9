// Filing, correcting, moving and withdrawing one's own report on a face.
import calls { Edit, Seen }
import json { Json }
import server/backend { Tx, User }
import ./access
import ./rows { Delay, FaceId, Observation, Report }
import ./state { State }

// A report usually comes from a phone's outbox, by arrivals.report. This is for a phone that can't
// store one, and so sends it at once. If someone else has reported on the face, both reports stay,
// as duplicates.
export mutation file(
  _user: User,
  edit db: State,
  edit tx: Tx,
  face: FaceId,
  observation: Observation,
) -> Text {
  claim if succeeds {
    db.reports.row(result) is some(saved)
      and saved.face == face
      and saved.author == :member(tx.user_id)
      and saved.observation == observation
  }

  // The store's rules would all be kept by a server that refused everything.
  claim if may_file(old db, old tx.user_id, face) { succeeds }

  quarter_id = access.wall(db, face.wall_id).quarter_id
  access.check_open(db, quarter_id, face.year)
  for (id, report) in access.reports(db, face) {
    if not report.is_by(tx.user_id) { continue }

    // Someone who isn't sure that their report went through may well send the same one again.
    if report.observation == observation { return id }
    fail calls.invalid("You've already reported on this face. Correct that report instead.")
  }

  insert(edit db, edit tx, quarter_id, face, observation)
}

// Says that it's a listed wall's face in the open year, on which this person has no report yet.
pub spec fn may_file(db: State, user_id: Text, face: FaceId) -> Bool {
  wall = db.walls.row(face.wall_id) else return false
  quarter = db.quarters.row(wall.quarter_id) else return false
  quarter.replastering.year == face.year and every id: Text {
    if db.reports.row(id) is some(report) and report.face == face {
      report.author != :member(user_id)
    }
  }
}

export mutation correct(
  _user: User,
  edit db: State,
  edit tx: Tx,
  id: Text,
  change: Edit<Observation>,
) -> Observation {
  claim if succeeds { db.reports.row(id)?.observation == result }
  claim db.reports.row(id)?.face == (old db).reports.row(id)?.face

  saved = access.own_report(db, tx, id)
  observation = change.over(saved.observation)

  // A new revision reopens the head mason's choice, so saving the form as it was mustn't make one.
  if observation != saved.observation {
    update(edit db, tx, id, saved.corrected(observation, tx.now))
  }

  observation
}

// What a surveyor sees when she says that a repair has failed.
pub data RepairedReport is Json { report_id: Text, revision: Int, repair_id: Text }

// This is a correction with the same findings, which no repair covers yet.
export mutation still_damaged(
  _user: User,
  edit db: State,
  edit tx: Tx,
  seen: Seen<RepairedReport>,
) {
  claim if succeeds {
    (old db).reports.row(seen.value.report_id) is some(was)
      and was.revision == seen.value.revision
      and was.observation.findings.has_damage()
      and db.reports.row(seen.value.report_id)
        == Report { ..was, revision: was.revision + 1, saved_at: tx.now }
  }

  // The harm to rule out is that a press arrives late, and undoes a repair that she never saw.
  claim if succeeds {
    db.reports.row(seen.value.report_id) is some(report)
      and db.repairs.row((report.face.wall_id, report.face.year))?.id == seen.value.repair_id
  }

  report_id = seen.value.report_id
  saved = access.own_report(db, tx, report_id)
  repair = access.repair(db, saved.face.wall_id, saved.face.year)
    else fail calls.invalid("This wall isn't marked as repaired.")
  seen.check_unchanged(
    RepairedReport { report_id, revision: saved.revision, repair_id: repair.id },
    message: "There's news about this wall. Read it, and then try again.",
  )
  if not saved.observation.findings.has_damage() {
    fail calls.invalid("Your report shows no damage. Correct it instead.")
  }

  update(edit db, tx, report_id, saved.corrected(saved.observation, tx.now))
}

// A report as its author saw it when she chose to move it. Its face alone wouldn't do, since it may
// have been moved away and back since.
pub data MovingReport { report_id: Text, revision: Int }

// The report keeps its id, which is how its photos and its phone's receipts find it. It gets a new
// revision, so no repair or choice on its new face has allowed for it.
export mutation move(
  _user: User,
  edit db: State,
  edit tx: Tx,
  seen: Seen<MovingReport>,
  to: FaceId,
) {
  spec id = seen.value.report_id
  claim succeeds == may_move(old db, old tx.user_id, seen.value, to)
  claim if succeeds {
    (old db).reports.row(id) is some(was)
      and db.reports.row(id)
        == Report { ..was, face: to, revision: was.revision + 1, saved_at: tx.now }
  }

  // The harms to rule out are that it loses or doubles a report or a photo, and that a copy of it
  // arrives late and undoes what she has done since.
  claim identical(db, State { ..old db, reports: db.reports, touches: db.touches })
  claim every other: Text {
    db.reports.has(other) == (old db).reports.has(other)
      and (other == id or db.reports.row(other) == (old db).reports.row(other))
  }

  claim if (old db).reports.row(id)?.revision != seen.value.revision { fails }
  claim if fails { identical(db, old db) }

  report_id = seen.value.report_id
  saved = access.own_report(db, tx, report_id)
  if saved.face == to { fail calls.invalid("This report is already on that face.") }
  seen.check_unchanged(
    MovingReport { report_id, revision: saved.revision },
    message: "This report has been corrected or moved meanwhile. Cancel, and look at it again.",
  )
  check_no_duplicate(db, saved.face)
  if access.wall(db, to.wall_id).quarter_id != saved.quarter_id {
    fail calls.invalid("A report can only be moved within its quarter.")
  }

  access.check_open(db, saved.quarter_id, to.year)
  if access.reports(db, to).any(it => it.1.is_by(tx.user_id)) {
    fail calls.invalid("You already have a report on that face.")
  }

  db.touch_wall_of(tx.user_id, saved)  // The wall that it leaves changes too.
  update(edit db, tx, report_id, Report { ..saved.corrected(saved.observation, tx.now), face: to })
}

// Says that it's this person's report as it now reads, that it's alone on its face, and that she
// could file one on the other face, which is in the same quarter and year.
spec fn may_move(db: State, user_id: Text, seen: MovingReport, to: FaceId) -> Bool {
  report = db.reports.row(seen.report_id) else return false
  report.author == :member(user_id)
    and report.revision == seen.revision
    and (every id: Text {
      id == seen.report_id or db.reports.row(id)?.face != report.face
    })
    and may_file(db, user_id, to)
    and db.walls.row(to.wall_id)?.quarter_id == report.quarter_id
    and to.year == report.face.year
}

// `from` is the face that she saw it on, which a page from an earlier release doesn't say.
export mutation withdraw(
  _user: User,
  edit db: State,
  edit tx: Tx,
  id: Text,
  seen: Seen<Observation>,
  from: FaceId? = none,
) {
  // The harm to rule out is that she takes it off the wrong wall, when it's now on the right one.
  claim if succeeds and from is some(face) { (old db).reports.row(id)?.face == face }

  saved = access.own_report(db, tx, id)
  seen.check_unchanged(saved.observation)
  if from is some(face) and face != saved.face {
    fail calls.invalid("This report has been moved to another face.")
  }

  check_no_duplicate(db, saved.face)
  remove(edit db, tx, id, saved)
}

// To take one of two reports off a face would be to choose the other.
fn check_no_duplicate(db: State, face: FaceId) {
  if db.report_count(face) > 1 {
    fail calls.forbidden(
      "Someone else has reported on this face too, and only the head mason chooses between duplicates."
    ).with_code("duplicate")
  }
}

// ## Saving
// Each route that changes a report does so by one of these, once it has made its own checks. They
// number the change for her phone.

// Returns the new report's id.
pub fn insert(
  edit db: State,
  edit tx: Tx,
  quarter_id: Str,
  face: FaceId,
  observation: Observation,
  delay: Delay? = none,
) -> Text {
  id = tx.new_id()
  db.reports.insert(id, Report {
    quarter_id,
    face,
    author: :member(tx.user_id),
    observation,
    saved_at: tx.now,
    delay,
  })

  db.touch(tx.user_id, quarter_id, face.wall_id)
  id
}

pub fn update(edit db: State, tx: Tx, id: Str, report: Report) {
  db.reports.put(id, report)
  db.touch_wall_of(tx.user_id, report)
}

// Its photos go too.
pub fn remove(edit db: State, tx: Tx, id: Str, saved: Report) {
  db.reports.remove(id)
  _ = db.photos.remove_range(:under(id))
  db.touch_wall_of(tx.user_id, saved)
}
