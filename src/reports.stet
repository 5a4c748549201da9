// Filing, correcting and withdrawing one's own report on a face.
import calls { Edit, Seen }
import json { Json }
import server/backend { Tx, User }
import ./access
import ./rows { FaceId, Observation, Report }
import ./state { State }

// If someone else has reported on the face, both reports are kept as duplicates.
export mutation file(
  _user: User,
  edit db: State,
  edit tx: Tx,
  face: FaceId,
  observation: Observation,
) -> Text {
  claim if succeeds {
    db.reports.row(result) is some(saved)
      and saved.face == face
      and saved.author == :member(tx.user_id)
      and saved.observation == observation
  }

  // The store's rules would all be kept by a server that refused everything.
  claim if may_file(old db, old tx.user_id, face) { succeeds }

  quarter_id = access.wall(db, face.wall_id).quarter_id
  access.check_open(db, quarter_id, face.year)
  for (id, report) in access.reports(db, face) {
    if not report.is_by(tx.user_id) { continue }

    // Someone who isn't sure that their report went through may well send the same one again.
    if report.observation == observation { return id }
    fail calls.invalid("You've already reported on this face. Correct that report instead.")
  }

  id = tx.new_id()
  db.reports.insert(id, Report {
    quarter_id,
    face,
    author: :member(tx.user_id),
    observation,
    saved_at: tx.now,
  })

  id
}

// Says that it's a listed wall's face in the open year, on which this person has no report yet.
pub spec fn may_file(db: State, user_id: Text, face: FaceId) -> Bool {
  wall = db.walls.row(face.wall_id) else return false
  quarter = db.quarters.row(wall.quarter_id) else return false
  quarter.replastering.year == face.year and every id: Text {
    if db.reports.row(id) is some(report) and report.face == face {
      report.author != :member(user_id)
    }
  }
}

export mutation correct(
  _user: User,
  edit db: State,
  edit tx: Tx,
  id: Text,
  change: Edit<Observation>,
) -> Observation {
  claim if succeeds { db.reports.row(id)?.observation == result }

  saved = access.own_report(db, tx, id)
  observation = change.over(saved.observation)

  // A new revision reopens the head mason's choice, so saving the form as it was mustn't make one.
  if observation != saved.observation { db.reports.put(id, saved.corrected(observation, tx.now)) }

  observation
}

// What a surveyor sees when she says that a repair has failed.
pub data RepairedReport is Json { report_id: Text, revision: Int, repair_id: Text }

// This is a correction with the same findings, which no repair covers yet.
export mutation still_damaged(
  _user: User,
  edit db: State,
  edit tx: Tx,
  seen: Seen<RepairedReport>,
) {
  claim if succeeds {
    (old db).reports.row(seen.value.report_id) is some(was)
      and was.revision == seen.value.revision
      and was.observation.findings.has_damage()
      and db.reports.row(seen.value.report_id)
        == Report { ..was, revision: was.revision + 1, saved_at: tx.now }
  }

  // The harm to rule out is that a press arrives late, and undoes a repair that she never saw.
  claim if succeeds {
    db.reports.row(seen.value.report_id) is some(report)
      and db.repairs.row((report.face.wall_id, report.face.year))?.id == seen.value.repair_id
  }

  report_id = seen.value.report_id
  saved = access.own_report(db, tx, report_id)
  repair = access.repair(db, saved.face.wall_id, saved.face.year)
    else fail calls.invalid("This wall isn't marked as repaired.")
  seen.check_unchanged(
    RepairedReport { report_id, revision: saved.revision, repair_id: repair.id },
    message: "There's news about this wall. Read it, and then try again.",
  )
  if not saved.observation.findings.has_damage() {
    fail calls.invalid("Your report shows no damage. Correct it instead.")
  }

  db.reports.put(report_id, saved.corrected(saved.observation, tx.now))
}

export mutation withdraw(
  _user: User,
  edit db: State,
  edit tx: Tx,
  id: Text,
  seen: Seen<Observation>,
) {
  saved = access.own_report(db, tx, id)
  seen.check_unchanged(saved.observation)
  if db.report_count(saved.face) > 1 {
    fail calls.forbidden(
      "Someone else has reported on this face too, and only the head mason chooses between duplicates."
    )
  }

  db.reports.remove(id)
  _ = db.photos.remove_range(:under(id))
}
