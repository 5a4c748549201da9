// Faces that several people have reported on, and the head mason's choice between their reports.
import calls { Seen }
import server/backend { Staff, Tx, User }
import ./access
import ./account
import ./faces { Choice, Face, Sighting }
import ./rows { FaceId }
import ./sheets { FaceSheet }
import ./state { State }
import ./survey

// All that a choice depends on. If any of it has changed, the head mason has to look again.
pub data Dispute { face: FaceId, sightings: List<Sighting>, chosen_id: Text? }

pub data Duplicate { sheet: FaceSheet, dispute: Dispute, chosen_by: Text? }

fn Dispute.new(id: FaceId, face: Face) -> Dispute {
  Dispute { face: id, sightings: face.sightings, chosen_id: face.chosen()?.report_id }
}

export query list(user: User, db: State, quarter_id: Text) -> List<Duplicate> {
  claim if succeeds {
    every it in result { it.sheet.is_fit_for(db, user) }
  }

  var found = List<Duplicate>()
  for wall in survey.in_quarter(db, quarter_id) {
    for shown in [wall.near, wall.far] {
      if db.report_count(shown.id) <= 1 { continue }
      face = access.face(db, shown.id)
      sheet = sheets.face_sheet(db, user, wall, shown)
      found.push(Duplicate {
        sheet,
        dispute: Dispute(shown.id, face),
        chosen_by: chooser(db, face),
      })
    }
  }

  found
}

fn chooser(db: State, face: Face) -> Text? {
  if face.chosen() is none { return none }
  account.name_of(db, try face.choice?.mason_id)
}

export query count_waiting(_user: User, db: State, quarter_id: Text) -> Int {
  walls = survey.in_quarter(db, quarter_id)
  walls.count(wall => wall.near.awaits_choice) + walls.count(wall => wall.far.awaits_choice)
}

// The other reports stay, so the choice can be changed.
export mutation choose(
  _: Staff,
  edit db: State,
  edit tx: Tx,
  seen: Seen<Dispute>,
  report_id: Text,
) {
  // What's saved as having been in front of the head mason is what their screen showed.
  claim if succeeds {
    db.choices.row(seen.value.face.key()) is some(choice)
      and choice.report_id == report_id
      and choice.among == seen.value.sightings
  }

  id = seen.value.face
  quarter_id = access.wall(db, id.wall_id).quarter_id
  access.check_open(db, quarter_id, id.year)
  face = access.face(db, id)
  seen.check_unchanged(
    Dispute(id, face),
    message: "These reports have changed since you read them. Read them again, and then choose.",
  )
  if face.sightings.size < 2 or not face.sightings.any(it => it.report_id == report_id) {
    fail calls.invalid("That report isn't one of this face's duplicates.")
  }

  db.choices.put(id.key(), Choice { report_id, among: face.sightings, mason_id: tx.user_id })
  db.touch(tx.user_id, quarter_id, id.wall_id)
}
