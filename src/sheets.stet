// The reports themselves, for the screens that show one wall or one house.
import server/backend { User }
import ./access
import ./account
import ./rows { Observation, Report }
import ./state { State }
import ./survey { ShownFace, ShownWall }

pub data ShownReport {
  key id: Text,
  author: Text,
  observation: Observation,
  saved_at: Moment,
  is_mine: Bool,
}

// One face of a wall, and every report on it.
pub data FaceSheet { wall: ShownWall, face: ShownFace, reports: List<ShownReport> }

pub data WallSheet { near: FaceSheet, far: FaceSheet }

export query of_wall(user: User, db: State, id: Text) -> WallSheet {
  saved = access.wall(db, id)
  wall = survey.paired(db, saved, access.quarter(db, saved.quarter_id).year())
  WallSheet {
    near: face_sheet(db, user, wall, wall.near),
    far: face_sheet(db, user, wall, wall.far),
  }
}

pub fn face_sheet(db: State, user: User, wall: ShownWall, face: ShownFace) -> FaceSheet {
  reports = access.reports(db, face.id).map(((id, report)) => ShownReport {
    id,
    author: author_name(db, report),
    observation: report.observation,
    saved_at: report.saved_at,
    is_mine: report.is_by(user.id),
  })

  FaceSheet { wall, face, reports }
}

fn author_name(db: State, report: Report) -> Text {
  match report.author {
    :member(id) => account.name_of(db, id)
    :made_up(name) => name
  }
}
