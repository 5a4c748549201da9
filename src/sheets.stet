// The reports themselves, for the screens that show one wall or one house.
import server/backend { User }
import ./access
import ./account
import ./faces { Face }
import ./houses { ShownHouse }
import ./rows { Report, Wall }
import ./state { State }
import ./survey { ShownFace, ShownWall }

pub type Observation = rows.Observation

pub type Standing = alone | duplicate | chosen | set_aside

pub data ShownReport {
  key id: Text,
  author: Text,
  observation: Observation,
  saved_at: Moment,
  is_mine: Bool,
  standing: Standing,
  photo_ids: List<Text>,
}

// One face of a wall, and every report on it.
pub data FaceSheet { wall: ShownWall, face: ShownFace, reports: List<ShownReport> }

// `earlier` is the wall as each past survey left it, with the latest first.
pub data WallSheet { near: FaceSheet, far: FaceSheet, earlier: List<ShownWall> }

const years_of_history = 10

pub data HouseSheet { house: ShownHouse, faces: List<FaceSheet> }

// The shared walls come first, since a neighbor's report may be waiting on them.
export query of_house(user: User, db: State, id: Text) -> HouseSheet {
  house = access.house(db, id)
  year = access.quarter(db, house.quarter_id).year()
  var visible = List<FaceSheet>()
  for saved in access.walls_of_house(db, id).sorted_by(wall => wall.beyond is :lane(_)) {
    wall = survey.paired(db, saved, year)
    for face in [wall.near, wall.far] {
      if face.house_id == id { visible.push(face_sheet(db, user, wall, face)) }
    }
  }

  HouseSheet { house: ShownHouse(id, house), faces: visible }
}

export query of_wall(user: User, db: State, id: Text) -> WallSheet {
  saved = access.wall(db, id)
  year = access.quarter(db, saved.quarter_id).year()
  wall = survey.paired(db, saved, year)
  WallSheet {
    near: face_sheet(db, user, wall, wall.near),
    far: face_sheet(db, user, wall, wall.far),
    earlier: history(db, saved, year),
  }
}

fn history(db: State, wall: Wall, open_year: Int) -> List<ShownWall> {
  List
    .filled_by(years_of_history, i => survey.paired(db, wall, open_year - 1 - i))
    .filter(past => past.verdict is not :unseen)
}

pub fn face_sheet(db: State, user: User, wall: ShownWall, face: ShownFace) -> FaceSheet {
  saved = access.face(db, face.id)
  reports = access.reports(db, face.id).map(((id, report)) => ShownReport {
    id,
    author: author_name(db, report),
    observation: report.observation,
    saved_at: report.saved_at,
    is_mine: report.is_by(user.id),
    standing: standing(saved, id),
    photo_ids: access.photo_ids(db, user, id),
  })

  FaceSheet { wall, face, reports }
}

fn author_name(db: State, report: Report) -> Text {
  match report.author {
    :member(id) => account.name_of(db, id)
    :made_up(name) => name
  }
}

fn standing(face: Face, report_id: Str) -> Standing {
  chosen = face.chosen() else return if face.awaits_choice() { :duplicate } else { :alone }
  if chosen.report_id == report_id { :chosen } else { :set_aside }
}
