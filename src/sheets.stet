// The reports themselves, for the screens that show one wall or one house.
import json { Json }
import server/backend { User }
import ../share/due { DueFace }
import ../share/findings { Findings }
import ./access
import ./account
import ./arrivals { SentAs }
import ./carry
import ./faces { Face }
import ./houses { ShownHouse }
import ./reports { RepairedReport }
import ./rows { Delay, Report, Wall }
import ./state { State }
import ./survey { ShownFace, ShownWall }

pub type Observation = rows.Observation

pub type Standing = alone | duplicate | chosen | set_aside

// `repaired` is there if the reader may say that this damage has outlasted the wall's repair.
// Only its author is given `sent_as`.
pub data ShownReport is Json {
  key id: Text,
  author: Text,
  observation: Observation,
  revision: Int,
  saved_at: Moment,
  delay: Delay?,
  is_mine: Bool,
  standing: Standing,
  photo_ids: List<Text>,
  repaired: RepairedReport?,
  sent_as: List<SentAs> = [],
}

// The report that a head mason had kept before the choice was reopened, as it read then.
pub data Kept is Json { mason: Text, author: Text, findings: Findings }

// One face of a wall, and every report on it. `due` is how it counts for repairs, and `other_due`
// is how the wall's other face does.
pub data FaceSheet {
  wall: ShownWall,
  face: ShownFace,
  reports: List<ShownReport>,
  kept: Kept?,
  due: DueFace,
  other_due: DueFace,
}

// `earlier` is the wall as each past survey left it, with the latest first.
pub data WallSheet { near: FaceSheet, far: FaceSheet, earlier: List<ShownWall> }

const years_of_history = 10

pub data HouseSheet { house: ShownHouse, faces: List<FaceSheet> }

// The shared walls come first, since a neighbor's report may be waiting on them.
export query of_house(user: User, db: State, id: Text) -> HouseSheet {
  claim if succeeds and db.is_valid() { are_seen_from(result.faces, db, id) }

  claim if succeeds {
    every sheet in result.faces { sheet.is_fit_for(db, user) }
  }

  house = access.house(db, id)
  var visible = List<FaceSheet>()
  for saved in access.walls_of_house(db, id).sorted_by(wall => wall.beyond is :lane(_)) {
    invariant if db.is_valid() { are_seen_from(visible, db, id) }

    wall = survey.paired(db, saved, access.quarter(db, saved.quarter_id).year())
    for face in [wall.near, wall.far] {
      invariant if db.is_valid() { are_seen_from(visible, db, id) }

      if face.house_id == id { visible.push(face_sheet(db, user, wall, face)) }
    }
  }

  HouseSheet { house: ShownHouse(id, house), faces: visible }
}

export query of_wall(user: User, db: State, id: Text) -> WallSheet {
  claim if succeeds and db.is_valid() {
    every sheet in [result.near, result.far] { sheet.is_current(db) and sheet.wall.id == id }
  }

  claim if succeeds {
    result.near.is_fit_for(db, user) and result.far.is_fit_for(db, user)
  }

  saved = access.wall(db, id)
  year = access.quarter(db, saved.quarter_id).year()
  wall = survey.paired(db, saved, year)
  WallSheet {
    near: face_sheet(db, user, wall, wall.near),
    far: face_sheet(db, user, wall, wall.far),
    earlier: history(db, saved, year),
  }
}

fn history(db: State, wall: Wall, open_year: Int) -> List<ShownWall> {
  List
    .filled_by(years_of_history, i => survey.paired(db, wall, open_year - 1 - i))
    .filter(past => past.verdict is not :unseen or past.repaired_at is not none)
}

pub fn face_sheet(db: State, user: User, wall: ShownWall, face: ShownFace) -> FaceSheet {
  claim result.is_fit_for(db, user)
  claim carry.is_due_on(result.due, db, face.id.wall_id, face.id.year, face.id.side)

  saved = access.face(db, face.id)
  shown = access.reports(db, face.id).map(((id, report)) => ShownReport {
    id,
    author: author_name(db, report),
    observation: report.observation,
    revision: report.revision,
    saved_at: report.saved_at,
    delay: report.delay,
    is_mine: report.is_by(user.id),
    standing: standing(saved, id),
    photo_ids: access.photo_ids(db, user, id),
    repaired: if report.is_by(user.id) { repaired(db, wall, id, report) } else { none },
    sent_as: if report.is_by(user.id) { arrivals.sent_as(db, id, report) } else { [] },
  })

  kept = kept_earlier(db, saved, shown)
  both = carry.due(db, face.id.wall_id, face.id.year)
  (due, other_due) = if face.id.side is :near {
    (both.near, both.far)
  } else {
    (both.far, both.near)
  }

  FaceSheet { wall, face, reports: shown, kept, due, other_due }
}

fn repaired(db: State, wall: ShownWall, report_id: Str, report: Report) -> RepairedReport? {
  if wall.repaired_at is none or not report.observation.findings.has_damage() { return none }
  repair = try access.repair(db, wall.id, report.face.year)
  RepairedReport { report_id, revision: report.revision, repair_id: repair.id }
}

fn kept_earlier(db: State, face: Face, shown: [ShownReport]) -> Kept? {
  if not face.awaits_choice() { return none }
  choice = try face.choice
  Kept {
    mason: account.name_of(db, choice.mason_id),
    author: try shown.first_where(it => it.id == choice.report_id)?.author,
    findings: try choice.kept().first()?.findings,
  }
}

// Says that it's one of a wall's faces, as that wall stands in its quarter's open year.
spec fn FaceSheet.is_current(self, db: State) -> Bool {
  @wall.is_current_in(db, @wall.quarter_id) and (@face == @wall.near or @face == @wall.far)
}

spec fn are_seen_from(sheets: [FaceSheet], db: State, house_id: Str) -> Bool {
  every sheet in sheets { sheet.is_current(db) and sheet.face.house_id == house_id }
}

// Says that it names no photo that this person may not see.
pub spec fn FaceSheet.is_fit_for(self, db: State, user: User) -> Bool {
  every report in @reports {
    every id in report.photo_ids { access.may_see_photo(db, user, report.id, id) }
  }
}

fn author_name(db: State, report: Report) -> Text {
  match report.author {
    :member(id) => account.name_of(db, id)
    :made_up(name) => name
  }
}

fn standing(face: Face, report_id: Str) -> Standing {
  chosen = face.chosen() else return if face.awaits_choice() { :duplicate } else { :alone }
  if chosen.report_id == report_id { :chosen } else { :set_aside }
}
