// Each wall with its two faces paired, which is what most screens are drawn from. None of it is
// saved, so it can't fall behind the reports.
import json { Json }
import server/backend { User }
import ../share/findings { Findings }
import ../share/plots { Compass }
import ../share/verdicts { Verdict, wall_worry }
import ./access
import ./carry
import ./faces { Face }
import ./rows { FaceId, Side, Wall }
import ./state { State }

// `house_id` is the house to visit to see this face, and `label` is what it looks onto.
pub data ShownFace is Json {
  id: FaceId,
  house_id: Text,
  label: Text,
  findings: Findings?,
  awaits_choice: Bool,
}

// All of this goes by the year's own reports, except that its repair may be of carried damage.
pub data ShownWall is Json {
  key id: Text,
  quarter_id: Text,
  name: Text,
  near: ShownFace,
  far: ShownFace,
  lane: Compass?,
  verdict: Verdict,
  worry: Int,
  repaired_at: Moment?,
}

export query walls(_user: User, db: State, quarter_id: Text) -> List<ShownWall> {
  claim if succeeds and db.is_valid() { is_survey_of(result, db, quarter_id) }

  in_quarter(db, quarter_id)
}

pub fn in_quarter(db: State, quarter_id: Str) -> List<ShownWall> {
  claim if succeeds and db.is_valid() { is_survey_of(result, db, quarter_id) }
  claim if is_whole(db, quarter_id) { succeeds }

  year = access.quarter(db, quarter_id).year()
  access.walls(db, quarter_id).map(((_, wall)) => paired(db, wall, year))
}

// Says that the quarter is listed, and so are its walls' houses, which the store checks on each
// save.
pub spec fn is_whole(db: State, quarter_id: Str) -> Bool {
  db.quarters.has(quarter_id)
    and every (_, wall) in access.walls(db, quarter_id) { db.has_houses_of(wall) }
}

// Says that these are the quarter's walls, each once, as they stand in its open year.
pub spec fn is_survey_of(shown: [ShownWall], db: State, quarter_id: Str) -> Bool {
  (every wall in shown { wall.is_current_in(db, quarter_id) })
    and shown.all_distinct(wall => wall.id)
    and every id: Text {
      if db.walls.row(id)?.quarter_id == quarter_id {
        any wall in shown { wall.id == id }
      }
    }
}

pub spec fn ShownWall.is_current_in(self, db: State, quarter_id: Str) -> Bool {
  quarter = db.quarters.row(quarter_id) else return false
  saved = db.walls.row(@id) else return false
  saved.quarter_id == quarter_id and @is_true_to(db, saved, quarter.replastering.year)
}

// Says that this is what the rows saved for that wall's own two faces in that year come to.
pub spec fn ShownWall.is_true_to(self, db: State, wall: Wall, year: Int) -> Bool {
  near_id = FaceId { wall_id: @id, year, side: :near }
  far_id = FaceId { wall_id: @id, year, side: :far }
  (near, far) = (access.face(db, near_id), access.face(db, far_id))
  @id == wall.id()
    and @near.id == near_id
    and @far.id == far_id
    and @near.house_id == wall.house_id
    and @far.house_id
      == (if wall.beyond is :house(neighbor_id) { neighbor_id } else { wall.house_id })
    and near.is_shown_as(@near.findings)
    and far.is_shown_as(@far.findings)
    and @near.awaits_choice == near.awaits_choice()
    and @far.awaits_choice == far.awaits_choice()
    and faces.is_verdict_of(@verdict, near, far)
    and @worry == (@near.findings?.worry() else 0) + (@far.findings?.worry() else 0)
    and is_repair_date_in(@repaired_at, db, @id, year)
}

spec fn is_repair_date_in(shown: Moment?, db: State, wall_id: Text, year: Int) -> Bool {
  repair = db.repairs.row((wall_id, year)) else return shown is none
  near = carry.due_face(db, wall_id, year, :near)
  far = carry.due_face(db, wall_id, year, :far)
  faces.is_repair_date_of(shown, repair, near, far)
}

pub fn paired(db: State, wall: Wall, year: Int) -> ShownWall {
  claim if succeeds { result.is_true_to(db, wall, year) }
  claim if db.has_houses_of(wall) { succeeds }

  (near_id, far_id) = (wall.face(year, :near), wall.face(year, :far))
  (near_face, far_face) = (access.face(db, near_id), access.face(db, far_id))
  (near, far) = (shown_face(db, wall, near_id, near_face), shown_face(db, wall, far_id, far_face))
  ShownWall {
    id: wall.id(),
    quarter_id: wall.quarter_id,
    name: "{near.label} / {far.label}",
    lane: if wall.beyond is :lane(compass) { compass } else { none },
    verdict: faces.judge(near_face, far_face),
    worry: wall_worry(near.findings, far.findings),
    repaired_at: repaired_at(db, near_id.wall_id, year),
    near,
    far,
  }
}

fn repaired_at(db: State, wall_id: Str, year: Int) -> Moment? {
  claim is_repair_date_in(result, db, wall_id, year)

  repair = try access.repair(db, wall_id, year)
  (near, far) = carry.due_faces(db, wall_id, year)
  faces.repaired_at(repair, near, far)
}

fn shown_face(db: State, wall: Wall, id: FaceId, face: Face) -> ShownFace {
  house_id = wall.seen_from(id.side)
  label = if id.side is :far and wall.beyond is :lane(compass) {
    "{compass.name} lane"
  } else {
    access.house(db, house_id).name()
  }

  ShownFace { id, house_id, label, findings: face.findings(), awaits_choice: face.awaits_choice() }
}
