// Each wall with its two faces paired, which is what most screens are drawn from. None of it is
// saved, so it can't fall behind the reports.
import server/backend { User }
import ../share/findings { Findings }
import ../share/plots { Compass }
import ../share/verdicts { Verdict }
import ./access
import ./faces { Face }
import ./rows { FaceId, Side, Wall }
import ./state { State }

// `house_id` is the house to visit to see this face, and `label` is what it looks onto.
pub data ShownFace {
  id: FaceId,
  house_id: Text,
  label: Text,
  findings: Findings?,
  awaits_choice: Bool,
}

pub data ShownWall {
  key id: Text,
  quarter_id: Text,
  name: Text,
  near: ShownFace,
  far: ShownFace,
  lane: Compass?,
  verdict: Verdict,
  worry: Int,
  repaired_at: Moment?,
}

export query walls(_user: User, db: State, quarter_id: Text) -> List<ShownWall> {
  in_quarter(db, quarter_id)
}

pub fn in_quarter(db: State, quarter_id: Str) -> List<ShownWall> {
  year = access.quarter(db, quarter_id).year()
  access.walls(db, quarter_id).map(wall => paired(db, wall, year))
}

pub fn paired(db: State, wall: Wall, year: Int) -> ShownWall {
  (near_id, far_id) = (wall.face(year, :near), wall.face(year, :far))
  (near_face, far_face) = (access.face(db, near_id), access.face(db, far_id))
  (near, far) = (shown_face(db, wall, near_id, near_face), shown_face(db, wall, far_id, far_face))
  ShownWall {
    id: wall.id(),
    quarter_id: wall.quarter_id,
    name: "{near.label} / {far.label}",
    lane: if wall.beyond is :lane(compass) { compass } else { none },
    verdict: faces.judge(near_face, far_face),
    worry: (near.findings?.worry() else 0) + (far.findings?.worry() else 0),
    repaired_at: faces.repaired_at(access.repair(db, wall.id(), year), near_face, far_face),
    near,
    far,
  }
}

fn shown_face(db: State, wall: Wall, id: FaceId, face: Face) -> ShownFace {
  house_id = wall.seen_from(id.side)
  label = if id.side is :far and wall.beyond is :lane(compass) {
    "{compass.name} lane"
  } else {
    access.house(db, house_id).name()
  }

  ShownFace { id, house_id, label, findings: face.findings(), awaits_choice: face.awaits_choice() }
}
