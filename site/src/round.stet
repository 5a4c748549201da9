// The visits and the sheets, as a phone works them out from its copy of a quarter.
import ../../share/findings { Findings, no_damage }
import ../../share/ranking
import ../../share/verdicts { wall_worry }
import ../../src/copies { CopiedFace, CopiedWall, QuarterCopy }
import ../../src/houses { ShownHouse }
import ../../src/rows { FaceId, Side }
import ../../src/sheets { FaceSheet, HouseSheet }
import ../../src/survey { ShownFace, ShownWall }
import ../../src/visits { Visit }
import ./unsent { Unsent }

pub fn sheet(quarter: QuarterCopy, house_id: Str) -> HouseSheet? {
  house = try quarter.houses.first_where(it => it.id == house_id)
  faces = quarter.walls
    .filter(it => it.shown.near.house_id == house_id or it.shown.far.house_id == house_id)
    .sorted_by(it => it.shown.lane is not none)
    .flat_map(wall => Side.all.map(side => face_sheet(wall, side)))
    .filter(it => it.face.house_id == house_id)
  HouseSheet { house, faces }
}

// Returns that side of that wall in the open year, or none if the wall isn't listed.
pub fn open_face(quarter: QuarterCopy, face: FaceId) -> FaceSheet? {
  wall = try quarter.walls.first_where(it => it.shown.id == face.wall_id)
  face_sheet(wall, face.side)
}

pub fn face_sheet(wall: CopiedWall, side: Side) -> FaceSheet {
  match side {
    :near => sheet_of(wall.shown, wall.shown.near, wall.near, wall.far)
    :far => sheet_of(wall.shown, wall.shown.far, wall.far, wall.near)
  }
}

fn sheet_of(wall: ShownWall, face: ShownFace, own: CopiedFace, other: CopiedFace) -> FaceSheet {
  FaceSheet { wall, face, reports: own.reports, kept: own.kept, due: own.due, other_due: other.due }
}

// To her, a report that she has discarded is gone, even if the server still has it.
pub fn without_discarded(take shown: HouseSheet, held: Unsent) -> HouseSheet {
  for edit it in shown.faces {
    if it.reports.any(report => held.withdraws(report)) {
      it.reports.clear()
      it.face.findings = none
    }
  }

  shown
}

// Ranks the houses as if her waiting reports and her discards had arrived.
pub fn to_visit(quarter: QuarterCopy, held: Unsent) -> List<Visit> {
  rank(quarter.houses, quarter.walls.map(wall => once_arrived(wall, held)))
}

// Returns what that face will show once they have arrived.
pub fn findings_on(quarter: QuarterCopy, held: Unsent, face: FaceId) -> Findings? {
  wall = once_arrived(try quarter.walls.first_where(it => it.shown.id == face.wall_id), held)
  if face.side is :near { wall.near.findings } else { wall.far.findings }
}

fn once_arrived(wall: CopiedWall, held: Unsent) -> ShownWall {
  // A verdict goes only by what the server has.
  claim result.verdict == wall.shown.verdict

  var shown = copy wall.shown
  if wall.near.reports.any(it => held.withdraws(it)) { shown.near.findings = none }
  if wall.far.reports.any(it => held.withdraws(it)) { shown.far.findings = none }
  for report in held.reports {
    if report.refusal is not none { continue }
    found = report.sent.observation.findings
    if report.sent.face == shown.near.id { shown.near.findings = beside(wall.near, found) }
    if report.sent.face == shown.far.id { shown.far.findings = beside(wall.far, found) }
  }

  shown.worry = wall_worry(shown.near.findings, shown.far.findings)
  shown
}

// Her report reopens any choice, so every other counts beside it, and so does the one that was
// kept.
fn beside(face: CopiedFace, own: Findings) -> Findings {
  var worst = no_damage
  for report in face.reports {
    if not report.is_mine or report.standing is :chosen {
      worst.worsen(report.observation.findings)
    }
  }

  worst.worsen(own)
  if face.kept is some(kept) { worst.worsen(kept.findings) }
  worst
}

// This gives the same answer as src/visits.stet, in one pass, since a phone is slow.
fn rank(all_houses: [ShownHouse], walls: [ShownWall]) -> List<Visit> {
  var by_house: Map<Text, Visit> = Map.of(all_houses, it => (it.id, ranking.no_faces(it)))
  for wall in walls.sorted_by(it => -it.worry) {
    for (face, other) in [(wall.near, wall.far), (wall.far, wall.near)] {
      edit visit = by_house.get(face.house_id) else panic("a wall's houses are in its quarter")
      visit.add_face(wall, wall.worry, face.findings, other.findings)
    }
  }

  ranking.by_usefulness(by_house.values(), house => house.details.number)
}
