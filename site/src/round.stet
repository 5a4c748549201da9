// The visits and the sheets, as a phone works them out from its copy of a quarter.
import ../../share/ranking
import ../../share/verdicts { wall_worry }
import ../../src/copies { CopiedFace, CopiedWall, QuarterCopy }
import ../../src/houses { ShownHouse }
import ../../src/rows { FaceId, Side }
import ../../src/sheets { FaceSheet, HouseSheet }
import ../../src/survey { ShownFace, ShownWall }
import ../../src/visits { Visit }
import ./overlay { Overlay }
import ./unsent { Unsent }

pub fn sheet(quarter: QuarterCopy, house_id: Str) -> HouseSheet? {
  house = try quarter.houses.first_where(it => it.id == house_id)
  faces = quarter.walls
    .filter(it => it.shown.near.house_id == house_id or it.shown.far.house_id == house_id)
    .sorted_by(it => it.shown.lane is not none)
    .flat_map(wall => Side.all.map(side => face_sheet(wall, side)))
    .filter(it => it.face.house_id == house_id)
  HouseSheet { house, faces }
}

// Returns that side of that wall in the open year, or none if the wall isn't listed.
pub fn open_face(quarter: QuarterCopy, face: FaceId) -> FaceSheet? {
  wall = try quarter.walls.first_where(it => it.shown.id == face.wall_id)
  face_sheet(wall, face.side)
}

pub fn face_sheet(wall: CopiedWall, side: Side) -> FaceSheet {
  match side {
    :near => sheet_of(wall.shown, wall.shown.near, wall.near, wall.far)
    :far => sheet_of(wall.shown, wall.shown.far, wall.far, wall.near)
  }
}

fn sheet_of(wall: ShownWall, face: ShownFace, own: CopiedFace, other: CopiedFace) -> FaceSheet {
  FaceSheet { wall, face, reports: own.reports, kept: own.kept, due: own.due, other_due: other.due }
}

// Ranks the houses as if her waiting reports and her discards had arrived.
pub fn to_visit(quarter: QuarterCopy, held: Unsent) -> List<Visit> {
  rank(quarter.houses, quarter.walls.map(wall => once_arrived(wall, held)))
}

fn once_arrived(wall: CopiedWall, held: Unsent) -> ShownWall {
  // A verdict goes only by what the server has.
  claim result.verdict == wall.shown.verdict

  var shown = copy wall.shown
  shown.near.findings = Overlay(shown.near, wall.near.reports, wall.near.kept, held).once_arrived()
  shown.far.findings = Overlay(shown.far, wall.far.reports, wall.far.kept, held).once_arrived()
  shown.worry = wall_worry(shown.near.findings, shown.far.findings)
  shown
}

// This gives the same answer as src/visits.stet, in one pass, since a phone is slow.
fn rank(all_houses: [ShownHouse], walls: [ShownWall]) -> List<Visit> {
  var by_house: Map<Text, Visit> = Map.of(all_houses, it => (it.id, ranking.no_faces(it)))
  for wall in walls.sorted_by(it => -it.worry) {
    for (face, other) in [(wall.near, wall.far), (wall.far, wall.near)] {
      edit visit = by_house.get(face.house_id) else panic("a wall's houses are in its quarter")
      visit.add_face(wall, wall.worry, face.findings, other.findings)
    }
  }

  ranking.by_usefulness(by_house.values(), house => house.details.number)
}
