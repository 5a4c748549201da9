// How far the survey of a house or a quarter has got.
import ../../src/survey { ShownFace, ShownWall }

pub type Stage = not_visited | partly_surveyed | surveyed | no_walls

pub table stage_title(stage: Stage) -> Str {
  :not_visited     => "Not visited"
  :partly_surveyed => "Partly surveyed"
  :surveyed        => "Surveyed"
  :no_walls        => "No walls"
}

pub data Progress { faces: Int = 0, inspected: Int = 0 }

pub fn Progress.of_house(walls: [ShownWall], house_id: Str) -> Progress {
  var progress = Progress {}
  for wall in walls {
    if wall.near.house_id == house_id { progress.add(wall.near) }
    if wall.far.house_id == house_id { progress.add(wall.far) }
  }

  progress
}

pub fn Progress.of_walls(walls: [ShownWall]) -> Progress {
  var progress = Progress {}
  for wall in walls {
    progress.add(wall.near)
    progress.add(wall.far)
  }

  progress
}

fn Progress.add(edit self, face: ShownFace) {
  @faces += 1
  if face.findings is not none { @inspected += 1 }
}

pub fn Progress.stage(self) -> Stage {
  if @faces == 0 { return :no_walls }
  if @inspected == 0 { return :not_visited }
  if @inspected < @faces { :partly_surveyed } else { :surveyed }
}
