// What a house's sheet calls its faces.
import ../../src/houses { ShownHouse }
import ../../src/sheets { FaceSheet }
import ../../src/survey { ShownFace }
import ./unsent { Whereabouts }

// Names a face as someone who is in the house would.
pub fn title_of(sheet: FaceSheet) -> Text {
  is_near = sheet.face.id.side is :near
  if sheet.wall.lane is some(compass) {
    return "{if is_near { "Inside" } else { "Outside" }} of the {compass.name} wall"
  }

  "Wall shared with {other_face(sheet).label}"
}

pub fn other_face(sheet: FaceSheet) -> ShownFace {
  if sheet.face.id.side is :near { sheet.wall.far } else { sheet.wall.near }
}

pub fn place_of(house: ShownHouse, sheet: FaceSheet) -> Whereabouts {
  Whereabouts {
    quarter_id: sheet.wall.quarter_id,
    house_id: house.id,
    house: house.name,
    title: title_of(sheet),
  }
}
