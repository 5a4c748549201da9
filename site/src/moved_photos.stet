// Finds the face that a waiting photo's report has been moved to.
import ../../src/copies { QuarterCopy }
import ../../src/rows { FaceId }
import ../../src/sheets { FaceSheet }
import ./face_names { place_of }
import ./round
import ./unsent { UnsentPhoto }

// Returns the photo as it's to be listed, if `now` has its report on another face. `was` is the
// copy that `now` replaces.
pub fn after_move(photo: UnsentPhoto, was: QuarterCopy?, now: QuarterCopy) -> UnsentPhoto? {
  report_id = match photo.sent.report {
    :saved(id) => id

    // The phone isn't told the server's id, but it lets go of a report only when its copy has it.
    :on_phone(_) => try own_report_on(try was, photo.face)
  }

  moved_to = try sheet_with(now, report_id)
  if moved_to.face.id == photo.face { return none }
  house = try now.houses.first_where(it => it.id == moved_to.face.house_id)
  UnsentPhoto { ..photo, face: moved_to.face.id, place: place_of(house, moved_to) }
}

fn sheet_with(quarter: QuarterCopy, report_id: Str) -> FaceSheet? {
  for wall in quarter.walls {
    if wall.near.reports.any(it => it.id == report_id) { return round.face_sheet(wall, :near) }
    if wall.far.reports.any(it => it.id == report_id) { return round.face_sheet(wall, :far) }
  }

  none
}

fn own_report_on(quarter: QuarterCopy, face: FaceId) -> Text? {
  open = try round.open_face(quarter, face)
  if open.face.id != face { return none }
  open.reports.first_where(it => it.is_mine)?.id
}
