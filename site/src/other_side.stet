// What a face's card tells of the wall's other face, turned round for whoever is reading.
import ../../share/findings { Findings, describe }
import ../../src/copies { QuarterCopy }
import ../../src/sheets { FaceSheet }
import ./face_names { other_face }
import ./outbox
import ./overlay { Overlay }
import ./phone_copy
import ./round
import ./unsent { Unsent }

// This year's damage is told only until this face is inspected too.
pub view OtherSide(sheet: FaceSheet, is_inspected: Bool) {
  live copied = phone_copy.all.get(sheet.wall.quarter_id)
  live behind = findings_behind(sheet, @copied?.contents, outbox.all)

  if sheet.other_due.carried_from is some(year) {
    <p class="hint">
      <b>"On the other side in {year}, as you face the wall: "</b>
      {describe(sheet.other_due.findings?.from_behind())}
    </p>
  }
  if not is_inspected and @behind is some(found) and found.has_damage() {
    <p class="hint">
      <b>"On the other side, as you face the wall: "</b>
      {describe(found.from_behind())}
    </p>
  }
}

// Returns what the wall's other face will show once her unsent work has arrived. A sheet lacks that
// face's reports, so they come from the copy.
fn findings_behind(sheet: FaceSheet, copied: QuarterCopy?, held: Unsent) -> Findings? {
  other = other_face(sheet)
  may_change = held.waiting_on(other.id) is not none or not held.discards.is_empty()
  if may_change and copied is some(quarter) {
    Overlay.of(try round.open_face(quarter, other.id), held).once_arrived()
  } else {
    other.findings
  }
}
