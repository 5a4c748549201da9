// Her unsent work, laid over what the server has on one face. The sheets and Visits all go by this.
import ../../share/findings { Findings, no_damage }
import ../../src/arrivals { ReportRef }
import ../../src/sheets { FaceSheet, Kept, ShownReport }
import ../../src/survey { ShownFace }
import ./unsent { Unsent, UnsentReport }

// `saved` and `saved_findings` are the server's, less a report that she has discarded. `unsent` has
// her reports on the phone, whether they're waiting or weren't accepted.
pub data Overlay {
  saved: List<ShownReport>,
  saved_findings: Findings?,
  kept: Kept?,
  unsent: List<UnsentReport>,
}

pub fn Overlay.new(face: ShownFace, saved: [ShownReport], kept: Kept?, held: Unsent) -> Overlay {
  unsent = held.on(face.id)

  // A discard withdraws a report only if it's alone on its face.
  if saved.any(it => held.withdraws(it)) {
    return Overlay { saved: [], saved_findings: none, kept, unsent }
  }

  Overlay { saved, saved_findings: face.findings, kept, unsent }
}

pub fn Overlay.of(sheet: FaceSheet, held: Unsent) -> Overlay {
  Overlay(sheet.face, sheet.reports, sheet.kept, held)
}

fn Overlay.waiting(self) -> UnsentReport? { @unsent.last_where(it => it.refusal is none) }

pub fn Overlay.is_inspected(self) -> Bool { not @saved.is_empty() or @waiting() is not none }

pub fn Overlay.own_saved(self) -> ShownReport? { @saved.first_where(it => it.is_mine) }

// Returns the report that a new photo would go with.
pub fn Overlay.own_report(self) -> ReportRef? {
  if @waiting() is some(report) { return :on_phone(report.sent.id) }
  :saved(try @own_saved()?.id)
}

// Whether a saved report is also waiting, as it is until the phone has heard that it arrived, or if
// she has changed it since.
pub fn Overlay.is_waiting_too(self, saved: ShownReport) -> Bool {
  saved.sent_as.any(sent => @unsent.any(it => it.sent.id == sent.id and it.refusal is none))
}

// The drawing shows her waiting report only where the server has none.
pub fn Overlay.drawn(self) -> Findings? {
  @saved_findings else @waiting()?.sent.observation.findings
}

// Returns what the face will show once the server has it all.
pub fn Overlay.once_arrived(self) -> Findings? {
  own = @waiting() else return @saved_findings

  // Her report reopens any choice, so every other counts beside it, and so does the one that was
  // kept.
  var worst = no_damage
  for report in @saved {
    if not report.is_mine or report.standing is :chosen {
      worst.worsen(report.observation.findings)
    }
  }

  worst.worsen(own.sent.observation.findings)
  if @kept is some(kept) { worst.worsen(kept.findings) }
  worst
}
