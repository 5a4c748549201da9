// What she can do with a saved report of her own.
import calls
import widgets/dialog
import ../../src/reports { RepairedReport }
import ../../src/rows { FaceId }
import ../../src/sheets { ShownReport }
import ./report_form { ReportEditor }
import ./signal

pub view OwnButtons(title: Str, face: FaceId, report: ShownReport, may_withdraw: Bool, on.move) {
  live decision = calls.deciding_on(report.observation)
  var is_editing = false

  action withdraw() {
    skip if running

    signal.check()
    if await dialog.confirm(
      "Withdraw your report?",
      detail: "This face will have to be inspected again.",
      accept: "Withdraw it",
      is_destructive: true,
    ) {
      await Server.reports.withdraw(report.id, @decision.seen, from: face)
    }
  }

  <div class="row">
    <button class="small" aria-label="Correct: {title}" on.click={@is_editing = true}>
      "Correct"
    </button>
    <button class="small" aria-label="Move: {title}" on.click={on.move()}>"Move"</button>
    if report.repaired is some(repaired) { <StillDamaged title={title} repaired={repaired}/> }
    if may_withdraw {
      <button class="small ghost" aria-label="Withdraw: {title}" on.click={withdraw()}>
        "Withdraw"
      </button>
    }
  </div>
  if @is_editing {
    <ReportEditor title={title} report={report} on.close={@is_editing = false}/>
  }
}

view StillDamaged(title: Str, repaired: RepairedReport) {
  live decision = calls.deciding_on(repaired)

  <button
    class="small"
    aria-label="Still damaged: {title}"
    on.click={
      signal.check()
      await Server.reports.still_damaged(@decision.seen)
    }
  >
    "Still damaged"
  </button>
}
