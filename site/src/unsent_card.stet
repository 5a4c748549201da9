// A report that's still on the phone, and what she can do with it.
import locale
import widgets/dialog
import ./badges { FindingsList }
import ./outbox
import ./unsent { UnsentReport }
import ./unsent_form { OpenForm }

// The form is drawn by the caller, so that it stays if the report is sent meanwhile.
pub view UnsentCard(report: UnsentReport, edit open_form: OpenForm?) {
  live observation = report.sent.observation
  live name = report.place.name()

  action discard() {
    skip if running

    if await dialog.confirm(
      "Discard this report?",
      detail: "Its answers and photos will be lost.",
      accept: "Discard it",
      is_destructive: true,
    ) {
      outbox.discard_report(report)
    }
  }

  <article class="unsent aside stack">
    <Status refusal={report.refusal}/>
    <FindingsList face={@observation.findings}/>
    if not @observation.note.is_blank() { <q>{@observation.note}</q> }
    <span class="muted">"Written on {locale.date(report.sent.written)}"</span>
    <div class="row">
      if report.refusal is none {
        <button class="small" aria-label="Change: {@name}" on.click={@open_form = :change(report)}>
          "Change"
        </button>
      }
      <button class="small ghost" aria-label="Discard: {@name}" on.click={discard()}>"Discard"</button>
    </div>
  </article>
}

view Status(refusal: Text?) {
  <div class="row">
    if refusal is some(reason) {
      <span class="badge danger">"Not accepted"</span><span class="reason">{reason}</span>
    } else {
      <span class="badge warning">"Waiting to send"</span>
    }
  </div>
}
