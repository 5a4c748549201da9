// A report that's still on the phone.
import locale
import ./badges { FindingsList }
import ./unsent { UnsentReport }

pub view UnsentCard(report: UnsentReport) {
  observation = report.sent.observation

  <article class="unsent aside stack">
    <Status refusal={report.refusal}/>
    <FindingsList face={observation.findings}/>
    if not observation.note.is_blank() { <q>{observation.note}</q> }
    <span class="muted">"Written on {locale.date(report.sent.written)}"</span>
  </article>
}

view Status(refusal: Text?) {
  <div class="row">
    if refusal is some(reason) {
      <span class="badge danger">"Not accepted"</span><span class="reason">{reason}</span>
    } else {
      <span class="badge warning">"Waiting to send"</span>
    }
  </div>
}
