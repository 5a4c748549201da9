// One person's report on a face.
import avatar { Avatar }
import locale
import ../../share/due { DueFace }
import ../../src/sheets { Kept, ShownReport }
import ./badges { FindingsList }
import ./report_photos { Photos }

pub view ReportCard(report: ShownReport, children: view()) {
  <article class="report stack">
    <FindingsList face={report.observation.findings}/>
    if not report.observation.note.is_blank() { <q>{report.observation.note}</q> }
    <Photos report={report}/>
    <div class="row">
      <Avatar name={report.author}/>
      <span class="muted">"{report.author} · {locale.moment_date(report.saved_at)}"</span>
      match report.standing {
        :alone => {}
        :duplicate => <span class="badge warning end">"Duplicate"</span>
        :chosen => <span class="badge success end">"Chosen"</span>
        :set_aside => <span class="badge end">"Set aside"</span>
      }
    </div>
    if report.delay is some(delay) {
      <p class="delay warning">
        "Written on {locale.date(delay.written)}, and arrived on {locale.date(delay.arrived)}"
      </p>
    }
    children()
  </article>
}

// This goes with a face's reports, since the face may look worse than any of them now says.
pub view KeptNote(kept: Kept?) {
  if kept is some(report) {
    <div class="kept aside stack">
      <b>"{report.mason} had kept {report.author}'s report, which then read:"</b>
      <FindingsList face={report.findings}/>
      <span class="muted">"That counts too, until a head mason chooses again."</span>
    </div>
  }
}

pub view CarriedNote(face: DueFace) {
  if face.carried_from is some(year) {
    <div class="carried aside stack">
      <b>"Carried from {year}:"</b>
      <FindingsList face={face.findings}/>
      <span class="muted">"This counts in the repair list until the face is inspected again."</span>
    </div>
  }
}
