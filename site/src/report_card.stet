// One person's report on a face.
import avatar { Avatar }
import locale
import ../../src/sheets { ShownReport }
import ./badges { FindingsList }
import ./report_photos { Photos }

pub view ReportCard(report: ShownReport, children: view()) {
  <article class="report stack">
    <FindingsList face={report.observation.findings}/>
    if not report.observation.note.is_blank() { <q>{report.observation.note}</q> }
    <Photos report={report}/>
    <div class="row">
      <Avatar name={report.author}/>
      <span class="muted">"{report.author} · {locale.moment_date(report.saved_at)}"</span>
      match report.standing {
        :alone => {}
        :duplicate => <span class="badge warning end">"Duplicate"</span>
        :chosen => <span class="badge success end">"Chosen"</span>
        :set_aside => <span class="badge end">"Set aside"</span>
      }
    </div>
    children()
  </article>
}
