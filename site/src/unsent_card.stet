// A report that's still on the phone, and what she can do with it.
import locale
import ../../share/findings { describe }
import ../../src/arrivals { Revision }
import ./badges { FindingsList, UnsentBadge }
import ./outbox
import ./outbox_messages
import ./phone_copy
import ./round
import ./signal
import ./unsent { UnsentReport }
import ./unsent_form { OpenForm }
import ./unsent_photos { UnsentPhotos }

// The form is drawn by the caller, so that it stays if the report is sent meanwhile.
pub view UnsentCard(report: UnsentReport, on.open: OpenForm) {
  live observation = report.sent.observation
  live name = report.place.name()

  action discard() {
    skip if running

    if await outbox_messages.confirm_discard(report) { outbox.discard_report(report) }
  }

  <article class="unsent aside stack">
    <div class="row"><UnsentBadge refusal={report.refusal}/></div>
    <FindingsList face={@observation.findings}/>
    if not @observation.note.is_blank() { <q>{@observation.note}</q> }
    <UnsentPhotos listed={outbox.all.photos_of(report.sent.id)}/>
    <span class="muted">"Written on {locale.date(report.sent.written)}"</span>
    if report.refusal is not none { <WayOn report={report} on.open={on.open(value)}/> }
    <div class="row">
      if report.refusal is none {
        <button class="small" aria-label="Change: {@name}" on.click={on.open(:change(report))}>
          "Change"
        </button>
      }
      <button class="small ghost" aria-label="Discard: {@name}" on.click={discard()}>
        "Discard"
      </button>
    </div>
  </article>
}

// What else a report that wasn't accepted can become, as its face now stands.
view WayOn(report: UnsentReport, on.open: OpenForm) {
  live copied = phone_copy.all.get(report.place.quarter_id)
  live current = round.open_face(try @copied?.contents, report.sent.face)
  live name = report.place.name()

  task refresh_copy { phone_copy.refresh(report.place.quarter_id) }

  sheet = @current else return
  face = sheet.face.id

  if outbox.all.waiting_on(face) is not none { return }
  match sheet.reports.first_where(it => it.is_mine) {
    none => <button
      class="small"
      aria-label="Begin a report for {face.year}: {@name}"
      on.click={on.open(:begin(report, face))}
    >
      "Begin a report for {face.year} from these answers"
    </button>
    some(other) => if face == report.sent.face {
      <p class="other">"Your other report: {describe(other.observation.findings)}"</p>
      <button
        class="small"
        aria-label="Send as a correction: {@name}"
        on.click={
          signal.check()
          outbox.send_as_correction(report, Revision {
            report_id: other.id,
            number: other.revision,
          })
        }
      >
        "Send this as a correction of it"
      </button>
    }
  }
}
