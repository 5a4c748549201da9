// The form that starts from an unsent report's answers.
import drafts
import editing { Draft }
import page
import ../../src/rows { FaceId, Observation }
import ./layout { FormButtons, FormDialog }
import ./outbox
import ./report_form { Questions, answers_in }
import ./unsent { UnsentReport }

// `begin` makes a new report on `face` out of one that wasn't accepted.
pub type OpenForm = change(UnsentReport) | begin(refused: UnsentReport, face: FaceId)

pub view UnsentForm(chosen: OpenForm, on.close) {
  match chosen {
    :change(report) => <Form report={report} new_face={none} on.close={on.close()}/>
    :begin(report, face) => <Form report={report} new_face={face} on.close={on.close()}/>
  }
}

view Form(report: UnsentReport, new_face: FaceId?, on.close) {
  // allow(unchecked-edit): these answers are on her own phone, where nobody else changes them
  var draft = Draft.of(report.sent.observation)

  fn save(observation: Observation) {
    face = new_face else return outbox.change_report(report, observation)
    sent = unsent.new_report(page.uuid(), report.sent.author_id, face, observation, Clock.now())
    outbox.begin_again(report, sent)
  }

  <FormDialog title={report.place.title} on.close={on.close()}>
    <form
      edits={edit @draft}
      key={report.sent.id}
      on.submit={
        save(answers_in(@draft))
        form.reset()
        on.close()
      }
    >
      if new_face is some(face) {
        <p>
          "This is a new report for {face.year}. It takes the place of the one that wasn't accepted, and its photos."
        </p>
      }
      <Questions answers={edit @draft}/>
      <drafts.Autosave name="unsent {report.sent.id}"/>
      <FormButtons submit="Save report" on.cancel={on.close()}/>
    </form>
  </FormDialog>
}
