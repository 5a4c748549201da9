// The form that starts from an unsent report's answers.
import drafts
import editing { Draft }
import ./layout { FormButtons, FormDialog }
import ./outbox
import ./report_form { Questions, answers_in }
import ./unsent { UnsentReport }

pub type OpenForm = | change(UnsentReport)

pub view UnsentForm(edit open_form: OpenForm?) {
  match @open_form {
    none => {}
    some(:change(report)) => <Form report={report} on.close={@open_form = none}/>
  }
}

view Form(report: UnsentReport, on.close) {
  var draft = Draft.of(report.sent.observation)

  <FormDialog title={report.place.title} on.close={on.close()}>
    <form
      edits={edit @draft}
      key={report.sent.id}
      on.submit={
        outbox.change_report(report, answers_in(@draft))
        form.reset()
        on.close()
      }
    >
      <Questions answers={edit @draft}/>
      <drafts.Autosave name="unsent {report.sent.id}"/>
      <FormButtons submit="Save report" on.cancel={on.close()}/>
    </form>
  </FormDialog>
}
