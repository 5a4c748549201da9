// The form that a surveyor fills in, standing in front of a wall.
import calls
import drafts
import editing { Draft }
import page
import widgets/toasts
import ../../share/findings { Findings, Grade, Place, Tilt }
import ../../src/reports
import ../../src/rows { FaceId }
import ../../src/sheets { Observation, ShownReport }
import ./drawing { FaceDrawing }
import ./layout { FormButtons, FormDialog }
import ./outbox
import ./signal
import ./unsent { Whereabouts }

pub view NewReport(author_id: Text, face: FaceId, place: Whereabouts, on.close) {
  live name: Text = "{face.wall_id} {face.side.name} {face.year}"
  var draft = Draft<Observation>.blank()

  fn save(observation: Observation) {
    if outbox.add_report(
      unsent.new_report(page.uuid(), author_id, face, observation, Clock.now()),
      place,
    ) {
      return
    }

    // A phone that can't store it can still send it at once.
    if signal.is_lost { fail outbox.not_stored() }
    _ = await Server.reports.file(face, observation) catch e {
      fail if e.kind is :unreachable { outbox.not_stored() } else { e }
    }

    toasts.show("Your report is saved.", kind: :success)
  }

  <FormDialog title={place.title} on.close={on.close()}>
    <form
      edits={edit @draft}
      key={@name}
      on.submit={
        await save(answers_in(@draft))
        form.reset()
        on.close()
      }
    >
      <Questions answers={edit @draft}/>
      <drafts.Autosave name={@name}/>
      <FormButtons submit="Save report" keeps_draft={true} on.cancel={on.close()}/>
    </form>
  </FormDialog>
}

// This takes the place of `form`, which isn't sent while any of the screen's queries is unanswered.
pub fn answers_in(draft: Draft<Observation>) -> Observation {
  if draft.value() is some(observation) { return observation }
  found = draft.findings
  for (kind, grade) in [
    (Kind.cracks, found.cracks),
    (Kind.damp, found.damp),
    (Kind.lean, found.lean),
  ] {
    if grade.value() is none {
      fail calls.invalid("Choose a grade for {kind.name}.", field: "findings.{kind.name}")
    }
  }

  fail calls.invalid("Keep the note to 500 characters.", field: "note")
}

pub view ReportEditor(title: Str, report: ShownReport, on.close) {
  var draft = Draft.of(report.observation)

  <FormDialog title={title} on.close={on.close()}>
    <form
      edits={edit @draft}
      key={report.id}
      on.submit={
        signal.check()
        await Server.reports.correct(report.id, form)
        on.close()
      }
    >
      <Questions answers={edit @draft}/>
      <drafts.Autosave name="correction {report.id}"/>
      <FormButtons submit="Save report" on.cancel={on.close()}/>
    </form>
  </FormDialog>
}

pub view Questions(edit answers: Draft<Observation>) {
  live so_far = sketch(@answers.findings)

  <div class="preview">
    <FaceDrawing face={if @so_far.has_damage() { @so_far } else { @answers.findings.value() }}/>
  </div>
  <GradeChoice kind={:cracks} grade={edit @answers.findings.cracks}/>
  if @so_far.cracks != :clear {
    <PlaceChoice kind={:cracks} place={edit @answers.findings.crack_place}/>
  }
  <GradeChoice kind={:damp} grade={edit @answers.findings.damp}/>
  if @so_far.damp != :clear {
    <PlaceChoice kind={:damp} place={edit @answers.findings.damp_place}/>
  }
  <GradeChoice kind={:lean} grade={edit @answers.findings.lean}/>
  if @so_far.lean != :clear { <TiltChoice tilt={edit @answers.findings.tilt}/> }
  <label>
    "Note"
    <textarea
      value={edit @answers.note}
      placeholder="What the household told you, or what you couldn't see"
    ></textarea>
  </label>
}

// Fills in the questions that haven't been answered, so that the picture can follow each answer.
fn sketch(draft: Draft<Findings>) -> Findings {
  Findings {
    cracks: draft.cracks.value() else :clear,
    crack_place: draft.crack_place.value() else :middle,
    damp: draft.damp.value() else :clear,
    damp_place: draft.damp_place.value() else :all_along,
    lean: draft.lean.value() else :clear,
    tilt: draft.tilt.value() else :toward,
  }
}

table Kind | title: Str {
  cracks   | "Cracks"
  damp     | "Damp"
  lean     | "Lean"
}

// These need no instruments, so that two surveyors give one wall the same grade.
table yardstick(kind: Kind, grade: Grade) -> Str {
  :cracks | :clear   => "Unbroken"
  :cracks | :slight  => "A hairline"
  :cracks | :serious => "A coin fits"
  :cracks | :severe  => "A finger fits"
  :damp   | :clear   => "Dry"
  :damp   | :slight  => "Stained"
  :damp   | :serious => "Feels wet"
  :damp   | :severe  => "Soft bricks"
  :lean   | :clear   => "Upright"
  :lean   | :slight  => "By a finger"
  :lean   | :serious => "By a hand"
  :lean   | :severe  => "By more"
}

view GradeChoice(kind: Kind, edit grade: Draft<Grade>) {
  <fieldset class="choices">
    <legend>{kind.title}</legend>
    for option in Grade.all {
      <label>
        <input
          type="radio"
          aria-label="{kind.title}: {option.title}"
          aria-description={yardstick(kind, option)}
          value={option}
          checked={edit @grade}
        />
        <b>{option.title}</b>
        <span>{yardstick(kind, option)}</span>
      </label>
    }
  </fieldset>
}

view PlaceChoice(kind: Kind, edit place: Draft<Place>) {
  <fieldset class="choices follow-up">
    <legend>"Where, as you face the wall?"</legend>
    for option in Place.all {
      <label>
        <input
          type="radio"
          aria-label="{kind.title}: {option.title}"
          value={option}
          checked={edit @place}
        />
        {option.title}
      </label>
    }
  </fieldset>
}

view TiltChoice(edit tilt: Draft<Tilt>) {
  <fieldset class="choices follow-up">
    <legend>"Which way does its top lean?"</legend>
    for option in Tilt.all {
      <label><input type="radio" value={option} checked={edit @tilt}/>{option.title}</label>
    }
  </fieldset>
}
