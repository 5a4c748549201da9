// The form that moves her report to another face.
import calls { CallError, Seen }
import widgets/toasts
import ../../src/houses
import ../../src/reports { MovingReport }
import ../../src/rows { FaceId }
import ../../src/sheets { FaceSheet, ShownReport }
import ./face_names { place_of, title_of }
import ./layout { FormButtons, FormDialog }
import ./outbox
import ./signal
import ./unsent { Whereabouts }

// Her report and its face, as they were when she pressed "Move".
pub data Moving { report: ShownReport, face: FaceId, place: Whereabouts }

// Refuses at once what the form would only refuse once she had filled it in.
pub fn Moving.begin(
  report: ShownReport,
  face: FaceId,
  place: Whereabouts,
  is_alone: Bool,
) -> Moving {
  moving = Moving { report, face, place }
  if not is_alone { fail moving.duplicate_refusal() }
  moving.check()
  moving
}

// The server's words for this don't say which face they mean.
fn Moving.duplicate_refusal(self) -> CallError {
  calls.forbidden(
    "Someone else has also reported on “{@place.title}”, so your report can't be moved. Only a head mason chooses between duplicates."
  )
}

fn Moving.check(self) {
  signal.check("Moving")
  if outbox.all.waiting_on(@face) is not none {
    fail calls.invalid("Your report is waiting to send. It can be moved once it has arrived.")
  }
}

// It stays chosen if its wall is removed or its year closes, so that she's told of that.
data Target { face: FaceId, place: Whereabouts }

// It keeps no draft, since a face that was picked on another day could be confirmed unnoticed.
pub view MoveForm(moving: Moving, on.close) {
  var house_id = moving.place.house_id
  var target: Target? = none
  live all_houses = Server.houses.list(moving.place.quarter_id)
  live sheet = Server.sheets.of_house(@house_id)
  live others = @sheet?.faces.first_where(it => it.face.id == @target?.face)?.reports else []

  fn move() {
    moving.check()
    to = copy @target else fail calls.invalid("Choose a face to move it to.")

    // The server doesn't know of this one, and would refuse it when it came.
    if outbox.all.waiting_on(to.face) is not none {
      fail calls.invalid("You already have a report on that face, which is waiting to send.")
    }

    // allow(unchecked-edit): `moving` is the report as she saw it, and no refresh changes that
    seen = Seen.of(MovingReport { report_id: moving.report.id, revision: moving.report.revision })
    await Server.reports.move(seen, to.face) catch e {
      fail if e.code == "duplicate" { moving.duplicate_refusal() } else { e }
    }

    toasts.show("Your report is moved to {to.place.name()}.", kind: :success)
  }

  <FormDialog title="Move your report" on.close={on.close()}>
    <form
      on.submit={
        await move()
        on.close()
      }
    >
      <label>
        "House"
        <select aria-label="House" value={edit @house_id} on.change={@target = none}>
          if @all_houses is some(listed) {
            for house in listed { <option value={house.id}>{house.name}</option> }
          } else {
            <option value={moving.place.house_id}>{moving.place.house}</option>
          }
        </select>
        <small>{@sheet?.house.details.landmark else ""}</small>
      </label>
      <fieldset class="targets">
        <legend>"Face"</legend>
        if @sheet is some(shown) {
          for face in shown.faces key "{face.wall.id} {face.face.id.side.name}" {
            <FaceChoice
              sheet={face}
              is_current={face.face.id == moving.face}
              is_chosen={face.face.id == @target?.face}
              on.choose={@target = Target {
                face: face.face.id,
                place: place_of(shown.house, face),
              }}
            />
          }
          if shown.faces.is_empty() {
            <p class="muted">"The head mason hasn't listed this house's walls yet."</p>
          }
        } else if not signal.is_lost {
          <p class="muted">{@sheet.failure?.message else "Loading…"}</p>
        }
      </fieldset>
      <Preview from={moving.place} to={@target?.place}/>
      if not @others.is_empty() and not @others.any(it => it.is_mine) {
        <p class="alert warning">
          "Someone else has reported on that face. Yours will be a duplicate, so you won't be able to move it again or withdraw it."
        </p>
      }
      if signal.is_lost {
        <p class="alert warning">"No signal. Moving needs a connection."</p>
      }
      <FormButtons submit="Move report" on.cancel={on.close()}/>
    </form>
  </FormDialog>
}

view FaceChoice(sheet: FaceSheet, is_current: Bool, is_chosen: Bool, on.choose) {
  <label>
    <input
      type="radio"
      name="face"
      aria-label="To: {title_of(sheet)}"
      disabled={is_current}
      checked={is_chosen}
      on.change={on.choose()}
    />
    <span>
      {title_of(sheet)}
      if is_current {
        <small>"It's here now"</small>
      } else if sheet.reports.any(it => it.is_mine) {
        <small>"You have a report here"</small>
      }
    </span>
  </label>
}

view Preview(from: Whereabouts, to: Whereabouts?) {
  <div class="aside stack">
    <p class="route"><b>"From: "</b>{from.name()}</p>
    <p class="route"><b>"To: "</b>{to?.name() else "Choose a face"}</p>
    <p class="muted">"Its photos go too. Left, right and the lean stay as you wrote them."</p>
  </div>
}
