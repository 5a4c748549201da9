// The sheet for a visit, which has every face that can be seen from one house.
import calls
import widgets/dialog
import ../../share/findings { Findings, describe }
import ../../src/account
import ../../src/copies { QuarterCopy }
import ../../src/houses { ShownHouse }
import ../../src/reports { RepairedReport }
import ../../src/rows { FaceId }
import ../../src/sheets { FaceSheet, HouseSheet, ShownReport }
import ./badges { RepairedBadge, VerdictBadge }
import ./drawing { FaceDrawing }
import ./face_names { other_face, place_of, title_of }
import ./move_form { MoveForm, Moving }
import ./no_signal { NoSignal, NothingYet }
import ./outbox
import ./overlay { Overlay }
import ./phone_copy
import ./refusal
import ./report_card { CarriedNote, KeptNote, ReportCard }
import ./report_form { NewReport, ReportEditor }
import ./round
import ./shell { QuarterShell }
import ./signal
import ./unsent { Unsent }
import ./unsent_card { UnsentCard }
import ./unsent_form { OpenForm, UnsentForm }
import ./unsent_photos { AddPhotos, OwnReport, UnsentPhotos }

view HouseScreen(
  quarter_id: Text,
  house_id: Text,
) at "/quarters/{quarter_id}/visits/{house_id}" in QuarterShell {
  live me = Server.account.me()
  live fresh = Server.sheets.of_house(house_id)
  live copied = round.sheet(try phone_copy.all.get(quarter_id)?.contents, house_id)
  live shown = if signal.is_lost { @copied else @fresh } else { @fresh else @copied }

  task refresh_copy {
    restart on @fresh

    if @fresh is not none and @fresh != @copied { phone_copy.refresh(quarter_id) }
  }

  // As a live value, this would stop the server from drawing the screen.
  refused = refusal.of(@fresh.failure)

  if refused is none and (@shown, @me else phone_copy.me) is (some(sheet), some(reader)) {
    <NoSignal quarter_id={quarter_id}/>
    <Sheet author_id={reader.id} sheet={sheet}/>
  } else {
    <NothingYet refused={refused}/>
  }
}

view Sheet(author_id: Text, sheet: HouseSheet) {
  live inspected = sheet.faces.count(it => Overlay.of(it, outbox.all).is_inspected())

  <title>{sheet.house.name}</title>
  <header>
    <hgroup>
      <h1>{sheet.house.name}</h1>
      <p>{sheet.house.details.landmark}</p>
    </hgroup>
  </header>
  if sheet.faces.is_empty() {
    <p class="empty">"The head mason hasn't listed this house's walls yet."</p>
  } else {
    <label>
      "{@inspected} of {sheet.faces.size.with_noun("face", "faces")} inspected"
      <progress value={@inspected} max={sheet.faces.size}></progress>
    </label>
  }
  <div class="faces">
    for face in sheet.faces key "{face.wall.id} {face.face.id.side.name}" {
      <FaceCard author_id={author_id} house={sheet.house} sheet={face}/>
    }
  </div>
}

view FaceCard(author_id: Text, house: ShownHouse, sheet: FaceSheet) {
  live title = title_of(sheet)
  live place = place_of(house, sheet)
  live face = Overlay.of(sheet, outbox.all)
  live behind =
    findings_behind(sheet, phone_copy.all.get(sheet.wall.quarter_id)?.contents, outbox.all)

  var is_filing = false
  var open_form: OpenForm? = none
  var moving: Moving? = none

  fn begin_move(report: ShownReport) {
    begun = Moving { report, face: sheet.face.id, place: @place }
    if @face.saved.size > 1 { fail begun.duplicate_refusal() }
    begun.check()
    @moving = begun
  }

  <div class="card stack">
    <div class="heading">
      <h2><a href="/quarters/{sheet.wall.quarter_id}/walls/{sheet.wall.id}">{@title}</a></h2>
      <div class="row">
        <VerdictBadge verdict={sheet.wall.verdict}/>
        <RepairedBadge at={sheet.wall.repaired_at}/>
      </div>
    </div>
    <div class="picture" class.blank={not @face.is_inspected()}>
      <FaceDrawing face={@face.drawn()}/>
    </div>
    for report in @face.saved if not @face.is_waiting_too(report) {
      <ReportCard report={report}>
        if report.is_mine {
          <OwnButtons
            title={@title}
            face={sheet.face.id}
            report={report}
            may_withdraw={@face.saved.size == 1}
            on.move={begin_move(report)}
          />
        }
      </ReportCard>
    }
    for report in @face.unsent key report.sent.id {
      <UnsentCard report={report} open_form={edit @open_form}/>
    }
    <UnsentPhotos listed={outbox.all.photos_left().filter(it => it.face == sheet.face.id)}/>
    // It's outside the report's card, so that it stays if that is sent while the camera is open.
    if @face.own_report() is some(report) {
      <AddPhotos
        own={OwnReport {
          report,
          author_id,
          face: sheet.face.id,
          place: @place,
          photos_saved: @face.own_saved()?.photo_ids.size else 0,
        }}
      />
    }
    <KeptNote kept={sheet.kept}/>
    <CarriedNote face={sheet.due}/>
    if sheet.other_due.carried_from is some(year) {
      <p class="hint">
        <b>"On the other side in {year}, as you face the wall: "</b>
        {describe(sheet.other_due.findings?.from_behind())}
      </p>
    }
    if not @face.is_inspected() {
      if @behind is some(found) and found.has_damage() {
        <p class="hint">
          <b>"On the other side, as you face the wall: "</b>
          {describe(found.from_behind())}
        </p>
      }
      <button class="primary" aria-label="Inspect: {@title}" on.click={@is_filing = true}>
        "Inspect"
      </button>
    } else if @face.own_report() is none {
      <button aria-label="Add my own report: {@title}" on.click={@is_filing = true}>
        "Add my own report"
      </button>
    }
  </div>
  <UnsentForm open_form={edit @open_form}/>

  // It's outside the report's card too, so that she's told why if that goes while it's open.
  if @moving is some(moving) { <MoveForm moving={moving} on.close={@moving = none}/> }
  if @is_filing {
    <NewReport
      author_id={author_id}
      face={sheet.face.id}
      place={@place}
      on.close={@is_filing = false}
    />
  }
}

// Returns what the wall's other face will show once her unsent work has arrived. A sheet lacks that
// face's reports, so they come from the copy.
fn findings_behind(sheet: FaceSheet, copied: QuarterCopy?, held: Unsent) -> Findings? {
  other = other_face(sheet)
  may_change = held.waiting_on(other.id) is not none or not held.discards.is_empty()
  if may_change and copied is some(quarter) {
    Overlay.of(try round.open_face(quarter, other.id), held).once_arrived()
  } else {
    other.findings
  }
}

view OwnButtons(title: Str, face: FaceId, report: ShownReport, may_withdraw: Bool, on.move) {
  live decision = calls.deciding_on(report.observation)
  var is_editing = false

  action withdraw() {
    skip if running

    signal.check()
    if await dialog.confirm(
      "Withdraw your report?",
      detail: "This face will have to be inspected again.",
      accept: "Withdraw it",
      is_destructive: true,
    ) {
      await Server.reports.withdraw(report.id, @decision.seen, from: face)
    }
  }

  <div class="row">
    <button class="small" aria-label="Correct: {title}" on.click={@is_editing = true}>
      "Correct"
    </button>
    <button class="small" aria-label="Move: {title}" on.click={on.move()}>"Move"</button>
    if report.repaired is some(repaired) { <StillDamaged title={title} repaired={repaired}/> }
    if may_withdraw {
      <button class="small ghost" aria-label="Withdraw: {title}" on.click={withdraw()}>
        "Withdraw"
      </button>
    }
  </div>
  if @is_editing {
    <ReportEditor title={title} report={report} on.close={@is_editing = false}/>
  }
}

view StillDamaged(title: Str, repaired: RepairedReport) {
  live decision = calls.deciding_on(repaired)

  <button
    class="small"
    aria-label="Still damaged: {title}"
    on.click={
      signal.check()
      await Server.reports.still_damaged(@decision.seen)
    }
  >
    "Still damaged"
  </button>
}
