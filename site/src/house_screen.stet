// The sheet for a visit, which has every face that can be seen from one house.
import ../../src/account
import ../../src/sheets { HouseSheet }
import ./face_card { FaceCard }
import ./no_signal { NoSignal, NothingYet }
import ./outbox
import ./overlay { Overlay }
import ./phone_copy
import ./refusal
import ./round
import ./shell { QuarterShell }
import ./signal

view HouseScreen(
  quarter_id: Text,
  house_id: Text,
) at "/quarters/{quarter_id}/visits/{house_id}" in QuarterShell {
  live me = Server.account.me()
  live fresh = Server.sheets.of_house(house_id)
  live copied = round.sheet(try phone_copy.all.get(quarter_id)?.contents, house_id)
  live shown = if signal.is_lost { @copied else @fresh } else { @fresh else @copied }

  task refresh_copy {
    restart on @fresh

    if @fresh is not none and @fresh != @copied { phone_copy.refresh(quarter_id) }
  }

  // As a live value, this would stop the server from drawing the screen.
  refused = refusal.of(@fresh.failure)

  if refused is none and (@shown, @me else phone_copy.me) is (some(sheet), some(reader)) {
    <NoSignal quarter_id={quarter_id}/>
    <Sheet author_id={reader.id} sheet={sheet}/>
  } else {
    <NothingYet refused={refused}/>
  }
}

view Sheet(author_id: Text, sheet: HouseSheet) {
  live inspected = sheet.faces.count(it => Overlay.of(it, outbox.all).is_inspected())

  <title>{sheet.house.name}</title>
  <header>
    <hgroup>
      <h1>{sheet.house.name}</h1>
      <p>{sheet.house.details.landmark}</p>
    </hgroup>
  </header>
  if sheet.faces.is_empty() {
    <p class="empty">"The head mason hasn't listed this house's walls yet."</p>
  } else {
    <label>
      "{@inspected} of {sheet.faces.size.with_noun("face", "faces")} inspected"
      <progress value={@inspected} max={sheet.faces.size}></progress>
    </label>
  }
  <div class="faces">
    for face in sheet.faces key "{face.wall.id} {face.face.id.side.name}" {
      <FaceCard author_id={author_id} house={sheet.house} sheet={face}/>
    }
  </div>
}
