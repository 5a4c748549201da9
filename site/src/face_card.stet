// One face on a house's sheet, with its reports and what she can do there.
import ../../src/houses { ShownHouse }
import ../../src/rows { FaceId }
import ../../src/sheets { FaceSheet }
import ./badges { RepairedBadge, VerdictBadge }
import ./drawing { FaceDrawing }
import ./face_forms { FaceForm, FaceForms }
import ./face_names { place_of }
import ./move_form { Moving }
import ./other_side { OtherSide }
import ./outbox
import ./overlay { Overlay }
import ./own_buttons { OwnButtons }
import ./report_card { CarriedNote, KeptNote, ReportCard }
import ./unsent { Whereabouts }
import ./unsent_card { UnsentCard }
import ./unsent_photos { AddPhotos, OwnReport, UnsentPhotos }

pub view FaceCard(author_id: Text, house: ShownHouse, sheet: FaceSheet) {
  live place = place_of(house, sheet)
  live face = Overlay.of(sheet, outbox.all)
  var open_form: FaceForm? = none

  <div class="card stack">
    <Heading sheet={sheet} title={@place.title}/>
    <div class="picture" class.blank={not @face.is_inspected()}>
      <FaceDrawing face={@face.drawn()}/>
    </div>
    <Reports id={sheet.face.id} place={@place} face={@face} on.open={@open_form = value}/>
    <NewPhotos author_id={author_id} id={sheet.face.id} place={@place} face={@face}/>
    <KeptNote kept={sheet.kept}/>
    <CarriedNote face={sheet.due}/>
    <OtherSide sheet={sheet} is_inspected={@face.is_inspected()}/>
    if not @face.is_inspected() {
      <button class="primary" aria-label="Inspect: {@place.title}" on.click={@open_form = :new}>
        "Inspect"
      </button>
    } else if @face.own_report() is none {
      <button aria-label="Add my own report: {@place.title}" on.click={@open_form = :new}>
        "Add my own report"
      </button>
    }
  </div>
  <FaceForms author_id={author_id} face={sheet.face.id} place={@place} open={edit @open_form}/>
}

view Heading(sheet: FaceSheet, title: Str) {
  <div class="heading">
    <h2><a href="/quarters/{sheet.wall.quarter_id}/walls/{sheet.wall.id}">{title}</a></h2>
    <div class="row">
      <VerdictBadge verdict={sheet.wall.verdict}/>
      <RepairedBadge at={sheet.wall.repaired_at}/>
    </div>
  </div>
}

view Reports(id: FaceId, place: Whereabouts, face: Overlay, on.open: FaceForm) {
  live is_alone = face.saved.size == 1

  for report in face.saved if not face.is_waiting_too(report) {
    <ReportCard report={report}>
      if report.is_mine {
        <OwnButtons
          title={place.title}
          face={id}
          report={report}
          may_withdraw={@is_alone}
          on.move={on.open(:move(Moving.begin(report, id, place, @is_alone)))}
        />
      }
    </ReportCard>
  }
  for report in face.unsent key report.sent.id {
    <UnsentCard report={report} on.open={on.open(:unsent(value))}/>
  }
}

// These are outside the report's card, so that they stay if that is sent while the camera is open.
view NewPhotos(author_id: Text, id: FaceId, place: Whereabouts, face: Overlay) {
  live photos_saved = face.own_saved()?.photo_ids.size else 0

  <UnsentPhotos listed={outbox.all.photos_left().filter(it => it.face == id)}/>
  if face.own_report() is some(report) {
    <AddPhotos own={OwnReport { report, author_id, face: id, place, photos_saved: @photos_saved }}/>
  }
}
