// All that this person has on this phone that the server hasn't got.
import ./outbox
import ./shell { TownShell }
import ./unsent { Whereabouts }
import ./unsent_card { UnsentCard }
import ./unsent_form { OpenForm, UnsentForm }
import ./unsent_photos { UnsentPhotos }

view UnsentScreen() at "/unsent" in TownShell {
  var open_form: OpenForm? = none

  <title>"Unsent"</title>
  <header>
    <hgroup>
      <h1>"Unsent"</h1>
      <p>
        "What's waiting goes by itself when there's a signal and the app is open. What wasn't accepted stays here until you deal with it."
      </p>
    </hgroup>
  </header>
  if outbox.all.is_empty() { <p class="empty">"Nothing is unsent."</p> }
  for report in outbox.all.reports key report.sent.id {
    <div class="stack">
      <Heading place={report.place} year={report.sent.face.year}/>
      <UnsentCard report={report} on.open={@open_form = value}/>
    </div>
  }

  left = outbox.all.photos_left()

  for i, photo in left key photo.sent.id {
    // A face's photos are listed together, under its first.
    if left[..i].any(it => it.face == photo.face) { continue }
    <div class="stack">
      <Heading place={photo.place} year={photo.face.year}/>
      <UnsentPhotos listed={left.filter(it => it.face == photo.face)}/>
    </div>
  }
  if @open_form is some(chosen) {
    <UnsentForm chosen={chosen} on.close={@open_form = none}/>
  }
}

view Heading(place: Whereabouts, year: Int) {
  <hgroup>
    <h2><a href="/quarters/{place.quarter_id}/visits/{place.house_id}">{place.house}</a></h2>
    <p>"{place.title} · {year}"</p>
  </hgroup>
}
