// Photos that are still on the phone, and the button that adds one.
import icons { Icon }
import page
import uploads
import widgets/dialog
import widgets/toasts
import ../../share/photo_limits
import ../../src/arrivals { ReportRef, SentPhoto }
import ../../src/photos
import ../../src/rows { FaceId }
import ./badges { UnsentBadge }
import ./layout { FormDialog }
import ./outbox
import ./photo_files
import ./signal
import ./unsent { UnsentPhoto, Whereabouts }

// Her report on a face, whether it's sent or waiting.
pub data OwnReport {
  report: ReportRef,
  author_id: Text,
  face: FaceId,
  place: Whereabouts,
  photos_saved: Int,
}

pub view AddPhotos(own: OwnReport) {
  <div class="row">
    <uploads.FileButton
      class="small"
      accept="image/*"
      on.files={for file in value { attach(file, own) }}
    >
      <Icon name={icons.camera}/>"Add photo"
    </uploads.FileButton>
  </div>
  if own.report is :saved(report_id) { <uploads.UploadList group={report_id}/> }
}

// They go one at a time, so that each counts those before it.
action attach(file: File, own: OwnReport) {
  queue if running

  start = await Files.read_bytes(Files.slice(file, 0, 12)) else []
  others = own.photos_saved + outbox.all.photos_waiting_on(own.face)
  if photo_limits.problem(start, Files.size(file), others) is some(problem) {
    return toasts.show(problem, kind: :error, duration: 0s)
  }

  sent = SentPhoto {
    id: unsent.phone_id(page.uuid()),
    author_id: own.author_id,
    report: own.report,
  }

  if await outbox.add_photo(sent, own.face, own.place, file) { return }

  // A phone that can't store it can still send it at once.
  if own.report is :saved(report_id) and not signal.is_lost { return upload(file, report_id) }
  toasts.show(outbox.not_stored().message, kind: :error, duration: 0s)
}

action upload(file: File, report_id: Text) {
  overlap if running

  _ = await uploads.send(file, () => await Server.photos.add(report_id, file), group: report_id)
}

pub view UnsentPhotos(listed: List<UnsentPhoto>) {
  for i, photo in listed key photo.sent.id { <PhotoRow photo={photo} name="Unsent photo {i + 1}"/> }
}

view PhotoRow(photo: UnsentPhoto, name: Str) {
  var shown: File? = none

  action show() {
    skip if running

    @shown = await photo_files.get(photo.sent.id) catch _ { none }
    if @shown is none {
      toasts.show("This phone can't open that photo.", kind: :error)
    }
  }

  action discard() {
    skip if running

    if await dialog.confirm("Discard this photo?", accept: "Discard it", is_destructive: true) {
      outbox.discard_photo(photo)
    }
  }

  <div class="unsent-photo row">
    <button class="small" on.click={show()}><Icon name={icons.image}/>{name}</button>
    if not outbox.all.has_report_of(photo) or photo.refusal is not none {
      <UnsentBadge refusal={photo.refusal}/>
    }
    <button
      class="small ghost"
      aria-label="Discard photo: {name}, {photo.place.name()}"
      on.click={discard()}
    >
      "Discard photo"
    </button>
  </div>
  if @shown is some(file) {
    <FormDialog title={name} on.close={@shown = none}>
      <img file={file} alt="The wall, as you saw it"/>
      <footer><button autofocus on.click={@shown = none}>"Close"</button></footer>
    </FormDialog>
  }
}
