// Stores what's unsent on the phone. The area `:unsent` is the account's own, and outlasts a
// sign-out. Each thing has its own key, so that two tabs can't save over each other's.
import calls { CallError }
import json { Json }
import storage
import ../../src/arrivals { PhoneId, Revision, SentPhoto, SentReport }
import ../../src/copies { QuarterCopy }
import ../../src/rows { FaceId, Observation }
import ./moved_photos
import ./photo_files
import ./unsent { Discard, Unsent, UnsentPhoto, UnsentReport, Whereabouts }

const report_prefix = "outbox/report/"
const photo_prefix = "outbox/photo/"
const discard_prefix = "outbox/discard/"
const version_key = "outbox/last-version"

pub var all = read()

live other_tabs = storage.watch("outbox/", on.outside_change: @all = read())

fn read() -> Unsent {
  Unsent {
    reports: read_each<UnsentReport>(report_prefix).sorted_by(it => it.number),
    photos: read_each<UnsentPhoto>(photo_prefix).sorted_by(it => it.number),
    discards: read_each<Discard>(discard_prefix),
  }
}

// One that can't be read was saved by a newer release, and is left for that.
fn read_each<T: Json + Copy + Owned>(prefix: Str) -> List<T> {
  Storage.keys(:unsent)
    .filter(key => key.starts_with(prefix))
    .filter_map(key => json.try_decode<T>(try Storage.get(:unsent, key)))
}

// Returns false if the phone couldn't store it.
fn write(prefix: Str, id: Str, text: Str?) -> Bool {
  is_stored = Storage.set(:unsent, "{prefix}{id}", text)
  @all = read()
  is_stored
}

pub fn not_stored() -> CallError {
  calls.unreachable("This phone couldn't keep that, so it isn't saved. Its storage may be full.")
}

// ## Reports

fn put_report(report: UnsentReport) -> Bool {
  write(report_prefix, report.sent.id, json.encode(report))
}

// The version of whichever report she last saved on this phone, in any tab.
pub fn last_version() -> Int { Storage.get(:unsent, version_key)?.to_int() else 0 }

// Stores what she has just saved, to be sent. The server takes any version that's no higher than
// one that it has had for a late copy, so the count has to outlast the report's place in the
// outbox.
fn put_new_version(take report: UnsentReport) -> Bool {
  report.sent.version = max(report.sent.version, last_version()) + 1
  report.refusal = none
  Storage.set(:unsent, version_key, "{report.sent.version}") and put_report(report)
}

pub fn add_report(sent: SentReport, place: Whereabouts) -> Bool {
  put_new_version(UnsentReport { sent, place, number: read().next_number() })
}

// If the report has been sent since she began, this puts it back, and the server takes it as a
// change.
pub fn change_report(report: UnsentReport, observation: Observation) {
  latest = read().reports.first_where(it => it.sent.id == report.sent.id) else report
  sent = SentReport { ..latest.sent, observation }
  if not put_new_version(UnsentReport { ..latest, sent }) { fail not_stored() }
}

pub fn send_as_correction(report: UnsentReport, corrects: Revision) {
  sent = SentReport { ..report.sent, corrects }
  if not put_new_version(UnsentReport { ..report, sent }) { fail not_stored() }
}

// Puts a new report in the place of one that wasn't accepted.
pub fn begin_again(refused: UnsentReport, sent: SentReport) {
  if not add_report(sent, refused.place) { fail not_stored() }
  for photo in read().photos_of(refused.sent.id) {
    moved = SentPhoto { ..photo.sent, report: :on_phone(sent.id) }
    if not put_photo(UnsentPhoto { ..photo, sent: moved, face: sent.face }) { fail not_stored() }
  }

  _ = write(report_prefix, refused.sent.id, none)
}

// Notes the server's answer. Returns false if she has changed or discarded the report since it was
// sent, or if the answer can't be noted, in which case the report is only sent again.
pub fn settle_report(sent: SentReport, refusal: Text?) -> Bool {
  report = read().reports.first_where(it => it.sent == sent) else return false
  if refusal is none {
    write(report_prefix, sent.id, none)
  } else {
    put_report(UnsentReport { ..report, refusal })
  }
}

// ## Photos

fn put_photo(photo: UnsentPhoto) -> Bool { write(photo_prefix, photo.sent.id, json.encode(photo)) }

// Returns false if the phone couldn't store it.
pub fn add_photo(sent: SentPhoto, face: FaceId, place: Whereabouts, file: File) -> Bool {
  if not await photo_files.put(sent.id, file) { return false }
  if put_photo(UnsentPhoto { sent, face, place, number: read().next_number() }) { return true }
  forget_file(sent.id)
  false
}

// Lists each photo under the face that its report has been moved to, from this phone or another.
// It's sent to its report either way.
pub fn follow_moves(was: QuarterCopy?, now: QuarterCopy) {
  for photo in read().photos_left() {
    if moved_photos.after_move(photo, was, now) is some(moved) { _ = put_photo(moved) }
  }
}

pub fn settle_photo(sent: SentPhoto, refusal: Text?) {
  photo = read().photos.first_where(it => it.sent == sent) else return
  if refusal is not none {
    _ = put_photo(UnsentPhoto { ..photo, refusal })
  } else if write(photo_prefix, sent.id, none) {
    forget_file(sent.id)
  }
}

action forget_file(id: Text) {
  overlap if running

  await photo_files.remove(id)
}

// ## Discarding

pub fn discard_report(report: UnsentReport) {
  for photo in read().photos_of(report.sent.id) { discard_photo(photo) }
  discard(report_prefix, report.sent.id, report.place)
}

pub fn discard_photo(photo: UnsentPhoto) {
  discard(photo_prefix, photo.sent.id, photo.place)
  forget_file(photo.sent.id)
}

// Removing it makes room for the note to the server.
fn discard(prefix: Str, id: PhoneId, place: Whereabouts) {
  _ = write(prefix, id, none)
  _ = write(discard_prefix, id, json.encode(Discard { id, place }))
}

pub fn settle_discard(id: Str) { _ = write(discard_prefix, id, none) }
