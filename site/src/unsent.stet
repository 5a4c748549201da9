// What a phone holds that the server may not have. Nothing here knows of storage or the network.
import json { Json }
import time
import ../../src/arrivals { PhoneId, SentPhoto, SentReport }
import ../../src/rows { FaceId, Observation }
import ../../src/sheets { ShownReport }

// Where a face is, with names that still serve once its wall or house has been removed.
pub data Whereabouts is Json { quarter_id: Text, house_id: Text, house: Text, title: Text }

pub fn Whereabouts.name(self) -> Text { "{@house}, {@title}" }

// `number` gives the order in which they were saved, whatever the phone's clock has done.
// `refusal` is the server's reason for not accepting it.
pub data UnsentReport { sent: SentReport, place: Whereabouts, number: Int, refusal: Text? = none }
pub UnsentReport is Json { is_saved = true }

pub data UnsentPhoto {
  sent: SentPhoto,
  face: FaceId,
  place: Whereabouts,
  number: Int,
  refusal: Text? = none,
}

pub UnsentPhoto is Json { is_saved = true }

pub fn phone_id(uuid: Str) -> PhoneId { PhoneId.of(uuid) else panic("a UUID is short enough") }

// The outbox gives it a version, as it stores it.
pub fn new_report(
  id: Str,
  author_id: Str,
  face: FaceId,
  observation: Observation,
  now: Moment,
) -> SentReport {
  SentReport { id: phone_id(id), version: 0, author_id, face, observation, written: time.date(now) }
}

// Something that she has thrown away, which a try may have delivered all the same. The server is
// told, but to her it's gone.
pub data Discard { id: PhoneId, place: Whereabouts }
pub Discard is Json { is_saved = true }

// The oldest of each kind is first.
pub data Unsent { reports: List<UnsentReport>, photos: List<UnsentPhoto>, discards: List<Discard> }

pub fn Unsent.is_empty(self) -> Bool { @reports.is_empty() and @photos.is_empty() }

pub fn Unsent.waiting(self) -> List<UnsentReport> { @reports.filter(it => it.refusal is none) }

// Whether there's anything to send ahead of the photos.
pub fn Unsent.has_work(self) -> Bool { not @waiting().is_empty() or not @discards.is_empty() }

pub type Work = discard(Discard) | report(UnsentReport)

// A discard goes first, since a newer report may be for the same face.
pub fn Unsent.next_work(self, tried: [UnsentReport]) -> Work? {
  if @discards.first() is some(discard) { return :discard(discard) }
  :report(try @reports.first_where(it => it.refusal is none and not tried.has(it)))
}

pub fn Unsent.next_number(self) -> Int {
  ((@reports.map(it => it.number) + @photos.map(it => it.number)).max() else 0) + 1
}

pub fn Unsent.on(self, face: FaceId) -> List<UnsentReport> {
  @reports.filter(it => it.sent.face == face)
}

pub fn Unsent.waiting_on(self, face: FaceId) -> UnsentReport? {
  @on(face).last_where(it => it.refusal is none)
}

// Whether one of her discards will withdraw that report, which is then alone on its face.
pub fn Unsent.withdraws(self, saved: ShownReport) -> Bool {
  saved.sent_as.any(sent => sent.may_discard and @discards.any(it => it.id == sent.id))
}

// Whether a quarter will look different once what's on the phone has gone.
pub fn Unsent.has_work_in(self, quarter_id: Str) -> Bool {
  @waiting().any(it => it.place.quarter_id == quarter_id)
    or @discards.any(it => it.place.quarter_id == quarter_id)
}

pub fn Unsent.photos_of(self, report_id: PhoneId) -> List<UnsentPhoto> {
  @photos.filter(it => it.sent.report == :on_phone(report_id))
}

// Whether the photo's report is still on the phone too.
pub fn Unsent.has_report_of(self, photo: UnsentPhoto) -> Bool {
  @reports.any(it => photo.sent.report == :on_phone(it.sent.id))
}

// Returns the photos whose reports have gone ahead.
pub fn Unsent.photos_left(self) -> List<UnsentPhoto> {
  @photos.filter(it => not @has_report_of(it))
}

// Whether it's refused, or is staying with a report that is.
fn Unsent.is_stopped(self, photo: UnsentPhoto) -> Bool {
  photo.refusal is not none
    or @reports.any(it => photo.sent.report == :on_phone(it.sent.id) and it.refusal is not none)
}

pub fn Unsent.photos_waiting_on(self, face: FaceId) -> Int {
  @photos.count(it => it.face == face and not @is_stopped(it))
}

pub fn Unsent.next_photo(self) -> UnsentPhoto? {
  // Reports go first, and a photo never goes while its own is still on the phone.
  claim if result is some(photo) {
    photo.refusal is none and every it in @reports {
      it.refusal is not none and photo.sent.report != :on_phone(it.sent.id)
    }
  }

  if @has_work() { return none }
  @photos.first_where(it => not @is_stopped(it))
}

pub fn Unsent.summary(self) -> Text {
  var counts = List<Text>()
  if not @reports.is_empty() { counts.push(@reports.size.with_noun("report", "reports")) }
  if not @photos.is_empty() { counts.push(@photos.size.with_noun("photo", "photos")) }
  refused =
    @reports.count(it => it.refusal is not none) + @photos.count(it => it.refusal is not none)
  "{counts.join(" and ")} unsent{if refused > 0 { " · {refused} not accepted" } else { "" }}"
}
