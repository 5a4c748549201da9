// What a phone holds that the server may not have. Nothing here knows of storage or the network.
import json { Json }
import time
import ../../src/arrivals { PhoneId, SentReport }
import ../../src/rows { FaceId, Observation }

// Where a face is, with names that still serve once its wall or house has been removed.
pub data Whereabouts is Json { quarter_id: Text, house_id: Text, house: Text, title: Text }

pub fn Whereabouts.name(self) -> Text { "{@house}, {@title}" }

// `number` gives the order in which they were saved, whatever the phone's clock has done.
// `refusal` is the server's reason for not accepting it.
pub data UnsentReport { sent: SentReport, place: Whereabouts, number: Int, refusal: Text? = none }
pub UnsentReport is Json { is_saved = true }

pub fn first_version(id: Str, author_id: Str, face: FaceId, observation: Observation, now: Moment) -> SentReport {
  phone_id = PhoneId.of(id) else panic("a UUID is short enough")
  SentReport { id: phone_id, version: 1, author_id, face, observation, written: time.date(now) }
}

// Something that she has thrown away, which a try may have delivered all the same. The server is
// told, but to her it's gone.
pub data Discard { id: PhoneId, place: Whereabouts }
pub Discard is Json { is_saved = true }

// The oldest report is first.
pub data Unsent { reports: List<UnsentReport>, discards: List<Discard> }

pub fn Unsent.is_empty(self) -> Bool { @reports.is_empty() }

pub fn Unsent.waiting(self) -> List<UnsentReport> { @reports.filter(it => it.refusal is none) }

pub fn Unsent.has_work(self) -> Bool { not @waiting().is_empty() or not @discards.is_empty() }

pub fn Unsent.next_number(self) -> Int { (@reports.map(it => it.number).max() else 0) + 1 }

pub fn Unsent.on(self, face: FaceId) -> List<UnsentReport> {
  @reports.filter(it => it.sent.face == face)
}

pub fn Unsent.waiting_on(self, face: FaceId) -> UnsentReport? {
  @on(face).last_where(it => it.refusal is none)
}

pub fn Unsent.summary(self) -> Text {
  refused = @reports.count(it => it.refusal is not none)
  counted: Text = "{@reports.size.with_noun("report", "reports")} unsent"
  if refused == 0 { counted } else { "{counted} · {refused} not accepted" }
}
