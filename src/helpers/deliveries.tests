// What a phone would send from its outbox, with no page.
import server/scenarios { TestClient }
import ../../share/findings { Findings }
import ../account
import ../arrivals { PhoneId, SentPhoto, SentReport }
import ../rows { Observation, Side }
import ./changes { face_of, picture }
import ./town { day }

// A report as this person's phone would have stored it on the first day.
pub fn from_phone(
  client: TestClient,
  wall_id: Str,
  side: Side,
  findings: Findings,
  id: PhoneId = "one",
) -> SentReport {
  SentReport {
    id,
    version: 1,
    author_id: client.send(Server.account.me()).id,
    face: face_of(wall_id, side),
    observation: Observation { findings },
    written: day("2027-03-01"),
  }
}

pub fn changed(sent: SentReport, findings: Findings) -> SentReport {
  SentReport { ..sent, version: sent.version + 1, observation: Observation { findings } }
}

pub fn deliver(client: TestClient, sent: SentReport) { client.send(Server.arrivals.report(sent)) }

// A photo of the report that was stored as `sent`.
pub fn photo_of(sent: SentReport, id: PhoneId = "photo") -> SentPhoto {
  SentPhoto { id, author_id: sent.author_id, report: :on_phone(sent.id) }
}

pub fn deliver_photo(client: TestClient, sent: SentPhoto) {
  client.send(Server.arrivals.photo(sent, picture()))
}
