// Changes to a survey, as calls to the server.
import calls { Edit, Seen }
import codec
import server/scenarios { TestClient }
import ../../share/findings { Findings, Grade, no_damage }
import ../duplicates { Dispute }
import ../photos { PhotoUpload }
import ../repairs { Job }
import ../reports { MovingReport, RepairedReport }
import ../rows { FaceId, Observation, Side }
import ../sheets

// ## Reports

pub fn cracked(grade: Grade) -> Findings { Findings { ..no_damage, cracks: grade } }

pub fn damp(grade: Grade) -> Findings { Findings { ..no_damage, damp: grade } }

pub fn face_of(wall_id: Str, side: Side) -> FaceId { FaceId { wall_id, year: 2027, side } }

pub fn report(client: TestClient, wall_id: Str, side: Side, findings: Findings) -> Text {
  client.send(Server.reports.file(face_of(wall_id, side), Observation { findings }))
}

pub fn amend(client: TestClient, id: Str, was: Findings, now: Findings) {
  _ = client.send(
    Server.reports.correct(
      id,
      Edit.of(Observation { findings: was }, Observation { findings: now }),
    )
  )
}

pub fn take_back(client: TestClient, id: Str, findings: Findings) {
  client.send(Server.reports.withdraw(id, Seen.of(Observation { findings })))
}

pub fn move_to(client: TestClient, report_id: Str, wall_id: Str, side: Side, revision: Int = 1) {
  client.send(
    Server.reports.move(Seen.of(MovingReport { report_id, revision }), face_of(wall_id, side))
  )
}

// A PNG of one pixel.
pub fn picture() -> PhotoUpload {
  encoded = "iVBORw0KGgoAAAANSUhEUgAAAAEAAAABCAYAAAAfFcSJAAAADUlEQVR42mP8z8BQDwAEhQGAhKmMIQAAAABJRU5ErkJggg=="
  bytes = codec.from_base64(encoded) else panic("not base64")
  calls.Upload { client_file_name: "crack.png", client_content_type: "image/png", bytes }
}

// ## Choices and repairs

pub fn first_dispute(client: TestClient, quarter_id: Str) -> Seen<Dispute> {
  Seen.of(client.send(Server.duplicates.list(quarter_id))[0].dispute)
}

// Settles the quarter's first dispute.
pub fn choose(mason: TestClient, quarter_id: Str, report_id: Str) {
  mason.send(Server.duplicates.choose(first_dispute(mason, quarter_id), report_id))
}

pub fn first_job(client: TestClient, quarter_id: Str) -> Seen<Job> {
  Seen.of(client.send(Server.repairs.list(quarter_id))[0].job)
}

// Marks the first wall of the list as repaired, or takes that back.
pub fn mark_first(mason: TestClient, quarter_id: Str, is_done: Bool) {
  mason.send(Server.repairs.set_done(first_job(mason, quarter_id), is_done))
}

// Returns what this person's "Still damaged" button on that wall would send.
pub fn press_of(client: TestClient, wall_id: Str) -> Seen<RepairedReport> {
  sheet = client.send(Server.sheets.of_wall(wall_id))
  offered = (sheet.near.reports + sheet.far.reports).filter_map(it => it.repaired)
  Seen.of(offered.first() else panic("there's no button"))
}
