// What a phone has kept and sends later. It may send the same thing any number of times, so each
// has an id that the phone gave it, and leaves a receipt that outlasts whatever was saved.
import calls
import json { Json }
import time
import server/backend { Tx, User }
import ./access
import ./rows { Delay, FaceId, Filed, Observation, Report }
import ./state { State }

pub type PhoneId = Text where 1 <= it.size <= 64

pub data Revision is Json { report_id: Text, number: Int }

// `version` rises each time that she changes it on the phone. `corrects` is her other report on
// that face, if she has seen it and chosen to put this in its place.
pub data SentReport is Json {
  id: PhoneId,
  version: Int,
  author_id: Text,
  face: FaceId,
  observation: Observation,
  written: time.Date,
  corrects: Revision? = none,
}

export mutation report(_user: User, edit db: State, edit tx: Tx, sent: SentReport) {
  access.check_sender(tx, sent.author_id)
  earlier: Filed? = match access.receipt(db, tx, sent.id) {
    none => none
    some(:report(filed)) if filed.version < sent.version => filed
    else => return
  }

  quarter_id = access.wall(db, sent.face.wall_id).quarter_id
  access.check_open(db, quarter_id, sent.face.year)
  filed = if access.reports(db, sent.face).first_where(it => it.1.is_by(tx.user_id)) is some(own) {
    revise(edit db, tx.now, sent, earlier, own.0, own.1)
  } else {
    if earlier is not none or sent.corrects is not none {
      fail calls.invalid("You've withdrawn the report that this would change.")
    }

    add(edit db, edit tx, sent, quarter_id)
  }

  db.receipts.put((tx.user_id, sent.id), :report(filed))
}

fn add(edit db: State, edit tx: Tx, sent: SentReport, quarter_id: Str) -> Filed {
  report_id = tx.new_id()
  db.reports.insert(report_id, Report {
    quarter_id,
    face: sent.face,
    author: :member(tx.user_id),
    observation: sent.observation,
    saved_at: tx.now,
    delay: Delay.of(sent.written, tx.now),
  })

  Filed { version: sent.version, report_id, revision: 1, is_origin: true }
}

// `saved` is her report on that face. It's replaced only if she chose that, or if it's just as an
// earlier version of `sent` left it.
fn revise(
  edit db: State,
  now: Moment,
  sent: SentReport,
  earlier: Filed?,
  report_id: Str,
  saved: Report,
) -> Filed {
  is_as_left = earlier?.report_id == report_id and earlier?.revision == saved.revision
  is_origin = is_as_left and earlier?.is_origin == true
  if saved.observation == sent.observation {
    return Filed { version: sent.version, report_id, revision: saved.revision, is_origin }
  }

  if not is_as_left and sent.corrects != Revision { report_id, number: saved.revision } {
    fail calls.invalid("You already have a different report on this face.")
  }

  var corrected = saved.corrected(sent.observation, now)
  if Delay.of(sent.written, now) is some(delay) { corrected.delay = delay }
  db.reports.put(report_id, corrected)
  Filed { version: sent.version, report_id, revision: corrected.revision, is_origin }
}
