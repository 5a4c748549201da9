// What a phone has kept and sends later. It may send the same thing any number of times, so each
// has an id that the phone gave it, and leaves a receipt that outlasts whatever was saved.
import calls
import json { Json }
import time
import server/backend { After, Tx, User }
import server/backend_uploads { SavedFile }
import ./access
import ./photos
import ./rows { Delay, FaceId, Filed, Observation, Report }
import ./state { State }

pub type PhoneId = Text where 1 <= it.size <= 64

// ## Reports

pub data Revision is Json { report_id: Text, number: Int }

// `version` rises each time that she changes it on the phone. `corrects` is her other report on
// that face, if she has seen it and chosen to put this in its place.
pub data SentReport is Json {
  id: PhoneId,
  version: Int,
  author_id: Text,
  face: FaceId,
  observation: Observation,
  written: time.Date,
  corrects: Revision? = none,
}

export mutation report(_user: User, edit db: State, edit tx: Tx, sent: SentReport) {
  access.check_sender(tx, sent.author_id)
  earlier: Filed? = match access.receipt(db, tx, sent.id) {
    none => none
    some(:report(filed)) => if filed.version < sent.version { filed } else { return }
    else => fail calls.invalid("You've discarded this report.")
  }

  quarter_id = access.wall(db, sent.face.wall_id).quarter_id
  access.check_open(db, quarter_id, sent.face.year)
  filed = if access.reports(db, sent.face).first_where(it => it.1.is_by(tx.user_id)) is some(own) {
    revise(edit db, tx.now, sent, earlier, own.0, own.1)
  } else {
    if earlier is not none or sent.corrects is not none {
      fail calls.invalid("You've withdrawn the report that this would change.")
    }

    add(edit db, edit tx, sent, quarter_id)
  }

  db.receipts.put((tx.user_id, sent.id), :report(filed))
}

fn add(edit db: State, edit tx: Tx, sent: SentReport, quarter_id: Str) -> Filed {
  report_id = tx.new_id()
  db.reports.insert(report_id, Report {
    quarter_id,
    face: sent.face,
    author: :member(tx.user_id),
    observation: sent.observation,
    saved_at: tx.now,
    delay: Delay.of(sent.written, tx.now),
  })

  Filed { version: sent.version, report_id, revision: 1, is_origin: true }
}

// `saved` is her report on that face. It's replaced only if she chose that, or if it's just as an
// earlier version of `sent` left it.
fn revise(
  edit db: State,
  now: Moment,
  sent: SentReport,
  earlier: Filed?,
  report_id: Str,
  saved: Report,
) -> Filed {
  is_as_left = earlier?.report_id == report_id and earlier?.revision == saved.revision
  is_origin = is_as_left and earlier?.is_origin == true
  if saved.observation == sent.observation {
    return Filed { version: sent.version, report_id, revision: saved.revision, is_origin }
  }

  if not is_as_left and sent.corrects != Revision { report_id, number: saved.revision } {
    fail calls.invalid("You already have a different report on this face.")
  }

  var corrected = saved.corrected(sent.observation, now)
  if Delay.of(sent.written, now) is some(delay) { corrected.delay = delay }
  db.reports.put(report_id, corrected)
  Filed { version: sent.version, report_id, revision: corrected.revision, is_origin }
}

// ## Photos

// A report, by the server's id for it or by the phone's.
pub type ReportRef = saved(Text) | kept(PhoneId)
pub ReportRef is Json

pub data SentPhoto is Json { id: PhoneId, author_id: Text, report: ReportRef }

data ArrivedPhoto { sent: SentPhoto, saved_id: Text, file: calls.Upload<8_000_000> }

ArrivedPhoto is backend_uploads.Change {
  fn save(self, _user: User, edit db: State, edit tx: Tx, file: SavedFile) {
    access.check_sender(tx, @sent.author_id)
    if access.receipt(db, tx, @sent.id) is not none { return }

    report_id = saved_id(db, tx, @sent.report) else fail calls.not_found("Its report wasn't saved.")
    photos.attach(edit db, tx, report_id, @saved_id, file)
    db.receipts.put((tx.user_id, @sent.id), :photo(report_id, @saved_id))
  }
}

fn saved_id(db: State, tx: Tx, report: ReportRef) -> Text? {
  match report {
    :saved(id) => id
    :kept(id) => if access.receipt(db, tx, id) is some(:report(filed)) {
      filed.report_id
    } else {
      none
    }
  }
}

export mutation photo(
  _user: User,
  sent: SentPhoto,
  file: calls.Upload<8_000_000>,
) -> After<ArrivedPhoto, ()> {
  After(ArrivedPhoto { sent, saved_id: photos.new_id(), file })
}

// ## Discarding

// A phone can't tell whether what she discards has arrived, or is still on its way. This sees to
// both, and returns false if it has arrived and has to stay.
export mutation discard(_user: User, edit db: State, edit tx: Tx, id: PhoneId) -> Bool {
  receipt = access.receipt(db, tx, id) else :discarded
  db.receipts.put((tx.user_id, id), :discarded)
  match receipt {
    :report(filed) => take_back_report(edit db, tx, filed)
    :photo(report_id, photo_id) => take_back_photo(edit db, tx, report_id, photo_id)
    :discarded => true
  }
}

fn take_back_report(edit db: State, tx: Tx, filed: Filed) -> Bool {
  if not db.reports.has(filed.report_id) { return true }
  saved = access.own_report(db, tx, filed.report_id) catch _ { return false }
  is_as_left = filed.is_origin and saved.revision == filed.revision
  if not is_as_left or db.report_count(saved.face) > 1 { return false }

  db.reports.remove(filed.report_id)
  _ = db.photos.remove_range(:under(filed.report_id))
  true
}

fn take_back_photo(edit db: State, tx: Tx, report_id: Str, id: Str) -> Bool {
  if not db.photos.has((report_id, id)) { return true }
  _ = access.own_report(db, tx, report_id) catch _ { return false }
  db.photos.remove((report_id, id))
  true
}
