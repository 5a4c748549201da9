// What a phone has stored and sends later. It may send the same thing any number of times, so each
// has an id that the phone gave it, and leaves a receipt that outlasts whatever was saved.
import calls
import json { Json }
import time
import server/backend { After, Tx, User }
import server/backend_uploads { SavedFile }
import ./access
import ./photos { PhotoUpload }
import ./reports
import ./rows { Delay, FaceId, Filed, Observation, Report }
import ./state { State }

pub type PhoneId = Text where 1 <= it.size <= 64

// ## Reports

pub data Revision is Json { report_id: Text, number: Int }

// `version` rises each time that she changes it on the phone, which never uses one twice.
// `corrects` is her other report on that face, if she has seen it and chosen to put this in its
// place.
pub data SentReport is Json {
  id: PhoneId,
  version: Int,
  author_id: Text,
  face: FaceId,
  observation: Observation,
  written: time.Date,
  corrects: Revision? = none,
}

export mutation report(_user: User, edit db: State, edit tx: Tx, sent: SentReport) {
  spec receipt = (old db).receipts.row((old tx.user_id, sent.id))
  spec is_copy = receipt is some(:report(filed)) and sent.version <= filed.version

  // The phone lets go of a report when this succeeds, so by then it has to have been saved.
  claim if succeeds { sent.author_id == tx.user_id }
  claim if succeeds and not is_copy {
    db.receipts.row((tx.user_id, sent.id)) is some(:report(filed))
      and filed.version == sent.version
      and db.reports.row(filed.report_id) is some(saved)
      and saved.face == sent.face
      and saved.author == :member(sent.author_id)
      and saved.observation == sent.observation
  }

  claim if is_copy and sent.author_id == old tx.user_id { succeeds and identical(db, old db) }
  claim if receipt is some(:discarded) { fails }

  // The harms to rule out are that it adds a second report or brings one back, and that it replaces
  // something that she hadn't seen.
  claim if succeeds and receipt is not none {
    every id: Text { db.reports.has(id) == (old db).reports.has(id) }
  }

  claim if succeeds {
    every id: Text {
      if (old db).reports.row(id) is some(was) and db.reports.row(id) != was {
        sent.corrects == Revision { report_id: id, number: was.revision }
          or (receipt is some(:report(filed))
            and filed.report_id == id
            and filed.revision == was.revision)
      }
    }
  }

  // Nor does it put a report back on a face that she has moved it from.
  claim every id: Text {
    if (old db).reports.row(id) is some(was) { db.reports.row(id)?.face == was.face }
  }

  // Whatever the phone's clock said, a first report on a listed wall in the open year is accepted.
  spec is_first = receipt is none and sent.corrects is none and sent.author_id == old tx.user_id
  claim if is_first and reports.may_file(old db, sent.author_id, sent.face) { succeeds }

  access.check_sender(tx, sent.author_id)
  earlier: Filed? = match access.receipt(db, tx, sent.id) {
    none => none
    some(:report(filed)) => if filed.version < sent.version { filed } else { return }
    else => fail calls.invalid("You've discarded this report.")
  }

  quarter_id = access.wall(db, sent.face.wall_id).quarter_id
  access.check_open(db, quarter_id, sent.face.year)
  filed = if access.reports(db, sent.face).first_where(it => it.1.is_by(tx.user_id)) is some(own) {
    revise(edit db, tx, sent, earlier, own.0, access.own_report(db, tx, own.0))
  } else {
    if (earlier?.report_id else sent.corrects?.report_id) is some(report_id) {
      done = if db.reports.has(report_id) { "moved" } else { "withdrawn" }
      fail calls.invalid("You've {done} the report that this would change.")
    }

    delay = Delay.of(sent.written, tx.now)
    report_id =
      reports.insert(edit db, edit tx, quarter_id, sent.face, sent.observation, delay: delay)
    Filed { version: sent.version, report_id, revision: 1, is_origin: true }
  }

  db.receipts.put((tx.user_id, sent.id), :report(filed))
}

// `saved` is her report on that face. It's replaced only if she chose that, or if it's just as an
// earlier version of `sent` left it.
fn revise(
  edit db: State,
  tx: Tx,
  sent: SentReport,
  earlier: Filed?,
  report_id: Str,
  saved: Report,
) -> Filed {
  is_as_left = earlier?.report_id == report_id and earlier?.revision == saved.revision
  is_origin = is_as_left and earlier?.is_origin == true
  if saved.observation == sent.observation {
    db.touch_wall_of(tx.user_id, saved)  // Her copy still needs the new receipt, as `sent_as`.
    return Filed { version: sent.version, report_id, revision: saved.revision, is_origin }
  }

  if not is_as_left and sent.corrects != Revision { report_id, number: saved.revision } {
    fail calls.invalid("You already have a different report on this face.")
  }

  var corrected = saved.corrected(sent.observation, tx.now)
  if Delay.of(sent.written, tx.now) is some(delay) { corrected.delay = delay }
  reports.update(edit db, tx, report_id, corrected)
  Filed { version: sent.version, report_id, revision: corrected.revision, is_origin }
}

// The id under which a phone sent a saved report, and whether discarding that would withdraw it.
pub data SentAs is Json { id: Text, may_discard: Bool }

// This is how a phone knows its own report in a sheet, before it has heard that it arrived.
pub fn sent_as(db: State, report_id: Str, saved: Report) -> List<SentAs> {
  db.receipts
    .all_with_key(it => it.report, report_id)
    .to_list()
    .filter_map((((_, id), receipt)) => {
      :report(filed) = receipt else return none
      SentAs { id, may_discard: may_take_back(db, filed, saved) }
    })
}

// ## Photos

// A report, by the server's id for it or by the phone's. Phones have stored the second as "kept".
pub type ReportRef = saved(Text) | on_phone(PhoneId)
pub ReportRef is Json { on_phone as "kept" }

pub data SentPhoto is Json { id: PhoneId, author_id: Text, report: ReportRef }

data ArrivedPhoto { sent: SentPhoto, saved_id: Text, file: PhotoUpload }

ArrivedPhoto is backend_uploads.Change {
  fn save(self, _user: User, edit db: State, edit tx: Tx, file: SavedFile) {
    claim if succeeds {
      @sent.author_id == tx.user_id and db.receipts.has((tx.user_id, @sent.id))
    }

    claim if (old db).receipts.has((old tx.user_id, @sent.id)) { identical(db, old db) }
    claim if succeeds and not (old db).receipts.has((tx.user_id, @sent.id)) {
      saved_id(old db, tx, @sent.report) is some(report_id)
        and db.photos.has((report_id, @saved_id))
    }

    access.check_sender(tx, @sent.author_id)
    if access.receipt(db, tx, @sent.id) is not none { return }

    report_id = saved_id(db, tx, @sent.report) else fail calls.not_found("Its report wasn't saved.")
    photos.attach(edit db, tx, report_id, @saved_id, file)
    db.receipts.put((tx.user_id, @sent.id), :photo(report_id, @saved_id))
  }
}

fn saved_id(db: State, tx: Tx, report: ReportRef) -> Text? {
  match report {
    :saved(id) => id
    :on_phone(id) => if access.receipt(db, tx, id) is some(:report(filed)) {
      filed.report_id
    } else {
      none
    }
  }
}

export mutation photo(_user: User, sent: SentPhoto, file: PhotoUpload) -> After<ArrivedPhoto, ()> {
  After(ArrivedPhoto { sent, saved_id: photos.new_id(), file })
}

// ## Discarding

// A phone can't tell whether what she discards has arrived, or is still on its way. This sees to
// both, and returns false if it has arrived and has to stay.
export mutation discard(_user: User, edit db: State, edit tx: Tx, id: PhoneId) -> Bool {
  claim succeeds and db.receipts.row((tx.user_id, id)) == some(:discarded)

  // It withdraws only the report that was saved under that id, and only as that left it.
  claim every report_id: Text {
    if (old db).reports.row(report_id) is some(was) and db.reports.row(report_id) != was {
      (old db).receipts.row((tx.user_id, id)) is some(:report(filed))
        and filed.is_origin
        and (filed.report_id, filed.revision) == (report_id, was.revision)
    }
  }

  receipt = access.receipt(db, tx, id) else :discarded
  db.receipts.put((tx.user_id, id), :discarded)
  match receipt {
    :report(filed) => take_back_report(edit db, tx, filed)
    :photo(report_id, photo_id) => take_back_photo(edit db, tx, report_id, photo_id)
    :discarded => true
  }
}

fn take_back_report(edit db: State, tx: Tx, filed: Filed) -> Bool {
  if not db.reports.has(filed.report_id) { return true }
  saved = access.own_report(db, tx, filed.report_id) catch _ { return false }
  if not may_take_back(db, filed, saved) { return false }

  reports.remove(edit db, tx, filed.report_id, saved)
  true
}

fn may_take_back(db: State, filed: Filed, saved: Report) -> Bool {
  filed.is_origin and saved.revision == filed.revision and db.report_count(saved.face) <= 1
}

fn take_back_photo(edit db: State, tx: Tx, report_id: Str, id: Str) -> Bool {
  if not db.photos.has((report_id, id)) { return true }
  photos.detach(edit db, tx, report_id, id) catch _ { return false }
  true
}
