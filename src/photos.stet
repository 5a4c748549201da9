// Photos of the damage. They show the inside of people's homes, so access.stet guards them.
import calls
import codec
import server/backend { After, Request, Tx, User }
import server/backend_uploads { SavedFile }
import server/http
import server/private_rows { Private }
import ../share/photo_limits
import ./access
import ./state { database, State }

pub type PhotoUpload = calls.Upload<photo_limits.most_bytes>

data NewPhoto { report_id: Text, id: Text, photo: PhotoUpload }

NewPhoto is backend_uploads.Change {
  fn save(self, _user: User, edit db: State, edit tx: Tx, file: SavedFile) {
    attach(edit db, tx, @report_id, @id, file)
  }
}

pub fn attach(edit db: State, tx: Tx, report_id: Str, id: Str, file: SavedFile) {
  report = access.own_report(db, tx, report_id)
  if not file.is_picture() { fail calls.invalid(photo_limits.not_a_picture) }
  if db.photos.count_under(report_id) >= photo_limits.most_per_report {
    fail calls.invalid(photo_limits.too_many())
  }

  db.photos.insert((report_id, id), Private(tx.user_id, file))
  db.touch_wall_of(tx.user_id, report)
}

pub fn detach(edit db: State, tx: Tx, report_id: Str, id: Str) {
  report = access.own_report(db, tx, report_id)
  db.photos.remove((report_id, id))
  db.touch_wall_of(tx.user_id, report)
}

// The store's ids are counted, so a gap in them could give away that someone has added a photo.
pub fn new_id() -> Text { codec.hex(Random.bytes(16)) }

// A photo usually comes from a phone's outbox, by arrivals.photo. This is for a phone that can't
// store one, and so sends it at once.
export mutation add(_user: User, report_id: Text, photo: PhotoUpload) -> After<NewPhoto, ()> {
  // On a slow connection, the surveyor can go on to the next face meanwhile.
  run in background

  After(NewPhoto { report_id, id: new_id(), photo })
}

export mutation remove(_user: User, edit db: State, edit tx: Tx, report_id: Text, id: Text) {
  detach(edit db, tx, report_id, id)
}

pub fn send(
  caller: http.SignedIn<Text>,
  edit out: http.Stream,
  request: Request,
  report_id: Str,
  id: Str,
) {
  folder = database.upload_folder()
  backend_uploads.send(request, caller, database.state(), folder, edit out, (db, user) => {
    access.photo(db, user, report_id, id) else fail calls.not_found()
  })
}
