// A cutting's photo. Staff set it, and anyone who has the cutting's id can fetch it.
import calls
import error
import server/backend { After, Request, Staff, Tx }
import server/backend_uploads { SavedFile }
import server/http
import ./access
import ./state { database, Photo, State }

data NewPhoto { cutting_id: Text, photo: calls.Upload<3_000_000> }

NewPhoto is backend_uploads.Change {
  fn save(self, staff: Staff, edit db: State, edit tx: Tx, file: SavedFile) {
    var cutting = access.unclaimed_cutting(db, staff, @cutting_id)
    if not file.is_picture() { fail calls.invalid("That file isn't a picture.") }

    cutting.photo = Photo { version: tx.new_id(), file }
    db.cuttings.put(@cutting_id, cutting)
  }
}

export mutation set(
  _staff: Staff,
  cutting_id: Text,
  photo: calls.Upload<3_000_000>,
) -> After<NewPhoto, ()> {
  After(NewPhoto { cutting_id, photo })
}

export mutation remove(staff: Staff, edit db: State, cutting_id: Text) {
  var cutting = access.unclaimed_cutting(db, staff, cutting_id)
  cutting.photo = none
  db.cuttings.put(cutting_id, cutting)
}

pub fn send(_: http.Anyone, edit out: http.Stream, request: Request, id: Str) {
  photo = database.read(request, db => access.photo(db, id)) else fail error.not_found()
  backend_uploads.send_unchecked(request, database.upload_folder(), photo.file, edit out)
}
