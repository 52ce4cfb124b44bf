// Photos of the bird in the hand.
import calls
import server/backend { After, Request, Tx, User }
import server/backend_uploads { SavedFile }
import server/http
import ../share/bird { max_photos }
import ./access
import ./history
import ./state { database, State }

pub type Upload = calls.Upload<8_000_000>

data NewPhoto { id: Text, photo: Upload }

NewPhoto is backend_uploads.Change {
  fn save(self, user: User, edit db: State, edit tx: Tx, file: SavedFile) {
    _ = access.thread_for(db, user, @id, :add_photo)
    if not file.is_picture() {
      fail calls.invalid("Choose a JPEG, PNG, WebP or GIF picture.")
    }

    if db.photos.count_under(@id) >= max_photos {
      fail calls.invalid("A thread has room for {max_photos} photos.")
    }

    db.photos.insert((@id, tx.new_id()), copy file)
    history.record(edit db, tx, @id, :added_photo)
  }
}

export mutation add(user: User, id: Text, photo: Upload) -> After<NewPhoto, ()> {
  run in background

  After(NewPhoto { id, photo })
}

export mutation remove(user: User, edit db: State, edit tx: Tx, id: Text, photo_id: Text) {
  _ = access.photo(db, user, id, photo_id, :remove_photo)
  db.photos.remove((id, photo_id))
  history.record(edit db, tx, id, :removed_photo)
}

pub fn send(
  caller: http.SignedIn<Text>,
  edit out: http.Stream,
  request: Request,
  id: Str,
  photo_id: Str,
) {
  folder = database.upload_folder()
  backend_uploads.send(request, caller, database.state(), folder, edit out, (db, user) => {
    access.photo(db, user, id, photo_id, :read)
  })
}
