// The bytes of unsent photos. They're in a database of their own, since a sign-out erases
// Storage's files. Only the outbox of the person who took one has its id.
import browser

const store = "photos"

fn open() -> IDBDatabase {
  request = window.indexed_db.open("unsent-photos", 1)
  request.on_upgradeneeded(_ => {
    if request.result?.as<IDBDatabase>() is some(database) {
      _ = database.create_object_store(store)
    }
  })

  (await request.finished())?.as<IDBDatabase>() else panic("opening gives a database")
}

fn change(make_change: fn(IDBObjectStore) fails BrowserError) {
  database = await open()
  transaction = database.transaction(store, :readwrite, durability: :strict)
  database.close()  // It waits for the transaction.
  make_change(transaction.object_store(store))
  await transaction.finished()
}

// Returns true once it's on the disk.
pub fn put(id: Str, file: File) -> Bool {
  await change(files => _ = files.put(file, id)) catch _ { return false }
  true
}

// If this fails, the file only takes up room.
pub fn remove(id: Str) {
  await change(files => _ = files.delete(id)) catch _ {}
}

// Returns none if the browser has cleared it.
pub fn get(id: Str) -> File? {
  database = await open()
  request = database.transaction(store).object_store(store).get(id)
  database.close()
  (await request.finished())?.as<File>()
}
