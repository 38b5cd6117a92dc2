// A copy of the newest save, for after a crash. A browser that's killed can undo a minute of its
// local storage, but it writes a file to the disk at once.
//
// A slot with `area: :unsent` would outlast a crash too, but under another key. A tab that's still
// open from an earlier release would then play a shop of its own, and its moves would be lost.
import json { Json }
import ./rules/shop { Shop }

const file_key = "shop.backup"

// Local storage has the number of the last backup that it's known to be as new as. A crash takes
// that back together with the shop.
const number_key = "shop.backup_number"

pub data Backup { number: Int, shop: Shop }
pub Backup is Json { is_saved = true }

fn number_reached() -> Int { Storage.get(:local, number_key)?.to_int() else 0 }

// Call this only once local storage has the backup's shop.
pub fn Backup.mark_as_reached(self) { _ = Storage.set(:local, number_key, "{@number}") }

pub fn Backup.new(shop: Shop) -> Backup { Backup { number: number_reached() + 1, shop } }

// If the browser refuses, the save in local storage still stands.
pub fn Backup.write(self) {
  file = Files.from_bytes(file_key, "application/json", json.encode(self))
  _ = await Storage.set_file(file_key, file)
}

// The backup, if it has moves that local storage has lost.
pub fn find_newer() -> Backup? {
  :found(file) = await Storage.get_file(file_key) else return none
  backup = try json.try_decode<Backup>(try await Files.read_text(file))
  if backup.number > number_reached() { backup } else { none }
}
