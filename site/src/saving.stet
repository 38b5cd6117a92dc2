// Keeps the shop in the browser, and puts back what a crash took.
//
// Each move is saved in local storage. A browser that's killed can undo a minute of that, but it
// writes a file to the disk at once, so each save is also backed up to a file.
//
// The backups are numbered, and local storage has the number of the last one that it's known to be
// as new as. A crash takes that number back together with the shop. So if the page opens and finds
// a backup with a higher number, local storage has lost moves, and the backup takes its place.
//
// A slot with `area: :unsent` would outlast a crash too, but under another key. A tab that's still
// open from an earlier release would then play a shop of its own, and its moves would be lost.
import json { Json }
import storage
import ./game
import ./rules/move { Move }
import ./rules/shop { Shop }

const file_key = "shop.backup"
const number_key = "shop.backup_number"

data Backup { number: Int, shop: Shop }
Backup is Json { is_saved = true }

var first_seed = new_seed()
var is_recovering = true

live saved = storage.slot("shop", stand_in())
pub live shop = @saved.value

// A tab that read the shop before its save was spoiled still has it, and has lost nothing.
pub live has_lost_save = @saved.is_unreadable and @saved.found is none

// The shop that's played until one has been saved, or if the save can't be read.
fn stand_in() -> Shop { Shop(@first_seed) }

fn new_seed() -> u32 { u32(Random.below(1_000_000_000)) }

// Makes the move on the newest save, which may be another tab's. Returns false if it's refused.
pub fn play(move: Move) -> ignorable Bool {
  claim never uses Shop.new except [stand_in]

  is_made = @saved.change(it => move.apply(edit it))
  back_up()
  is_made
}

pub fn start_over() {
  @saved.set(Shop(new_seed()))
  back_up()
}

action back_up() {
  restart if running

  // Until it has been read, the last backup may be all that's left of some moves.
  await until not @is_recovering
  backup = Backup { number: number_reached() + 1, shop: @shop }
  mark_as_reached_if_saved(backup.number)

  // If the browser refuses the file, the save in local storage still stands.
  file = Files.from_bytes(file_key, "application/json", json.encode(backup))
  _ = await Storage.set_file(file_key, file)
}

task recover_lost_moves {
  if await read_backup() is some(backup) and backup.number > number_reached() { restore(backup) }
  @is_recovering = false
}

fn read_backup() -> Backup? {
  :found(file) = await Storage.get_file(file_key) else return none
  json.try_decode<Backup>(try await Files.read_text(file))
}

// This also undoes any move that was made on the older shop while the backup was being read, so it
// closes the results of such a run.
fn restore(backup: Backup) {
  claim never uses Shop.new except [stand_in]

  @saved.set(backup.shop)
  mark_as_reached_if_saved(backup.number)
  game.dismiss_delivery()
}

fn number_reached() -> Int { Storage.get(:local, number_key)?.to_int() else 0 }

// If local storage refused the shop, its number stays behind too, so that the backup will be used.
fn mark_as_reached_if_saved(number: Int) {
  if not @saved.has_failed { _ = Storage.set(:local, number_key, "{number}") }
}
