// The shop that's being played, which is saved after every move.
import storage
import ./rules/shop { Shop }

var first_seed = new_seed()

live saved = storage.slot("shop", Shop(@first_seed))
pub live shop = @saved.value
pub live preview = @shop.preview()

fn new_seed() -> u32 { u32(Random.below(1_000_000_000)) }

pub fn accept(id: Int) { @saved.change(it => _ = it.orders.accept(id)) }

pub fn hand_back(id: Int) {
  today = @shop.day
  @saved.change(it => _ = it.orders.hand_back(id, today))
}
