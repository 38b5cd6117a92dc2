// Three Inks and a Press, a game about a print shop.
import widgets/dialog
import widgets/tabs
import widgets/toasts
import widgets/tooltips
import ./game
import ./rules/ink { Ink }
import ./saving
import ./views/delivery { DeliveryDialog }
import ./views/ledger { Ledger }
import ./views/masthead { Masthead }
import ./views/press_room { PressRoom }
import ./views/supplier { Supplier }
import ./views/wall { Wall }
import ./views/wording { dollars }

// A shop is never thrown away unless the player has said yes to that very question. The only other
// ways to save are a move, which carries the same shop on, and putting back what a crash took.
claim before saving.start_over() { dialog.confirm(title: "Start a new shop?") returned true }
claim never uses Storage.set except [saving.start_over, saving.play, saving.restore]

// It takes a yes to give up a day, to miss a job, to print a poster that will be rejected, or to
// sell a can.
claim before saving.play(move) {
  match move {
    :close_early(_) => dialog.confirm(title: "Close without printing?") returned true
    :print(run, end) => dialog.confirm(title: "Print it anyway?") returned true
      or (end.missed.is_empty() and every poster in run.posters { poster.verdict() != :rejected })
    :sell_ink(question) => dialog.confirm(title: sale_title(question.ink)) returned true
    else => true
  }
}

spec fn sale_title(ink: Ink) -> Text { "Sell {ink.label} for {dollars(ink.resale_price())}?" }

table Room | label: Str {
  press    | "Press room"
  supplier | "Supplier"
  wall     | "Wall"
  books    | "Books"
}

var room = Room.press

view Page() {
  <div class="game light">
    <Masthead>
      <tabs.Tabs
        id="rooms"
        aria-label="Rooms"
        items={Room.all}
        selected={@room}
        on.select={@room = value}
      >
        view label(choice) { {choice.label} }
      </tabs.Tabs>
    </Masthead>
    <main>
      if saving.has_lost_save {
        <p class="alert warning" role="alert">
          "Your saved shop couldn't be read, so this is a new one. Your first move will replace the old save."
        </p>
      }
      <tabs.Panel id="rooms">
        match @room {
          :press => <PressRoom/>
          :supplier => <Supplier/>
          :wall => <Wall/>
          :books => <Ledger/>
        }
      </tabs.Panel>
    </main>
    if game.delivery is some(delivery) { <DeliveryDialog delivery={delivery}/> }
    <dialog.ConfirmDialog/>
    <toasts.ToastList/>
    <tooltips.Tooltips/>
  </div>
}
