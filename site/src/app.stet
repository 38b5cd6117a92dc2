// Three Inks and a Press, a game about a print shop.
import widgets/dialog
import widgets/toasts
import widgets/tooltips
import ./game
import ./views/delivery { DeliveryDialog }
import ./views/masthead { Masthead }
import ./views/press_room { PressRoom }

view Page() {
  <div class="game light">
    <Masthead/>
    <main><PressRoom/></main>
    if game.delivery is some(delivery) { <DeliveryDialog delivery={delivery}/> }
    <dialog.ConfirmDialog/>
    <toasts.ToastList/>
    <tooltips.Tooltips/>
  </div>
}
