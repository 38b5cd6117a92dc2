// Three Inks and a Press, a game about a print shop.
import widgets/dialog
import widgets/toasts
import widgets/tooltips
import ./views/masthead { Masthead }
import ./views/press_room { PressRoom }

view Page() {
  <div class="game light">
    <Masthead/>
    <main><PressRoom/></main>
    <dialog.ConfirmDialog/>
    <toasts.ToastList/>
    <tooltips.Tooltips/>
  </div>
}
