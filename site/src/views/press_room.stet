// The main screen, where jobs are taken, grouped and printed.
import ./checkout { Checkout }
import ./counter { Counter }
import ./docket { Docket }
import ./ink_rack { InkRack, Passes }
import ./press_bed { PressBed }

pub view PressRoom() {
  <Counter/>
  <div class="room">
    <Docket/>
    <PressBed/>
    <div class="controls"><InkRack/><Passes/><Checkout/></div>
  </div>
}
