// The main screen, where jobs are taken, grouped and printed.
import ./checkout { Checkout }
import ./counter { Counter }
import ./diary { Diary }
import ./docket { Docket }
import ./ink_rack { InkRack, Passes }
import ./press_bed { PressBed }
import ./proposals { Proposals }
import ./verdicts { Verdicts }

pub view PressRoom() {
  <div class="room">
    <div class="floor">
      <div class="front"><Counter/><Proposals/></div>
      <div class="promises"><Docket/><Diary/></div>
      <PressBed/>
    </div>
    <div class="controls"><Verdicts/><InkRack/><Passes/><Checkout/></div>
  </div>
}
