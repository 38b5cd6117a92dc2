// The main screen, where jobs are taken, grouped and printed.
import ./counter { Counter }
import ./docket { Docket }

pub view PressRoom() {
  <Counter/>
  <div class="room">
    <Docket/>
  </div>
}
