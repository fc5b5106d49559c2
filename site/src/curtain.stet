// The button that ends a lost show early.
import ./controls { keep_space }
import ./state
import ./wording { countdown, names_of }

live still_to_come = state.performance.seats.filter(seat => seat.arrival > state.performance.tick)

pub view Curtain() {
  <button
    class="curtain"
    disabled={not state.performance.can_be_cut_short()}
    on.keydown={keep_space(event)}
    on.click={press()}
    // A finger makes no click while another is holding the moon.
    on.pointerup={if event.touch and is_inside(event) { press() }}
    // The button has gone by the time that a tap would move the focus.
    on.pointerdown={if event.touch { event.prevent_default() }}
  >
    "Curtain"
    if @still_to_come.map(seat => seat.arrival).max() is some(arrival) {
      " " <small>"in {countdown(arrival - state.performance.tick)}"</small>
    }
  </button>
}

pub view WhyCurtainWaits() {
  if not @still_to_come.is_empty() {
    " "
    <span class="curtain-waits">
      "The curtain waits for {names_of(@still_to_come)} to sit down."
    </span>
  }
}

fn is_inside(event: PointerEvent) -> Bool {
  0.0 <= event.x <= event.width and 0.0 <= event.y <= event.height
}

fn press() {
  state.drop_curtain()
  Window.focus("hold")
}
