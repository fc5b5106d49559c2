// A press on the hall starts the song and holds the moon, as one on the big button does. This file
// has all of the exceptions.
import ./controls { Holdable }
import ./hall { Hall }
import ./state

// The hall doesn't carry on from a pause, and it takes no presses while the teacher plays.
live takes_presses = state.phase is :ready | :playing and not state.is_lesson

pub view HoldableHall() {
  <Holdable
    is_enabled={@takes_presses}
    on.press={if not is_stray_double_click(value) { state.press(:pointer(value.id)) }}
  >
    <Hall performance={state.performance} is_moon_still={state.is_moon_still}/>
  </Holdable>
}

// A double click in the album or All shows can end on the hall, which its first half brought into
// view. That mustn't start the song. A press doesn't come with a count, as a click does, so it's
// taken for the second half if it's this soon after the first, and this near.
const double_click_ms = 500.0
const double_click_pixels = 20.0

var first_half: PointerEvent? = none

// The album and All shows pass on every press, and nothing else does. The page can't listen for
// them both, since a dialog keeps its presses to itself.
pub fn guard_hall_after(press: PointerEvent) { @first_half = press }

fn is_stray_double_click(press: PointerEvent) -> Bool {
  first = @first_half else return false
  distance = (press.client_x - first.client_x).hypot(press.client_y - first.client_y)
  state.phase == :ready
    and press.time_stamp - first.time_stamp < double_click_ms
    and distance < double_click_pixels
}
