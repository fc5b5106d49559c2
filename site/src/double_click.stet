// A double click on a show, or on one of the album's buttons, can end on the hall, which its first
// half brought into view. That mustn't start the song.
import ./state

var last_press: PointerEvent? = none

pub fn note_press(event: PointerEvent) { @last_press = event }

// A press doesn't come with a count, as a click does.
pub fn stop_second_press(second: PointerEvent) {
  first = @last_press else return
  is_soon = second.time_stamp - first.time_stamp < 500.0
  is_near = (second.client_x - first.client_x).hypot(second.client_y - first.client_y) < 20.0
  if state.phase == :ready and is_soon and is_near { second.stop_propagation() }
}
