// How the page writes a time, and a list of parents.
import ./nights { ticks_per_second }
import ./seat { Seat }
import ./seating { chair_name }

// A time that was taken is rounded up, and a deadline down, so one that reads as in time was.
pub fn time_rounded_up(ticks: Int) -> Text { in_seconds((ticks * 10).ceil_div(ticks_per_second)) }

pub fn time_rounded_down(ticks: Int) -> Text { in_seconds(ticks * 10 / ticks_per_second) }

fn in_seconds(tenths: Int) -> Text { "{tenths / 10}.{tenths % 10} s" }

// It's in whole seconds, and reads "0 s" only once the time is up.
pub fn countdown(ticks_left: Int) -> Text { "{ticks_left.ceil_div(ticks_per_second)} s" }

// Parents are named by their chairs, as in "A6, A8 and B7".
pub fn names_of(seats: [Seat]) -> Text {
  var names = seats.map(seat => chair_name(seat.chair))
  last = names.pop() else return "Nobody"
  if names.is_empty() { last } else { "{names.join(", ")} and {last}" }
}
