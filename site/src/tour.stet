// The shows of the tour. tour.txt is read when the page is built, so a mistake in it stops the
// build.
import ./booking { Booking }
import ./lessons { read_lesson }
import ./staging { Staging, read_visits }

pub const show_count = 100
pub type ShowNumber = Int where 1 <= it <= show_count

const itinerary: Str = embed "tour.txt"
const bookings = read_bookings(itinerary)

pub fn booking_for(number: ShowNumber) -> read Booking { bookings[number - 1] }

fn read_bookings(text: Str) -> List<Booking> {
  rows = text.lines().filter(line => not line.starts_with("//"))
  List.filled_by(show_count, index => read_booking(rows[index], number: index + 1))
}

fn read_booking(row: Str, number: Int) -> Booking {
  [label, figures, chart, leavers, holds, venue] =
    row.split('|').list() else panic("a show has a column missing")
  if numbers_in(label) != [number] { panic("the shows are out of order") }

  [moon_radius, moon_lap, sun_lap, beat] = numbers_in(figures) else panic("a figure is missing")
  visits = read_visits(chart, leavers)
  Booking {
    title: venue.trim(),
    staging: Staging { moon_radius, moon_lap, sun_lap, ticks_per_beat: beat, visits },
    lesson: read_lesson(holds),
  }
}

fn numbers_in(text: Str) -> List<Int> {
  text.words().list().map(word => word.to_int() else panic("a figure isn't a number"))
}
