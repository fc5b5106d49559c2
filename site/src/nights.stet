// The nights of the week and of the tour, and how the two children move in each. Time is counted in
// ticks.
import math { tau }
import ./booking { Booking }
import ./lessons { TeachersHold, read_lesson }
import ./seating { Chair, eye_at }
import ./sight { Disc, Millimeters, Radius, Scene, Spot }
import ./song
import ./staging { Staging, Tempo, read_visits }
import ./tour { ShowNumber, show_count }

pub const ticks_per_second = 100

pub type Night = rehearsal | opening | matinee | latecomers | closing | tour(ShowNumber)

pub const week: List<Night> = [:rehearsal, :opening, :matinee, :latecomers, :closing]
pub const shows = List.filled_by(show_count, index => Night.tour(index + 1))

// In the week, the sun runs one lap or two to each of the moon's, which keeps the shadow near the
// aisle until the player does something about it.
const monday = Booking {
  title: "Dress rehearsal",
  staging: staged(480, moon_lap: 800, sun_lap: 800, beat: 70, "o...o... ..o....o ...o.o.."),
  lesson: read_lesson("50-350"),
}

const tuesday = Booking {
  title: "Opening night",
  staging: staged(460, moon_lap: 720, sun_lap: 720, beat: 70, "o.o..oo. .o.oo..o o.o..o.o"),
  lesson: read_lesson("40-350"),
}

const wednesday = Booking {
  title: "The moon has shrunk",
  staging: staged(438, moon_lap: 760, sun_lap: 760, beat: 70, "..o..o.. oo.oo.oo oooooooo"),
  lesson: read_lesson("40-420"),
}

const thursday = Booking {
  title: "Trouble in the car park",
  staging: staged(455, moon_lap: 660, sun_lap: 660, beat: 65, "2oo.o.o1 o.oooo.2 o1.o.ooo"),
  lesson: read_lesson("50-330"),
}

const friday = Booking {
  title: "Closing night",
  staging: staged(440, moon_lap: 800, sun_lap: 400, beat: 60, "oooooooo oooooooo oooooooo"),
  lesson: read_lesson("40-180 730-1230"),
}

fn staged(moon_radius: Radius, moon_lap: Int, sun_lap: Int, beat: Tempo, chart: Str) -> Staging {
  Staging {
    moon_radius,
    moon_lap,
    sun_lap,
    ticks_per_beat: beat,
    visits: read_visits(chart, leavers: ""),
  }
}

fn Night.booking(self) -> read Booking {
  match self {
    :rehearsal => monday
    :opening => tuesday
    :matinee => wednesday
    :latecomers => thursday
    :closing => friday
    :tour(number) => tour.booking_for(number)
  }
}

pub fn Night.title(self) -> Str { @booking().title }

pub fn Night.staging(self) -> read Staging { @booking().staging }

pub fn Night.lesson(self) -> [TeachersHold] { @booking().lesson }

// Whether the teacher holds the button for the tick that comes after this one.
pub fn is_teacher_holding(night: Night, tick: Int) -> Bool {
  night.lesson().any(hold => hold.from <= tick < hold.to)
}

pub const sun_radius = 760

// The sun runs along y = 0, to this far on each side of the middle.
pub const sun_run = 1900

pub const orbit_center = Spot { x: 0, y: 3000 }
pub const orbit_radius = 1400

pub fn Night.ticks_per_line(self) -> Int { @staging().ticks_per_beat * song.beats_per_line }

pub fn Night.song_ticks(self) -> Int { @staging().ticks_per_beat * song.beat_count }

pub table Night.next(self) -> Night? {
  :rehearsal    => :opening
  :opening      => :matinee
  :matinee      => :latecomers
  :latecomers   => :closing
  :closing      => :tour(1)
  :tour(number) => ShowNumber.of(number + 1).map(next => Night.tour(next))
}

// Returns the tick at which someone sits down in this chair, or none if nobody does.
pub fn Night.arrival(self, chair: Chair) -> Int? {
  claim if result is some(tick) { tick < @song_ticks() }

  visit = try @staging().visits[chair]
  visit.arrives_after * @ticks_per_line()
}

// Returns the last tick that the parent in this chair sees, or none if they stay to the end.
pub fn Night.departure(self, chair: Chair) -> Int? {
  // A leaver stays for at least a line, and goes as one of the first five ends.
  claim if result is some(tick) {
    @arrival(chair) is some(arrival)
      and arrival + @ticks_per_line() <= tick
      and any line in 1..=5 { tick == line * @ticks_per_line() }
  }

  visit = try @staging().visits[chair]
  line = try visit.leaves_after
  line * @ticks_per_line()
}

// The sun moves on every tick. The moon's steps are the ticks on which it wasn't standing still.
pub fn Night.scene(self, tick: Int, moon_steps: Int) -> Scene {
  // The moon never strays behind the sun or among the chairs, and neither costume changes size.
  claim every chair: Chair { result.sun.center.y < result.moon.center.y < eye_at(chair).y }
  claim result.sun.radius == sun_radius and result.moon.radius == @staging().moon_radius

  Scene { sun: @sun_at(tick), moon: @moon_after(moon_steps) }
}

fn Night.sun_at(self, tick: Int) -> Disc {
  x = part_of(sun_run, angle(tick, @staging().sun_lap).sin())
  Disc { center: Spot { x, y: 0 }, radius: sun_radius }
}

fn Night.moon_after(self, steps: Int) -> Disc {
  turned = angle(steps, @staging().moon_lap)
  center = Spot {
    x: orbit_center.x + part_of(orbit_radius, turned.sin()),
    y: orbit_center.y + part_of(orbit_radius, turned.cos()),
  }

  Disc { center, radius: @staging().moon_radius }
}

fn angle(ticks: Int, lap: Int) -> F64 { tau * F64(ticks % lap) / F64(lap) }

fn part_of(length: Radius, share: F64) -> Millimeters {
  (F64(length) * share).round().to_int_clamped(-length, length)
}
