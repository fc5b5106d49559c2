// The five performances, and how the two children move in each. Time is counted in ticks.
import math { tau }
import ./seating { Chair, chairs_per_row, eye_at }
import ./sight { Disc, Millimeters, Radius, Scene, Spot }
import ./song

pub const ticks_per_second = 100

// A lap is once round for the moon, or there and back for the sun. The two start in step, which
// keeps the shadow near the aisle until the player does something about it.
pub table Night | moon_radius: Radius | moon_lap: Int | sun_lap: Int | ticks_per_beat: Int {
  rehearsal     | 480                 | 800           | 800          | 70
  opening       | 460                 | 720           | 720          | 70
  matinee       | 438                 | 760           | 760          | 70
  latecomers    | 455                 | 660           | 660          | 65
  closing       | 440                 | 800           | 400          | 60
}

// A chair is empty (.), taken (o), or taken late, after the given number of lines of the song.
table chart(night: Night) -> [Str; 3] {
  :rehearsal  => ["o...o...", "..o....o", "...o.o.."]
  :opening    => ["o.o..oo.", ".o.oo..o", "o.o..o.o"]
  :matinee    => ["..o..o..", "oo.oo.oo", "oooooooo"]
  :latecomers => ["2oo.o.o1", "o.oooo.2", "o1.o.ooo"]
  :closing    => ["oooooooo", "oooooooo", "oooooooo"]
}

pub const sun_radius = 760

// The sun runs along y = 0, to this far on each side of the middle.
pub const sun_run = 1900

pub const orbit_center = Spot { x: 0, y: 3000 }
pub const orbit_radius = 1400

pub fn Night.ticks_per_line(self) -> Int { @ticks_per_beat * song.beats_per_line }

pub fn Night.song_ticks(self) -> Int { @ticks_per_beat * song.beat_count }

pub fn Night.next(self) -> Night? { Night.all.get(Int(self) + 1) }

// Returns the tick at which someone sits down in this chair, or none if nobody does.
pub fn Night.arrival(self, chair: Chair) -> Int? {
  claim if result is some(tick) { tick < @song_ticks() }

  mark = chart(self)[chair / chairs_per_row][chair % chairs_per_row]
  if mark == 'o' { return 0 }
  Int(try mark.to_digit(10)) * @ticks_per_line()
}

// The sun moves on every tick. The moon's steps are the ticks on which it wasn't standing still.
pub fn Night.scene(self, tick: Int, moon_steps: Int) -> Scene {
  // The moon never strays behind the sun or among the chairs, and neither costume changes size.
  claim every chair: Chair { result.sun.center.y < result.moon.center.y < eye_at(chair).y }
  claim result.sun.radius == sun_radius and result.moon.radius == @moon_radius

  Scene { sun: @sun_at(tick), moon: @moon_after(moon_steps) }
}

fn Night.sun_at(self, tick: Int) -> Disc {
  x = part_of(sun_run, angle(tick, @sun_lap).sin())
  Disc { center: Spot { x, y: 0 }, radius: sun_radius }
}

fn Night.moon_after(self, steps: Int) -> Disc {
  turned = angle(steps, @moon_lap)
  center = Spot {
    x: orbit_center.x + part_of(orbit_radius, turned.sin()),
    y: orbit_center.y + part_of(orbit_radius, turned.cos()),
  }

  Disc { center, radius: @moon_radius }
}

fn angle(ticks: Int, lap: Int) -> F64 { tau * F64(ticks % lap) / F64(lap) }

fn part_of(length: Radius, share: F64) -> Millimeters {
  (F64(length) * share).round().to_int_clamped(-length, length)
}
