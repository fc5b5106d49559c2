// What makes one night play differently from another. Time is counted in ticks.
import ./seating { chair_count }
import ./sight { Radius }

// A lap is once round for the moon, or there and back for the sun. The two start in step.
pub data Staging {
  moon_radius: Radius,
  moon_lap: Int,
  sun_lap: Int,
  ticks_per_beat: Tempo,
  visits: Visits,
}

pub type Tempo = Int where 1 <= it <= 100

// There's one for each chair, which is none if the chair stays empty.
pub type Visits = List<Visit?> where it.size == chair_count

// A parent sits down after this many lines of the song.
pub data Visit { arrives_after: Int } where 0 <= arrives_after < 6

// A chart has the three rows, with spaces between them. A chair is empty (.), taken (o), or taken
// late, after the given number of lines.
pub fn read_visits(chart: Str) -> Visits {
  chart.replace(" ", "").bytes.map(mark => match mark {
    '.' => none
    'o' => some(Visit { arrives_after: 0 })
    else =>
      some(Visit { arrives_after: mark.to_digit(10) else panic("the chart has a stray mark") })
  })
}
