// What makes one night play differently from another. Time is counted in ticks.
import ./seating { chair_count, chair_name }
import ./sight { Radius }
import ./song { line_count }

// A lap is once round for the moon, or there and back for the sun. The two start in step.
pub data Staging {
  moon_radius: Radius,
  moon_lap: Int,
  sun_lap: Int,
  ticks_per_beat: Tempo,
  visits: Visits,
}
  // The rings are worked out from half of the sun's lap, which has to be a whole number of ticks.
  where sun_lap % 2 == 0

pub type Tempo = Int where 1 <= it <= 100

// There's one for each chair, which is none if the chair stays empty.
pub type Visits = List<Visit?> where it.size == chair_count

// A parent sits down after so many lines of the song, and may leave after a later one.
pub data Visit { arrives_after: Int, leaves_after: Int? }
  where 0 <= arrives_after < line_count
    and if leaves_after is some(line) { arrives_after < line < line_count }

// A chart has the three rows, with spaces between them. A chair is empty (.), taken (o), or taken
// late, after the given number of lines. The leavers are written as "B8:1 C2:4", with their lines.
pub fn read_visits(chart: Str, leavers: Str) -> Visits {
  symbols = chart.replace(" ", "")
  visits =
    List.filled_by(symbols.size, chair => read_visit(symbols[chair], chair_name(chair), leavers))
  if visits.count(visit => visit?.leaves_after is not none) != leavers.words().list().size {
    panic("a leaver isn't on the chart")
  }

  visits
}

fn read_visit(symbol: u8, chair: Str, leavers: Str) -> Visit? {
  if symbol == '.' { return none }

  arrives_after = if symbol == 'o' {
    0
  } else {
    symbol.to_digit(10) else panic("a symbol is unknown")
  }

  lines = leavers.words().list().filter_map(leaver => leaver.strip_prefix("{chair}:")?.to_int())
  Visit { arrives_after, leaves_after: lines.first() }
}
