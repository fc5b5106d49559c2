// How well a performance went.
import json { Json }
import ./nights { Night }
import ./performance { Performance }

// `missed` is how many parents went home without a total eclipse.
pub data Score { missed: Size, ticks: Size }
Score is Json

pub fn Score.of(performance: Performance) -> Score {
  claim (result.missed == 0) == performance.is_won()
  claim result.missed == performance.seats.count(seat => not seat.has_eclipse())
  claim result.ticks == performance.tick

  // A win earns a star, even on the last note, and nothing else does.
  claim (result.stars(performance.night) >= 1) == performance.is_won()

  Score { missed: performance.seats.size - performance.eclipse_count(), ticks: performance.tick }
}

pub fn Score.beats(self, other: Score) -> Bool {
  claim result == (@missed < other.missed or (@missed == other.missed and @ticks < other.ticks))

  (@missed, @ticks) < (other.missed, other.ticks)
}

// Each star is for reaching every parent by the end of this line of the song.
pub const star_lines = [6, 4, 3]

pub fn Score.stars(self, night: Night) -> Int {
  claim if @missed > 0 { result == 0 }

  // The song has six lines. These limits don't come from `star_lines`, so a slip there is caught.
  claim result <= 3
  claim (result >= 1) == (@missed == 0 and @ticks <= night.song_ticks())
  claim (result >= 2) == (@missed == 0 and @ticks * 6 <= night.song_ticks() * 4)
  claim (result == 3) == (@missed == 0 and @ticks * 6 <= night.song_ticks() * 3)

  if @missed > 0 { return 0 }
  star_lines.count(line => @ticks <= line * night.ticks_per_line())
}
