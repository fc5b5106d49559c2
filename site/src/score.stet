// How well a performance went.
import json { Json }
import ./nights { Night, ticks_per_second }
import ./performance { Performance }

// `missed` is how many parents went home without a total eclipse.
pub data Score { missed: Size, ticks: Size }
Score is Json

pub fn Score.of(performance: Performance) -> Score {
  claim (result.missed == 0) == performance.is_won()

  Score { missed: performance.seats.size - performance.eclipse_count(), ticks: performance.tick }
}

pub fn Score.beats(self, other: Score) -> Bool { (@missed, @ticks) < (other.missed, other.ticks) }

// Each star is for reaching every parent by the end of this line of the song.
pub const star_lines = [6, 4, 3]

pub fn Score.stars(self, night: Night) -> Int {
  claim if @missed > 0 { result == 0 }

  if @missed > 0 { return 0 }
  star_lines.count(line => @ticks <= line * night.ticks_per_line())
}

// This rounds up, so a time that missed a star's limit never reads the same as that limit.
pub fn in_seconds(ticks: Int) -> Text {
  tenths = (ticks * 10).ceil_div(ticks_per_second)
  "{tenths / 10}.{tenths % 10} s"
}
