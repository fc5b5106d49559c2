// Helpers for the tests that play the game by its rules, with no page.
import ./nights { Night }
import ./performance { Performance }

pub const all_nights = nights.week + nights.shows

// Plays to the end, or until the given tick. The player presses at the first of the cues, lets go
// at the second, and so on.
pub fn played(night: Night, cues: [Int], until: Int? = none) -> Performance {
  var performance = Performance(night)
  while not performance.is_over() and performance.tick != until {
    performance.advance(cues.count(cue => cue <= performance.tick) % 2 == 1)
  }

  performance
}

// The ticks at which the teacher presses and lets go, in turn.
pub fn teachers_cues(night: Night) -> List<Int> {
  night.lesson().flat_map(hold => [hold.from, hold.to])
}
