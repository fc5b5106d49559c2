// The player's best score for each night, which the browser keeps.
import json { Json }
import ./nights { Night }
import ./performance { Performance }
import ./score { Score }
import ./tour { ShowNumber, show_count }

// Other files can change a record only by `enter`.
pub type Records { best: Map<Text, Score> = Map() }
pub Records is Json

// Browsers have records saved under these names, so they can't change.
table key_of(night: Night) -> Text {
  :rehearsal    => "rehearsal"
  :opening      => "opening"
  :matinee      => "matinee"
  :latecomers   => "latecomers"
  :closing      => "closing"
  :tour(number) => "show-{number}"
}

pub fn Records.new() -> Records { Records {} }

pub fn Records.best_on(self, night: Night) -> Score? { @best.get(key_of(night)) }

pub fn Records.stars_on(self, night: Night) -> Int { @best_on(night)?.stars(night) else 0 }

pub fn Records.enter(edit self, performance: Performance) {
  // Every caller has to prove that the night was played to its end, or cut short.
  proved require performance.is_over()
  spec night = performance.night
  spec score = Score.of(performance)
  claim is_entered(old self, self, night, score)

  // A win is never forgotten.
  claim if performance.is_won() { @stars_on(night) >= 1 }

  // Ending a show early neither spoils its record nor changes any night's stars.
  claim if performance.is_cut_short {
    (every other: Night { @stars_on(other) == old @stars_on(other) })
      and if old @best_on(night) is some(kept) {
        @best_on(night) is some(best) and not kept.beats(best)
      }
  }

  @keep_better(performance.night, Score.of(performance))
}

fn Records.keep_better(edit self, night: Night, score: Score) {
  claim is_entered(old self, self, night, score)
  claim @best_on(night) is some(best) and not score.beats(best)

  // A bad night never costs the player what they had earned, and a good one always counts.
  claim every other: Night { @stars_on(other) >= old @stars_on(other) }
  claim @stars_on(night) >= score.stars(night)

  if @best_on(night) is some(kept) and not score.beats(kept) { return }
  @best[key_of(night)] = score
}

// The night's record is the new score, unless the old one is as good. The others stay as they were.
spec fn is_entered(before: Records, after: Records, night: Night, score: Score) -> Bool {
  is_new_best = if before.best_on(night) is some(kept) { score.beats(kept) }
  after.best_on(night) == (if is_new_best { some(score) } else { before.best_on(night) })
    and every other: Night {
      other == night or after.best_on(other) == before.best_on(other)
    }
}

// The night to offer when the page opens.
pub fn Records.first_unwon(self) -> Night {
  claim @stars_on(result) == 0 or every night: Night { @stars_on(night) > 0 }
  claim every night: Night { place_of(night) >= place_of(result) or @stars_on(night) > 0 }
  claim if nights.week.all(night => @stars_on(night) > 0) { result == :tour(@first_unwon_show()) }

  nights.week.first_where(night => @stars_on(night) == 0) else :tour(@first_unwon_show())
}

// The week comes before the tour.
spec fn place_of(night: Night) -> Int {
  match night {
    :rehearsal => -4
    :opening => -3
    :matinee => -2
    :latecomers => -1
    :closing => 0
    :tour(number) => number
  }
}

// The show to offer when the tour is opened.
pub fn Records.first_unwon_show(self) -> ShowNumber {
  claim @stars_on(:tour(result)) == 0
    or (result == 1 and every number: ShowNumber { @stars_on(:tour(number)) > 0 })
  claim every number: ShowNumber { number >= result or @stars_on(:tour(number)) > 0 }

  for number in 1..=show_count {
    if @stars_on(:tour(number)) == 0 { return number }
  }

  1
}

pub fn Records.shows_won(self) -> Int { nights.shows.count(night => @stars_on(night) > 0) }
