// The player's best score for each night, which the browser keeps.
import json { Json }
import ./nights { Night }
import ./performance { Performance }
import ./score { Score }

// The keys are the nights' names. Other files can change a record only by `enter`.
pub type Records { best: Map<Text, Score> = Map() }
pub Records is Json

pub fn Records.new() -> Records { Records {} }

pub fn Records.best_on(self, night: Night) -> Score? { @best.get(night.name) }

pub fn Records.stars_on(self, night: Night) -> Int { @best_on(night)?.stars(night) else 0 }

pub fn Records.enter(edit self, performance: Performance) {
  // Every caller has to prove that the night was played to its end.
  proved require performance.is_over()
  spec night = performance.night
  spec score = Score.of(performance)
  claim is_entered(old self, self, night, score)

  // A win is never forgotten.
  claim if performance.is_won() { @stars_on(night) >= 1 }

  @keep_better(performance.night, Score.of(performance))
}

fn Records.keep_better(edit self, night: Night, score: Score) {
  claim is_entered(old self, self, night, score)
  claim @best_on(night) is some(best) and not score.beats(best)

  // A bad night never costs the player what they had earned, and a good one always counts.
  claim every other: Night { @stars_on(other) >= old @stars_on(other) }
  claim @stars_on(night) >= score.stars(night)

  if @best_on(night) is some(kept) and not score.beats(kept) { return }
  @best[night.name] = score
}

// The night's record is the new score, unless the old one is as good. The others stay as they were.
spec fn is_entered(before: Records, after: Records, night: Night, score: Score) -> Bool {
  is_new_best = if before.best_on(night) is some(kept) { score.beats(kept) }
  after.best_on(night) == (if is_new_best { some(score) } else { before.best_on(night) })
    and every other: Night {
      other == night or after.best_on(other) == before.best_on(other)
    }
}

// The night to offer when the page opens.
pub fn Records.first_unwon(self) -> Night {
  claim @stars_on(result) == 0 or every night: Night { @stars_on(night) > 0 }
  claim every night: Night { Int(night) >= Int(result) or @stars_on(night) > 0 }

  Night.all.first_where(night => @stars_on(night) == 0) else :rehearsal
}
