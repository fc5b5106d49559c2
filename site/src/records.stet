// The player's best score for each night, which the browser keeps.
import json { Json }
import ./nights { Night }
import ./score { Score }

// The keys are the nights' names.
pub data Records { best: Map<Text, Score> = Map() }
Records is Json

pub fn Records.best_on(self, night: Night) -> Score? { @best.get(night.name) }

pub fn Records.stars_on(self, night: Night) -> Int { @best_on(night)?.stars(night) else 0 }

pub fn Records.enter(edit self, night: Night, score: Score) {
  claim @best_on(night) is some(best) and not score.beats(best)

  // The night's record is the score just played, unless the old one is as good.
  spec is_new_best = if old @best_on(night) is some(kept) { score.beats(kept) }
  claim @best_on(night) == if is_new_best { some(score) } else { old @best_on(night) }
  claim every other: Night { other == night or @best_on(other) == old @best_on(other) }

  // A bad night never costs the player what they had earned, and a good one always counts.
  claim every other: Night { @stars_on(other) >= old @stars_on(other) }
  claim @stars_on(night) >= score.stars(night)

  if @best_on(night) is some(kept) and not score.beats(kept) { return }
  @best[night.name] = score
}

// The night to offer when the page opens.
pub fn Records.first_unwon(self) -> Night {
  claim @stars_on(result) == 0 or every night: Night { @stars_on(night) > 0 }
  claim every night: Night { Int(night) >= Int(result) or @stars_on(night) > 0 }

  Night.all.first_where(night => @stars_on(night) == 0) else :rehearsal
}
