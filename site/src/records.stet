// The player's best score for each night, which the browser keeps.
import json { Json }
import ./nights { Night }
import ./score { Score }

// The keys are the nights' names.
pub data Records { best: Map<Text, Score> = Map() }
Records is Json

pub fn Records.best_on(self, night: Night) -> Score? { @best.get(night.name) }

pub fn Records.stars_on(self, night: Night) -> Int { @best_on(night)?.stars(night) else 0 }

pub fn Records.enter(edit self, night: Night, score: Score) {
  claim @best_on(night) is some(best) and not score.beats(best)

  // A bad night never costs the player what they had earned.
  claim every other: Night { @stars_on(other) >= old @stars_on(other) }

  if @best_on(night) is some(kept) and not score.beats(kept) { return }
  @best[night.name] = score
}

// The night to offer when the page opens.
pub fn Records.first_unwon(self) -> Night {
  Night.all.first_where(night => @stars_on(night) == 0) else :rehearsal
}
