// One parent in the audience, who keeps the best picture that they've taken.
import ./seating { Chair, eye_at }
import ./sight { Coverage, Scene, Sight, sight_from, sight_since }

// What was on the stage at one tick, and at the tick before.
pub data Instant { tick: Int, before: Scene, scene: Scene, is_moon_still: Bool }

pub data Picture { instant: Instant, sight: Sight }

pub type Seat {
  pub readonly key chair: Chair,
  pub readonly arrival: Int,
  // A leaver sees this tick, and is gone as soon as it has been played.
  pub readonly departure: Int?,
  pub readonly best: Picture?,
}
  // A picture shows what could be seen from this very chair, while its owner was seated.
  claim if @best is some(picture) {
    picture.sight == sight_at(@chair, @arrival, picture.instant)
      and is_seated(@arrival, @departure, picture.instant.tick)
  }

pub fn Seat.new(chair: Chair, arrival: Int, departure: Int?) -> Seat {
  Seat { chair, arrival, departure, best: none }
}

pub fn Seat.is_taken_at(self, tick: Int) -> Bool { tick >= @arrival and not @has_gone_by(tick) }

pub fn Seat.has_gone_by(self, tick: Int) -> Bool { @departure is some(last) and tick >= last }

pub fn Seat.sight_of(self, scene: Scene) -> Sight { sight_from(eye_at(@chair), scene) }

pub fn Seat.has_eclipse(self) -> Bool { @best is some(picture) and picture.sight.eclipse == :total }

pub fn Seat.best_coverage(self) -> Coverage { @best?.sight.coverage else 0 }

// Takes a picture, and keeps it if it's better than the one that was kept before.
pub fn Seat.watch(edit self, instant: Instant) {
  spec seen = sight_at(old @chair, old @arrival, instant)
  spec is_there = is_seated(old @arrival, old @departure, instant.tick)
  claim @chair == old @chair and @arrival == old @arrival and @departure == old @departure
  claim @best_coverage() == max(old @best_coverage(), if is_there { seen.coverage } else { 0 })
  claim @has_eclipse() == (old @has_eclipse() or (is_there and seen.eclipse == :total))
  claim if is_there { @best is not none }

  // The picture is this very instant or else the old one, which wins a tie.
  spec is_new_best = is_there and if old @best is some(kept) { outshines(seen, kept.sight) }
  claim if is_new_best { @best == Picture { instant, sight: seen } } else { @best == old @best }

  if instant.tick < @arrival or @has_gone_by(instant.tick - 1) { return }

  sight = sight_at(@chair, @arrival, instant)
  if @best is some(kept) and not is_better(sight, kept.sight) { return }
  @best = Picture { instant, sight }
}

// Someone who has only just sat down didn't see what happened since the tick before.
pub fn sight_at(chair: Chair, arrival: Int, instant: Instant) -> Sight {
  if instant.tick <= arrival { return sight_from(eye_at(chair), instant.scene) }
  sight_since(eye_at(chair), instant.before, instant.scene)
}

// The more of the sun is hidden, the better. If that's the same, the better centered moon wins.
fn is_better(sight: Sight, other: Sight) -> Bool {
  (sight.coverage, -sight.moon_offset.abs()) > (other.coverage, -other.moon_offset.abs())
}

// The same rule for the claims, which is written apart so that one slip can't change both.
pub spec fn outshines(sight: Sight, other: Sight) -> Bool {
  if sight.coverage != other.coverage { return sight.coverage > other.coverage }
  sight.moon_offset.abs() < other.moon_offset.abs()
}

// A parent sees the tick at which they sit down, the one at which they leave, and those between.
pub spec fn is_seated(arrival: Int, departure: Int?, tick: Int) -> Bool {
  arrival <= tick and if departure is some(last) { tick <= last }
}
