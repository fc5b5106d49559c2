// One parent in the audience, who keeps the best picture that they've taken.
import ./seating { Chair, eye_at }
import ./sight { Coverage, Scene, Sight, sight_from }

// What was on the stage at one tick.
pub data Instant { tick: Int, scene: Scene, is_moon_still: Bool }

pub data Picture { instant: Instant, sight: Sight }

pub type Seat {
  pub readonly key chair: Chair,
  pub readonly arrival: Int,
  pub readonly best: Picture?,
}
  // A picture shows what could be seen from this very chair, after its owner had sat down.
  claim if @best is some(picture) {
    picture.sight == sight_from(eye_at(@chair), picture.instant.scene)
      and picture.instant.tick >= @arrival
  }

pub fn Seat.new(chair: Chair, arrival: Int) -> Seat { Seat { chair, arrival, best: none } }

pub fn Seat.is_taken_at(self, tick: Int) -> Bool { tick >= @arrival }

pub fn Seat.sight_of(self, scene: Scene) -> Sight { sight_from(eye_at(@chair), scene) }

pub fn Seat.has_eclipse(self) -> Bool { @best is some(picture) and picture.sight.eclipse == :total }

pub fn Seat.best_coverage(self) -> Coverage { @best?.sight.coverage else 0 }

// Takes a picture, and keeps it if it's better than the one that was kept before.
pub fn Seat.watch(edit self, instant: Instant) {
  spec seen = old @sight_of(instant.scene)
  spec is_seated = instant.tick >= old @arrival
  claim @chair == old @chair and @arrival == old @arrival
  claim @best_coverage() == max(old @best_coverage(), if is_seated { seen.coverage } else { 0 })
  claim @has_eclipse() == (old @has_eclipse() or (is_seated and seen.eclipse == :total))
  claim if is_seated { @best is not none }

  // The picture is this very instant or else the old one, which wins a tie.
  spec is_new_best = is_seated and if old @best is some(kept) { outshines(seen, kept.sight) }
  claim if is_new_best { @best == Picture { instant, sight: seen } } else { @best == old @best }

  if not @is_taken_at(instant.tick) { return }

  sight = @sight_of(instant.scene)
  if @best is some(kept) and not is_better(sight, kept.sight) { return }
  @best = Picture { instant, sight }
}

// The more of the sun is hidden, the better. If that's the same, the better centered moon wins.
fn is_better(sight: Sight, other: Sight) -> Bool {
  (sight.coverage, -sight.moon_offset.abs()) > (other.coverage, -other.moon_offset.abs())
}

// The same rule for the claims, which is written apart so that one slip can't change both.
pub spec fn outshines(sight: Sight, other: Sight) -> Bool {
  if sight.coverage != other.coverage { return sight.coverage > other.coverage }
  sight.moon_offset.abs() < other.moon_offset.abs()
}
