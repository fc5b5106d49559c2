// One performance, from the first note to the last. It moves in whole ticks, so a slow screen
// can't make the shadow jump over a seat.
import ./nights { Night }
import ./seat { Instant, Seat }
import ./seating { chair_count }
import ./sight { Scene }
import ./song { Beat }

pub type Performance {
  pub readonly night: Night,
  pub readonly tick: Int = 0,
  pub readonly moon_steps: Int = 0,
  pub readonly seats: List<Seat>,
}
  claim 0 <= @moon_steps <= @tick <= @night.song_ticks()
  // No chair is listed twice, so none can be counted twice.
  claim every later in 0..@seats.size {
    every earlier in 0..later { @seats[earlier].chair < @seats[later].chair }
  }

pub fn Performance.new(night: Night) -> Performance {
  claim result.night == night and result.tick == 0
  claim every seat in result.seats {
    seat.best is none and night.arrival(seat.chair) == seat.arrival
  }

  // No parent is left out.
  claim every chair in 0..chair_count {
    night.arrival(chair) is none or result.seats.any(seat => seat.chair == chair)
  }

  var seats = List<Seat>()
  for chair in 0..chair_count {
    if night.arrival(chair) is some(arrival) { seats.push(Seat(chair, arrival)) }
  }

  Performance { night, seats }
}

pub fn Performance.scene(self) -> Scene { @night.scene(@tick, @moon_steps) }

pub fn Performance.beat(self) -> Beat { min(@tick / @night.ticks_per_beat, song.beat_count - 1) }

pub fn Performance.ticks_left(self) -> Int { @night.song_ticks() - @tick }

pub fn Performance.eclipse_count(self) -> Int { @seats.count(seat => seat.has_eclipse()) }

pub fn Performance.is_won(self) -> Bool {
  claim result == (@eclipse_count() == @seats.size)

  @seats.all(seat => seat.has_eclipse())
}

pub fn Performance.is_over(self) -> Bool {
  claim result == (@tick == @night.song_ticks() or every seat in @seats { seat.has_eclipse() })

  @ticks_left() == 0 or @is_won()
}

// Plays one tick, after which every parent takes a picture.
pub fn Performance.advance(edit self, is_moon_still: Bool) {
  claim @night == old @night and @seats.size == old @seats.size
  claim if old @is_over() { identical(self, old self) } else { @tick == old @tick + 1 }
  claim if is_moon_still { @scene().moon == old @scene().moon }
  claim if not is_moon_still and not old @is_over() { @moon_steps == old @moon_steps + 1 }
  claim if not old @is_over() {
    every i, seat in @seats { has_watched(old @seats[i], seat, @tick, @scene()) }
  }

  // Nothing that the player does can take away an eclipse, or spoil a picture.
  claim every i, before in old @seats {
    @seats[i].best_coverage() >= before.best_coverage()
      and if before.has_eclipse() { @seats[i].has_eclipse() }
  }

  if @is_over() { return }

  @tick += 1
  if not is_moon_still { @moon_steps += 1 }
  instant = Instant { tick: @tick, scene: @night.scene(@tick, @moon_steps), is_moon_still }
  for edit seat in @seats { seat.watch(instant) }
}

// A seat gains only by what it sees for itself, and it misses nothing that it sees.
spec fn has_watched(before: Seat, after: Seat, tick: Int, scene: Scene) -> Bool {
  seen = before.sight_of(scene)
  is_seated = tick >= before.arrival
  after.chair == before.chair
    and after.arrival == before.arrival
    and after.best_coverage()
      == max(before.best_coverage(), if is_seated { seen.coverage } else { 0 })
    and after.has_eclipse() == (before.has_eclipse() or (is_seated and seen.eclipse == :total))
}
