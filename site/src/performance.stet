// One performance, from the first note to the last. It moves in whole ticks, so a slow screen
// can't make the shadow jump over a seat.
import ./nights { Night }
import ./reach { is_in_reach }
import ./seat { Instant, Seat, is_seated, outshines, sight_at }
import ./seating { chair_count, eye_at }
import ./sight { Scene }
import ./sightlines { passes_over_sun }
import ./song { Beat }

pub type Performance {
  pub readonly night: Night,
  pub readonly tick: Int = 0,
  pub readonly moon_steps: Int = 0,
  pub readonly seats: List<Seat>,
  // The curtain came down on a lost show, while the song was still going on for the others.
  pub readonly is_cut_short: Bool = false,
  // What was on the stage at each tick so far. Only the proofs keep it.
  pub readonly history: ProofOnly<List<Instant>> = proof_only([]),
}
  claim 0 <= @moon_steps <= @tick <= @night.song_ticks()
  // No chair is listed twice, so none can be counted twice.
  claim every later in 0..@seats.size {
    every earlier in 0..later { @seats[earlier].chair < @seats[later].chair }
  }
  // The audience is this night's own, from the first tick to the last, and no parent is left out.
  claim every seat in @seats {
    @night.arrival(seat.chair) == seat.arrival and @night.departure(seat.chair) == seat.departure
  }
  claim every chair in 0..chair_count {
    @night.arrival(chair) is none or @seats.any(seat => seat.chair == chair)
  }
  // The history has every tick. On each, the sun is where the song has got to, and the moon has
  // taken a step for each tick on which it wasn't held.
  claim @history.size == @tick and @moon_steps == steps_in(@history)
  claim every i, instant in @history {
    instant.tick == i + 1
      and instant.before == @night.scene(i, steps_in(@history[..i]))
      and instant.scene == @night.scene(i + 1, steps_in(@history[..i + 1]))
  }
  // Each picture is of a moment that really happened, and is the best that its seat has seen.
  claim every seat in @seats { keeps_best_of(seat, @history) }
  // The curtain never cuts short a show that could be won, or one with a parent still to come.
  claim if @is_cut_short {
    @tick < @night.song_ticks()
      and (any seat in @seats {
        not seat.has_eclipse() and seat.departure is some(last) and last <= @tick
      })
      and every seat in @seats { max(seat.arrival, 1) <= @tick }
  }
  // It never comes down by itself.
  claim every method except [cut_short] { @is_cut_short == old @is_cut_short }
  // What has happened is never rewritten.
  claim every method { @night == old @night and @history.starts_with(old @history) }

pub fn Performance.new(night: Night) -> Performance {
  claim result.night == night and result.tick == 0 and not result.is_cut_short
  claim every seat in result.seats { seat.best is none }

  var seats = List<Seat>()
  for chair in 0..chair_count {
    if night.arrival(chair) is some(arrival) {
      seats.push(Seat(chair, arrival, night.departure(chair)))
    }
  }

  Performance { night, seats }
}

pub fn Performance.scene(self) -> Scene { @night.scene(@tick, @moon_steps) }

pub fn Performance.beat(self) -> Beat {
  min(@tick / @night.staging().ticks_per_beat, song.beat_count - 1)
}

pub fn Performance.ticks_left(self) -> Int { @night.song_ticks() - @tick }

pub fn Performance.eclipse_count(self) -> Int { @seats.count(seat => seat.has_eclipse()) }

pub fn Performance.is_won(self) -> Bool {
  claim result == (@eclipse_count() == @seats.size)

  @seats.all(seat => seat.has_eclipse())
}

// Someone has gone without an eclipse, though the song may go on for the others.
pub fn Performance.is_lost(self) -> Bool {
  claim result == any seat in @seats {
    not seat.has_eclipse() and seat.departure is some(last) and last <= @tick
  }

  claim if result { not @is_won() }

  @seats.any(seat => seat.has_gone_by(@tick) and not seat.has_eclipse())
}

pub fn Performance.is_over(self) -> Bool {
  claim result
    == (@is_cut_short or @tick == @night.song_ticks() or every seat in @seats {
      seat.has_eclipse() or (seat.departure is some(last) and last <= @tick)
    })

  // Nobody goes home without a snapshot, however late they came or early they left.
  claim if result {
    every seat in @seats { seat.best is not none }
  }

  // Everyone who has sat down was there for the first tick that they could see.
  prove every seat in @seats {
    first = max(seat.arrival, 1)
    if first <= @tick {
      is_seated(seat.arrival, seat.departure, @history[first - 1].tick)
    }
  }

  @is_cut_short
    or @ticks_left() == 0
    or @seats.all(seat => seat.has_eclipse() or seat.has_gone_by(@tick))
}

// A latecomer has no picture to take home until they've sat down, so the curtain waits for them.
pub fn Performance.can_be_cut_short(self) -> Bool {
  claim result == (@is_lost() and not @is_over() and every seat in @seats { seat.arrival <= @tick })

  @is_lost() and not @is_over() and @seats.all(seat => seat.arrival <= @tick)
}

// Ends a lost show where it is, with the pictures as they stand.
pub fn Performance.cut_short(edit self) {
  proved require @can_be_cut_short()
  claim identical(self, Performance { ..old self, is_cut_short: true })
  claim @is_over() and @is_lost()

  @is_cut_short = true
}

// Whether this parent's phone has a white ring.
pub fn Performance.has_ring(self, seat: Seat) -> Bool {
  require seat.departure == @night.departure(seat.chair)

  // The eclipse that a ring promises comes while the song is on, and they're there to see it.
  claim if result {
    any later in @tick + 1..=@night.song_ticks() {
      is_sun_hidden(
        seat,
        later,
        @night.scene(later - 1, @moon_steps),
        @night.scene(later, @moon_steps),
      )
    }
  }

  last = seat.departure else @night.song_ticks()
  seat.is_taken_at(@tick)
    and not seat.has_eclipse()
    and is_in_reach(eye_at(seat.chair), @night, @tick, @moon_steps, until: last)
}

// Plays one tick, after which every parent takes a picture.
pub fn Performance.advance(edit self, is_moon_still: Bool) {
  claim @seats.size == old @seats.size
  claim if old @is_over() { identical(self, old self) } else { @tick == old @tick + 1 }
  claim if is_moon_still { @scene().moon == old @scene().moon }
  claim if not is_moon_still and not old @is_over() { @moon_steps == old @moon_steps + 1 }
  claim if not old @is_over() {
    now = Instant { tick: @tick, before: old @scene(), scene: @scene(), is_moon_still }
    @history == old @history + [now]
      and every i, seat in @seats { has_watched(old @seats[i], seat, now) }
  }

  // The shadow never passes a seat uncounted, and nothing else counts.
  claim if not old @is_over() {
    every i, before in old @seats {
      @seats[i].has_eclipse()
        == (before.has_eclipse() or is_sun_hidden(before, @tick, old @scene(), @scene()))
    }
  }

  // Nothing that the player does can take away an eclipse, or spoil a picture.
  claim every i, before in old @seats {
    @seats[i].best_coverage() >= before.best_coverage()
      and if before.has_eclipse() { @seats[i].has_eclipse() }
  }

  // Nor can anything win a show that has been lost.
  claim if old @is_lost() { @is_lost() }

  if @is_over() { return }

  before = @scene()
  @tick += 1
  if not is_moon_still { @moon_steps += 1 }
  instant = Instant { tick: @tick, before, scene: @night.scene(@tick, @moon_steps), is_moon_still }
  @history = proof_only(@history + [instant])
  for edit seat in @seats { seat.watch(instant) }
}

spec fn steps_in(history: [Instant]) -> Int { history.count(instant => not instant.is_moon_still) }

// A parent has a picture once they've sat through a tick. It beats all that they saw before it, and
// nothing that they've seen since beats it.
spec fn keeps_best_of(seat: Seat, history: [Instant]) -> Bool {
  picture = seat.best
    else return history.all(instant => not is_seated(seat.arrival, seat.departure, instant.tick))
  history.get(picture.instant.tick - 1) == picture.instant and every instant in history {
    seen = sight_at(seat.chair, seat.arrival, instant)
    if is_seated(seat.arrival, seat.departure, instant.tick) {
      not outshines(seen, picture.sight)
        and if instant.tick < picture.instant.tick { outshines(picture.sight, seen) }
    }
  }
}

// Whether this parent sees the whole sun hidden at this tick, or since the one before.
spec fn is_sun_hidden(seat: Seat, tick: Int, before: Scene, scene: Scene) -> Bool {
  is_seated(seat.arrival, seat.departure, tick)
    and (seat.sight_of(scene).eclipse == :total
      or (is_seated(seat.arrival, seat.departure, tick - 1)
        and passes_over_sun(eye_at(seat.chair), before, scene)))
}

// A seat's coverage gains only by what it sees for itself, and it misses nothing that it sees.
spec fn has_watched(before: Seat, after: Seat, instant: Instant) -> Bool {
  seen = sight_at(before.chair, before.arrival, instant)
  is_there = is_seated(before.arrival, before.departure, instant.tick)
  after.chair == before.chair
    and after.arrival == before.arrival
    and after.departure == before.departure
    and after.best_coverage()
      == max(before.best_coverage(), if is_there { seen.coverage } else { 0 })
}
