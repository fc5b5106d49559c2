// One try at a night: whose try it is, whether the song is playing, and what's being held down.
import ./nights { Night, is_teacher_holding }
import ./performance { Performance }
import ./score { Score }

pub type Phase = ready | playing | paused | bowing | over

pub type Player = you | teacher

// The moon stands still until every one of these has been let go.
pub type Hold = pointer(id: Int) | key(name: Text)

// A click takes time, so the press that starts the song lets the moon walk for this many ticks.
const starting_grace = 30

pub type Game {
  pub readonly player: Player,
  pub readonly phase: Phase = :ready,
  pub readonly performance: Performance,
  // Each stops the moon once the song has got to this tick.
  holds: Map<Hold, Int> = Map(),
}
  // Nothing is held unless the song is playing, so no hold outlasts a pause or the last note.
  claim @phase == :playing or @holds.is_empty()
  claim if @phase == :ready { @performance.tick == 0 }
  // No press is kept waiting after the song's first 0.3 seconds.
  claim every _, from in @holds { from <= @performance.tick or from == 30 }
  // The bow and the album come when the performance is over, and at no other time.
  claim (@phase is :bowing | :over) == @performance.is_over()
  // A try is never taken over. The teacher's has no album, and none of your holds count in it.
  claim every method { @player == old @player }
  claim if @player == :teacher { @phase != :over and @holds.is_empty() }
  // Nothing moves unless the song is playing, and then only by a tick's being played. The curtain
  // can end a paused show, but its own claims say that it moves nothing.
  claim every method except [drop_curtain] {
    old @phase == :playing or identical(@performance, old @performance)
  }
  claim every method except [play_tick, drop_curtain] { identical(@performance, old @performance) }
  claim every method except [drop_curtain] {
    @performance.is_cut_short == old @performance.is_cut_short
  }

pub fn Game.new(night: Night, player: Player = :you) -> Game {
  claim result.phase == :ready and result.performance.night == night and result.player == player

  Game { player, performance: Performance(night) }
}

pub fn Game.is_moon_still(self) -> Bool {
  claim if @player == :you {
    result == (@phase == :playing and any _, from in @holds { from <= @performance.tick })
  }

  claim if @player == :you and @performance.tick >= 30 { result == (@holds.size > 0) }
  claim if @player == :teacher {
    result == (@phase == :playing and is_teacher_holding(@performance.night, @performance.tick))
  }

  match @player {
    :you => @holds.any((_, from) => from <= @performance.tick)
    :teacher => @phase == :playing and is_teacher_holding(@performance.night, @performance.tick)
  }
}

pub fn Game.is_holding(self, hold: Hold) -> Bool { @holds.has(hold) }

pub fn Game.can_press(self) -> Bool {
  claim result == not @performance.is_over()

  @phase is :ready | :playing | :paused
}

pub fn Game.start(edit self) {
  claim @phase == if @performance.is_over() { old @phase } else { :playing }
  claim @holds == old @holds

  if @can_press() { @phase = :playing }
}

// A press starts the song too, so that a paused player can come back with the moon still.
pub fn Game.press(edit self, hold: Hold) {
  claim @phase == if @performance.is_over() { old @phase } else { :playing }
  claim @is_holding(hold) == (@phase == :playing and @player == :you)
  claim every other: Hold { other == hold or @holds.get(other) == old @holds.get(other) }

  // The press that starts the song waits for 0.3 seconds, and any other stops the moon at once.
  claim if @is_holding(hold) and not old @is_holding(hold) {
    if old @phase == :ready { @holds.get(hold) == 30 } else { @is_moon_still() }
  }

  claim if old @is_holding(hold) { identical(self, old self) }

  // Both the big button and the page hear one press of Space.
  if @is_holding(hold) { return }

  from = if @phase == :ready { starting_grace } else { @performance.tick }
  @start()
  if @phase == :playing and @player == :you { @holds[hold] = from }
}

pub fn Game.release(edit self, hold: Hold) {
  claim @phase == old @phase and not @is_holding(hold)
  claim every other: Hold { other == hold or @holds.get(other) == old @holds.get(other) }

  _ = @holds.swap_remove(hold)
}

pub fn Game.pause(edit self) {
  claim @phase == if old @phase == :playing { :paused } else { old @phase }

  if @phase == :playing { @phase = :paused }
  @holds = Map()
}

// Returns true on the one tick that ends the performance.
pub fn Game.play_tick(edit self) -> Bool {
  claim result == (@performance.is_over() and not old @performance.is_over())
  claim if result { @phase == :bowing } else { @phase == old @phase and @holds == old @holds }

  // The moon stands still for this tick just if something is holding her.
  claim if old @phase == :playing {
    @performance.night == old @performance.night
      and @performance.tick == old @performance.tick + 1
      and @performance.history.last()?.is_moon_still == old @is_moon_still()
  }

  if @phase != :playing { return false }

  @performance.advance(@is_moon_still())
  if not @performance.is_over() { return false }

  @holds = Map()
  @phase = :bowing
  true
}

// Whether there's a Curtain button, which may still have to wait for a latecomer.
pub fn Game.has_curtain(self) -> Bool {
  claim result == (@player == :you and @performance.is_lost() and @phase is :playing | :paused)

  @player == :you and @performance.is_lost() and not @performance.is_over()
}

// Returns true if it ended the performance.
pub fn Game.drop_curtain(edit self) -> Bool {
  claim result
    == (old @has_curtain()
      and every seat in old @performance.seats { seat.arrival <= old @performance.tick })
  claim if result { @phase == :bowing } else { identical(self, old self) }

  // Nobody moves, and no picture changes.
  claim @performance.night == old @performance.night
    and @performance.tick == old @performance.tick
    and @performance.moon_steps == old @performance.moon_steps
    and identical(@performance.seats, old @performance.seats)
    and identical(@performance.history, old @performance.history)

  // It never throws away a win, or earns a star.
  claim if result {
    old @performance.is_lost() and Score.of(@performance).stars(@performance.night) == 0
  }

  if not @has_curtain() or not @performance.can_be_cut_short() { return false }

  @performance.cut_short()
  @holds = Map()
  @phase = :bowing
  true
}

pub fn Game.end_bow(edit self) {
  claim @phase == if old @phase == :bowing and @player == :you { :over } else { old @phase }
  claim @holds == old @holds

  if @phase == :bowing and @player == :you { @phase = :over }
}
