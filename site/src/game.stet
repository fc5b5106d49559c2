// One try at a night: whose try it is, whether the song is playing, and what's being held down.
import ./lessons { is_teacher_holding }
import ./nights { Night }
import ./performance { Performance }
import ./score { Score }

pub type Phase = ready | playing | paused | bowing | over

pub type Player = you | teacher

// The moon stands still until every one of these has been let go.
pub type Hold = pointer(id: Int) | key(name: Text)

pub type Game {
  pub readonly player: Player,
  pub readonly phase: Phase = :ready,
  pub readonly performance: Performance,
  holds: Set<Hold> = Set(),
}
  // Nothing is held unless the song is playing, so no hold outlasts a pause or the last note.
  claim @phase == :playing or @holds.is_empty()
  claim if @phase == :ready { @performance.tick == 0 }
  // The bow and the album come when the performance is over, and at no other time.
  claim (@phase is :bowing | :over) == @performance.is_over()
  // A try is never taken over. The teacher's has no album, and none of your holds count in it.
  claim every method { @player == old @player }
  claim if @player == :teacher { @phase != :over and @holds.is_empty() }
  // Nothing moves unless the song is playing, and then only by a tick's being played. The curtain
  // can end a paused show, but its own claims say that it moves nothing.
  claim every method except [drop_curtain] {
    old @phase == :playing or identical(@performance, old @performance)
  }
  claim every method except [play_tick, drop_curtain] { identical(@performance, old @performance) }
  claim every method except [drop_curtain] {
    @performance.is_cut_short == old @performance.is_cut_short
  }

pub fn Game.new(night: Night, player: Player = :you) -> Game {
  claim result.phase == :ready and result.performance.night == night and result.player == player

  Game { player, performance: Performance(night) }
}

pub fn Game.is_moon_still(self) -> Bool {
  claim if @player == :you { result == (@phase == :playing and @holds.size > 0) }
  claim if @player == :teacher {
    result == (@phase == :playing and is_teacher_holding(@performance.night, @performance.tick))
  }

  match @player {
    :you => not @holds.is_empty()
    :teacher => @phase == :playing and is_teacher_holding(@performance.night, @performance.tick)
  }
}

pub fn Game.is_holding(self, hold: Hold) -> Bool { @holds.has(hold) }

pub fn Game.can_press(self) -> Bool {
  claim result == not @performance.is_over()

  @phase is :ready | :playing | :paused
}

pub fn Game.start(edit self) {
  claim @phase == if @performance.is_over() { old @phase } else { :playing }
  claim @holds == old @holds

  if @can_press() { @phase = :playing }
}

pub fn Game.press(edit self, hold: Hold) {
  claim @phase == old @phase
  claim @is_holding(hold) == (@phase == :playing and @player == :you)
  claim every other: Hold {
    other == hold or @is_holding(other) == old @is_holding(other)
  }

  if @phase == :playing and @player == :you { @holds.add(hold) }
}

pub fn Game.release(edit self, hold: Hold) {
  claim @phase == old @phase
  claim every other: Hold {
    @is_holding(other) == (other != hold and old @is_holding(other))
  }

  @holds.swap_remove(hold)
}

pub fn Game.pause(edit self) {
  claim @phase == if old @phase == :playing { :paused } else { old @phase }

  if @phase == :playing { @phase = :paused }
  @holds = Set()
}

// Returns true on the one tick that ends the performance.
pub fn Game.play_tick(edit self) -> Bool {
  claim result == (@performance.is_over() and not old @performance.is_over())
  claim if result { @phase == :bowing } else { @phase == old @phase and @holds == old @holds }

  // The moon stands still for this tick just if something is held.
  claim if old @phase == :playing {
    @performance.night == old @performance.night
      and @performance.tick == old @performance.tick + 1
      and @performance.history.last()?.is_moon_still == old @is_moon_still()
  }

  if @phase != :playing { return false }

  @performance.advance(@is_moon_still())
  if not @performance.is_over() { return false }

  @holds = Set()
  @phase = :bowing
  true
}

// Whether there's a Curtain button, which may still have to wait for a latecomer.
pub fn Game.has_curtain(self) -> Bool {
  claim result == (@player == :you and @performance.is_lost() and @phase is :playing | :paused)

  @player == :you and @performance.is_lost() and not @performance.is_over()
}

// Returns true if it ended the performance.
pub fn Game.drop_curtain(edit self) -> Bool {
  claim result
    == (old @has_curtain()
      and every seat in old @performance.seats { seat.arrival <= old @performance.tick })
  claim if result { @phase == :bowing } else { identical(self, old self) }

  // Nobody moves, and no picture changes.
  claim @performance.night == old @performance.night
    and @performance.tick == old @performance.tick
    and @performance.moon_steps == old @performance.moon_steps
    and identical(@performance.seats, old @performance.seats)
    and identical(@performance.history, old @performance.history)

  // It never throws away a win, or earns a star.
  claim if result {
    old @performance.is_lost() and Score.of(@performance).stars(@performance.night) == 0
  }

  if not @has_curtain() or not @performance.can_be_cut_short() { return false }

  @performance.cut_short()
  @holds = Set()
  @phase = :bowing
  true
}

pub fn Game.end_bow(edit self) {
  claim @phase == if old @phase == :bowing and @player == :you { :over } else { old @phase }
  claim @holds == old @holds

  if @phase == :bowing and @player == :you { @phase = :over }
}
