// The state of the page: which night it is, how far the song has got, and what's being held down.
import storage
import ./game { Game, Hold }
import ./nights { Night, ticks_per_second }
import ./records { Records }
import ./sound

live saved = storage.slot("eclipse-records", Records())
pub live records = @saved.value

// A Game's claims hold whatever the handlers and tasks do.
var game = Game(@records.first_unwon())

// The teacher's holds stay marked for this night. It's no part of the Game, so it can only guide.
var taught: Night? = none

pub live has_been_taught = @taught == @game.performance.night
pub live is_lesson = @game.player == :teacher
pub live phase = @game.phase
pub live is_under_way = @phase is :playing | :bowing
pub live performance = @game.performance
pub live is_moon_still = @game.is_moon_still()
pub live can_press = @game.can_press()
pub live has_curtain = @game.has_curtain()

pub fn choose(night: Night) {
  if @taught != night { @taught = none }
  @game = Game(night)
}

pub fn show_me(night: Night) {
  @taught = night
  @game = Game(night, player: :teacher)
  start()

  // The album may have been scrolled, and the song doesn't wait.
  Window.scroll("html", 0, 0)
}

pub fn start() {
  strike_up()
  @game.start()
}

pub fn press(hold: Hold) {
  strike_up()
  @game.press(hold)
}

fn strike_up() {
  sound.wake()
  if @phase == :ready { sound.play_beat(0) }
}

pub fn release(hold: Hold) {
  if @game.is_holding(hold) { sound.wake() }
  @game.release(hold)
}

pub fn pause() { @game.pause() }

pub fn drop_curtain() {
  if @game.drop_curtain() { finish() }
}

// The page isn't told about a key that's let go in another window.
task pause_when_away {
  loop {
    await Window.wait_for(["blur", "visibilitychange"])
    pause()
  }
}

const tick_ms = 1000.0 / F64(ticks_per_second)

// If the browser stalls for longer than this, the song waits for it.
const longest_frame_ms = 100.0

task play {
  run while @phase == :playing

  var last_frame = await Window.next_frame(), unplayed_ms = 0.0
  loop {
    now = await Window.next_frame()
    unplayed_ms += min(now - last_frame, longest_frame_ms)
    last_frame = now
    while unplayed_ms >= tick_ms {
      unplayed_ms -= tick_ms
      play_tick()
    }
  }
}

fn play_tick() {
  (beat, eclipses) = (@performance.beat(), @performance.eclipse_count())
  if @game.play_tick() { finish() }
  if @performance.beat() > beat { sound.play_beat(@performance.beat()) }
  if @performance.eclipse_count() > eclipses { sound.play_shutter(@performance.eclipse_count()) }
}

fn finish() {
  proved require @game.performance.is_over()

  if @game.player == :you { save_record(@game) }
  sound.play_applause(@performance.eclipse_count())
}

fn save_record(finished: Game) {
  // The teacher never earns the player anything.
  proved require finished.player == :you and finished.performance.is_over()

  @saved.change(it => it.enter(finished.performance))
}

// The bow also keeps a late press from landing on one of the album's buttons.
task take_a_bow {
  run while @phase == :bowing

  await sleep(2s)
  if @is_lesson { choose(@performance.night) } else { @game.end_bow() }
}
