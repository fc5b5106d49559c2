// The state of the page: which night it is, how far the song has got, and what's being held down.
import storage
import ./nights { Night, ticks_per_second }
import ./performance { Performance }
import ./records { Records }
import ./score { Score }
import ./sound

pub type Phase = ready | playing | paused | bowing | over

// The moon stands still until every one of these has been let go.
pub type Hold = pointer(id: Int) | key(name: Text)

live saved = storage.slot("eclipse-records", Records {})
pub live records = @saved.value

pub var phase = Phase.ready
pub var performance = Performance(@records.first_unwon())
var holds = Set<Hold>()

pub live is_moon_still = @phase == :playing and not @holds.is_empty()
pub live can_press = @phase is :ready | :playing | :paused

pub fn choose(night: Night) {
  @performance = Performance(night)
  @holds = Set()
  @phase = :ready
}

pub fn start() {
  sound.wake()
  if @phase == :ready { sound.play_beat(0) }
  if @can_press { @phase = :playing }
}

// A press starts the song too, so that a paused player can come back with the moon still.
pub fn press(hold: Hold) {
  start()
  if @phase == :playing { @holds.add(hold) }
}

pub fn release(hold: Hold) {
  if @holds.has(hold) { sound.wake() }
  @holds.swap_remove(hold)
}

pub fn pause() {
  if @phase == :playing { @phase = :paused }
  @holds = Set()
}

// The page isn't told about a key that's let go in another window.
task pause_when_away {
  loop {
    await Window.wait_for(["blur", "visibilitychange"])
    pause()
  }
}

const tick_ms = 1000.0 / F64(ticks_per_second)

// If the browser stalls for longer than this, the song waits for it.
const longest_frame_ms = 100.0

task play {
  run while @phase == :playing

  var last_frame = await Window.next_frame(), unplayed_ms = 0.0
  while not @performance.is_over() {
    now = await Window.next_frame()
    unplayed_ms += min(now - last_frame, longest_frame_ms)
    last_frame = now
    while unplayed_ms >= tick_ms {
      unplayed_ms -= tick_ms
      play_tick()
    }
  }

  finish()
}

fn play_tick() {
  (beat, eclipses) = (@performance.beat(), @performance.eclipse_count())
  @performance.advance(@is_moon_still)
  if @performance.beat() > beat { sound.play_beat(@performance.beat()) }
  if @performance.eclipse_count() > eclipses { sound.play_shutter(@performance.eclipse_count()) }
}

fn finish() {
  sound.play_applause(@performance.eclipse_count())
  (night, score) = (@performance.night, Score.of(@performance))
  @saved.change(it => it.enter(night, score))
  @holds = Set()
  @phase = :bowing
}

// The bow also keeps a late press from landing on one of the album's buttons.
task take_a_bow {
  run while @phase == :bowing

  await sleep(2s)
  @phase = :over
}
