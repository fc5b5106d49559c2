import ./nights
import ./rule_helpers { all_nights, teachers_cues }

// Plays with nothing pressed, and asks for the curtain before every tick.
fn impatient(night: Night, player: Player) -> Game {
  var game = Game(night, player: player)
  game.start()
  while game.phase == :playing and not game.drop_curtain() { _ = game.play_tick() }
  game
}

test "the earliest curtain leaves everyone with a picture, in every show" {
  game = impatient(each(nights.shows), :you)
  expect game.phase == :bowing and game.performance.is_lost()
  expect game.performance.seats.all(seat => seat.best is not none)
}

test "the curtain doesn't come down in the week, or on the teacher" {
  for night in nights.week { expect impatient(night, :you).performance.ticks_left() == 0 }
  for night in nights.shows { expect impatient(night, :teacher).performance.is_won() }
}

test "the curtain comes down once, in the song or in a pause, and lets go of what was held" {
  var game = Game(:tour(94))
  game.start()
  for _ in 0..464 { _ = game.play_tick() }
  game.press(:key(" "))
  if each(true, false) { game.pause() }
  expect game.drop_curtain()
  expect game.phase == :bowing and not game.is_moon_still() and not game.has_curtain()
  expect not game.drop_curtain()
}

test "copying the teacher earns three stars, after a starting press of up to 0.3 seconds" {
  set_time_limit(120s)
  night = each(all_nights)
  cues = teachers_cues(night)
  for length in [0, 1, 15, 29, 30] {
    var game = Game(night)
    game.press(:pointer(1))
    while game.phase == :playing {
      if game.performance.tick == length { game.release(:pointer(1)) }
      if cues.find(game.performance.tick) is some(index) {
        if index % 2 == 0 { game.press(:key(" ")) } else { game.release(:key(" ")) }
      }

      _ = game.play_tick()
    }

    expect Score.of(game.performance).stars(night) == 3
  }
}
