// The few words that are shown over the hall, such as "Paused".
import ./performance { Performance }
import ./score { Score }
import ./stars { Stars }
import ./state

pub view Notice() {
  match state.phase {
    :paused => <p class="notice">"Paused"</p>
    :playing if state.is_lesson => <p class="notice slim">"The teacher is playing"</p>
    :bowing if state.is_lesson => <p class="notice">
      "The teacher gets "
      <Stars count={Score.of(state.performance).stars(state.performance.night)}/>
    </p>
    :playing if state.performance.is_lost() => <p class="notice slim">"The show is lost"</p>
    :bowing => <p class="notice">{last_word(state.performance)}</p>
    else => {}
  }
}

fn last_word(performance: Performance) -> Str {
  if performance.is_won() { return "Everyone saw it!" }
  if performance.ticks_left() == 0 { "The song is over" } else { "The show is lost" }
}
