// The line that's being sung, and how much of the song is left. A mark shows when each star is
// lost.
import ./nights { ticks_per_second }
import ./performance { Performance }
import ./score { star_lines }
import ./script
import ./song

pub view SongSheet(performance: Performance) {
  live beat = performance.beat()
  live verse = script.verse(performance.night)
  live lyric = song.lyric_on(@verse, @beat)
  live played = F64(performance.tick) / F64(performance.night.song_ticks())

  <div class="sheet">
    <p class="lyric"><span class.sung={performance.tick > 0}>{@lyric.sung}</span>{@lyric.unsung}</p>
    <p class="time-left">"{performance.ticks_left().ceil_div(ticks_per_second)} s left"</p>
    <div class="track" aria-hidden={true}>
      <div class="played" style.width="{(@played * 100.0).round_to(1)}%"></div>
      for line in star_lines {
        <span
          class="mark"
          class.passed={is_too_late(performance, line)}
          style.left="{line * 100 / song.line_count}%"
        >
          "★"
        </span>
      }
    </div>
  </div>
}

fn is_too_late(performance: Performance, line: Int) -> Bool {
  earliest_win = if performance.is_won() { performance.tick } else { performance.tick + 1 }
  performance.is_lost() or earliest_win > line * performance.night.ticks_per_line()
}
