// The line that's being sung, and how much of the song is left. Each star is on the track at its
// deadline, and from Show me on, each of the teacher's holds is marked there.
import ./nights { Night }
import ./performance { Performance }
import ./score { star_lines }
import ./script
import ./song
import ./wording { countdown }

pub view SongSheet(performance: Performance, has_marks: Bool) {
  live beat = performance.beat()
  live verse = script.verse(performance.night)
  live lyric = song.lyric_on(@verse, @beat)

  <div class="sheet">
    <p class="lyric"><span class.sung={performance.tick > 0}>{@lyric.sung}</span>{@lyric.unsung}</p>
    <p class="time-left">"{countdown(performance.ticks_left())} left"</p>
    <div class="track" aria-hidden={true}>
      <div
        class="played"
        style.width="{percent_of_song(performance.tick, performance.night)}%"
      ></div>
      if has_marks {
        for hold in performance.night.lesson() key hold.from {
          <div
            class="teachers-mark"
            style.left="{percent_of_song(hold.from, performance.night)}%"
            style.width="{percent_of_song(hold.to - hold.from, performance.night)}%"
          ></div>
        }
      }
      for line in star_lines {
        <span
          class="track-star"
          class.passed={is_too_late(performance, line)}
          style.left="{line * 100 / song.line_count}%"
        >
          "★"
        </span>
      }
    </div>
  </div>
}

fn percent_of_song(ticks: Int, night: Night) -> F64 {
  (F64(ticks) / F64(night.song_ticks()) * 100.0).round_to(1)
}

fn is_too_late(performance: Performance, line: Int) -> Bool {
  earliest_win = if performance.is_won() { performance.tick } else { performance.tick + 1 }
  performance.is_lost() or earliest_win > line * performance.night.ticks_per_line()
}
