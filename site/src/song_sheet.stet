// The line that's being sung, and how much of the song is left.
import ./nights { ticks_per_second }
import ./performance { Performance }
import ./script
import ./song

pub view SongSheet(performance: Performance) {
  live beat = performance.beat()
  live verse = script.verse(performance.night)
  live lyric = song.lyric_on(@verse, @beat)

  <div class="sheet">
    <p class="lyric"><span class.sung={performance.tick > 0}>{@lyric.sung}</span>{@lyric.unsung}</p>
    <p class="time-left">"{performance.ticks_left().ceil_div(ticks_per_second)} s left"</p>
    <progress
      aria-label="The song"
      max={performance.night.song_ticks()}
      value={performance.tick}
    ></progress>
  </div>
}
