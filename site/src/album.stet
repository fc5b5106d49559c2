// The end of a night: how it went, and the picture that each parent takes home.
import ./hall_press { guard_hall_after }
import ./keepsake { Keepsake }
import ./leavers { why_lost }
import ./nights { Night }
import ./performance { Performance }
import ./photo { Photo }
import ./score { Score, star_lines }
import ./script
import ./seating { chair_name }
import ./show_picker { ShowPicker }
import ./snapshot { Snapshot }
import ./stars { Stars }
import ./wording { time_rounded_down, time_rounded_up }

pub view Album(performance: Performance, on.choose: Night, on.show_me: Night) {
  var enlarged: Snapshot? = none
  live night = performance.night
  live score = Score.of(performance)
  live stars = @score.stars(@night)
  live onward = if performance.is_won() { @night.next() } else { none }

  <section class="album" on.pointerdown={guard_hall_after(event)}>
    <header>
      <div class="rating"><Stars count={@stars}/></div>
      <div class="words">
        if @night is :tour(_) {
          <p class="venue">"{script.name(@night)}: {@night.title()}"</p>
        }
        <h2>{headline(@score, performance.seats.size)}</h2>
        <p id="summary">
          {summary(performance)} " "
          if performance.is_lost() { {why_lost(performance)} } else { {advice(@night, @stars)} }
        </p>
      </div>
      <div class="row">
        <button
          class.primary={@onward is none}
          autofocus={@onward is none}
          aria-describedby="summary"
          on.click={on.choose(@night)}
        >
          "Play it again"
        </button>
        if @stars < star_lines.size { <button on.click={on.show_me(@night)}>"Show me"</button> }
        if @onward is some(next) {
          <button class="primary" autofocus aria-describedby="summary" on.click={on.choose(next)}>
            {invitation(next)}
          </button>
        }
        if @night is :tour(number) { <ShowPicker current={number}/> }
      </div>
    </header>
    <ul>
      for seat in performance.seats {
        snapshot = Snapshot.of(seat, last_tick: performance.tick) else continue
        <Print snapshot={snapshot} on.enlarge={@enlarged = snapshot}/>
      }
    </ul>
    if @enlarged is some(snapshot) {
      <Keepsake snapshot={snapshot} on.close={@enlarged = none}/>
    }
  </section>
}

view Print(snapshot: Snapshot, on.enlarge) {
  <li
    class.total={snapshot.picture.sight.eclipse == :total}
    style.rotate="{F64(snapshot.chair * 5 % 7 - 3) * 0.7}deg"
  >
    <button
      class="plain"
      aria-label="Enlarge the picture from seat {chair_name(snapshot.chair)}"
      on.click={on.enlarge()}
    >
      <Photo chair={snapshot.chair} picture={snapshot.picture} aria-hidden={true}/>
    </button>
    <b class="verdict">{snapshot.verdict()}</b>
    <q>{snapshot.remark()}</q>
    if snapshot.left_early { <span class="left-early">"Left early"</span> }
    <cite>{snapshot.owner()}</cite>
  </li>
}

fn invitation(next: Night) -> Text {
  if next is :tour(number) { "On to show {number}" } else { "On to {script.name(next)}" }
}

fn headline(score: Score, parents: Int) -> Str {
  if score.missed == 0 { return "A standing ovation" }
  if score.missed * 4 <= parents { "So very nearly" } else { "Polite applause" }
}

fn summary(performance: Performance) -> Text {
  parents = performance.seats.size
  if performance.is_won() {
    "All {parents} parents saw a total eclipse, in {time_rounded_up(performance.tick)}."
  } else {
    "{performance.eclipse_count()} of {parents} parents saw a total eclipse."
  }
}

fn advice(night: Night, stars: Int) -> Text {
  if stars == 0 {
    return "Stop the moon when a phone has a white ring, and wait for the shadow."
  }

  line = star_lines.get(stars) else return "Even the tree is impressed."
  "Do it in {time_rounded_down(line * night.ticks_per_line())} for another star."
}
