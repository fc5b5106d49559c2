// A game about giving every parent at a school play a total eclipse from their own seat.
import widgets/tabs
import ./album { Album }
import ./contact_sheet { ContactSheet }
import ./controls { HoldButton, Holdable, SideButtons }
import ./curtain { Curtain, WhyCurtainWaits }
import ./double_click { stop_second_press }
import ./hall { Hall }
import ./instructions { Instructions }
import ./leavers { Departures, why_lost }
import ./nights { Night }
import ./performance { Performance }
import ./score { Score, in_seconds }
import ./script
import ./show
import ./show_picker { ShowPicker }
import ./song_sheet { SongSheet }
import ./sound
import ./stars { Stars }
import ./week { Week }

// The page saves nothing but a finished night's record, and whether the sound is on.
claim never uses Storage.set except [show.save_record, sound.toggle]

view Page() {
  <div class="page dark" on.keydown={controls.key_down(event)} on.keyup={controls.key_up(event)}>
    <header>
      <h1>"Eclipse " <small>"at the School Play"</small></h1>
      <Week/>
      <SideButtons/>
    </header>
    <main>
      <tabs.Panel id="nights">
        if show.phase == :over {
          <Album
            performance={show.performance}
            on.choose={show.choose(value)}
            on.show_me={show.show_me(value)}
          />
        } else {
          <Theater/>
        }
      </tabs.Panel>
    </main>
  </div>
}

view Theater() {
  <div class="theater">
    <div class="hall">
      <Holdable is_enabled={show.phase is :ready | :playing and not show.is_lesson}>
        <div on.pointerdown={stop_second_press(event)}>
          <Hall performance={show.performance} is_moon_still={show.is_moon_still}/>
        </div>
      </Holdable>
      <Notice/>
    </div>
    <div class="console">
      <SongSheet performance={show.performance} has_bands={show.has_been_taught}/>
      <HoldButton/>
    </div>
    <Programme/>
  </div>
}

view Notice() {
  match show.phase {
    :paused => <p class="notice">"Paused"</p>
    :playing if show.is_lesson => <p class="notice slim">"The teacher is playing"</p>
    :bowing if show.is_lesson => <p class="notice">
      "The teacher gets " <Stars count={Score.of(show.performance).stars(show.performance.night)}/>
    </p>
    :playing if show.performance.is_lost() => <p class="notice slim">"The show is lost"</p>
    :bowing => <p class="notice">{last_word(show.performance)}</p>
    else => {}
  }
}

fn last_word(performance: Performance) -> Str {
  if performance.is_won() { return "Everyone saw it!" }
  if performance.ticks_left() == 0 { "The song is over" } else { "The show is lost" }
}

view Programme() {
  live night = show.performance.night

  <aside class="programme">
    <div class="billing">
      <hgroup>
        <p>{script.name(@night)}</p>
        <h2>{@night.title()}</h2>
      </hgroup>
      if @night is :tour(number) {
        <div class="tour-buttons">
          if show.has_curtain { <Curtain/> }
          <ShowPicker current={number}/>
        </div>
      }
    </div>
    if show.phase == :ready {
      if @night is :tour(_) { <Departures performance={show.performance}/> }
      <p>{script.blurb(@night)}</p>
      <Instructions/>
      if show.records.best_on(@night) is some(best) {
        <p class="record">"Your best: {describe(best)}"</p>
      }
    } else {
      if show.is_lesson { <p class="lesson">{describe_lesson(@night)}</p> }
      <p class="tally" role="status">
        <strong>"{show.performance.eclipse_count()} of {show.performance.seats.size}"</strong>
        " have seen a total eclipse"
        if show.performance.is_lost() { " " <span class="lost">{why_lost(show.performance)}</span> }
        if show.has_curtain { <WhyCurtainWaits/> }
      </p>
      <ContactSheet performance={show.performance}/>
    }
  </aside>
}

fn describe(score: Score) -> Text {
  if score.missed == 0 {
    "everyone, in {in_seconds(score.ticks)}"
  } else {
    "all but {score.missed}"
  }
}

fn describe_lesson(night: Night) -> Text {
  holds = night.lesson().map(hold => "from {in_seconds(hold.from)} to {in_seconds(hold.to)}")
  "The teacher holds {holds.join(", then ")}."
}
