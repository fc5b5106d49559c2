// A game about giving every parent at a school play a total eclipse from their own seat.
import widgets/tabs
import ./album { Album }
import ./contact_sheet { ContactSheet }
import ./controls { HoldButton, Holdable, SideButtons }
import ./curtain { Curtain, WhyCurtainWaits }
import ./double_click { stop_second_press }
import ./hall { Hall }
import ./instructions { Instructions }
import ./leavers { Departures, why_lost }
import ./nights { Night }
import ./performance { Performance }
import ./score { Score }
import ./script
import ./show_picker { ShowPicker }
import ./song_sheet { SongSheet }
import ./sound
import ./stars { Stars }
import ./state
import ./week { Week }
import ./wording { time_rounded_up }

// The page saves nothing but a finished night's record, and whether the sound is on.
claim never uses Storage.set except [state.save_record, sound.toggle]

view Page() {
  <div class="page dark" on.keydown={controls.key_down(event)} on.keyup={controls.key_up(event)}>
    <header>
      <h1>"Eclipse " <small>"at the School Play"</small></h1>
      <Week/>
      <SideButtons/>
    </header>
    <main>
      <tabs.Panel id="nights">
        if state.phase == :over {
          <Album
            performance={state.performance}
            on.choose={state.choose(value)}
            on.show_me={state.show_me(value)}
          />
        } else {
          <Theater/>
        }
      </tabs.Panel>
    </main>
  </div>
}

view Theater() {
  <div class="theater">
    <div class="hall">
      <Holdable is_enabled={state.phase is :ready | :playing and not state.is_lesson}>
        <div on.pointerdown={stop_second_press(event)}>
          <Hall performance={state.performance} is_moon_still={state.is_moon_still}/>
        </div>
      </Holdable>
      <Notice/>
    </div>
    <div class="console">
      <SongSheet performance={state.performance} has_marks={state.has_been_taught}/>
      <HoldButton/>
    </div>
    <Programme/>
  </div>
}

view Notice() {
  match state.phase {
    :paused => <p class="notice">"Paused"</p>
    :playing if state.is_lesson => <p class="notice slim">"The teacher is playing"</p>
    :bowing if state.is_lesson => <p class="notice">
      "The teacher gets "
      <Stars count={Score.of(state.performance).stars(state.performance.night)}/>
    </p>
    :playing if state.performance.is_lost() => <p class="notice slim">"The show is lost"</p>
    :bowing => <p class="notice">{last_word(state.performance)}</p>
    else => {}
  }
}

fn last_word(performance: Performance) -> Str {
  if performance.is_won() { return "Everyone saw it!" }
  if performance.ticks_left() == 0 { "The song is over" } else { "The show is lost" }
}

view Programme() {
  live night = state.performance.night

  <aside class="programme">
    <div class="billing">
      <hgroup>
        <p>{script.name(@night)}</p>
        <h2>{@night.title()}</h2>
      </hgroup>
      if @night is :tour(number) {
        <div class="tour-buttons">
          if state.has_curtain { <Curtain/> }
          <ShowPicker current={number}/>
        </div>
      }
    </div>
    if state.phase == :ready {
      if @night is :tour(_) { <Departures performance={state.performance}/> }
      <p>{script.blurb(@night)}</p>
      <Instructions/>
      if state.records.best_on(@night) is some(best) {
        <p class="record">"Your best: {describe(best)}"</p>
      }
    } else {
      if state.is_lesson { <p class="lesson">{describe_lesson(@night)}</p> }
      <p class="tally" role="status">
        <strong>"{state.performance.eclipse_count()} of {state.performance.seats.size}"</strong>
        " have seen a total eclipse"
        if state.performance.is_lost() {
          " " <span class="lost">{why_lost(state.performance)}</span>
        }
        if state.has_curtain { <WhyCurtainWaits/> }
      </p>
      <ContactSheet performance={state.performance}/>
    }
  </aside>
}

fn describe(score: Score) -> Text {
  if score.missed == 0 {
    "everyone, in {time_rounded_up(score.ticks)}"
  } else {
    "all but {score.missed}"
  }
}

fn describe_lesson(night: Night) -> Text {
  holds =
    night.lesson().map(hold => "from {time_rounded_up(hold.from)} to {time_rounded_up(hold.to)}")
  "The teacher holds {holds.join(", then ")}."
}
