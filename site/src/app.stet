// A game about giving every parent at a school play a total eclipse from their own seat.
import widgets/tabs
import ./album { Album }
import ./contact_sheet { ContactSheet }
import ./controls { HoldButton, Holdable, SideButtons }
import ./hall { Hall }
import ./instructions { Instructions }
import ./score { Score, in_seconds }
import ./script
import ./show
import ./song_sheet { SongSheet }
import ./sound
import ./week { Week }

// The page saves nothing but a finished night's record, and whether the sound is on.
claim never uses Storage.set except [show.save_record, sound.toggle]

view Page() {
  <div class="page dark" on.keydown={controls.key_down(event)} on.keyup={controls.key_up(event)}>
    <header>
      <h1>"Eclipse " <small>"at the School Play"</small></h1>
      <Week/>
      <SideButtons/>
    </header>
    <main>
      <tabs.Panel id="nights">
        if show.phase == :over {
          <Album performance={show.performance} on.choose={show.choose(value)}/>
        } else {
          <Theater/>
        }
      </tabs.Panel>
    </main>
  </div>
}

view Theater() {
  <div class="theater">
    <div class="hall">
      <Holdable is_enabled={show.phase == :playing}>
        <Hall performance={show.performance} is_moon_still={show.is_moon_still}/>
      </Holdable>
      if show.phase == :paused { <p class="notice">"Paused"</p> }
      if show.phase == :bowing {
        <p class="notice">
          if show.performance.is_won() { "Everyone saw it!" } else { "The song is over" }
        </p>
      }
    </div>
    <div class="console">
      <SongSheet performance={show.performance}/>
      <HoldButton/>
    </div>
    <Programme/>
  </div>
}

view Programme() {
  live night = show.performance.night

  <aside class="programme">
    <hgroup>
      <p>{script.name(@night)}</p>
      <h2>{script.title(@night)}</h2>
    </hgroup>
    if show.phase == :ready {
      <p>{script.blurb(@night)}</p>
      <Instructions/>
      if show.records.best_on(@night) is some(best) {
        <p class="record">"Your best: {describe(best)}"</p>
      }
    } else {
      <p class="tally" role="status">
        <strong>"{show.performance.eclipse_count()} of {show.performance.seats.size}"</strong>
        " have seen a total eclipse"
      </p>
      <ContactSheet seats={show.performance.seats} is_night_over={show.performance.is_over()}/>
    }
  </aside>
}

fn describe(score: Score) -> Text {
  if score.missed == 0 {
    "everyone, in {in_seconds(score.ticks)}"
  } else {
    "all but {score.missed}"
  }
}
