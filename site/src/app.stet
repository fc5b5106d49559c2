// A game about giving every parent at a school play a total eclipse from their own seat.
import widgets/tabs
import ./album { Album }
import ./controls { HoldButton, SideButtons }
import ./hall_press { HoldableHall }
import ./notice { Notice }
import ./programme { Programme }
import ./song_sheet { SongSheet }
import ./sound
import ./state
import ./week { Week }

// The page saves nothing but a finished night's record, and whether the sound is on.
claim never uses Storage.set except [state.save_record, sound.toggle]

view Page() {
  <div class="page dark" on.keydown={controls.key_down(event)} on.keyup={controls.key_up(event)}>
    <header>
      <h1>"Eclipse " <small>"at the School Play"</small></h1>
      <Week/>
      <SideButtons/>
    </header>
    <main>
      <tabs.Panel id="nights">
        if state.phase == :over {
          <Album
            performance={state.performance}
            on.choose={state.choose(value)}
            on.show_me={state.show_me(value)}
          />
        } else {
          <Theater/>
        }
      </tabs.Panel>
    </main>
  </div>
}

view Theater() {
  <div class="theater">
    <div class="hall">
      <HoldableHall/>
      <Notice/>
    </div>
    <div class="console">
      <SongSheet performance={state.performance} has_marks={state.has_been_taught}/>
      <HoldButton/>
    </div>
    <Programme/>
  </div>
}
