// The five nights of the week, with the stars that each has earned, and then the tour.
import browser
import widgets/tabs
import ./nights { Night }
import ./script
import ./stars { Stars }
import ./state
import ./tour { show_count }

type Tab = day(Night) | tour

const all_tabs = nights.week.map(night => Tab.day(night)) + [Tab.tour]

pub view Week() {
  <div class="week" on.mount={element.on_keydown(key => stop_stray_key(key), capture: true)}>
    <tabs.Tabs
      id="nights"
      aria-label="Nights"
      items={all_tabs}
      selected={tab_of(state.performance.night)}
      on.select={open(value)}
    >
      view label(tab) {
        match tab {
          :day(night) => {
            <span class="day">{script.name(night).first_bytes(3)}</span>
            <Stars count={state.records.stars_on(night)}/>
          }
          :tour => {
            won = state.records.shows_won()
            <span class="day">"Tour"</span>
            <span class="shows-won" role="img" aria-label="{won} of {show_count} shows won">
              "{won} won"
            </span>
          }
        }
      }
    </tabs.Tabs>
  </div>
}

fn tab_of(night: Night) -> Tab {
  if night is :tour(_) { :tour } else { :day(night) }
}

fn open(tab: Tab) {
  match tab {
    :day(night) => state.choose(night)
    :tour => state.choose(:tour(state.records.first_unwon_show()))
  }
}

// The tabs don't say whether a key or a click chose a night, so a key has to be stopped before it
// gets to them.
fn stop_stray_key(event: KeyboardEvent) {
  // With these held, an arrow key is the browser's own, and the tabs ignore it.
  is_shortcut = event.alt_key or event.ctrl_key or event.meta_key
  is_move = event.key is "ArrowLeft" | "ArrowRight" | "Home" | "End" and not is_shortcut
  if state.is_under_way and (is_move or event.key == "Enter") {
    event.stop_propagation()
    event.prevent_default()
  }
}
