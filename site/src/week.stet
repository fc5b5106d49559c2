// The five nights to choose from, with the stars that each has earned.
import browser
import widgets/tabs
import ./nights { Night }
import ./script
import ./show
import ./stars { Stars }

pub view Week() {
  <div class="week" on.mount={element.on_keydown(key => stop_stray_key(key), capture: true)}>
    <tabs.Tabs
      id="nights"
      aria-label="Nights"
      items={Night.all}
      selected={show.performance.night}
      on.select={show.choose(value)}
    >
      view label(night) {
        <span class="day">{script.day(night).first_bytes(3)}</span>
        <Stars count={show.records.stars_on(night)}/>
      }
    </tabs.Tabs>
  </div>
}

// The tabs don't say whether a key or a click chose a night, so a key has to be stopped before it
// gets to them.
fn stop_stray_key(event: KeyboardEvent) {
  // With these held, an arrow key is the browser's own, and the tabs ignore it.
  is_shortcut = event.alt_key or event.ctrl_key or event.meta_key
  is_move = event.key is "ArrowLeft" | "ArrowRight" | "Home" | "End" and not is_shortcut
  if show.is_under_way and (is_move or event.key == "Enter") {
    event.stop_propagation()
    event.prevent_default()
  }
}
