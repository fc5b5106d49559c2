// The five nights to choose from, with the stars that each has earned.
import widgets/tabs
import ./nights { Night }
import ./script
import ./show
import ./stars { Stars }

pub view Week() {
  <div class="week">
    <tabs.Tabs
      id="nights"
      aria-label="Nights"
      items={Night.all}
      selected={show.performance.night}
      on.select={show.choose(value)}
    >
      view label(night) {
        <span class="day">{script.day(night).first_bytes(3)}</span>
        <Stars count={show.records.stars_on(night)}/>
      }
    </tabs.Tabs>
  </div>
}
