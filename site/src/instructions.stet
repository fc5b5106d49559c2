// How to play, with one moment of the rehearsal to show why it's hard.
import ./captions
import ./nights { Night }
import ./photo { Photo }
import ./seat { Instant, Picture }
import ./seating { Chair, chair_name, eye_at }
import ./sight { sight_from }

const example = Instant {
  tick: 600,
  before: Night.rehearsal.scene(599, 0),
  scene: Night.rehearsal.scene(600, 0),
  is_moon_still: true,
}

const example_chairs: [Chair; 3] = [21, 13, 15]

pub view Instructions() {
  <ol>
    <li>
      "Sweep the " <b>"dark shadow"</b> " over the middle of every phone before the song ends."
    </li>
    <li><b>"Hold the button"</b> " or Space, and the moon stands still. The sun keeps running."</li>
    <li>
      "The " <b>"dashed outline"</b> " shows where the shadow would go if the moon stopped now."
    </li>
    <li>"When a phone gets a " <b>"white ring"</b> ", hold until the shadow gets there."</li>
  </ol>
  <figure>
    <figcaption>"The same moment, from three seats:"</figcaption>
    for chair in example_chairs {
      picture = Picture { instant: example, sight: sight_from(eye_at(chair), example.scene) }
      <div class="example">
        <Photo chair={chair} picture={picture} aria-hidden={true}/>
        "{chair_name(chair)} "
        <b>{captions.verdict(picture.sight)}</b>
      </div>
    }
  </figure>
}
