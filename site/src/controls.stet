// The one button, and the other ways to hold it down.
import icons { Icon }
import ./game { Phase }
import ./sound
import ./state

table button_label(phase: Phase, is_lesson: Bool, is_moon_still: Bool) -> Str {
  :ready   | _     | _     => "Start the song"
  :playing | false | false => "Hold to stop the moon"
  :playing | false | true  => "Let go to walk on"
  :playing | true  | false => "Watch the teacher"
  :playing | true  | true  => "The teacher is holding"
  :paused  | _     | _     => "Carry on"
  _        | _     | _     => "Take a bow!"
}

pub view HoldButton() {
  <Holdable on.press={state.press(:pointer(value.id))}>
    <button
      id="hold"
      class="plain hold"
      class.lesson={state.is_lesson}
      class.held={state.is_moon_still}
      autofocus
      aria-disabled={not state.can_press}
      on.keydown={if event.key is " " | "Enter" { hold_key(event) }}
      // A screen reader sends a click that no press came before.
      on.click={if event.click_count == 0 { state.start() }}
    >
      {button_label(state.phase, state.is_lesson, state.is_moon_still)}
    </button>
  </Holdable>
}

pub view SideButtons() {
  <div class="side-buttons" on.keydown={keep_space(event)}>
    <button
      class="ghost icon"
      aria-label="Pause"
      disabled={state.phase != :playing}
      on.click={
        state.pause()
        Window.focus("hold")
      }
    >
      <Icon name={icons.pause}/>
    </button>
    <button
      class="ghost icon"
      aria-label="Start again"
      disabled={state.phase == :ready}
      on.click={
        state.choose(state.performance.night)
        Window.focus("hold")
      }
    >
      <Icon name={icons.rotate_ccw}/>
    </button>
    <button
      class="ghost icon"
      aria-label={if sound.is_on { "Mute" } else { "Unmute" }}
      on.click={sound.toggle()}
    >
      <Icon name={if sound.is_on { icons.volume_2 } else { icons.volume_x }}/>
    </button>
  </div>
}

// Before the song and in a pause, a new press of Space is for the button that has the focus.
pub fn keep_space(event: KeyEvent) {
  if event.key == " " and not event.repeat and state.phase is :ready | :paused {
    event.stop_propagation()
  }
}

// Makes whatever is drawn inside it a place to press. If the caller takes a press as a hold, this
// lets go of it when the pointer is lifted, wherever that is.
pub view Holdable(children: view(), on.press: PointerEvent, is_enabled: Bool = true) {
  <div
    class.holdable={is_enabled}
    on.pointerdown={if is_enabled and event.button == 0 { on.press(event) }}
    // Having this handler is what makes the element follow the pointer outside its edges.
    on.pointermove={}
    on.pointerup={state.release(:pointer(event.id))}
    on.pointercancel={state.release(:pointer(event.id))}
    // A long press on a touch screen would open a menu.
    on.contextmenu={if is_enabled { event.prevent_default() }}
  >
    children()
  </div>
}

// Until the album comes, Space is the game's wherever the focus is, unless a control has kept it.
pub fn key_down(event: KeyEvent) {
  match event.key {
    // A key that's still down from the song mustn't press whatever has the focus next.
    " " | "Enter" if event.repeat => event.prevent_default()
    " " if state.phase != :over => hold_key(event)
    "Escape" => state.pause()
    else => return
  }
}

pub fn key_up(event: KeyEvent) {
  // Some browsers click the focused button when Space comes up, whatever happened as it went down.
  if state.is_under_way { event.prevent_default() }
  state.release(:key(event.key))
}

fn hold_key(event: KeyEvent) {
  event.prevent_default()

  // A key that was already down mustn't undo a pause.
  if not event.repeat { state.press(:key(event.key)) }
}
