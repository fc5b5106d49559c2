// All the shows of the tour, with their stars, to pick one from.
import viewport
import widgets/dialog
import ./controls { keep_space }
import ./hall_press { guard_hall_after }
import ./stars { Stars }
import ./state
import ./tour { ShowNumber, show_count }

// It can't be opened in the song or the bow, so no key can change the show then.
pub view ShowPicker(current: ShowNumber) {
  var is_open = false

  <button
    class="all-shows"
    aria-haspopup="dialog"
    disabled={state.is_under_way}
    on.keydown={keep_space(event)}
    on.click={@is_open = true}
  >
    "All shows"
  </button>
  if @is_open {
    <dialog.Dialog
      class="picker"
      aria-label="All shows"
      on.pointerdown={guard_hall_after(event)}
      on.close={@is_open = false}
    >
      <header>
        <h2>"{state.records.shows_won()} of {show_count} shows won"</h2>
        <button on.click={@is_open = false}>"Close"</button>
      </header>
      <Shows
        current={current}
        on.pick={
          @is_open = false
          state.choose(:tour(value))
          Window.focus("hold")
        }
      />
      <p class="wide-only">"The arrow keys move among the shows, or you can type a number."</p>
    </dialog.Dialog>
  }
}

view Shows(current: ShowNumber, on.pick: ShowNumber) {
  // The Tab key stops only at this one.
  var focused = current
  var typed = 0
  live columns = if viewport.width < 560 { 5 } else { 10 }

  fn move_focus(event: KeyEvent) {
    // Enter that's still down from opening the list mustn't pick from it.
    if event.key == "Enter" and event.repeat { event.prevent_default() }
    if event.alt or event.ctrl or event.meta { return }

    @typed = typed_after(@typed, event.key)
    target = if @typed > 0 { @typed } else { moved(event.key, @focused, @columns) else return }
    event.prevent_default()
    if ShowNumber.of(target) is some(number) { Window.focus("show-{number}") }
  }

  <div
    class="shows"
    style.grid-template-columns="repeat({@columns}, 1fr)"
    on.keydown={move_focus(event)}
  >
    for number in 1..=show_count {
      stars = state.records.stars_on(:tour(number))
      <button
        id="show-{number}"
        class="plain"
        class.won={stars > 0}
        aria-current={number == current}
        tabindex={if number == @focused { 0 } else { -1 }}
        autofocus={number == current}
        on.focus={@focused = number}
        on.click={on.pick(number)}
      >
        <b>"{number}"</b>
        <Stars count={stars}/>
      </button>
    }
  </div>
}

// A digit carries on the number that's being typed, or begins another if there's no such show.
fn typed_after(typed: Int, key: Str) -> Int {
  digit = key.to_int() else return 0
  if typed * 10 + digit <= show_count { typed * 10 + digit } else { digit }
}

table moved(key: Str, from: Int, columns: Int) -> Int? {
  "ArrowLeft"  | _ | _ => from - 1
  "ArrowRight" | _ | _ => from + 1
  "ArrowUp"    | _ | _ => from - columns
  "ArrowDown"  | _ | _ => from + columns
  "Home"       | _ | _ => 1
  "End"        | _ | _ => show_count
  _            | _ | _ => none
}
