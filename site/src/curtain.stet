// The button that ends a lost show early.
import ./controls { keep_space }
import ./show

pub view Curtain() {
  <button
    class="curtain"
    disabled={not show.performance.can_be_cut_short()}
    on.keydown={keep_space(event)}
    on.click={press()}
  >
    "Curtain"
  </button>
}

fn press() {
  show.drop_curtain()
  Window.focus("hold")
}
