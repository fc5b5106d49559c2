// The column beside the hall. It says which night it is, and then how to play or how it's going.
import ./contact_sheet { ContactSheet }
import ./curtain { Curtain, WhyCurtainWaits }
import ./instructions { Instructions }
import ./leavers { Departures, why_lost }
import ./nights { Night }
import ./score { Score }
import ./script
import ./show_picker { ShowPicker }
import ./state
import ./wording { time_rounded_up }

pub view Programme() {
  live night = state.performance.night

  <aside class="programme">
    <div class="billing">
      <hgroup>
        <p>{script.name(@night)}</p>
        <h2>{@night.title()}</h2>
      </hgroup>
      if @night is :tour(number) {
        <div class="tour-buttons">
          if state.has_curtain { <Curtain/> }
          <ShowPicker current={number}/>
        </div>
      }
    </div>
    if state.phase == :ready {
      if @night is :tour(_) { <Departures performance={state.performance}/> }
      <p>{script.blurb(@night)}</p>
      <Instructions/>
      if state.records.best_on(@night) is some(best) {
        <p class="record">"Your best: {describe_best(best)}"</p>
      }
    } else {
      if state.is_lesson { <p class="lesson">{describe_lesson(@night)}</p> }
      <p class="tally" role="status">
        <strong>"{state.performance.eclipse_count()} of {state.performance.seats.size}"</strong>
        " have seen a total eclipse"
        if state.performance.is_lost() {
          " " <span class="lost">{why_lost(state.performance)}</span>
        }
        if state.has_curtain { <WhyCurtainWaits/> }
      </p>
      <ContactSheet performance={state.performance}/>
    }
  </aside>
}

fn describe_best(score: Score) -> Text {
  if score.missed == 0 {
    "everyone, in {time_rounded_up(score.ticks)}"
  } else {
    "all but {score.missed}"
  }
}

fn describe_lesson(night: Night) -> Text {
  holds =
    night.lesson().map(hold => "from {time_rounded_up(hold.from)} to {time_rounded_up(hold.to)}")
  "The teacher holds {holds.join(", then ")}."
}
