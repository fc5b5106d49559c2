// The word or figure that says how much a snapshot caught.
import ./sight { Sight }

// The share is rounded down, so only a total eclipse could read 100%.
pub fn verdict(sight: Sight) -> Text {
  match sight.eclipse {
    :total => "Total"
    :ring => "Ring {percent(sight)}"
    :partial => percent(sight)
    :missed => "Missed"
  }
}

// Until they go or the night is over, a parent who has seen nothing may still see something.
pub fn verdict_so_far(sight: Sight, is_final: Bool) -> Text {
  if sight.eclipse == :missed and not is_final { "Not yet" } else { verdict(sight) }
}

fn percent(sight: Sight) -> Text {
  if sight.coverage < 10 { "Under 1%" } else { "{sight.coverage / 10}%" }
}
