// What's written under each snapshot.
import ./families { Parent, parent_in }
import ./seating { Chair }
import ./sight { Sight }

// The share is rounded down, so only a total eclipse could read 100%.
pub fn verdict(sight: Sight) -> Text {
  match sight.eclipse {
    :total => "Total"
    :ring => "Ring {percent(sight)}"
    :partial => percent(sight)
    :missed => "Missed"
  }
}

// Until the night is over, a parent who has seen nothing may still see something.
pub fn verdict_so_far(sight: Sight, is_night_over: Bool) -> Text {
  if sight.eclipse == :missed and not is_night_over { "Not yet" } else { verdict(sight) }
}

fn percent(sight: Sight) -> Text {
  if sight.coverage < 10 { "Under 1%" } else { "{sight.coverage / 10}%" }
}

pub fn remark(chair: Chair, sight: Sight) -> Str {
  match sight.eclipse {
    :total => boast(parent_in(chair))
    :ring => "Very pretty, but I can still see the edges."
    :partial if sight.coverage >= 900 => "So close. I'll crop it."
    :partial if sight.coverage >= 500 => "The people next door saw more."
    :partial => "More of a nibble, really."
    :missed => "Was there meant to be an eclipse?"
  }
}

table boast(parent: Parent) -> Str {
  :a1 => "Worth leaving work early for."
  :a2 => "Ivy is the third star from the left."
  :a3 => "Astronomically sound."
  :a4 => "My boy is behind that, somewhere."
  :a5 => "I was up until two making that."
  :a6 => "Better than the one in 1999."
  :a7 => "This is going on the fridge."
  :a8 => "The tree was very good too."
  :b1 => "I've sent it to the whole family."
  :b2 => "I only came for the biscuits."
  :b3 => "I'm not crying. It's the hall."
  :b4 => "Bravo! Encore! Sorry."
  :b5 => "First time he's been out of sight all day."
  :b6 => "She never stands still at home."
  :b7 => "I thought I was filming."
  :b8 => "I brought the special glasses."
  :c1 => "Who turned the lights off?"
  :c2 => "I was awake for that one."
  :c3 => "The birds outside went quiet."
  :c4 => "Is this the right school?"
  :c5 => "Get that moon an agent."
  :c6 => "And from the back row, too!"
  :c7 => "Well worth the tiny chair."
  :c8 => "Bellissima! Is she eating enough?"
}
