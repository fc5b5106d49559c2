// What each parent says of their snapshot. Each has their own words for every kind of picture, so
// no album has the same remark twice.
import ./families { Parent, parent_in }
import ./glint { near_miss }
import ./seating { Chair }
import ./sight { Sight }

pub fn remark(chair: Chair, sight: Sight) -> Str {
  parent = parent_in(chair)
  match sight.eclipse {
    :total => on_a_total(parent)
    :ring => on_a_ring(parent)
    :partial if sight.coverage >= near_miss => on_a_near_miss(parent)
    :partial if sight.coverage >= 500 => on_a_big_bite(parent)
    :partial => on_a_nibble(parent)
    :missed => on_a_miss(parent)
  }
}

pub proof fn no_two_parents_say_the_same(chair: Chair, sight: Sight, other: Chair, theirs: Sight) {
  claim chair == other or remark(chair, sight) != remark(other, theirs)
}

table on_a_total(parent: Parent) -> Str {
  :a1 => "Worth leaving work early for."
  :a2 => "Ivy is the third star from the left."
  :a3 => "Astronomically sound."
  :a4 => "My boy is behind that, somewhere."
  :a5 => "I was up until two making that."
  :a6 => "Better than the one in 1999."
  :a7 => "This is going on the fridge."
  :a8 => "The tree was very good too."
  :b1 => "I've sent it to the whole family."
  :b2 => "I only came for the biscuits."
  :b3 => "I'm not crying. It's the hall."
  :b4 => "Bravo! Encore! Sorry."
  :b5 => "First time he's been out of sight all day."
  :b6 => "She never stands still at home."
  :b7 => "I thought I was filming."
  :b8 => "I brought the special glasses."
  :c1 => "Who turned the lights off?"
  :c2 => "I was awake for that one."
  :c3 => "The birds outside went quiet."
  :c4 => "Is this the right school?"
  :c5 => "Get that moon an agent."
  :c6 => "And from the back row, too!"
  :c7 => "Well worth the tiny chair."
  :c8 => "Bellissima! Is she eating enough?"
}

table on_a_ring(parent: Parent) -> Str {
  :a1 => "I left work early for a doughnut."
  :a2 => "Ivy has a hoop just like that."
  :a3 => "Annular, strictly speaking."
  :a4 => "That's my boy, all round the outside."
  :a5 => "I knew I'd cut it too small."
  :a6 => "The one in 1999 didn't have a crust."
  :a7 => "It looks like a fried egg in reverse."
  :a8 => "Trees have rings too, you know."
  :b1 => "Very pretty, but I can still see the edges."
  :b2 => "Now I fancy a party ring."
  :b3 => "A little halo. Oh, here I go again."
  :b4 => "Bravo for the middle part!"
  :b5 => "He's outgrown his hiding place."
  :b6 => "She'll grow into it."
  :b7 => "Is that circle the loading sign?"
  :b8 => "My glasses have rims like that."
  :c1 => "Somebody's put the wrong lid on."
  :c2 => "I've left rings like that on the table."
  :c3 => "The birds saw the rim and sang on."
  :c4 => "Is this the Olympics?"
  :c5 => "Darling, they've given her a ring light."
  :c6 => "From the back row, it's a bagel."
  :c7 => "Her costume's as small as this chair."
  :c8 => "The sun shows all round. Feed that moon!"
}

table on_a_near_miss(parent: Parent) -> Str {
  :a1 => "So close. I'll crop it."
  :a2 => "That sparkle isn't Ivy, is it?"
  :a3 => "A diamond ring. Close, but not totality."
  :a4 => "My boy always gets the last twinkle."
  :a5 => "One more inch of cardboard would do it."
  :a6 => "A whisker short of 1999."
  :a7 => "Nearly good enough for the fridge."
  :a8 => "So near. The tree held its breath."
  :b1 => "I'll tell the family it was total."
  :b2 => "All gone but the last crumb."
  :b3 => "That glint got me right in the eye."
  :b4 => "Brav... no, wait. Not quite."
  :b5 => "He just had to peek, didn't he?"
  :b6 => "One more step, sweetheart!"
  :b7 => "Did I leave my flash on?"
  :b8 => "One bright speck. Glasses stay on."
  :c1 => "Someone's left the landing light on."
  :c2 => "That twinkle woke me up."
  :c3 => "All the birds went quiet but one."
  :c4 => "Almost! Whoever's child that is."
  :c5 => "Upstaged by one sequin."
  :c6 => "So nearly, even from back here."
  :c7 => "If I'd leaned, the chair would have gone."
  :c8 => "Such a diamond! Who is she marrying?"
}

table on_a_big_bite(parent: Parent) -> Str {
  :a1 => "That's worth a half day, at least."
  :a2 => "Dim enough to pick out Ivy, I think."
  :a3 => "A respectable partial. I've taken notes."
  :a4 => "I can still see a good slice of my boy."
  :a5 => "It covered more on the kitchen table."
  :a6 => "We got about that much in Leeds."
  :a7 => "One for the side of the fridge."
  :a8 => "The tree would have covered the rest."
  :b1 => "The family says it's a banana."
  :b2 => "That's how I leave a biscuit."
  :b3 => "The people next door saw more."
  :b4 => "Bravo, as far as it went!"
  :b5 => "He never could hide properly."
  :b6 => "She's done the hard half."
  :b7 => "I'll film the rest next year."
  :b8 => "A fine crescent, through the glasses."
  :c1 => "Has it clouded over, dear?"
  :c2 => "Dim, but not enough for a nap."
  :c3 => "The birds only lowered their voices."
  :c4 => "Does the rest come after the interval?"
  :c5 => "A strong supporting role."
  :c6 => "A good chunk, for the back row."
  :c7 => "Hanging off the side, like me."
  :c8 => "Eat it all up, cara. You've left some."
}

table on_a_nibble(parent: Parent) -> Str {
  :a1 => "More of a nibble, really."
  :a2 => "Ivy would have covered more."
  :a3 => "Measurable. I'll say that for it."
  :a4 => "They've barely dented my boy."
  :a5 => "All that glue, for one corner."
  :a6 => "In 1999 it kept going."
  :a7 => "I could hide more with a fridge magnet."
  :a8 => "The tree gives more shade than that."
  :b1 => "The family asks what to look at."
  :b2 => "Who takes one bite and puts it back?"
  :b3 => "Not even enough for one tissue."
  :b4 => "A small bravo, for a small bite."
  :b5 => "Did she just bump into him?"
  :b6 => "She's only saying hello."
  :b7 => "I think I've filmed the trailer."
  :b8 => "Hardly worth unfolding the glasses."
  :c1 => "The moths have been at that sun."
  :c2 => "Wake me when she gets further."
  :c3 => "The birds barely looked up."
  :c4 => "Is the sun meant to be chipped?"
  :c5 => "Just a cameo, darling."
  :c6 => "From back here, it's a dent."
  :c7 => "I folded myself in half for that bit?"
  :c8 => "She eats like a little bird."
}

table on_a_miss(parent: Parent) -> Str {
  :a1 => "Was there meant to be an eclipse?"
  :a2 => "No eclipse, but Ivy twinkled nicely."
  :a3 => "A null result is still a result."
  :a4 => "Nothing got in my boy's way. Good lad."
  :a5 => "Up until two, and she walked right past."
  :a6 => "At least in 1999 we could blame clouds."
  :a7 => "The fridge can stay as it is."
  :a8 => "Never mind. I came for the tree."
  :b1 => "I've told the family it's a sunrise."
  :b2 => "No eclipse. There had better be biscuits."
  :b3 => "Not a shadow. Now I really am crying."
  :b4 => "Do I clap now? Has it happened?"
  :b5 => "There he is, every last bit of him."
  :b6 => "Wrong way, sweetheart!"
  :b7 => "Lovely footage of nothing happening."
  :b8 => "Can I get a refund on these glasses?"
  :c1 => "What a nice sunny day."
  :c2 => "Did I sleep through it?"
  :c3 => "The birds sang the whole way through."
  :c4 => "Maybe the eclipse is at the other school."
  :c5 => "The moon missed her cue, poor love."
  :c6 => "It never got as far as the back row."
  :c7 => "All that time in this chair, for daylight."
  :c8 => "So much sun! It's just like Napoli."
}
