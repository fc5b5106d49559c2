// What the programme says about each night, and what the children sing.
import ./nights { Night }

pub table name(night: Night) -> Text {
  :rehearsal    => "Monday"
  :opening      => "Tuesday"
  :matinee      => "Wednesday"
  :latecomers   => "Thursday"
  :closing      => "Friday"
  :tour(number) => "Show {number}"
}

pub table blurb(night: Night) -> Str {
  :rehearsal  => "Six parents have sneaked in. Each expects a total eclipse from their own seat."
  :opening    => "Twice as many have come, and some of them like to sit near the exits."
  :matinee    => "It was left out in the rain. Its shadow now only just reaches the back corners."
  :latecomers => "Four parents are still looking for a space. An eclipse of their coat won't do."
  :closing    => "It's a full house, and someone has given the sun three slices of cake."
  :tour(_)    => "A green sign counts down to when a parent leaves. Reach them in time."
}

pub fn verse(night: Night) -> Str {
  match night {
    :rehearsal => """
      Twin-kle, twin-kle, lit-tle sun,
      Back and forth you have to run.
      Round and round the moon must go,
      Some-times stop-ping, just for show.
      Twin-kle, twin-kle, lit-tle sun,
      Now our song is near-ly done.
      """
    :opening => """
      Wel-come, wel-come, mums and dads,
      Hold-ing up your phones and pads.
      Sor-ry that the chairs are small,
      They're the big-gest in the hall.
      Wel-come, wel-come, ev-ery-one,
      Now our song is near-ly done.
      """
    :matinee => """
      Some-one left the moon out-side,
      And it shrank be-fore it dried.
      Gran is sit-ting at the back,
      Un-der-neath an an-o-rak.
      Will she see it hide the sun?
      Now our song is near-ly done.
      """
    :latecomers => """
      Dad-dy's park-ing, Mum-my's late,
      Some-one's van has blocked the gate.
      Sor-ry, sor-ry, mind your feet,
      I be-lieve that that's my seat.
      In they tip-toe, one by one,
      Now our song is near-ly done.
      """
    :closing => """
      Who has fed the sun a cake?
      What a ter-ri-ble mis-take.
      Ev-ery seat is full to-night,
      Lit-tle moon, please get it right.
      Thank you, thank you, ev-ery-one,
      Now our song is near-ly done.
      """
    :tour(number) => tour_verses[(number - 1) % tour_verses.size]
  }
}

// The shows take these in turn.
const tour_verses: List<Text> = [
  """
    Pack the moon and pack the sun,
    Off we go, the tour's be-gun.
    Some of you have trains to catch,
    Some have got a foot-ball match.
    Please don't go, it's just got fun,
    Now our song is near-ly done.
    """,
  """
    Six-teen chil-dren, one small bus,
    Please be ve-ry kind to us.
    Tree was sick and Sun was too,
    Moon has on-ly got one shoe.
    Still, the show has got to run,
    Now our song is near-ly done.
    """,
  """
    Who's that reach-ing for a coat?
    Wait un-til the fi-nal note.
    Yes, we know the me-ter's fed
    On-ly till it's time for bed.
    Mind the door, and please don't run,
    Now our song is near-ly done.
    """,
  """
    Dif-ferent cur-tains, dif-ferent floor,
    Have we played this hall be-fore?
    Miss has got the map all wrong,
    That is why we took so long.
    Tea is free, and so's the bun,
    Now our song is near-ly done.
    """,
  """
    Some-one's left the ov-en on,
    Blink, and half the row has gone.
    Hur-ry, hur-ry, lit-tle moon,
    Gran-dad's ta-xi's com-ing soon.
    Catch him quick, and hide the sun,
    Now our song is near-ly done.
    """,
  """
    Moon is most-ly stick-y tape,
    Sun is slight-ly out of shape.
    Miles and miles in-side a van,
    We are do-ing all we can.
    Card-board weighs a-bout a ton,
    Now our song is near-ly done.
    """,
  """
    Jin-gle, jin-gle, go the keys,
    Sit a mo-ment long-er, please.
    Dog needs walk-ing, cat needs tea,
    There is some-thing you should see.
    Here's the moon and there's the sun,
    Now our song is near-ly done.
    """,
]
