// What the programme says about each night, and what the children sing.
import ./nights { Night }

pub table day(night: Night) -> Str {
  :rehearsal  => "Monday"
  :opening    => "Tuesday"
  :matinee    => "Wednesday"
  :latecomers => "Thursday"
  :closing    => "Friday"
}

pub table title(night: Night) -> Str {
  :rehearsal  => "Dress rehearsal"
  :opening    => "Opening night"
  :matinee    => "The moon has shrunk"
  :latecomers => "Trouble in the car park"
  :closing    => "Closing night"
}

pub table blurb(night: Night) -> Str {
  :rehearsal  => "Six parents have sneaked in. Each expects a total eclipse from their own seat."
  :opening    => "Twice as many have come, and some of them like to sit near the exits."
  :matinee    => "It was left out in the rain. Its shadow now only just reaches the back corners."
  :latecomers => "Four parents are still looking for a space. An eclipse of their coat won't do."
  :closing    => "It's a full house, and someone has given the sun three slices of cake."
}

pub fn verse(night: Night) -> Str {
  match night {
    :rehearsal => """
      Twin-kle, twin-kle, lit-tle sun,
      Back and forth you have to run.
      Round and round the moon must go,
      Some-times stop-ping, just for show.
      Twin-kle, twin-kle, lit-tle sun,
      Now our song is near-ly done.
      """
    :opening => """
      Wel-come, wel-come, mums and dads,
      Hold-ing up your phones and pads.
      Sor-ry that the chairs are small,
      They're the big-gest in the hall.
      Wel-come, wel-come, ev-ery-one,
      Now our song is near-ly done.
      """
    :matinee => """
      Some-one left the moon out-side,
      And it shrank be-fore it dried.
      Gran is sit-ting at the back,
      Un-der-neath an an-o-rak.
      Will she see it hide the sun?
      Now our song is near-ly done.
      """
    :latecomers => """
      Dad-dy's park-ing, Mum-my's late,
      Some-one's van has blocked the gate.
      Sor-ry, sor-ry, mind your feet,
      I be-lieve that that's my seat.
      In they tip-toe, one by one,
      Now our song is near-ly done.
      """
    :closing => """
      Who has fed the sun a cake?
      What a ter-ri-ble mis-take.
      Ev-ery seat is full to-night,
      Lit-tle moon, please get it right.
      Thank you, thank you, ev-ery-one,
      Now our song is near-ly done.
      """
  }
}
