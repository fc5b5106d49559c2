// The shows of the tour, which tour.stet reads. Players keep a record for each number, so a show
// that has been released mustn't change.
//
// Number | the moon's radius and lap, the sun's lap, and ticks per beat | chart | leavers |
// the teacher's holds | venue
  1 | 480 800 800 70 | o...o... ..o....o ...o.o.. | B8:1 | 50-350 | St Anne's Church Hall
