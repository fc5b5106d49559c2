// How the teacher plays each night.
import ./nights { Night }
import ./tour

// The button goes down once the tick `from` has been played, and comes up after the tick `to`.
pub data Stop { from: Int, to: Int }

const monday = read_lesson("50-350")
const tuesday = read_lesson("40-350")
const wednesday = read_lesson("40-420")
const thursday = read_lesson("50-330")
const friday = read_lesson("40-180 730-1230")

pub fn lesson_for(night: Night) -> [Stop] {
  match night {
    :rehearsal => monday
    :opening => tuesday
    :matinee => wednesday
    :latecomers => thursday
    :closing => friday
    :tour(number) => tour.booking(number).lesson
  }
}

// Whether the teacher holds the button for the tick that comes after this one.
pub fn is_teacher_holding(night: Night, tick: Int) -> Bool {
  lesson_for(night).any(stop => stop.from <= tick < stop.to)
}

pub fn read_lesson(text: Str) -> List<Stop> {
  text.words().list().map(word => {
    [some(from), some(to)] =
      word.split('-').list().map(part => part.to_int()) else panic("a hold should be two ticks")
    Stop { from, to }
  })
}
