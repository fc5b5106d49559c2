// How the teacher plays a night.

// The button goes down once the tick `from` has been played, and comes up after the tick `to`.
pub data TeachersHold { from: Int, to: Int }

// The holds are written as "40-180 730-1230".
pub fn read_lesson(text: Str) -> List<TeachersHold> {
  text.words().list().map(word => {
    [some(from), some(to)] =
      word.split('-').list().map(part => part.to_int()) else panic("a hold should be two ticks")
    TeachersHold { from, to }
  })
}
