// The song, which is the game's clock. It goes to the tune of "Twinkle, Twinkle, Little Star".

pub const line_count = 6
pub const beats_per_line = 8
pub const beat_count = line_count * beats_per_line

// Each line has seven notes, and the last is held for two beats.
pub const notes_per_line = 7

// These are in semitones above the key note.
const melody = [
  [0, 0, 7, 7, 9, 9, 7],
  [5, 5, 4, 4, 2, 2, 0],
  [7, 7, 5, 5, 4, 4, 2],
  [7, 7, 5, 5, 4, 4, 2],
  [0, 0, 7, 7, 9, 9, 7],
  [5, 5, 4, 4, 2, 2, 0],
]

// The left hand plays on every other beat.
const bass = [
  [-12, -8, -7, -8],
  [-10, -12, -17, -12],
  [-8, -10, -12, -17],
  [-8, -10, -12, -17],
  [-12, -8, -7, -8],
  [-10, -12, -17, -12],
]

pub type Beat = Int where 0 <= it < beat_count

// Returns the note that starts on this beat, or none if the last one is still being held.
pub fn note_on(beat: Beat) -> Int? { melody[beat / beats_per_line].get(beat % beats_per_line) }

pub fn bass_on(beat: Beat) -> Int? {
  if beat % 2 == 0 { bass[beat / beats_per_line][beat % beats_per_line / 2] } else { none }
}

// A line of a verse, split after the syllable that's being sung.
pub data Lyric { sung: Text, unsung: Text }

// A verse is written with a hyphen between the syllables of each word.
pub fn lyric_on(verse: Str, beat: Beat) -> Lyric {
  line = verse.lines()[beat / beats_per_line]
  var lyric = Lyric { sung: "", unsung: "" }
  for index, syllable in syllables(line) {
    if index <= beat % beats_per_line { lyric.sung += syllable } else { lyric.unsung += syllable }
  }

  lyric
}

// Each syllable keeps the space that follows it.
pub fn syllables(line: Str) -> List<Text> {
  line.replace(" ", " -").split('-').list().map(syllable => "{syllable}")
}
