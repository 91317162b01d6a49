// How a syllable colors a voice.

// The three lowest resonances of the mouth, in hertz. `mm` is a hum, with the lips closed.
pub table Vowel | first: F64 | second: F64 | third: F64 {
  ah            | 750.0      | 1150.0      | 2800.0
  eh            | 520.0      | 1750.0      | 2650.0
  ee            | 330.0      | 2100.0      | 2900.0
  oh            | 460.0      | 820.0       | 2750.0
  oo            | 340.0      | 700.0       | 2600.0
  mm            | 280.0      | 1100.0      | 2300.0
}

// The first of these spellings that's in a syllable decides its vowel. That's only a guess at
// English, but it's enough to make the choir seem to have words.
const spellings: List<(Text, Vowel)> = [
  ("eigh", :eh), ("igh", :ah), ("ide", :ah), ("ee", :ee), ("ie", :ee), ("oo", :oo), ("ough", :oo),
  ("ew", :oo), ("ay", :eh), ("ai", :eh), ("a", :ah), ("o", :oh), ("u", :oo), ("i", :ee), ("e", :eh),
  ("y", :ee),
]

pub fn vowel_in(syllable: Str) -> Vowel {
  letters = syllable.lower_ascii()
  spellings.first_where(((spelling, _)) => letters.contains(spelling))?.1 else :ah
}

pub fn begins_with_hiss(syllable: Str) -> Bool {
  syllable.lower_ascii().bytes.first() is some('s' | 'f' | 'c' | 'k' | 't' | 'j')
}

// How strongly the mouth passes a frequency.
pub fn Vowel.gain_at(self, frequency: F64) -> F64 {
  gain = 0.2
    + resonance(frequency, @first, 130.0)
    + 0.9 * resonance(frequency, @second, 150.0)
    + 0.8 * resonance(frequency, @third, 250.0)

  // A hum leaves by the nose, which muffles all but its lowest resonance.
  if self == :mm { gain * resonance(frequency, @first, 300.0) } else { gain }
}

fn resonance(frequency: F64, center: F64, width: F64) -> F64 {
  distance = (frequency - center) / width
  1.0 / (1.0 + distance * distance)
}

expect ["la", "sleigh,", "night", "Good", "snow", "King", "bells"].map(vowel_in)
  == [:ah, :eh, :ah, :oo, :oh, :ee, :eh]
