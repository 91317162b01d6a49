// Notes, keys, chords and lines of music. All music is written in C major, and moved to a key.
import ./choir { Part, part_count }

// A key is some semitones and some letter names above C. Flats count as negative sharps.
pub table Key | title: Str | semitones: Int | letters: Int | sharps: Int {
  c           | "C"        | 0              | 0            | 0
  d_flat      | "D♭"       | 1              | 1            | -5
  d           | "D"        | 2              | 1            | 2
  e_flat      | "E♭"       | 3              | 2            | -3
  e           | "E"        | 4              | 2            | 4
  f           | "F"        | 5              | 3            | -1
  g           | "G"        | 7              | 4            | 1
  a_flat      | "A♭"       | 8              | 5            | -4
  a           | "A"        | 9              | 5            | 3
  b_flat      | "B♭"       | 10             | 6            | -2
}

// How far a singer moves the whole of a part from where it's written.
// `title` goes in a sentence, and `label` beside the line in the score and the sheet music.
pub table Octave | title: Str       | label: Str    | semitones: Int {
  up             | "an octave up"   | "octave up"   | 12
  as_written     | "as written"     | "as written"  | 0
  down           | "an octave down" | "octave down" | -12
}

// The notes of a chord, in semitones above C. `letters` counts letter names from C to its root.
pub table Chord | symbol: Str | letters: Int | root: Int | third: Int | fifth: Int {
  c             | "C"         | 0            | 0         | 4          | 7
  d_minor       | "Dm"        | 1            | 2         | 5          | 9
  d             | "D"         | 1            | 2         | 6          | 9
  e_minor       | "Em"        | 2            | 4         | 7          | 11
  f             | "F"         | 3            | 5         | 9          | 0
  g             | "G"         | 4            | 7         | 11         | 2
  a_minor       | "Am"        | 5            | 9         | 0          | 4
}

// A chord's name, spelled as the key spells its root. So A minor is "C♯m" in E, and never "D♭m".
pub fn Chord.name_in(self, key: Key) -> Text {
  letter = (@letters + key.letters) % 7
  accidental = match (@root + key.semitones - major_scale[letter]).floor_mod(12) {
    0 => ""
    1 => "♯"
    11 => "♭"
    else => panic("No key has a double sharp or a double flat.")
  }

  is_minor = (@third - @root).floor_mod(12) == 3
  "{Char("CDEFGAB"[letter])}{accidental}{if is_minor { "m" } else { "" }}"
}

// A chord needs its third, and its root or its fifth to set that against. The pitches are in C.
pub fn Chord.is_filled_by(self, pitches: [Int]) -> Bool {
  names = pitches.map(pitch => pitch.floor_mod(12))
  names.has(@third) and (names.has(@root) or names.has(@fifth))
}

const major_scale = [0, 2, 4, 5, 7, 9, 11]
const pitch_names: List<Text> = ["C", "C♯", "D", "E♭", "E", "F", "F♯", "G", "A♭", "A", "B♭", "B"]

pub const middle_c = 60

// Such as "C4" for middle C.
pub fn pitch_name(pitch: Int) -> Text { "{pitch_names[pitch.floor_mod(12)]}{octave_number(pitch)}" }

pub fn octave_number(pitch: Int) -> Int { pitch / 12 - 1 }

// `letters` counts letter names up from middle C, and so gives the note's place on a staff.
// Its limits are those of the notation, from "c0" to "b9".
pub data Note { letters: Int, is_raised: Bool } where -28 <= letters <= 41

pub fn Note.pitch_in(self, key: Key) -> Int {
  claim never panics

  natural = middle_c + 12 * @letters.floor_div(7) + major_scale[@letters.floor_mod(7)]
  natural + key.semitones + (if @is_raised { 1 } else { 0 })
}

// Reads a note such as "c4" or "f#3".
fn parse_note(word: Str) -> Note? {
  letter = try "cdefgab".bytes.find(try word.bytes.first())
  octave = try (try word.bytes.last()).to_digit(10)
  Note { letters: letter + 7 * (Int(octave) - 4), is_raised: word.has('#') }
}

// Time is counted in eighth notes.
pub const eighths_in_bar = 8

pub type Length = Int where 1 <= it <= eighths_in_bar

// All the parts move together, with one note each for a syllable. A passing note has no chord.
pub data Step { start: Int, length: Length, syllable: Text, chord: Chord?, notes: List<Note> }
  where notes.size == part_count

pub fn Step.note_for(self, part: Part) -> Note { @notes[Int(part)] }

// What's sung at one door.
pub type Line { pub readonly steps: List<Step>, pub readonly length: Int }
  claim every later in 0..@steps.size {
    every earlier in 0..later {
      @steps[earlier].start + @steps[earlier].length <= @steps[later].start
    }
  }
  // No note sticks out of its line, so none is left to sing when the host goes in.
  claim every step in @steps { 0 <= step.start and step.start + step.length <= @length }

// Sets words, with hyphens between their syllables, to a tune that's written as in tunes.stet.
// It returns none unless every row has an entry for each syllable.
pub fn set_words(words: Str, tune: Str) -> Line? {
  syllables = words.replace("-", "- ").words().list().map(syllable => Text(syllable))
  var rows = Map<Text, List<Text>>()
  for row in tune.lines() {
    entries = row.words().list().map(entry => Text(entry))
    if entries.size != syllables.size + 1 { return none }
    rows[entries[0]] = entries[1..]
  }

  var steps = List<Step>(), start = 0
  for column, syllable in syllables {
    length = try Length.of(try (try rows.get("length"))[column].to_int())
    symbol = (try rows.get("chord"))[column]
    chord = Chord.all.first_where(chord => chord.symbol == symbol)
    if chord is none and symbol != "-" { return none }
    notes = Part.all.filter_map(part => parse_note((try rows.get(part.name))[column]))
    if notes.size != part_count { return none }
    steps.push(Step { start, length, syllable, chord, notes })
    start += length
  }

  Line { steps, length: start }
}
