import ./choir { Part, door_count }
import ./music { Chord, eighths_in_bar, pitch_name }

fn melody(carol: Carol, door: Door, key: Key) -> Text {
  carol.line_at(door).steps.map(step => pitch_name(step.note_for(:melody).pitch_in(key))).join(" ")
}

test "the tunes are the ones that people know, in the key that's asked for" {
  expect melody(:jingle, 4, :g) == "B4 B4 B4 B4 B4 B4 B4 D5 G4 A4 B4"
  expect melody(:wenceslas, 0, :a_flat) == "A♭4 A♭4 A♭4 B♭4 A♭4 A♭4 E♭4 F4 E♭4 F4 G4 A♭4 A♭4"
  expect melody(:deck, 2, :f) == "G4 A4 B♭4 G4 A4 B♭4 C5 G4 A4 B4 C5 D5 E5 F5 E5 D5 C5"
}

test "every line fills whole bars, and no note crosses a bar line" {
  sung = each(Carol.all).line_at(each(0..door_count))
  expect sung.length % eighths_in_bar == 0
  expect sung.steps.all(step => step.start % eighths_in_bar + step.length <= eighths_in_bar)
}

test "every note belongs to its chord, and the five parts fill it" {
  for step in each(Carol.all).line_at(each(0..door_count)).steps {
    chord = step.chord else continue
    pitches = Part.all.map(part => step.note_for(part).pitch_in(:c))
    expect pitches.all(pitch => [chord.root, chord.third, chord.fifth].has(pitch % 12))
    expect chord.is_filled_by(pitches)
  }
}

test "each key sounds as it's named" {
  key = each(Key.all)
  names = "C D♭ D E♭ E F G♭ G A♭ A B♭ B".words().list()
  expect key.title == names[key.semitones]
}

test "no two houses ask for the same key" {
  carol = each(Carol.all)
  expect Set.of(Singer.all.map(host => carol.key_for(host))).size == door_count
}

test "a chord is hollow without its third, or with nothing else" {
  expect Chord.c.is_filled_by([48, 64]) and Chord.c.is_filled_by([67, 64])
  expect not Chord.c.is_filled_by([48, 55, 60])
  expect not Chord.c.is_filled_by([52, 64])
  expect not Chord.c.is_filled_by([])
}

test "the chords are named as a musician would in each key" {
  (key, names) = each(
    (Key.c, "C Dm D Em F G Am"),
    (Key.d_flat, "D♭ E♭m E♭ Fm G♭ A♭ B♭m"),
    (Key.d, "D Em E F♯m G A Bm"),
    (Key.e_flat, "E♭ Fm F Gm A♭ B♭ Cm"),
    (Key.e, "E F♯m F♯ G♯m A B C♯m"),
    (Key.f, "F Gm G Am B♭ C Dm"),
    (Key.g, "G Am A Bm C D Em"),
    (Key.a_flat, "A♭ B♭m B♭ Cm D♭ E♭ Fm"),
    (Key.a, "A Bm B C♯m D E F♯m"),
    (Key.b_flat, "B♭ Cm C Dm E♭ F Gm"),
  )
  expect Chord.all.map(chord => chord.name_in(key)).join(" ") == names
}
