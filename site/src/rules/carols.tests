import ./choir { Part, door_count }
import ./music { eighths_in_bar, pitch_name }

fn melody(carol: Carol, door: Door, key: Key) -> Text {
  carol.line_at(door).steps.map(step => pitch_name(step.note_for(:melody).pitch_in(key))).join(" ")
}

test "the tunes are the ones that people know, in the key that's asked for" {
  expect melody(:jingle, 4, :g) == "B4 B4 B4 B4 B4 B4 B4 D5 G4 A4 B4"
  expect melody(:wenceslas, 0, :a_flat) == "A♭4 A♭4 A♭4 B♭4 A♭4 A♭4 E♭4 F4 E♭4 F4 G4 A♭4 A♭4"
  expect melody(:deck, 2, :f) == "G4 A4 B♭4 G4 A4 B♭4 C5 G4 A4 B4 C5 D5 E5 F5 E5 D5 C5"
}

test "every line fills whole bars, and no note crosses a bar line" {
  sung = each(Carol.all).line_at(each(0..door_count))
  expect sung.length % eighths_in_bar == 0
  expect sung.steps.all(step => step.start % eighths_in_bar + step.length <= eighths_in_bar)
}

test "every note belongs to its chord, and the five parts fill it" {
  for step in each(Carol.all).line_at(each(0..door_count)).steps {
    chord = step.chord else continue
    pitches = Part.all.map(part => step.note_for(part).pitch_in(:c))
    expect pitches.all(pitch => [chord.root, chord.third, chord.fifth].has(pitch % 12))
    expect chord.is_filled_by(pitches)
  }
}

test "no two houses ask for the same key" {
  carol = each(Carol.all)
  expect Set.of(Singer.all.map(host => carol.key_for(host))).size == door_count
}
