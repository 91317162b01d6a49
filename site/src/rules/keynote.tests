import ./helpers { plan_of }

fn keynotes(carol: Carol, code: Str) -> List<Keynote> {
  evening(carol, plan_of(code)).map(keynote_at)
}

test "the leader hums the pipe's note, whatever the octave of their line" {
  melody = each("C", "Cd", "Cu")
  expect keynotes(:deck, "BFHGADEC-{melody}-HG-DE-FE-A")
    == [61, 64, 63, 67, 68, 65, 60, 62].map(pitch => Keynote.hummed(:cleo, pitch))
}

test "a high voice hums an octave up, unless the note is just within her range" {
  expect keynotes(:jingle, "BCDEFGHA-A-H-D-F-B")
    == [67, 77, 76, 74, 70, 69, 75, 68].map(pitch => Keynote.hummed(:ada, pitch))
}

test "a low voice hums an octave down, and the pipe sounds where that's still too high" {
  expect keynotes(:jingle, "ABCDEFGH-H-G-D-F-A") == [
    :piped(68), :hummed(:hugo, 55), :hummed(:hugo, 53), :hummed(:hugo, 52), :hummed(:hugo, 50),
    :piped(70), :piped(69), :hummed(:hugo, 51),
  ]
}

test "the leader hums at their own door, and then the pipe sounds, whoever has the melody" {
  melody = each("B", "BCF")
  expect keynotes(:jingle, "ABCDEFGH-{melody}-H-D-F-A") == [
    :hummed(:bea, 68), :hummed(:bea, 67), :piped(65), :piped(64), :piped(62), :piped(70),
    :piped(69), :piped(63),
  ]
}
