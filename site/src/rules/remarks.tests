import ./helpers { plan_of, varied_plan }
import ./carols { Carol }
import ./choir { Door }
import ./plan { Change }

// A door's complaints, or just those that begin with a singer's name.
fn said_at(carol: Carol, code: Str, door: Door, about: Str = "") -> List<Text> {
  complaints(Visit(carol, plan_of(code), door))
    .map(remark => remark.text)
    .filter(text => text.starts_with(about))
}

test "each kind of fault is put into words" {
  expect said_at(:jingle, "ACDEBFGH-C-B-D-E-AH", 4) == [
    "The tune vanished. Everyone who’s listed for the melody has gone home.",
    "10 chords went hollow.",
    "Nobody sang the melody, alto or tenor, while Finn and Gus stood by with lanterns.",
    "Bea, a soprano, attempted the bass line and croaked on 11 notes below C4. The line would fit an octave up.",
    "Hugo, a bass, attempted the descant line and cracked on 11 notes above G3.",
  ]
  expect said_at(:jingle, "ACDEBFGH-F-H-B-G-A", 4)[0] == "The tune vanished for 10 of its 11 notes."
  expect said_at(:jingle, "ABCDEFGH-A-B-C-D-E", 5)
    == ["Silence. Nobody who’s still out is listed for any part."]
}

test "one singer stands by with one lantern" {
  expect said_at(:jingle, "ACDEBFGH-B-H-D-F-A", 4)
    .has("Nobody sang the alto or descant, while Gus stood by with a lantern.")
}

test "every pie that's withheld has its reason" (carol: Carol, changes: List<Change>, door: Door) {
  visit = Visit(carol, varied_plan(changes), door)
  found = judge(visit)
  for merit in Merit.all {
    has_reason = found.is_silent or complaints(visit).any(remark => remark.merit == merit)
    expect found.earns(merit) != has_reason
  }
}

test "a chain of handovers is told in order" {
  plan = plan_of("BACDEFGH-BD-H-DF-F-A")
  expect handovers(Visit(:deck, plan, 0), Visit(:deck, plan, 1))
    == ["Dot takes over the melody from Bea.", "Finn takes over the alto from Dot."]
}

test "the upside-down chords are counted" {
  expect said_at(:jingle, "BACDEFGH-Gd-H-D-F-A", 0) == ["3 chords were upside down."]
}

test "a strain's remark offers an octave only if the whole line would fit there" {
  attempted = "Gus, a baritone, attempted the melody line and cracked on 17 notes above D4."
  expect said_at(:deck, "ABCDEFGH-BCGH-H-D-F-A", 5, about: "Gus")
    == ["{attempted} The line would fit an octave down."]
  expect said_at(:deck, "ABCDEFGH-BCGH-H-D-F-A", 6, about: "Gus") == [attempted]
}

test "of two octaves that would fit, the remark offers the nearer" {
  // In A, the tenor's first line goes from A3 to C♯4, and Gus has it there or an octave down.
  visit = Visit(:jingle, plan_of("GABCDEFH-B-H-D-Gu-A"), 0)
  expect visit.suits(:gus, :tenor, :down) and visit.suits(:gus, :tenor, :as_written)
  expect said_at(:jingle, "GABCDEFH-B-H-D-Gu-A", 0, about: "Gus")[0]
    .ends_with("would fit as written.")

  // In G it goes from G3 to B3, and Dot has it there or an octave up.
  other = Visit(:jingle, plan_of("BACDEFGH-B-H-C-Dd-A"), 0)
  expect other.suits(:dot, :tenor, :up) and other.suits(:dot, :tenor, :as_written)
  expect said_at(:jingle, "BACDEFGH-B-H-C-Dd-A", 0, about: "Dot")[0]
    .ends_with("would fit as written.")
}
