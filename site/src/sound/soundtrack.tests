import ../rules/carols { Carol }
import ../rules/helpers { plan_of }
import ../rules/presets
import ./listening { peak, strength_of }

// The fifth house asks for G, and its line ends on a chord of a whole bar, from 6.6 to 8.2 seconds.
fn last_chord_has(lineups: Str, pitch: Int) -> Bool {
  sound = render(Visit(:jingle, plan_of("ACDEBFGH-{lineups}"), 4)).left
  List
      .filled_by(4, at => 6.7 + 0.3 * F64(at))
      .sum(from => strength_of(pitch, sound, from, from + 0.3))
    > 0.03
}

test "a part is heard at its pitch, and isn't once its singer has gone home" {
  // The melody ends on B4, the bass on G3 and the alto on D4.
  expect last_chord_has("B-C-D-E-A", 71) and not last_chord_has("C-B-D-E-A", 71)
  expect last_chord_has("B-H-D-E-A", 55) and not last_chord_has("B-C-D-E-A", 55)
  expect last_chord_has("B-H-F-E-A", 62) and not last_chord_has("B-H-D-E-A", 62)
}

test "nothing is heard of a verse when nobody has a part" {
  sound = render(Visit(:jingle, plan_of("ABCDEFGH-A-B-C-D-E"), 5)).left
  expect peak(sound[samples_in(3.0)..samples_in(9.0)]) < 0.0001
}

test "a full choir doesn't clip, and has died away before the next door" {
  carol = each(Carol.all)
  plan = if each(true, false) { presets.first_plan(carol) } else { presets.flawless_plan(carol) }
  mix = render(Visit(carol, plan, each(0, 3)))
  for sound in [mix.left, mix.right] {
    expect 0.3 < peak(sound) < 1.0
    expect peak(sound[sound.size - 100..]) < 0.005
  }
}

test "a visit goes from walking to parting, with a step for each syllable" {
  visit = Visit(:wenceslas, presets.first_plan(:wenceslas), 0)

  // At 126 a minute, a quarter note lasts 0.476 seconds, and the line ends at 9.52.
  phases = [0.0, 1.5, 1.9, 2.37, 2.38, 9.5, 9.6, 10.6].map(at => schedule.phase_at(visit, at))
  expect phases
    == [:walking, :tuning, :singing(0), :singing(0), :singing(1), :singing(12), :parting, :parted]
}
