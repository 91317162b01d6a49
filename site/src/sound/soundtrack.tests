import ../rules/carols { Carol }
import ../rules/choir { Door, door_count }
import ../rules/helpers { fifth_door, plan_of, varied_plan }
import ../rules/plan { Change }
import ../rules/presets
import ./listening { impurity, loudness_of, peak, strength_of }

// The line at the fifth door ends on a chord of a whole bar, from 6.6 to 8.2 seconds.
fn last_chord_has(lineups: Str, pitch: Int) -> Bool {
  sound = render(fifth_door(lineups)).left
  List
      .filled_by(4, at => 6.7 + 0.3 * F64(at))
      .sum(from => strength_of(pitch, sound, from, from + 0.3))
    > 0.03
}

// A singer's voice as it's heard in a choir of five, at the second door. It's the difference that
// it makes to the sound if they cover for a lead who went in at the first door. Both plans have the
// same leader, and so the same keynote.
fn voice_in_choir(carol: Carol, singer: Singer, part: Part) -> (Visit, Stereo) {
  var plan = plan_of("ABCDEFGH-B-H-D-F-A")
  plan.apply(:set_lead(part, singer))
  spare = Singer.all.first_where(other => plan.lineups.all(lineup => lineup.lead() != other))
    else panic("eight singers can't all lead")
  plan.apply(:move_house(spare, 0))
  plan.apply(:set_lead(part, spare))
  others = render(Visit(carol, plan, 1))
  plan.apply(:place_understudy(part, singer, 0))
  visit = Visit(carol, plan, 1)
  choir = render(visit)
  left = List.filled_by(choir.left.size, at => choir.left[at] - others.left[at])
  right = List.filled_by(choir.right.size, at => choir.right[at] - others.right[at])
  (visit, Stereo { left, right })
}

// The leader's hum if they're out and can reach it, or else the pipe, at its volume in the mix.
fn plain_keynote(visit: Visit) -> List<F64> {
  (leader, note) = (visit.leader, 60 + visit.carol.key_for(visit.host).semitones)
  for pitch in [note, note + 12, note - 12] {
    if visit.present.has(leader) and leader.lowest <= pitch <= leader.highest {
      return voice.hum(leader, pitch).map(sample => 0.12 * sample)
    }
  }

  effects.pitch_pipe(note).map(sample => 0.06 * sample)
}

// The house's keynote, the singers' voices and their echoes on one side, added up a part at a time.
fn plain_side(visit: Visit, length: Int, side: F64, delays: [Int]) -> List<F64> {
  var sound = List.filled(length, 0.0)
  for at, sample in plain_keynote(visit) { sound[samples_in(1.2) + at] = 0.5.sqrt() * sample }
  for part in Part.all {
    singer = visit.cast.singer_of(part) else continue
    gain = placing(part).volume * (0.5 + 0.5 * side * placing(part).side).sqrt()
    sung = voice.sing(singer, visit.notes_of(singer), 30.0 / F64(visit.carol.tempo))
    for at, sample in sung { sound[samples_in(1.9) + at] += gain * sample }
  }

  effects.add_echoes(edit sound, delays)
  sound
}

// The delays are written out again here, so that a slip in `render`'s own would show.
fn plain_choir(visit: Visit, length: Int) -> Stereo {
  Stereo {
    left: plain_side(visit, length, -1.0, [709, 887, 1063, 1327]),
    right: plain_side(visit, length, 1.0, [761, 929, 1129, 1259]),
  }
}

// The footsteps have died away by the first note, at 1.9 seconds.
fn expect_only_the_choir(visit: Visit) {
  mix = render(visit)
  plain = plain_choir(visit, mix.left.size)

  // A choir that would come too near to clipping is made softer, by the same amount throughout.
  gain = min(1.0, 0.98 / max(peak(plain.left), peak(plain.right)))
  for (heard, expected) in [(mix.left, plain.left), (mix.right, plain.right)] {
    extra = List.filled_by(heard.size, at => heard[at] - gain * expected[at])
    expect peak(extra[samples_in(1.9)..samples_in(schedule.door_shuts(visit))]) < 0.0001

    // The singing is over before the host's door shuts, and all is quiet before the next visit.
    expect peak(expected[samples_in(schedule.door_shuts(visit))..]) < 0.0001
    expect peak(heard[heard.size - 100..]) < 0.005 and peak(heard) < 1.0
  }
}

test "a part is heard at its pitch, and isn't once its singer has gone home" {
  // The melody ends on B4, the bass on G3 and the alto on D4.
  expect last_chord_has("B-C-D-E-A", 71) and not last_chord_has("C-B-D-E-A", 71)
  expect last_chord_has("B-H-D-E-A", 55) and not last_chord_has("B-C-D-E-A", 55)
  expect last_chord_has("B-H-F-E-A", 62) and not last_chord_has("B-H-D-E-A", 62)
}

test "nothing is heard of a verse when nobody has a part" {
  sound = render(Visit(:jingle, plan_of("ABCDEFGH-A-B-C-D-E"), 5)).left
  expect peak(sound[samples_in(3.0)..samples_in(9.0)]) < 0.0001
}

test "anyone in any part is heard on both sides, singing its notes one at a time" {
  set_time_limit(120s)
  (singer, part) = (each(Singer.all), each(Part.all))
  carol = Carol.all[(Int(singer) + Int(part)) % Carol.all.size]
  (visit, heard) = voice_in_choir(carol, singer, part)
  eighth = 30.0 / F64(carol.tempo)
  for sound in [heard.left, heard.right] {
    expect peak(sound[..samples_in(1.9)]) == 0.0
    for step in carol.line_at(1).steps {
      written = step.note_for(part).pitch_in(carol.key_for(visit.host))
      (from, to) = (1.9 + F64(step.start) * eighth, 1.9 + F64(step.start + step.length) * eighth)

      // A note is sampled after it has settled, and before it fades.
      moments = List.filled_by(step.length, at => from + 0.115 + F64(at) * eighth)
      if written > singer.highest {
        // A strained voice is rough and flat, and is sampled only before it first cracks.
        expect loudness_of(sound, from, to) > 0.02
        expect impurity(singer.highest - 1, singer.highest, sound, moments[0]) < 0.25
      } else if written < singer.lowest {
        expect loudness_of(sound, from, to) > 0.01
        expect moments.all(at => impurity(singer.lowest, singer.lowest, sound, at) < 0.25)
      } else {
        expect loudness_of(sound, from, to) > 0.025
        expect moments.all(at => impurity(written, written, sound, at) < 0.03)

        // A note that's an octave too high would repeat at the written pitch too.
        expect moments.all(at => impurity(written + 12, written + 12, sound, at) > 0.2)
      }
    }
  }
}

test "at every door of a first plan, the choir is all that's heard until the door shuts" {
  set_time_limit(120s)
  carol = each(Carol.all)
  expect_only_the_choir(Visit(carol, presets.first_plan(carol), each(0..door_count)))
}

test "whatever the plan, the choir is all that's heard until the door shuts" (
  carol: Carol,
  changes: List<Change>,
  door: Door,
) {
  set_time_limit(120s)
  expect_only_the_choir(Visit(carol, varied_plan(changes), door))
}

test "a full choir doesn't clip, and has died away before the next door" {
  carol = each(Carol.all)
  plan = if each(true, false) { presets.first_plan(carol) } else { presets.flawless_plan(carol) }
  mix = render(Visit(carol, plan, each(0, 3)))
  for sound in [mix.left, mix.right] {
    expect 0.3 < peak(sound) < 1.0
    expect peak(sound[sound.size - 100..]) < 0.005
  }
}

// A search of every cast at every octave found these two, which peak at 1.010 and 0.978 as they're
// added up. They're the loudest that there are with octaves and without.
test "the loudest choir is turned down as a whole, and the loudest with no octaves isn't touched" {
  set_time_limit(120s)
  (code, door, gain) = each(("ABECDFGH-Hu-Cu-Gd-D-Fu", 3, 0.97), ("CDABEFGH-H-G-E-F-B", 2, 1.0))
  visit = Visit(:deck, plan_of(code), door)
  mix = render(visit)
  expect 0.978 < max(peak(mix.left), peak(mix.right)) < 0.981
  expect_only_the_choir(visit)
  plain = plain_choir(visit, mix.left.size).left
  expect (loudness_of(mix.left, 2.0, 8.0) / loudness_of(plain, 2.0, 8.0) - gain).abs() < 0.0005
}

test "a line that's moved is heard at its new octave" {
  // The melody ends on B4, which is B3 an octave down. Gus can't reach the first.
  expect last_chord_has("Gd-C-D-E-A", 59) and not last_chord_has("G-C-D-E-A", 59)
  expect not last_chord_has("B-C-D-E-A", 59)

  // The bass ends on G3, which is G4 an octave up.
  expect last_chord_has("C-Bu-D-E-A", 67) and not last_chord_has("C-Bu-D-E-A", 55)
}

test "any leader's hum is one note on both sides, softer than their singing, and there's no pipe" {
  set_time_limit(120s)
  leader = each(Singer.all)
  var plan = plan_of("CABDEFGH-B-H-D-F-A")
  plan.apply(:set_lead(:melody, leader))
  visit = Visit(:jingle, plan, 0)
  mix = render(visit)

  // Cleo's house asks for F.
  pitch = [77, 65, 65, 65, 65, 65, 53, 53][Int(leader)]
  plain = plain_choir(visit, mix.left.size)
  for (sound, expected) in [(mix.left, plain.left), (mix.right, plain.right)] {
    // The pipe comes to about 0.03, and a melody to 0.12.
    expect 0.04 < loudness_of(sound, 1.25, 1.65) < 0.08
    expect loudness_of(sound, 1.15, 1.2) < 0.002
    for at in [1.3, 1.45, 1.6] {
      expect impurity(pitch, pitch, sound, at) < 0.03
      expect impurity(pitch + 12, pitch + 12, sound, at) > 0.2
    }

    // Without the hum, there's only the last of the footsteps' echoes.
    extra = List.filled_by(sound.size, at => sound[at] - expected[at])
    expect loudness_of(extra, 1.2, 1.9) < 0.001
  }
}

test "the pipe sounds as it did before, if the leader has gone in or can't reach the note" {
  // Both houses ask for A♭, and the figures are those of the page before it had a hum.
  (code, door, strength, loudness) = each(
    ("BADCFGEH-BCF-G-DE-F-AH", 1, 0.01678986, 0.13963856),
    ("ABCDEFGH-H-G-D-F-A", 0, 0.01678981, 0.13553591),
  )
  sound = render(Visit(:jingle, plan_of(code), door)).left
  expect (strength_of(68, sound, 1.2, 1.7) - strength).abs() < 0.0000001
  expect (loudness_of(sound, 0.0, 9.0) - loudness).abs() < 0.0000001
}
