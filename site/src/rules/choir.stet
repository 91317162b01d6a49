// The eight carolers, and the five parts that they share out.

// A pitch is a MIDI number: 60 is middle C, and each step is a semitone.
pub table Singer | title: Str | voice: Str     | lowest: Int | highest: Int {
  ada            | "Ada"      | "high soprano" | 67          | 84
  bea            | "Bea"      | "soprano"      | 60          | 79
  cleo           | "Cleo"     | "mezzo"        | 57          | 76
  dot            | "Dot"      | "contralto"    | 53          | 72
  eli            | "Eli"      | "high tenor"   | 52          | 69
  finn           | "Finn"     | "tenor"        | 48          | 67
  gus            | "Gus"      | "baritone"     | 45          | 62
  hugo           | "Hugo"     | "bass"         | 40          | 55
}

// The parts are in order of importance.
pub table Part | title: Str {
  melody       | "Melody"
  bass         | "Bass"
  alto         | "Alto"
  tenor        | "Tenor"
  descant      | "Descant"
}

pub const door_count = 8
pub const part_count = 5

// A stop on the route, counting from 0.
pub type Door = Int where 0 <= it < door_count

expect Singer.all.size == door_count and Part.all.size == part_count
