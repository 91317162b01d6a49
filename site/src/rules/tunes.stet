// The carols' tunes, arranged for five parts in C major. A column is one syllable, and its length
// is in eighth notes. The chord "-" marks a passing note. The sixth door's tunes can be filled out
// by three of their parts, and the seventh's by two.

// Jingle Bells

pub const dashing = """
  length   2   2   2   2   6   1   1   2   2   2   2   8
  chord    C   C   -   C   C   C   C   C   C   -   C   F
  descant  e4  g4  g4  e4  e4  e4  e4  g4  g4  g4  g4  a4
  melody   g3  e4  d4  c4  g3  g3  g3  g3  e4  d4  c4  a3
  alto     g3  g3  g3  g3  e3  e3  e3  e3  g3  g3  g3  f3
  tenor    e3  e3  e3  e3  c3  c3  c3  c3  c3  c3  c3  c3
  bass     c3  c3  c3  c3  c3  g2  g2  c3  c3  c3  e2  f2
  """

pub const oer_the_fields = """
  length   2   2   2   2   8   2   2   2   2   8
  chord    F   F   -   Dm  G   G   G   -   G   C
  descant  f4  a4  a4  a4  d5  d5  d5  d5  d5  c5
  melody   a3  f4  e4  d4  b3  g4  g4  f4  d4  e4
  alto     a3  a3  a3  a3  g3  b3  b3  b3  b3  c4
  tenor    c3  c3  c3  d3  d3  d3  d3  d3  g3  g3
  bass     f2  f2  f2  f2  g2  g2  g2  g2  g2  c3
  """

pub const bells_on_bobtail = """
  length   2   2   2   2   8   2   2   2   2   6   2
  chord    C   C   -   C   C   C   C   -   C   F   F
  descant  e4  g4  g4  e4  e4  e4  g4  g4  g4  a4  c5
  melody   g3  e4  d4  c4  g3  g3  e4  d4  c4  a3  a3
  alto     g3  g3  g3  g3  g3  g3  g3  g3  g3  f3  f3
  tenor    e3  e3  e3  e3  e3  e3  e3  e3  e3  c3  c3
  bass     c3  c3  c3  c3  c3  c3  c3  c3  e2  f2  f2
  """

pub const fun_it_is = """
  length   2   2   2   2   2   2   2   2   2   2   2   2   8
  chord    F   F   -   Dm  C   C   C   C   F   G   -   G   C
  descant  f4  a4  a4  d5  c5  c5  c5  c5  c5  b4  b4  g4  g4
  melody   a3  f4  e4  d4  g4  g4  g4  g4  a4  g4  f4  d4  c4
  alto     a3  a3  a3  a3  c4  c4  c4  c4  c4  b3  b3  b3  g3
  tenor    c3  c3  c3  d3  e3  e3  e3  e3  f3  d3  d3  d3  e3
  bass     f2  f2  f2  f2  e2  e2  c3  c3  f2  g2  g2  g2  c3
  """

pub const jingle_bells = """
  length   2   2   4   2   2   4   2   2   3   1   8
  chord    C   C   C   Am  Am  Am  C   C   F   -   C
  descant  c5  c5  c5  c5  a4  c5  c5  c5  a4  a4  c5
  melody   e4  e4  e4  e4  e4  e4  e4  g4  c4  d4  e4
  alto     c4  c4  c4  c4  c4  c4  c4  e4  a3  a3  g3
  tenor    g3  g3  g3  a3  a3  a3  g3  g3  f3  f3  e3
  bass     c3  c3  c3  a2  a2  a2  c3  c3  f2  f2  c3
  """

pub const open_sleigh = """
  length   2   2   3   1   2   2   2   1   1   2   2   2   2   4   4
  chord    F   F   F   F   F   C   C   C   C   C   D   D   -   G   G
  descant  c5  a4  c5  a4  a4  c5  c5  c5  c5  c5  a4  a4  a4  d5  d5
  melody   f4  f4  f4  f4  f4  e4  e4  e4  e4  e4  d4  d4  e4  d4  g4
  alto     a3  a3  a3  a3  a3  g3  g3  g3  g3  g3  f#3 f#3 f#3 b3  b3
  tenor    c3  c3  c3  c3  c3  e3  e3  e3  e3  g3  d3  d3  d3  d3  d3
  bass     f2  f2  f2  f2  f2  c3  c3  c3  c3  c3  d3  d3  d3  g2  g2
  """

pub const last_open_sleigh = """
  length   2   2   3   1   2   2   2   1   1   2   2   2   2   8
  chord    F   F   F   F   F   C   C   C   C   G   G   -   G   C
  descant  c5  a4  c5  a4  a4  c5  c5  c5  c5  d5  d5  d5  g4  g4
  melody   f4  f4  f4  f4  f4  e4  e4  e4  e4  g4  g4  f4  d4  c4
  alto     a3  a3  a3  a3  a3  g3  g3  g3  g3  b3  b3  b3  b3  g3
  tenor    c3  c3  c3  c3  c3  e3  e3  e3  e3  d3  d3  d3  d3  e3
  bass     f2  f2  f2  f2  f2  c3  c3  c3  c3  g2  g2  g2  g2  c3
  """

// Deck the Halls

pub const deck_the_halls = """
  length   3   1   2   2   2   2   2   2   1   1   1   1   3   1   2   2   4
  chord    C   -   C   G   Am  G   C   C   G   -   -   G   C   Dm  C   G   C
  descant  c5  c5  c5  d5  a4  d5  c5  g4  g4  g4  g4  g4  g4  a4  c5  d5  e5
  melody   g4  f4  e4  d4  c4  d4  e4  c4  d4  e4  f4  d4  e4  d4  c4  b3  c4
  alto     e4  e4  c4  b3  a3  b3  g3  e3  b3  b3  b3  b3  c4  a3  e3  g3  e3
  tenor    g3  g3  g3  g3  e3  g3  e3  e3  g3  g3  g3  g3  g3  f3  e3  d3  c3
  bass     c3  c3  c3  g2  a2  g2  c3  c3  g2  g2  g2  g2  c3  f2  g2  g2  c3
  """

pub const don_we_now = """
  length   3   1   2   2   3   1   2   2   1   1   2   1   1   2   2   2   4
  chord    G   -   Dm  G   C   -   C   G   C   -   Em  Am  -   Am  G   D   G
  descant  g4  g4  a4  g4  g4  g4  c5  d5  c5  c5  b4  e5  e5  e5  d5  d5  d5
  melody   d4  e4  f4  d4  e4  f4  g4  d4  e4  f#4 g4  a4  b4  c5  b4  a4  g4
  alto     b3  b3  a3  b3  c4  c4  e4  b3  c4  c4  b3  c4  c4  e4  g4  f#4 b3
  tenor    g3  g3  f3  g3  g3  g3  g3  g3  g3  g3  g3  e3  e3  e3  d3  d3  d3
  bass     g2  g2  d3  g2  c3  c3  c3  g2  c3  c3  e3  a2  a2  a2  d3  d3  g2
  """

pub const troll_the_ancient = """
  length   3   1   2   2   2   2   2   2   1   1   1   1   3   1   2   2   4
  chord    C   -   C   G   Am  G   C   C   F   F   F   F   C   Dm  C   G   C
  descant  c5  c5  c5  d5  a4  d5  c5  e5  c5  c5  c5  c5  c5  d5  c5  d5  e5
  melody   g4  f4  e4  d4  c4  d4  e4  c4  a4  a4  a4  a4  g4  f4  e4  d4  c4
  alto     c4  c4  c4  b3  a3  b3  c4  c4  c4  c4  c4  c4  c4  a3  c4  b3  g3
  tenor    e3  e3  g3  g3  e3  g3  g3  e3  a3  a3  a3  a3  e3  f3  g3  g3  e3
  bass     c3  c3  c3  g2  a2  g2  c3  c3  f3  f3  f3  f3  e3  d3  g2  g2  c3
  """

// Good King Wenceslas

pub const good_king = """
  length   2   2   2   2   2   2   4   2   2   2   2   4   4
  chord    C   C   Am  G   Am  F   G   F   C   F   G   F   C
  descant  g4  e4  e4  g4  c5  a4  g4  c5  c5  a4  g4  a4  g4
  melody   c4  c4  c4  d4  c4  c4  g3  a3  g3  a3  b3  c4  c4
  alto     g3  g3  c4  g3  e3  f3  d3  f3  e3  f3  d3  f3  g3
  tenor    e3  e3  e3  b2  a2  a2  b2  c3  e3  c3  b2  a2  e3
  bass     c3  c3  a2  g2  a2  f2  g2  f2  c3  f2  g2  f2  c3
  """

pub const brightly_shone = """
  length   2   2   2   2   2   2   4   2   2   2   2   4   4
  chord    C   Dm  C   G   C   G   Am  F   C   F   G   F   C
  descant  c5  a4  c5  d5  c5  d5  a4  a4  c5  a4  g4  a4  g4
  melody   g4  f4  e4  d4  e4  d4  c4  a3  g3  a3  b3  c4  c4
  alto     e4  d4  g3  g3  g3  g3  e3  f3  e3  a3  g3  a3  g3
  tenor    e3  a3  c3  b2  c3  b2  a2  c3  e3  f3  d3  a2  e3
  bass     c3  d3  c3  g2  c3  g2  a2  f2  c3  f2  g2  f2  c3
  """

pub const when_a_poor_man = """
  length   2   2   2   2   2   2   4   2   2   2   2   4   4   8
  chord    C   C   F   G   C   Am  G   C   Dm  C   G   Am  F   C
  descant  e4  g4  f4  d4  g4  a4  d5  c5  a4  c5  d5  a4  a4  c5
  melody   g3  g3  a3  b3  c4  c4  d4  g4  f4  e4  d4  c4  f4  c4
  alto     e3  e3  a3  g3  g3  c4  b3  e4  d4  g3  g3  e3  a3  g3
  tenor    c3  c3  a2  d3  e3  e3  g3  e3  a3  e3  b2  c3  c3  e3
  bass     c3  e2  f2  g2  e2  a2  g2  c3  d3  c3  g2  a2  f2  c3
  """
