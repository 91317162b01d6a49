test "each key sounds as it's named" {
  key = each(Key.all)
  names = "C D♭ D E♭ E F G♭ G A♭ A B♭ B".words().list()
  expect key.title == names[key.semitones]
}

test "a chord is hollow without its third, or with nothing else" {
  expect Chord.c.is_filled_by([48, 64]) and Chord.c.is_filled_by([67, 64])
  expect not Chord.c.is_filled_by([48, 55, 60])
  expect not Chord.c.is_filled_by([52, 64])
  expect not Chord.c.is_filled_by([])
}

test "the chords are named as a musician would in each key" {
  (key, names) = each(
    (Key.c, "C Dm D Em F G Am"),
    (Key.d_flat, "D♭ E♭m E♭ Fm G♭ A♭ B♭m"),
    (Key.d, "D Em E F♯m G A Bm"),
    (Key.e_flat, "E♭ Fm F Gm A♭ B♭ Cm"),
    (Key.e, "E F♯m F♯ G♯m A B C♯m"),
    (Key.f, "F Gm G Am B♭ C Dm"),
    (Key.g, "G Am A Bm C D Em"),
    (Key.a_flat, "A♭ B♭m B♭ Cm D♭ E♭ Fm"),
    (Key.a, "A Bm B C♯m D E F♯m"),
    (Key.b_flat, "B♭ Cm C Dm E♭ F Gm"),
  )
  expect Chord.all.map(chord => chord.name_in(key)).join(" ") == names
}
