const keynote = Note { letters: 0, is_raised: false }

test "a note stands where a musician expects it" {
  expect position(keynote, :c, :treble) == -2
  expect position(keynote, :g, :treble) == 2
  expect position(keynote, :b_flat, :treble) == 4
  expect position(keynote, :c, :tenor) == 5
  expect position(keynote, :c, :bass) == 10
}

test "ledger lines reach as far as the note" {
  expect [-5, -2, -1, 9, 10, 12].map(ledger_lines) == [[-2, -4], [-2], [], [], [10], [10, 12]]
}

test "every note of every key is written as it sounds" {
  key = each(Key.all)
  for letters in 0..7 {
    note = Note { letters, is_raised: letters == 3 and each(false, true) }
    place = position(note, key, :treble)
    white_key = Note { letters: place + 2, is_raised: false }.pitch_in(:c)
    is_in_signature = signature(key, :treble).any(signed => (signed - place) % 7 == 0)
    alteration = if note.is_raised {
      if raising_sign(key) == :sharp { 1 } else { 0 }
    } else if is_in_signature {
      if key.sharps > 0 { 1 } else { -1 }
    } else {
      0
    }

    expect white_key + alteration == note.pitch_in(key)
  }
}
