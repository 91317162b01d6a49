import ../rules/presets

test "a visit goes from walking to parting, with a step for each syllable" {
  visit = Visit(:wenceslas, presets.first_plan(:wenceslas), 0)

  // At 126 a minute, a quarter note lasts 0.476 seconds, and the line ends at 9.52.
  phases = [0.0, 1.5, 1.9, 2.37, 2.38, 9.5, 9.6, 10.6].map(at => phase_at(visit, at))
  expect phases
    == [:walking, :tuning, :singing(0), :singing(0), :singing(1), :singing(12), :parting, :parted]
}
