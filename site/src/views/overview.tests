// The evening's score.
import test_tabs { css, open_tab }
import ../page_helpers { row, total }

with test_tabs

test "the score shows who sings each part at each door" {
  tab = open_tab("/")
  expect row(tab, "melody")
    == ["Bea", "Cleo", "Cleo", "Cleo", "Finn too high", "no tune", "no tune", "no tune"]
  expect row(tab, "bass") == ["Gus", "Gus", "Gus too low", "Gus", "Gus", "Gus", "unsung", "unsung"]
  expect row(tab, "alto") == ["Dot", "Dot", "Dot", "Eli", "Eli too high", "Eli", "Eli", "unsung"]
  expect row(tab, "tenor")[3..5] == ["Finn", "unsung"]
  expect row(tab, "descant")[1..3] == ["Ada", "Hugo too high"]
  expect tab.count(css("[data-part=alto] .strained")) == 8
}

test "the score counts each door's hollow chords and pies" {
  tab = open_tab("/")
  expect tab.texts(css(".outcome small"))[3..]
    == ["full chords", "9 hollow", "5 hollow", "10 hollow", "solo"]
  doors = List.filled_by(8, door => ".outcome:nth-child({door + 1})")
  expect doors.map(door => tab.count(css("{door} .hollow"))) == [0, 0, 0, 0, 9, 5, 10, 0]
  expect doors.map(door => tab.count(css("{door} .pie:not(.withheld)"))) == [3, 3, 2, 2, 0, 0, 0, 1]
  expect total(tab) == "11 of 24 mince pies"
}

test "a last door where nobody sings isn't called a solo" {
  tab = open_tab("/?carol=jingle&plan=ABCDEFGH-A-B-C-D-E")
  expect tab.texts(css(".outcome small"))[7] == "silence"
}

test "the shape in the score rises and falls with the tune" {
  tab = open_tab("/")

  // "Dashing through" leaps up nine semitones and comes down two.
  heights = [1, 2, 3].map(
    note => tab.attribute(css("[data-part=melody] .slot:first-child rect:nth-child({note})"), "y")
      else ""
  )
  expect heights == ["3", "-6", "-4"]
}

test "the score names who holds a lantern at each door" {
  tab = open_tab("/?carol=deck&plan=ABCDEFGH-BCGH-H-D-F-A")
  expect tab.texts(css(".lanterns .slot"))
    == ["Cleo Eli Gus", "Cleo Eli Gus", "Eli Gus", "Eli", "Eli", "nobody", "nobody", "nobody"]
  tab.click(css(".lanterns .slot:nth-child(2)"))
  expect tab.texts(css(".complaint"))
    == ["Nobody sang the descant, while Cleo, Eli and Gus stood by with lanterns."]
}

test "the score and the sheet say which way a line is moved, and mark upside-down chords" {
  tab = open_tab("/?carol=jingle&plan=BACDEFGH-Gd-H-D-F-A")
  expect row(tab, "melody")[0] == "Gus octave down" and row(tab, "bass")[0] == "Hugo"
  expect tab.texts(css(".outcome small"))[0] == "3 upside down"
  expect tab.texts(css(".staff .moved")) == ["octave down"]
  expect tab.texts(css(".step.upside-down .syllable")) == ["Dash-", "snow", "one"]
  expect tab.count(css(".step.hollow")) == 0
  expect tab.texts(css(".merits li")) == ["Tune earned", "Harmony missed", "Ease earned"]
  expect tab.texts(css(".complaint")) == ["3 chords were upside down."]
}

test "a moved line's words fit its cell" {
  tab = open_tab("/?carol=deck&plan=ABCDEFGH-HdBCG-Gu-D-F-A")
  tab.resize(each(360, 700, 1000, 1280), 800)
  expect not tab.overflows_horizontally(css("[data-part=melody] .slot:first-child .voice"))
}
