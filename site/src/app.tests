import test_tabs { css, open_tab }
import ./page_helpers { look_at_door, row, total }

with test_tabs

test "the score shows who sings each part at each door" {
  tab = open_tab("/")
  expect row(tab, "melody")
    == ["Bea", "Cleo", "Cleo", "Cleo", "Finn too high", "no tune", "no tune", "no tune"]
  expect row(tab, "bass") == ["Gus", "Gus", "Gus too low", "Gus", "Gus", "Gus", "unsung", "unsung"]
  expect row(tab, "alto") == ["Dot", "Dot", "Dot", "Eli", "Eli too high", "Eli", "Eli", "unsung"]
  expect row(tab, "tenor")[3..5] == ["Finn", "unsung"]
  expect row(tab, "descant")[1..3] == ["Ada", "Hugo too high"]
  expect tab.count(css("[data-part=alto] .strained")) == 8
}

test "the score counts each door's hollow chords and pies" {
  tab = open_tab("/")
  expect tab.texts(css(".outcome small"))[3..]
    == ["full chords", "9 hollow", "5 hollow", "10 hollow", "solo"]
  doors = List.filled_by(8, door => ".outcome:nth-child({door + 1})")
  expect doors.map(door => tab.count(css("{door} .hollow"))) == [0, 0, 0, 0, 9, 5, 10, 0]
  expect doors.map(door => tab.count(css("{door} .pie:not(.withheld)"))) == [3, 3, 2, 2, 0, 0, 0, 1]
  expect total(tab) == "11 of 24 mince pies"
}

test "choosing a door tells what happens there" {
  tab = open_tab("/")
  expect tab.is_visible("At Bea’s house, in G major")
    and tab.is_visible("Not a note is out of place.")
  look_at_door(tab, 3)
  expect tab.is_visible("At Dot’s house, in E major")
  expect tab.texts(css(".merits li")) == ["Tune earned", "Harmony earned", "Ease missed"]
  expect tab.texts(css(".remarks li")) == [
    "Hugo takes over the descant from Ada.",
    "Gus, a baritone, attempted the bass line and croaked on 1 note below A2.",
    "Hugo, a bass, attempted the descant line and cracked on 11 notes above G3.",
    "Dot says goodnight and goes in.",
  ]
}

test "each carol has its own plan and keys" {
  tab = open_tab("/")
  tab.click("Good King Wenceslas fiendish")
  expect tab.is_visible("At Dot’s house, in E major")
  expect row(tab, "melody")[..3] == ["Bea too low", "Bea", "Cleo"]
  expect total(tab) == "12 of 24 mince pies"
}
