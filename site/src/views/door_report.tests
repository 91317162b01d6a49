// What's said of a door, beginning with how its keynote was given.
import test_tabs { BrowserTab, css, open_tab }
import ../page_helpers { choose_lead, choose_octave, look_at_door, total }

with test_tabs

fn first_remark(tab: BrowserTab) -> Text { tab.texts(css(".remarks li"))[0] }

fn first_remarks(tab: BrowserTab) -> List<Text> {
  List.filled_by(8, door => {
    look_at_door(tab, door + 1)
    first_remark(tab)
  })
}

test "choosing a door tells what happens there" {
  tab = open_tab("/")
  expect tab.is_visible("At Bea’s house, in G major")
    and tab.is_visible("Not a note is out of place.")
  look_at_door(tab, 3)
  expect tab.is_visible("At Dot’s house, in E major")
  expect tab.texts(css(".merits li")) == ["Tune earned", "Harmony earned", "Ease missed"]
  expect tab.texts(css(".remarks li")) == [
    "The pitch pipe gives the keynote, E4.",
    "Hugo takes over the descant from Ada.",
    "Gus, a baritone, attempted the bass line and croaked on 1 note below A2.",
    "Hugo, a bass, attempted the descant line and cracked on 11 notes above G3.",
    "Dot says goodnight and goes in.",
  ]
}

test "the remarks begin with the hum, spelled as the key is, whatever the leader's octave" {
  tab = open_tab("/?carol=deck&plan=BFHGADEC-C-HG-DE-FE-A")
  expect tab.texts(css(".remarks li")) == [
    "Cleo hums the keynote, D♭4.",
    "Not a note is out of place.",
    "Bea says goodnight and goes in.",
  ]
  expect tab.count(css(".complaint")) == 0 and tab.count(css(".outcome .pie:not(.withheld)")) == 24
  hums = ["D♭4", "E4", "E♭4", "G4", "A♭4", "F4", "C4", "D4"].map(
    note => "Cleo hums the keynote, {note}."
  )
  expect first_remarks(tab) == hums
  choose_octave(tab, "melody", "Cleo", "down")
  expect first_remarks(tab) == hums
}

test "a hum that's an octave up is named at that octave" {
  tab = open_tab("/?carol=jingle&plan=BCDEFGHA-A-H-D-F-B")
  notes = ["G4", "F5", "E5", "D5", "B♭4", "A4", "E♭5", "A♭4"]
  expect first_remarks(tab) == notes.map(note => "Ada hums the keynote, {note}.")
  expect total(tab) == "6 of 24 mince pies"
}

test "the remarks say where the pipe gives the note, and don't complain of it" {
  tab = open_tab("/?carol=jingle&plan=ABCDEFGH-H-G-D-F-A")
  expect not tab.texts(css(".complaint")).has(first_remark(tab))
  expect first_remarks(tab) == [
    "The pitch pipe gives the keynote, A♭4.",
    "Hugo hums the keynote, G3.",
    "Hugo hums the keynote, F3.",
    "Hugo hums the keynote, E3.",
    "Hugo hums the keynote, D3.",
    "The pitch pipe gives the keynote, B♭4.",
    "The pitch pipe gives the keynote, A4.",
    "Hugo hums the keynote, E♭3.",
  ]
  expect total(tab) == "1 of 24 mince pies"
}

test "the hum goes with the melody's lead, through edits and undo" {
  tab = open_tab("/")
  expect first_remark(tab) == "Bea hums the keynote, G4."
  choose_lead(tab, "melody", "gus")
  expect first_remark(tab) == "Gus hums the keynote, G3."
  choose_lead(tab, "melody", "finn")
  expect first_remark(tab) == "Finn hums the keynote, G4."
  tab.click("Undo")
  tab.click("Undo")
  expect first_remark(tab) == "Bea hums the keynote, G4."
}
