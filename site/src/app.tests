import test_tabs { BrowserTab, css, open_tab, wait }
import ./page_helpers {
  add_understudy, choose_lead, choose_octave, lineup, look_at_door, route, row, shift, total,
}

with test_tabs

test "the score shows who sings each part at each door" {
  tab = open_tab("/")
  expect row(tab, "melody")
    == ["Bea", "Cleo", "Cleo", "Cleo", "Finn too high", "no tune", "no tune", "no tune"]
  expect row(tab, "bass") == ["Gus", "Gus", "Gus too low", "Gus", "Gus", "Gus", "unsung", "unsung"]
  expect row(tab, "alto") == ["Dot", "Dot", "Dot", "Eli", "Eli too high", "Eli", "Eli", "unsung"]
  expect row(tab, "tenor")[3..5] == ["Finn", "unsung"]
  expect row(tab, "descant")[1..3] == ["Ada", "Hugo too high"]
  expect tab.count(css("[data-part=alto] .strained")) == 8
}

test "the score counts each door's hollow chords and pies" {
  tab = open_tab("/")
  expect tab.texts(css(".outcome small"))[3..]
    == ["full chords", "9 hollow", "5 hollow", "10 hollow", "solo"]
  doors = List.filled_by(8, door => ".outcome:nth-child({door + 1})")
  expect doors.map(door => tab.count(css("{door} .hollow"))) == [0, 0, 0, 0, 9, 5, 10, 0]
  expect doors.map(door => tab.count(css("{door} .pie:not(.withheld)"))) == [3, 3, 2, 2, 0, 0, 0, 1]
  expect total(tab) == "11 of 24 mince pies"
}

test "a last door where nobody sings isn't called a solo" {
  tab = open_tab("/?carol=jingle&plan=ABCDEFGH-A-B-C-D-E")
  expect tab.texts(css(".outcome small"))[7] == "silence"
}

test "choosing a door tells what happens there" {
  tab = open_tab("/")
  expect tab.is_visible("At Bea’s house, in G major")
    and tab.is_visible("Not a note is out of place.")
  look_at_door(tab, 3)
  expect tab.is_visible("At Dot’s house, in E major")
  expect tab.texts(css(".merits li")) == ["Tune earned", "Harmony earned", "Ease missed"]
  expect tab.texts(css(".remarks li")) == [
    "The pitch pipe gives the keynote, E4.",
    "Hugo takes over the descant from Ada.",
    "Gus, a baritone, attempted the bass line and croaked on 1 note below A2.",
    "Hugo, a bass, attempted the descant line and cracked on 11 notes above G3.",
    "Dot says goodnight and goes in.",
  ]
}

test "each carol has its own plan and keys" {
  tab = open_tab("/")
  tab.click("Good King Wenceslas fiendish")
  expect tab.is_visible("At Dot’s house, in E major")
  expect row(tab, "melody")[..3] == ["Bea too low", "Bea", "Cleo"]
  expect total(tab) == "12 of 24 mince pies"
}

test "adding and removing an understudy changes who sings" {
  tab = open_tab("/")
  add_understudy(tab, "melody", "eli")
  expect lineup(tab, "melody") == ["Bea", "Cleo", "Finn", "Eli"]
  expect row(tab, "melody")[5..] == ["Eli too high", "Eli", "no tune"]
  expect row(tab, "alto")[5] == "unsung"
  tab.click("Remove Cleo from the melody")
  expect row(tab, "melody")[1].starts_with("Finn") and row(tab, "tenor")[1] == "vacant"
  expect tab.is_focused("Add an understudy for the melody")
}

test "the menu offers those who aren't listed, and shows where each is in range" {
  tab = open_tab("/")
  tab.click("Add an understudy for the bass")
  expect tab.texts(css(".candidate b")) == ["Ada", "Bea", "Cleo", "Dot", "Eli", "Finn", "Hugo"]
  expect tab.texts(css("[data-singer=finn] i")).join("") == "✕✓✕✕✓···"
}

test "understudies are asked in the order that they're put in" {
  tab = open_tab("/")
  shift(tab, "Finn as melody understudy", -1)
  expect lineup(tab, "melody") == ["Bea", "Finn", "Cleo"]
  expect row(tab, "melody")[1].starts_with("Finn")
}

test "choosing another part's lead swaps the two" {
  tab = open_tab("/")
  choose_lead(tab, "melody", "ada")
  expect lineup(tab, "melody") == ["Ada", "Cleo", "Finn"]
    and lineup(tab, "descant") == ["Bea", "Hugo"]
}

test "a house is dragged along the route, and takes its key with it" {
  tab = open_tab("/")
  tab.drag("Move Bea’s house", "Move Cleo’s house")
  expect route(tab) == "ADCBFGEH"
  expect tab.texts(css(".route small"))[..4] == ["in A♭", "in E", "in F", "in G"]
  expect row(tab, "melody")[3].starts_with("Bea")
}

test "a house that's pushed past the end of the route is the last stop" {
  tab = open_tab("/")
  shift(tab, "Bea’s house", 9)
  expect route(tab) == "ADCFGEHB"
}

test "a move that's called off changes nothing" {
  tab = open_tab("/")
  tab.press_in("Move Bea’s house", "enter")
  tab.press("right")
  tab.press("escape")
  choose_lead(tab, "melody", "bea")
  expect route(tab) == "BADCFGEH" and tab.is_disabled("Undo")
}

test "each carol has its own undo and redo" {
  tab = open_tab("/")
  shift(tab, "Hugo’s house", -2)
  tab.click("Deck the Halls tricky")
  expect route(tab) == "CAEBDFGH" and tab.is_disabled("Undo")
  tab.click("Jingle Bells gentle")
  expect route(tab) == "BADCFHGE"
  tab.click("Undo")
  expect route(tab) == "BADCFGEH" and tab.is_disabled("Undo")
  tab.click("Redo")
  expect route(tab) == "BADCFHGE" and tab.is_disabled("Redo")
}

test "the browser's own sound can be started, stopped and started again" {
  tab = open_tab("/")
  tab.click("Sing the evening")
  tab.click("Stop singing")
  tab.click("Hear this door")
  wait(2s)
  expect tab.texts(css(".caption .now")) == ["Dash"] and tab.count(css(".toast")) == 0
}

test "the street shows who's still out, who has no part and who's home" {
  tab = open_tab("/")
  expect tab.name_of(css(".street svg"))
    == "Outside Bea’s house: Ada, Bea, Cleo, Dot, Eli, Finn, Gus and Hugo."
  expect tab.count(css(".lantern")) == 3
    and tab.count(css(".home")) == 0
    and tab.count(css(".walking")) == 0
  tab.click(css(".street .house.singer-finn"))
  expect tab.name_of(css(".street svg")) == "Outside Finn’s house: Eli, Finn, Gus and Hugo."
  expect tab.texts(css(".home text")) == ["A♭", "G", "F", "E"]
  expect tab.count(css(".indoors")) == 4
}

test "a house in the picture can be dragged along the street, unless Escape calls that off" {
  is_called_off = each(false, true)
  tab = open_tab("/")
  tab.point_at(css(".street svg"), 550.0, 130.0)
  tab.pointer_down()
  tab.point_at(css(".street svg"), 700.0, 130.0)
  tab.point_at(css(".street svg"), 890.0, 130.0)
  expect route(tab) == "BADCFGEH" and tab.count(css(".held")) == 1
  if is_called_off { tab.press("escape") }
  tab.pointer_up()
  expect route(tab) == if is_called_off { "BADCFGEH" } else { "BDCFAGEH" }
  expect tab.count(css(".held")) == 0 and tab.is_visible("At Bea’s house, in G major")
}

test "the sheet music marks who sang, what they couldn't reach, and the hollow chords" {
  tab = open_tab("/")
  look_at_door(tab, 6)
  expect tab.texts(css(".staff .singer")) == ["nobody", "Gus", "Eli", "nobody", "Hugo"]
  expect tab.count(css(".unsung")) == 2 and tab.count(css(".syllable.lost")) == 15
  expect tab.count(css("[data-staff=descant] .strained")) == 15
    and tab.count(css(".staff .strained")) == 15
  expect tab.texts(css(".step.hollow .syllable")) == ["to", "ride", "in", "a", "one"]

  // A major has three sharps, and the melody begins on the D of the fourth line.
  expect tab.count(css("[data-staff=melody] > .accidental")) == 3
  expect tab.count(css("[data-staff=melody] .note ellipse[transform^='translate(0 -21']")) == 5
}

test "a hint says what to change, and makes the change when it's asked to" {
  tab = open_tab("/?carol=jingle&plan=FBGDHAEC-C-G-DE-E-A")
  expect total(tab) == "22 of 24 mince pies"
  tab.click("Hint")
  expect tab.is_visible("Make Hugo the first understudy for the bass. That wins 2 more pies.")
  tab.click("Do it")
  expect lineup(tab, "bass") == ["Gus", "Hugo"] and tab.is_visible("A flawless evening!")
  expect tab.is_visible("There’s nothing left to mend. Sing it!")
}

test "the roster gives each singer's range, key and door, and follows the route" {
  tab = open_tab("/")
  shift(tab, "Hugo’s house", -2)
  rows = tab.texts(css(".roster tbody tr"))
  expect rows.size == 8
  expect rows[0] == "Ada high soprano G4 to C6 A♭ 2" and rows[7] == "Hugo bass E2 to G3 E♭ 6"
}

test "the keyboard undoes and redoes" {
  tab = open_tab("/")
  tab.click("Remove Cleo from the melody")
  tab.press("ctrl+z")
  expect lineup(tab, "melody") == ["Bea", "Cleo", "Finn"]
  tab.press("ctrl+shift+z")
  expect lineup(tab, "melody") == ["Bea", "Finn"]
}

test "the page fits a phone, even with everyone listed for a part" {
  tab = open_tab("/?carol=deck&plan=ABCDEFGH-ABCDEFGH-H-D-F-B")
  tab.resize(each(360, 800), 800)
  expect not tab.overflows_horizontally(css("html"))
  expect not tab.overflows_horizontally(css(".lineup"))
}

test "nothing that's done at random breaks the page" {
  set_time_limit(180s)
  open_tab("/").run_random_steps(40)
}

test "where no single change helps, the hint gives away part of a flawless plan" {
  tab = open_tab("/?carol=jingle&plan=ADCFHGEB-BCF-G-DE-FH-ACH")
  tab.click("Hint")
  expect tab.is_visible("Have Cleo sing the descant an octave down. That wins 2 more pies.")
  tab.click("Do it")
  expect tab.has_text(css(".hint"), "Make Cleo’s house the fifth stop.")
  tab.click("Do it")
  expect tab.has_text(css(".hint"), "the last three home are Ada, Eli and Cleo.")
}

test "the sheet music has each part in its own clef, and in the tune's rhythm" {
  tab = open_tab("/")
  look_at_door(tab, 6)

  // The bass begins with five D's on its middle line, and the tenor with five A's in its second
  // space.
  expect tab.count(css("[data-staff=bass] ellipse[transform^='translate(0 -14)']")) == 5
  expect tab.count(css("[data-staff=tenor] ellipse[transform^='translate(0 -10.5)']")) == 5

  // "Oh, what fun" has three eighth notes, one dotted note and two half notes.
  signs =
    [".flag", ".note circle", ".open"].map(sign => tab.count(css("[data-staff=melody] {sign}")))
  expect signs == [3, 1, 2]
}

test "the shape in the score rises and falls with the tune" {
  tab = open_tab("/")

  // "Dashing through" leaps up nine semitones and comes down two.
  heights = [1, 2, 3].map(
    note => tab.attribute(css("[data-part=melody] .slot:first-child rect:nth-child({note})"), "y")
      else ""
  )
  expect heights == ["3", "-6", "-4"]
}

test "the score and the sheet say which way a line is moved, and mark upside-down chords" {
  tab = open_tab("/?carol=jingle&plan=BACDEFGH-Gd-H-D-F-A")
  expect row(tab, "melody")[0] == "Gus octave down" and row(tab, "bass")[0] == "Hugo"
  expect tab.texts(css(".outcome small"))[0] == "3 upside down"
  expect tab.texts(css(".staff .moved")) == ["octave down"]
  expect tab.texts(css(".step.upside-down .syllable")) == ["Dash-", "snow", "one"]
  expect tab.count(css(".step.hollow")) == 0
  expect tab.texts(css(".merits li")) == ["Tune earned", "Harmony missed", "Ease earned"]
  expect tab.texts(css(".complaint")) == ["3 chords were upside down."]
}

test "a moved line's words fit its cell" {
  tab = open_tab("/?carol=deck&plan=ABCDEFGH-HdBCG-Gu-D-F-A")
  tab.resize(each(360, 700, 1000, 1280), 800)
  expect not tab.overflows_horizontally(css("[data-part=melody] .slot:first-child .voice"))
}

test "the score names who holds a lantern at each door" {
  tab = open_tab("/?carol=deck&plan=ABCDEFGH-BCGH-H-D-F-A")
  expect tab.texts(css(".lanterns .slot"))
    == ["Cleo Eli Gus", "Cleo Eli Gus", "Eli Gus", "Eli", "Eli", "nobody", "nobody", "nobody"]
  tab.click(css(".lanterns .slot:nth-child(2)"))
  expect tab.texts(css(".complaint"))
    == ["Nobody sang the descant, while Cleo, Eli and Gus stood by with lanterns."]
}

test "the sheet music has a time signature, and names each judged chord in the house's key" {
  tab = open_tab("/?carol=deck&plan=ABCDEFGH-BCGH-H-D-F-A")
  look_at_door(tab, 6)
  expect tab.texts(css(".staff .time text")) == List.filled(10, Text("4"))
  expect [1, 2, 3, 4, 5, 6].map(note => tab.texts(css(".step:nth-child({note}) .chord")).join(""))
    == ["E", "", "E", "B", "C♯m", "B"]
  look_at_door(tab, 8)
  expect tab.count(css(".chord")) == 0
}

fn first_remark(tab: BrowserTab) -> Text { tab.texts(css(".remarks li"))[0] }

fn first_remarks(tab: BrowserTab) -> List<Text> {
  List.filled_by(8, door => {
    look_at_door(tab, door + 1)
    first_remark(tab)
  })
}

test "the remarks begin with the hum, spelled as the key is, whatever the leader's octave" {
  tab = open_tab("/?carol=deck&plan=BFHGADEC-C-HG-DE-FE-A")
  expect tab.texts(css(".remarks li")) == [
    "Cleo hums the keynote, D♭4.",
    "Not a note is out of place.",
    "Bea says goodnight and goes in.",
  ]
  expect tab.count(css(".complaint")) == 0 and tab.count(css(".outcome .pie:not(.withheld)")) == 24
  hums = ["D♭4", "E4", "E♭4", "G4", "A♭4", "F4", "C4", "D4"].map(
    note => "Cleo hums the keynote, {note}."
  )
  expect first_remarks(tab) == hums
  choose_octave(tab, "melody", "Cleo", "down")
  expect first_remarks(tab) == hums
}

test "a hum that's an octave up is named at that octave" {
  tab = open_tab("/?carol=jingle&plan=BCDEFGHA-A-H-D-F-B")
  notes = ["G4", "F5", "E5", "D5", "B♭4", "A4", "E♭5", "A♭4"]
  expect first_remarks(tab) == notes.map(note => "Ada hums the keynote, {note}.")
  expect total(tab) == "6 of 24 mince pies"
}

test "the remarks say where the pipe gives the note, and don't complain of it" {
  tab = open_tab("/?carol=jingle&plan=ABCDEFGH-H-G-D-F-A")
  expect not tab.texts(css(".complaint")).has(first_remark(tab))
  expect first_remarks(tab) == [
    "The pitch pipe gives the keynote, A♭4.",
    "Hugo hums the keynote, G3.",
    "Hugo hums the keynote, F3.",
    "Hugo hums the keynote, E3.",
    "Hugo hums the keynote, D3.",
    "The pitch pipe gives the keynote, B♭4.",
    "The pitch pipe gives the keynote, A4.",
    "Hugo hums the keynote, E♭3.",
  ]
  expect total(tab) == "1 of 24 mince pies"
}

test "the hum goes with the melody's lead, through edits and undo" {
  tab = open_tab("/")
  expect first_remark(tab) == "Bea hums the keynote, G4."
  choose_lead(tab, "melody", "gus")
  expect first_remark(tab) == "Gus hums the keynote, G3."
  choose_lead(tab, "melody", "finn")
  expect first_remark(tab) == "Finn hums the keynote, G4."
  tab.click("Undo")
  tab.click("Undo")
  expect first_remark(tab) == "Bea hums the keynote, G4."
}

test "the guide tells of the hum" {
  expect open_tab("/").has_text(css(".guide"), "The melody’s lead hums each house’s keynote")
}
