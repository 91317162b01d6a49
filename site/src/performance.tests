import test_tabs { BrowserTab, css, open_tab, wait }
import ./page_helpers { choose_lead, choose_octave, look_at_door, shift }
import ./rules/presets
import ./sound/listening { peak, strength_of }
import ./sound/signal { samples_in }
import ./sound/soundtrack { Stereo }

with test_tabs, Speaker = FakeSpeaker {}

data FakeSpeaker { has_sound: Bool = true }

FakeSpeaker is Speaker {
  fn play(self, _sound: Stereo) -> Bool { @has_sound }
  fn keep_up(self, _seconds: F64) {}
  fn hush(self) {}
}

fn caption(tab: BrowserTab) -> Text { tab.texts(css(".caption")).join("") }

fn before_the_carol(sound: Stereo) -> List<F64> { sound.left[..samples_in(1.9)] }

// In Jingle Bells, an eighth note lasts 0.197 seconds, and a visit 9.72.
test "the words and the score follow the singing" {
  tab = open_tab("/")
  tab.click("Sing the evening")
  expect caption(tab) == "Bea’s house asks for G major."
  wait(2.9s)
  expect caption(tab) == "Dashing through the snow in a one horse open sleigh,"
  expect tab.texts(css(".caption .now")) == ["through"]
  expect tab.count(css(".slot:first-child rect.now:nth-child(3)")) == 5
  wait(5.6s)
  expect caption(tab) == "Goodnight, Bea."
  wait(1.5s)
  expect caption(tab) == "Ada’s house asks for A♭ major." and Speaker.play.calls.size == 2
}

test "the whole evening visits each house once, and ends with the count of pies" {
  set_time_limit(480s)
  tab = open_tab("/")
  tab.set_frame_rate(4)
  look_at_door(tab, 4)
  tab.click("Sing the evening")
  wait(1s)
  for host in ["Bea", "Ada", "Dot", "Cleo", "Finn", "Gus", "Eli", "Hugo"] {
    expect caption(tab).starts_with("{host}’s house asks")
    wait(9.72s)
  }

  expect caption(tab) == "Everyone is home, with 11 of the 24 mince pies."
  expect tab.is_visible("Sing the evening") and Speaker.play.calls.size == 8

  // The page's JavaScript may round differently from this test's own code.
  for door, call in Speaker.play.calls {
    mix = soundtrack.render(Visit(:jingle, presets.first_plan(:jingle), door))
    for (played, expected) in [
      (call.args.sound.left, mix.left),
      (call.args.sound.right, mix.right),
    ] {
      expect played.size == expected.size
      expect peak(List.filled_by(played.size, at => played[at] - expected[at])) < 0.000001
    }
  }
}

test "one door can be heard alone, and the words that the tune loses are struck out" {
  tab = open_tab("/")
  look_at_door(tab, 6)
  tab.click("Hear this door")
  wait(3s)
  expect tab.count(css(".caption .lost")) == 15
  wait(7s)
  expect tab.is_visible("Hear this door") and tab.is_visible("At Gus’s house, in A major")
  expect Speaker.play.calls.size == 1
}

test "choosing a door during the evening skips to it" {
  set_time_limit(120s)
  tab = open_tab("/")
  tab.click("Sing the evening")
  wait(3s)
  look_at_door(tab, 7)
  expect caption(tab) == "Eli’s house asks for D major."
  wait(10s)
  expect caption(tab) == "Hugo’s house asks for E♭ major." and Speaker.play.calls.size == 3
}

test "the singing stops when it's told to, or when the plan or the carol changes" {
  set_time_limit(120s)
  tab = open_tab("/")
  tab.click("Sing the evening")
  wait(3s)
  tab.click(each("Stop singing", "Stop", "Remove Cleo from the melody", "Deck the Halls tricky"))
  expect Speaker.hush.calls.size == 1 and tab.is_visible("Sing the evening")
  wait(20s)
  expect Speaker.play.calls.size == 1 and caption(tab).starts_with("Drag the houses")
}

test "the singing stops when the plan is changed by an undo, a move, an octave or another tab" {
  set_time_limit(120s)
  (tab, other) = (open_tab("/"), open_tab("/"))
  tab.click("Remove Cleo from the melody")
  tab.click("Sing the evening")
  wait(3s)
  each(
    tab.click("Undo"),
    shift(tab, "Bea’s house", 1),
    choose_octave(tab, "melody", "Finn", "down"),
    other.click("Remove Finn from the melody"),
  )
  expect Speaker.hush.calls.size == 1 and tab.is_visible("Sing the evening")
  wait(20s)
  expect Speaker.play.calls.size == 1
}

test "a browser with no sound says so, and still shows the evening"
    with Speaker = FakeSpeaker { has_sound: false } {
  tab = open_tab("/")
  tab.click("Sing the evening")
  wait(2s)
  expect tab.is_visible("This browser can’t make sound, so the carolers will mime.")
  expect tab.texts(css(".caption .now")) == ["Dash"]
}

test "those with parts open their mouths, and then the host alone goes in" {
  tab = open_tab("/")
  look_at_door(tab, 3)
  tab.click("Hear this door")
  wait(3s)
  expect tab.texts(css(".caroler:has(.mouth) text")) == ["Cleo", "Dot", "Finn", "Gus", "Hugo"]
  expect tab.texts(css(".straining text")) == ["Hugo"]
  wait(6.5s)
  expect tab.name_of(css(".street svg")) == "Outside Dot’s house: Cleo, Eli, Finn, Gus and Hugo."
  expect tab.count(css(".mouth")) == 0 and tab.count(css(".home")) == 3
}

test "the sound is that of the plan on the screen" {
  set_time_limit(120s)
  tab = open_tab("/?carol=jingle&plan=ACDEBFGH-B-H-D-E-A")
  look_at_door(tab, 5)
  tab.click("Hear this door")
  tab.click("Stop")
  shift(tab, "Bea’s house", -1)
  tab.click("Hear this door")

  // In G the melody ends on B4. Once Bea has gone in early, that note is gone too.
  strengths = Speaker.play.calls.map(call => strength_of(71, call.args.sound.left, 6.7, 7.0))
  expect strengths.size == 2 and strengths[0] > 0.03 and strengths[1] < 0.005
}

test "the hum is the same for one door as in the evening, and is that of the leader on the screen" {
  set_time_limit(120s)
  tab = open_tab("/")
  tab.click("Sing the evening")
  tab.click("Stop")
  tab.click("Hear this door")
  for singer in ["gus", "finn"] {
    choose_lead(tab, "melody", singer)
    tab.click("Hear this door")
  }

  tab.click("Undo")
  tab.click("Undo")
  tab.click("Hear this door")
  hums = Speaker.play.calls.map(call => before_the_carol(call.args.sound))
  expect hums.size == 5
  for at, pitch in [67, 67, 55, 67, 67] {
    expect strength_of(pitch, hums[at], 1.25, 1.65) > 0.025
    expect strength_of(pitch - 12, hums[at], 1.25, 1.65) < 0.001
  }

  // Finn has the same G4 as Bea, in another voice.
  expect hums[1] == hums[0] and hums[4] == hums[0] and hums[3] != hums[0]
}
