// The hints, as a player meets them. Finding them is in rules/advice.tests.
import test_tabs { css, open_tab }
import ../page_helpers { lineup, total }

with test_tabs

test "a hint says what to change, and makes the change when it's asked to" {
  tab = open_tab("/?carol=jingle&plan=FBGDHAEC-C-G-DE-E-A")
  expect total(tab) == "22 of 24 mince pies"
  tab.click("Hint")
  expect tab.is_visible("Make Hugo the first understudy for the bass. That wins 2 more pies.")
  tab.click("Do it")
  expect lineup(tab, "bass") == ["Gus", "Hugo"] and tab.is_visible("A flawless evening!")
  expect tab.is_visible("There’s nothing left to mend. Sing it!")
}

test "a hint may drop an understudy, or choose another lead" {
  (bass, said) = each(
    ("HGA", "Take Ada off the list for the bass. That wins 1 more pie."),
    ("BG", "Have Hugo lead the bass. That wins 1 more pie."),
  )
  tab = open_tab("/?carol=deck&plan=BFHGADEC-C-{bass}-DE-FE-A")
  expect total(tab) == "23 of 24 mince pies"
  tab.click("Hint")
  expect tab.is_visible(said)
  tab.click("Do it")
  expect lineup(tab, "bass") == ["Hugo", "Gus"] and total(tab) == "24 of 24 mince pies"
}

test "a hint that only leaves fewer faults says so" {
  tab = open_tab("/?carol=deck&plan=CAEHFGDB-BD-G-DF-FG-AH")
  expect total(tab) == "21 of 24 mince pies"
  tab.click("Hint")
  expect tab.is_visible(
    "Make Eli the first understudy for the descant. That wins no pie yet, but leaves fewer faults."
  )
  tab.click("Do it")
  expect lineup(tab, "descant") == ["Ada", "Eli", "Hugo"] and total(tab) == "21 of 24 mince pies"
}

test "where no single change helps, the hint gives away part of a flawless plan" {
  tab = open_tab("/?carol=jingle&plan=ADCFHGEB-BCF-G-DE-FH-ACH")
  tab.click("Hint")
  expect tab.is_visible("Have Cleo sing the descant an octave down. That wins 2 more pies.")
  tab.click("Do it")
  expect tab.has_text(css(".hint"), "Make Cleo’s house the fifth stop.")
  tab.click("Do it")
  expect tab.has_text(css(".hint"), "the last three home are Ada, Eli and Cleo.")
}
