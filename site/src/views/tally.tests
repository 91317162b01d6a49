// The hints, as a player meets them. Finding them is in rules/advice.tests.
import test_tabs { css, open_tab }
import ../page_helpers { lineup, total }

with test_tabs

test "a hint says what to change, and makes the change when it's asked to" {
  tab = open_tab("/?carol=jingle&plan=FBGDHAEC-C-G-DE-E-A")
  expect total(tab) == "22 of 24 mince pies"
  tab.click("Hint")
  expect tab.is_visible("Make Hugo the first understudy for the bass. That wins 2 more pies.")
  tab.click("Do it")
  expect lineup(tab, "bass") == ["Gus", "Hugo"] and tab.is_visible("A flawless evening!")
  expect tab.is_visible("There’s nothing left to mend. Sing it!")
}

test "where no single change helps, the hint gives away part of a flawless plan" {
  tab = open_tab("/?carol=jingle&plan=ADCFHGEB-BCF-G-DE-FH-ACH")
  tab.click("Hint")
  expect tab.is_visible("Have Cleo sing the descant an octave down. That wins 2 more pies.")
  tab.click("Do it")
  expect tab.has_text(css(".hint"), "Make Cleo’s house the fifth stop.")
  tab.click("Do it")
  expect tab.has_text(css(".hint"), "the last three home are Ada, Eli and Cleo.")
}
