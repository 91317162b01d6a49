// The page as a whole. Any other test goes beside the file whose rule it checks.
import test_tabs { css, open_tab }
import ./page_helpers { add_understudy, row, total }

with test_tabs

test "the example in README.md goes as it says" {
  tab = open_tab("/?carol=jingle&plan=FBGDHAEC-C-G-DE-E-A")
  expect total(tab) == "22 of 24 mince pies"
  expect row(tab, "bass")[..5] == ["Gus", "Gus", "Gus", "vacant", "vacant"]
  expect tab.texts(css(".lanterns .slot"))[3..5] == ["Hugo", "Hugo"]
  add_understudy(tab, "bass", "hugo")
  expect row(tab, "bass")[..5] == ["Gus", "Gus", "Gus", "Hugo", "Hugo"]
  expect total(tab) == "24 of 24 mince pies"
}

test "the page fits a phone, even with everyone listed for a part" {
  tab = open_tab("/?carol=deck&plan=ABCDEFGH-ABCDEFGH-H-D-F-B")
  tab.resize(each(360, 800), 800)
  expect not tab.overflows_horizontally(css("html"))
  expect not tab.overflows_horizontally(css(".lineup"))
}

test "nothing that's done at random breaks the page" {
  set_time_limit(180s)
  open_tab("/").run_random_steps(40)
}
