// The page as a whole. Any other test goes beside the file whose rule it checks.
import test_tabs { css, open_tab }

with test_tabs

test "the page fits a phone, even with everyone listed for a part" {
  tab = open_tab("/?carol=deck&plan=ABCDEFGH-ABCDEFGH-H-D-F-B")
  tab.resize(each(360, 800), 800)
  expect not tab.overflows_horizontally(css("html"))
  expect not tab.overflows_horizontally(css(".lineup"))
}

test "nothing that's done at random breaks the page" {
  set_time_limit(180s)
  open_tab("/").run_random_steps(40)
}
