import test_tabs { css, open_tab }

with test_tabs

test "the guide tells of the hum" {
  expect open_tab("/").has_text(css(".guide"), "The melody’s lead hums each house’s keynote")
}
