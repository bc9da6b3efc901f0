import test_tabs { css, wait }
import ../viewing { open_paused }

test "Slow starts a paused clock again, at two minutes in five seconds" with test_tabs {
  set_time_limit(12m)
  tab = open_paused(1070, 490)
  expect tab.texts(css(".clock time")) == ["07:50"]
  tab.click("Slow")
  wait(6s)
  expect tab.texts(css(".clock time")) == ["07:52"] and tab.is_visible("Pause")
}
