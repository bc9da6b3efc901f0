import test_tabs { wait }
import ../visitor { open_page, time_shown, watch }

with test_tabs

test "the clock can be stopped and hurried" {
  set_time_limit(12m)
  tab = open_page(map: :drawn)
  tab.click("Pause")
  watch(tab, 1s)
  expect time_shown(tab) == "07:51"
  tab.click("Fast")
  watch(tab, 1s)
  expect time_shown(tab) == "07:57"
}

test "Slow starts a paused clock again, at two minutes in five seconds" {
  set_time_limit(12m)
  tab = open_page(map: :paused("07:50"))
  expect time_shown(tab) == "07:50"
  tab.click("Slow")
  wait(6s)
  expect time_shown(tab) == "07:52" and tab.is_visible("Pause")
}
