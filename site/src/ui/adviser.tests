import test_tabs { BrowserTab, css, open_tab, wait }

with test_tabs

fn average_journey(tab: BrowserTab) -> F64 {
  tab.texts(css(".score dd"))[0].cut(' ').0.to_float() else panic("no figure")
}

test "the best shift is at the longest ray, and shortens the average journey" {
  set_time_limit(12m)
  tab = open_tab("/")
  wait(1s)
  before = average_journey(tab)
  expect tab.count(css(".rays line")) == 60
  expect tab.attribute(css(".rays .best"), "transform") == "rotate(6)"
  expect tab.attribute(css(".rays .best"), "y2") == "-99"

  tab.click("Best shift")
  wait(1s)
  expect tab.is_visible("Pink :01") and average_journey(tab) < before
  expect tab.has_text(css(".toasts"), "Pink now leaves at :01, which saves passengers")

  tab.click("Best shift")
  wait(1s)
  expect tab.is_visible("Pink :01") and tab.has_text(css(".toasts"), "Pink is already at its best")
}

test "advice is dropped if another dial turns while it's being worked out" {
  set_time_limit(12m)
  tab = open_tab("/")
  tab.click("Best shift")
  tab.press_in("Red line", "PageUp")
  wait(1s)
  expect tab.is_visible("Pink :58") and tab.has_text(css(".toasts"), "ask again")
}

test "the rays hold still while their own dial goes all the way round" {
  set_time_limit(12m)
  tab = open_tab("/")
  wait(1s)
  always(
    () => tab.count(css(".rays line")) == 60,
    () => for _ in 0..12 { tab.press_in("Departure minute", "PageUp") },
  )

  tab.press_in("Red line", "PageUp")
  expect tab.count(css(".rays line")) == 0
}

fn ask_about(tab: BrowserTab, line: Str) {
  tab.click("{line} line")
  tab.click("Best shift")
}

fn messages(tab: BrowserTab) -> List<Text> {
  tab.texts(css(".toasts [data-kind]")).map(text => text.replace(" ×", ""))
}

test "a second line waits its turn, and each shift has its own message and its own Undo" {
  set_time_limit(12m)
  tab = open_tab("/")
  for line in ["Pink", "Green"] { ask_about(tab, line) }
  expect tab.is_visible("Pink :58")
  wait(1s)
  expect tab.is_visible("Pink :01") and tab.is_visible("Green :01") and average_journey(tab) == 83.4
  expect messages(tab).map(text => text.cut(',').0)
    == ["Pink now leaves at :01", "Green now leaves at :01"]

  tab.click("Undo")
  wait(1s)
  expect tab.is_visible("Pink :01") and tab.is_visible("Green :09") and average_journey(tab) == 85.4
}

test "turning a dial drops all that's unfinished, with one message" {
  set_time_limit(12m)
  tab = open_tab("/")
  for line in ["Pink", "Green"] { ask_about(tab, line) }
  tab.press_in("Red line", "PageUp")
  wait(1s)
  expect ["Red :06", "Pink :58", "Green :09"].all(dial => tab.is_visible(dial))
  expect messages(tab) == ["The timetable changed in the meantime, so ask again."]
}
