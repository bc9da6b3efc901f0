import test_tabs { css, open_tab, wait }
import ../rules/demand

with test_tabs

test "a line is drawn by clicking towns, and a slip can be taken back" {
  tab = open_tab("/")
  tab.click("Draw a line")
  tab.click("Quill")
  expect tab.is_disabled("Open the line")
  for town in ["Kestle", "Quill", "Ivel", "Ivel", "Juniper"] {
    tab.click(css("[aria-label={town}]"))
  }

  expect tab.is_visible("Quill – Kestle – Juniper") and tab.count(css(".sketch circle")) == 3

  tab.click("Open the line")
  expect tab.is_visible("Orange :00")
  expect tab.texts(css(".departures dt")) == ["Leaves Quill", "Back from Juniper"]
}

test "Escape gives up a drawing" {
  tab = open_tab("/")
  tab.click("Draw a line")
  expect tab.is_visible("Open the line")
  tab.press("escape")
  expect not tab.is_visible("Open the line") and tab.count(css(".dials .dial")) == 7
}

test "closing the only line to a town strands its people, until that's undone" {
  set_time_limit(12m)
  tab = open_tab("/")
  tab.click("Close line")
  wait(1s)
  cut_off = [Town.yarrow, :zennet]
  stranded =
    demand.errands().count(errand => cut_off.has(errand.home) or cut_off.has(errand.away)) * 10
  expect tab.texts(css(".stranded"))
    == ["{stranded.with_commas()} passengers have no way to get there."]

  tab.click("Undo")
  wait(1s)
  expect tab.is_visible("Pink :58") and tab.count(css(".stranded")) == 0
}
