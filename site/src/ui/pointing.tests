import test_tabs { css }
import ../visitor { minutes_to, name_of, open_page, stops_drawn }

with test_tabs

test "a pinned town keeps showing the time to the others, as the dials turn" {
  tab = open_page()
  tab.click("Averne")
  tab.hover("Scramble")

  // It's 7:50. Red leaves at 8:02 and takes 13 minutes, and Pink leaves at 7:58 and takes 25.
  expect minutes_to(tab, :juniper) == ["25 min"]
  expect minutes_to(tab, :otterly) == ["33 min"]
  tab.press_in("Pink line", "PageUp")
  expect minutes_to(tab, :otterly) == ["38 min"]

  tab.click("Averne")
  tab.hover("Scramble")
  expect tab.count(css(".town b")) == 0
}

test "Escape lets a pinned town go, as well as giving up a drawing" {
  tab = open_page()
  tab.click("Averne")
  expect tab.count(css(".town b")) == 24
  tab.click("Draw a line")
  tab.click(name_of(:quill))
  expect stops_drawn(tab) == "Quill"

  tab.press("escape")
  tab.hover("Scramble")
  tab.focus("Scramble")
  expect tab.count(css(".drawing-bar")) == 0 and tab.count(css(".dials .dial")) == 7
  expect tab.count(css(".town b")) == 0
}
