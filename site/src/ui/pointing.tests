import test_tabs { css, open_tab }

test "a pinned town keeps showing the time to the others, as the dials turn" with test_tabs {
  tab = open_tab("/")
  tab.click("Averne")
  tab.hover("Scramble")

  // It's 7:50. Red leaves at 8:02 and takes 13 minutes, and Pink leaves at 7:58 and takes 25.
  expect tab.texts(css("[aria-label=Juniper] b")) == ["25 min"]
  expect tab.texts(css("[aria-label=Otterly] b")) == ["33 min"]
  tab.press_in("Pink line", "PageUp")
  expect tab.texts(css("[aria-label=Otterly] b")) == ["38 min"]

  tab.click("Averne")
  tab.hover("Scramble")
  expect tab.count(css(".town b")) == 0
}

test "Escape lets a pinned town go, as well as giving up a drawing" with test_tabs {
  tab = open_tab("/")
  tab.click("Averne")
  expect tab.count(css(".town b")) == 24
  tab.click("Draw a line")
  tab.click(css("[aria-label=Quill]"))
  expect tab.texts(css(".drawing-bar p")) == ["Quill"]

  tab.press("escape")
  tab.hover("Scramble")
  tab.focus("Scramble")
  expect tab.count(css(".drawing-bar")) == 0 and tab.count(css(".dials .dial")) == 7
  expect tab.count(css(".town b")) == 0
}
