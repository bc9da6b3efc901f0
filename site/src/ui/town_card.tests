import test_tabs { css, open_tab, wait }

with test_tabs

test "a junction's card lists its worst changes, and a village has none" {
  set_time_limit(12m)
  tab = open_tab("/")
  wait(1s)

  // Pink leaves Averne at :58, just as Red and Blue come in.
  tab.hover("Averne")
  expect tab.texts(css(".town-card .slow")) == ["60 min", "60 min", "60 min"]
  expect tab.texts(css(".town-card li")).all(row => row.contains("Pink"))
  expect tab.texts(css(".legend span")) == ["30", "60", "90", "120", "150"]
  tab.hover("Quill")
  expect tab.is_visible("Nobody changes trains here.")
}

test "with one town pinned, pointing at another gives the trains to take" {
  tab = open_tab("/")
  tab.click("Averne")
  tab.hover("Larkfield")
  expect tab.texts(css(".town-card li span")) == ["Gold to Corvale", "Green to Larkfield"]
  expect tab.texts(css(".town-card li strong")) == ["08:01–08:24", "09:09–09:22"]
}
