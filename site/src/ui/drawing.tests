import test_tabs { BrowserTab, css, open_tab, wait }
import ../rules/demand

with test_tabs

test "a line is drawn by clicking towns, and a slip can be taken back" {
  tab = open_tab("/")
  tab.click("Draw a line")
  tab.click("Quill")
  expect tab.is_disabled("Open the line")
  for town in ["Kestle", "Quill", "Ivel", "Ivel", "Juniper"] {
    tab.click(css("[aria-label={town}]"))
  }

  expect tab.is_visible("Quill – Kestle – Juniper") and tab.count(css(".sketch circle")) == 3

  tab.click("Open the line")
  expect tab.is_visible("Orange :00")
  expect tab.texts(css(".departures dt")) == ["Leaves Quill", "Back from Juniper"]
}

test "a line takes no thirteenth stop, and can be opened though the fleet is too small for it" {
  set_time_limit(12m)
  tab = open_tab("/")
  tab.click("Draw a line")
  for town in Town.all[..13] { tab.click(css("[aria-label={town.title}]")) }
  expect tab.texts(css(".drawing-bar p")) == [
    "Averne – Brightling – Corvale – Dunmere – Eskby – Fennick – Galemouth – Hollin – Ivel – Juniper – Kestle – Larkfield",
  ]

  tab.click("Open the line")
  wait(1s)
  expect tab.texts(css(".needs"))
    == ["It needs 10 trains, standing 60 min at Averne and 4 at Larkfield."]
  expect tab.texts(css(".score dd"))[0] == "88.3 min" and tab.is_visible("35 of 30 trains")
  expect tab.texts(css(".too-many")) == ["That's 5 too many to meet a goal."]
}

fn draw_quill_to_kestle(tab: BrowserTab) {
  tab.click("Draw a line")
  for town in ["Quill", "Kestle"] { tab.click(css("[aria-label={town}]")) }
  tab.click("Open the line")
}

test "there's room for ten lines, and a closed one's color goes to the next that's drawn" {
  set_time_limit(12m)
  tab = open_tab("/")
  for _ in 0..3 { draw_quill_to_kestle(tab) }
  expect tab.texts(css(".dials small"))
    .join(" ")
    .ends_with("Pink :58 Orange :00 Lime :00 Silver :00")
  expect tab.is_disabled("Draw a line")

  tab.click("Gold line")
  tab.click("Close line")
  draw_quill_to_kestle(tab)
  expect tab.texts(css(".dials small")).join(" ")
    == "Red :01 Blue :31 Green :09 Violet :51 Teal :39 Pink :58 Orange :00 Lime :00 Silver :00 Gold :00"
}

test "Escape gives up a drawing" {
  tab = open_tab("/")
  tab.click("Draw a line")
  expect tab.is_visible("Open the line")
  tab.press("escape")
  expect not tab.is_visible("Open the line") and tab.count(css(".dials .dial")) == 7
}

test "closing the only line to a town strands its people, until that's undone" {
  set_time_limit(12m)
  tab = open_tab("/")
  tab.click("Close line")
  wait(1s)
  cut_off = [Town.yarrow, :zennet]
  stranded =
    demand.errands().count(errand => cut_off.has(errand.home) or cut_off.has(errand.away)) * 10
  expect tab.texts(css(".stranded"))
    == ["{stranded.with_commas()} passengers have no way to get there."]

  tab.click("Undo")
  wait(1s)
  expect tab.is_visible("Pink :58") and tab.count(css(".stranded")) == 0
}
