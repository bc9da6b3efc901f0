import test_tabs { css, wait }
import ../rules/demand
import ../visitor { dials, draw_line, name_of, open_page, score, stops_drawn }

with test_tabs

test "a line is drawn by clicking towns, and a slip can be taken back" {
  tab = open_page()
  tab.click("Draw a line")
  tab.click("Quill")
  expect tab.is_disabled("Open the line")
  for town in [Town.kestle, :quill, :ivel, :ivel, :juniper] { tab.click(name_of(town)) }
  expect tab.is_visible("Quill – Kestle – Juniper") and tab.count(css(".sketch circle")) == 3

  tab.click("Open the line")
  expect tab.is_visible("Orange :00")
  expect tab.texts(css(".departures dt")) == ["Leaves Quill", "Back from Juniper"]
}

test "a line takes no thirteenth stop, and can be opened though the fleet is too small for it" {
  tab = open_page()
  tab.click("Draw a line")
  for town in Town.all[..13] { tab.click(name_of(town)) }
  expect stops_drawn(tab)
    == "Averne – Brightling – Corvale – Dunmere – Eskby – Fennick – Galemouth – Hollin – Ivel – Juniper – Kestle – Larkfield"

  tab.click("Open the line")
  expect tab.texts(css(".needs"))
    == ["It needs 10 trains, standing 60 min at Averne and 4 at Larkfield."]
  expect score(tab) == "88.3 min, 35 of 30 trains"
  expect tab.texts(css(".too-many")) == ["That's 5 too many to meet a goal."]
}

test "there's room for ten lines, and a closed one's color goes to the next that's drawn" {
  tab = open_page()
  for _ in 0..3 { draw_line(tab, [:quill, :kestle]) }
  expect dials(tab).ends_with("Pink :58 Orange :00 Lime :00 Silver :00")
  expect tab.is_disabled("Draw a line")

  tab.click("Gold line")
  tab.click("Close line")
  draw_line(tab, [:quill, :kestle])
  expect dials(tab)
    == "Red :01 Blue :31 Green :09 Violet :51 Teal :39 Pink :58 Orange :00 Lime :00 Silver :00 Gold :00"
}

test "Escape gives up a drawing" {
  tab = open_page()
  tab.click("Draw a line")
  expect tab.is_visible("Open the line")
  tab.press("escape")
  expect not tab.is_visible("Open the line") and tab.count(css(".dials .dial")) == 7
}

test "closing the only line to a town strands its people, until that's undone" {
  tab = open_page()
  tab.click("Close line")
  wait(1s)
  cut_off = [Town.yarrow, :zennet]
  stranded =
    demand.errands().count(errand => cut_off.has(errand.home) or cut_off.has(errand.away)) * 10
  expect tab.texts(css(".stranded"))
    == ["{stranded.with_commas()} passengers have no way to get there."]

  tab.click("Undo")
  wait(1s)
  expect tab.is_visible("Pink :58") and tab.count(css(".stranded")) == 0
}
