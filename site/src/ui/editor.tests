import test_tabs { BrowserTab, css, wait }
import ../rules/region { Town }
import ../visitor { dials, draw_line, open_page }

with test_tabs

const new_line = [Town.quill, :kestle, :juniper]

test "a line that's been drawn and shifted is still there after a reload" {
  tab = open_page()
  draw_line(tab, new_line)
  tab.press_in("Orange line", "PageUp")
  tab.reload()
  expect dials(tab).ends_with("Pink :58 Orange :05")
  tab.click("Orange line")
  expect tab.texts(css(".departures dt")) == ["Leaves Quill", "Back from Juniper"]
}

test "a line isn't lost by one Undo too many" {
  tab = open_page()
  draw_line(tab, new_line)
  tab.click("Undo")
  tab.click("Redo")
  expect dials(tab).ends_with("Pink :58 Orange :00")
}

// Only so many steps are kept, and a key repeats some 30 times a second.
test "a key that's held down is one step, so it can't push a closed line out of Undo's reach" {
  tab = open_page()
  before = dials(tab)
  tab.click("Close line")
  tab.focus("Red line")
  tab.key_down("right")
  for _ in 0..3 { tab.key_repeat("right") }
  tab.key_up("right")
  expect tab.is_visible("Red :05")
  for _ in 0..2 { tab.click("Undo") }
  expect dials(tab) == before
}

// The score depends on every line's stops.
fn network_shown(tab: BrowserTab) -> List<Text> {
  wait(1s)
  tab.texts(css(".dials small, .score dd"))
}

fn network_saved() -> List<Text> {
  tab = open_page()
  found = network_shown(tab)
  tab.close()
  found
}

type Edit = draw | turn | switch | close | scramble | start_over

fn Edit.make(self, tab: BrowserTab) {
  match self {
    :draw => draw_line(tab, new_line)
    :turn => tab.press_in("Departure minute", "PageUp")
    :switch => tab.click("Half-hourly")
    :close => tab.click("Close line")
    :scramble => tab.click("Scramble")
    :start_over => tab.click("Start over")
  }
}

test "any edit can be undone and made again, and a new tab opens on the latest version" {
  set_time_limit(12m)
  tab = open_page()
  for change in Edit.all {
    before = network_shown(tab)
    change.make(tab)
    after = network_shown(tab)
    expect after != before and network_saved() == after
    tab.click("Undo")
    expect network_shown(tab) == before and network_saved() == before
    tab.click("Redo")
    expect network_shown(tab) == after and network_saved() == after
  }
}

test "two tabs keep each other's work, and neither can undo it" {
  (first, second) = (open_page(), open_page())
  first.press_in("Red line", "PageUp")
  draw_line(second, new_line)
  expect first.is_disabled("Undo")
  first.press_in("Blue line", "PageUp")
  expect dials(first)
    == "Red :06 Blue :36 Gold :16 Green :09 Violet :51 Teal :39 Pink :58 Orange :00"
  expect dials(second) == dials(first)
}

test "the dials still turn if nothing can be saved" {
  tab = open_page()
  tab.set_storage_full(true)
  for _ in 0..2 { tab.press_in("Red line", "PageUp") }
  expect tab.is_visible("Red :11")
  tab.click("Undo")
  expect tab.is_visible("Red :06")
}

test "saved lines that break a rule give way to the opening ones" {
  tab = open_page()
  at_first = dials(tab)
  red = `{"livery":"red","stops":["averne","ivel"],"shift":7}`
  tab.store(:local, "lines", "\{\"lines\":[{red}]}")
  tab.reload()
  expect dials(tab) == "Red :07"
  for broken in ["{red},{red}", red.replace("ivel", "averne"), red.replace("7", "60")] {
    tab.store(:local, "lines", "\{\"lines\":[{broken}]}")
    tab.reload()
    expect dials(tab) == at_first
  }
}
