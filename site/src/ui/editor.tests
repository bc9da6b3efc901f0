import test_tabs { BrowserTab, css, open_tab }

with test_tabs

fn dials(tab: BrowserTab) -> Text { tab.texts(css(".dials small")).join(" ") }

fn draw_line(tab: BrowserTab) {
  tab.click("Draw a line")
  for town in ["Quill", "Kestle", "Juniper"] { tab.click(css("[aria-label={town}]")) }
  tab.click("Open the line")
}

test "a line that's been drawn and shifted is still there after a reload" {
  set_time_limit(12m)
  tab = open_tab("/")
  draw_line(tab)
  tab.press_in("Orange line", "PageUp")
  tab.reload()
  expect dials(tab).ends_with("Pink :58 Orange :05")
  tab.click("Orange line")
  expect tab.texts(css(".departures dt")) == ["Leaves Quill", "Back from Juniper"]
}

test "a line isn't lost by one Undo too many" {
  set_time_limit(12m)
  tab = open_tab("/")
  draw_line(tab)
  tab.click("Undo")
  tab.click("Redo")
  expect dials(tab).ends_with("Pink :58 Orange :00")
}

// Only so many steps are kept, and a key repeats some 30 times a second.
test "a key that's held down is one step, so it can't push a closed line out of Undo's reach" {
  set_time_limit(12m)
  tab = open_tab("/")
  before = dials(tab)
  tab.click("Close line")
  tab.focus("Red line")
  tab.key_down("right")
  for _ in 0..3 { tab.key_repeat("right") }
  tab.key_up("right")
  expect tab.is_visible("Red :05")
  for _ in 0..2 { tab.click("Undo") }
  expect dials(tab) == before
}

// Each line's minute and ends.
fn network_shown(tab: BrowserTab) -> List<Text> {
  tab.texts(css(".dials small")).map(dial => {
    tab.click("{dial.cut(' ').0} line")
    "{dial}, {tab.texts(css(".departures dt")).join(", ")}"
  })
}

fn network_saved() -> List<Text> {
  tab = open_tab("/")
  found = network_shown(tab)
  tab.close()
  found
}

type Edit = draw | turn | close | scramble

fn Edit.make(self, tab: BrowserTab) {
  match self {
    :draw => draw_line(tab)
    :turn => tab.press_in("Departure minute", "PageUp")
    :close => tab.click("Close line")
    :scramble => tab.click("Scramble")
  }
}

test "any edit can be undone and made again, and a new tab opens on the latest version" {
  set_time_limit(12m)
  tab = open_tab("/")
  for change in Edit.all {
    before = network_shown(tab)
    change.make(tab)
    after = network_shown(tab)
    expect after != before and network_saved() == after
    tab.click("Undo")
    expect network_shown(tab) == before and network_saved() == before
    tab.click("Redo")
    expect network_shown(tab) == after and network_saved() == after
  }
}
