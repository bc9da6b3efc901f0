import test_tabs { css, open_tab, wait }
import ../rules/demand

with test_tabs

fn figures(lines: Network) -> List<Text> {
  expected = Survey(lines, demand.errands())
  [
    "{figure(expected.average_journey(), 1)} min",
    "{figure(expected.average_change(), 1)} min",
    "{figure(expected.percent_quick(), 0)}%",
  ]
}

test "the figures catch up with a dial that's turned twice in a moment" {
  set_time_limit(12m)
  tab = open_tab("/")
  wait(1s)
  expect tab.texts(css(".score dd")) == figures(opening.lines())
  tab.press_in("Pink line", "PageUp")
  tab.press("left")
  wait(1s)
  expect tab.texts(css(".score dd")) == figures(opening.lines().with_shift(:pink, 2))
  expect tab.is_visible("Can you bring the average journey under 80 minutes?")
}
