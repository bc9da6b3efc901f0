import test_tabs { BrowserTab, css, wait }
import ../rules/demand
import ../rules/opening
import ../visitor { dials, open_page, score, turn_to }

with test_tabs

fn figures(lines: Network) -> List<Text> {
  expected = Survey(lines, demand.errands())
  [
    "{figure(expected.average_journey(), 1)} min",
    "{figure(expected.average_change(), 1)} min",
    "{figure(expected.percent_quick(), 0)}%",
  ]
}

test "the figures catch up with a dial that's turned twice in a moment" {
  tab = open_page()
  wait(1s)
  expect tab.texts(css(".score dd")) == figures(opening.lines())
  tab.press_in("Pink line", "PageUp")
  tab.press("left")
  wait(1s)
  expect tab.texts(css(".score dd")) == figures(opening.lines().with_shift(:pink, 2))
  expect tab.is_visible("Can you bring the average journey under 80 minutes?")
}

fn needs(tab: BrowserTab, line: Str) -> Text {
  tab.click("{line} line")
  tab.texts(css(".needs"))[0]
}

test "each card says how many trains its line needs, and the sum keeps up as a dial turns" {
  tab = open_page()
  expect score(tab) == "90.9 min, 25 of 30 trains"
  expect needs(tab, "Red") == "It needs 6 trains, standing 62 min at Saltings and 58 at Wyndle."
  expect needs(tab, "Blue").starts_with("It needs 4 trains")
  for line in ["Gold", "Green", "Violet", "Teal", "Pink"] {
    expect needs(tab, line).starts_with("It needs 3 trains")
  }

  turn_to(tab, "Red", 2)
  expect tab.is_visible("24 of 30 trains")
  expect needs(tab, "Red") == "It needs 5 trains, standing 4 min at Saltings and 56 at Wyndle."
  expect score(tab) == "91.7 min, 24 of 30 trains"
}

test "a half-hourly line costs trains, is one step for Undo, and is saved" {
  tab = open_page()
  tab.click("Red line")
  tab.click("Half-hourly")
  expect tab.is_visible("Red :01 :31") and score(tab) == "85.7 min, 29 of 30 trains"
  expect needs(tab, "Red") == "It needs 10 trains, standing 32 min at Saltings and 28 at Wyndle."
  tab.click("Undo")
  expect score(tab) == "90.9 min, 25 of 30 trains"
  tab.click("Redo")
  expect score(tab) == "85.7 min, 29 of 30 trains"
  tab.reload()
  expect score(tab) == "85.7 min, 29 of 30 trains"
  tab.click("Start over")
  expect score(tab) == "90.9 min, 25 of 30 trains"
}

test "the goals come one after the other, and neither is met with too many trains" {
  set_time_limit(12m)
  tab = open_page()
  for (line, minute) in [
    ("Gold", 15), ("Green", 2), ("Violet", 2), ("Teal", 5), ("Red", 2), ("Blue", 2), ("Pink", 2),
  ] {
    turn_to(tab, line, minute)
    if line is "Red" | "Blue" { tab.click("Half-hourly") }
  }

  wait(1s)
  expect tab.texts(css(".on-par")) == ["Under 80 minutes. Now can you bring it under 74?"]
  tab.click("Half-hourly")
  expect score(tab) == "72.5 min, 30 of 30 trains" and tab.count(css(".too-many")) == 0
  expect tab.texts(css(".on-par")) == ["Under 74 minutes. It runs like clockwork!"]

  turn_to(tab, "Red", 1)
  expect tab.count(css(".on-par")) == 0
  expect score(tab) == "72.5 min, 31 of 30 trains" and tab.count(css(".on-par")) == 0
  expect tab.texts(css(".too-many")) == ["That's one too many to meet a goal."]

  // Nobody can now get to Yarrow or Zennet, so the quicker journeys of the rest meet no goal.
  tab.click("Pink line")
  tab.click("Close line")
  wait(1s)
  expect tab.texts(css(".score dd"))[0] < "80"
  expect tab.count(css(".stranded")) == 1 and tab.count(css(".on-par, .too-many")) == 0
}

test "with every line closed, there are no figures and no way to go" {
  tab = open_page()
  for _ in 0..7 { tab.click("Close line") }
  wait(1s)
  expect tab.texts(css(".score dd")) == ["– min", "– min", "–%"]
  expect tab.texts(css(".score p"))
    == ["0 of 30 trains", "100,000 passengers have no way to get there."]

  tab.click("Averne")
  tab.hover("Eskby")
  expect tab.texts(css(".town-card h2")) == ["Averne to Eskby"]
  expect tab.is_visible("No trains go that way. Draw a line!") and tab.count(css(".town b")) == 0
}

test "lines that were saved before they had a frequency open as they were, all hourly" {
  tab = open_page()
  saved = [
    `{"livery":"red","stops":["saltings","rushey","brightling","hollin","averne","juniper","eskby","vesper","wyndle"],"shift":1,"turns":0}`,
    `{"livery":"blue","stops":["galemouth","kestle","averne","ivel","dunmere","upfell"],"shift":31,"turns":0}`,
    `{"livery":"gold","stops":["thornby","corvale","averne","fennick"],"shift":16,"turns":0}`,
    `{"livery":"green","stops":["corvale","larkfield","brightling","quill","galemouth"],"shift":9,"turns":0}`,
    `{"livery":"violet","stops":["corvale","marrow","dunmere","nettle","eskby"],"shift":51,"turns":0}`,
    `{"livery":"teal","stops":["galemouth","pellam","fennick","otterly","eskby"],"shift":39,"turns":0}`,
    `{"livery":"pink","stops":["averne","otterly","yarrow","zennet"],"shift":1,"turns":1}`,
  ]
  tab.store(:local, "lines", "\{\"lines\":[{saved.join(",")}]}")
  tab.reload()
  expect dials(tab) == "Red :01 Blue :31 Gold :16 Green :09 Violet :51 Teal :39 Pink :01"
  expect score(tab) == "85.4 min, 25 of 30 trains"
}
