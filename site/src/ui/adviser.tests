import random
import test_tabs { BrowserTab, becomes_true, css, open_tab, wait }
import ../rules/demand
import ../rules/network { Network }
import ../rules/opening
import ../viewing { turn_to }

with test_tabs

fn average_journey(tab: BrowserTab) -> F64 {
  tab.texts(css(".score dd"))[0].cut(' ').0.to_float() else panic("no figure")
}

test "the best shift is at the longest ray, and shortens the average journey" {
  set_time_limit(12m)
  tab = open_tab("/")
  wait(1s)
  before = average_journey(tab)
  expect tab.count(css(".rays line")) == 60
  expect tab.attribute(css(".rays .best"), "transform") == "rotate(6)"
  expect tab.attribute(css(".rays .best"), "y2") == "-99"

  tab.click("Best shift")
  wait(1s)
  expect tab.is_visible("Pink :01") and average_journey(tab) < before
  expect tab.has_text(css(".toasts"), "Pink now leaves at :01, which saves passengers")

  tab.click("Best shift")
  wait(1s)
  expect tab.is_visible("Pink :01") and tab.has_text(css(".toasts"), "Pink is already at its best")
}

test "beside the rays are the average journeys that the best minute and the worst would give" {
  set_time_limit(12m)
  tab = open_tab("/")
  wait(1s)
  averages = List.filled_by(
    60,
    shift => Survey(opening.lines().with_shift(:pink, shift), demand.errands()).average_journey()
      else 0.0,
  )
  worst = figure(averages.max_by(minutes => minutes), 1)
  expect tab.texts(css(".outlook b")) == ["85.4", worst]

  // One line's figures are never shown on another's card.
  tab.click("Red line")
  expect tab.texts(css(".outlook b")) == ["–", "–"]
}

test "advice is dropped if another dial turns while it's being worked out" {
  set_time_limit(12m)
  tab = open_tab("/")
  tab.click("Best shift")
  tab.press_in("Red line", "PageUp")
  wait(1s)
  expect tab.is_visible("Pink :58") and tab.has_text(css(".toasts"), "ask again")
}

test "the rays hold still while their own dial goes all the way round" {
  set_time_limit(12m)
  tab = open_tab("/")
  wait(1s)
  always(
    () => tab.count(css(".rays line")) == 60,
    () => for _ in 0..12 { tab.press_in("Departure minute", "PageUp") },
  )

  tab.press_in("Red line", "PageUp")
  expect tab.count(css(".rays line")) == 0
}

test "a change of frequency drops unfinished advice, and the rays are measured again" {
  set_time_limit(12m)
  tab = open_tab("/")
  wait(1s)
  tab.click("Best shift")
  tab.click("Half-hourly")
  wait(1s)
  expect tab.is_visible("Pink :58 :28") and tab.has_text(css(".toasts"), "ask again")
  expect tab.count(css(".rays .best")) == 2
}

fn ask_about(tab: BrowserTab, line: Str) {
  tab.click("{line} line")
  tab.click("Best shift")
}

// The page has the newest first, and this has the oldest.
fn messages(tab: BrowserTab) -> List<Text> {
  tab.texts(css(".toasts [data-kind]")).reversed().map(text => text.replace(" ×", ""))
}

test "a second line waits its turn, and each shift has its own message and its own Undo" {
  set_time_limit(12m)
  tab = open_tab("/")
  for line in ["Pink", "Green"] { ask_about(tab, line) }
  expect tab.is_visible("Pink :58")
  wait(1s)
  expect tab.is_visible("Pink :01") and tab.is_visible("Green :01") and average_journey(tab) == 83.4
  expect messages(tab).map(text => text.cut(',').0)
    == ["Pink now leaves at :01", "Green now leaves at :01"]

  tab.click("Undo")
  wait(1s)
  expect tab.is_visible("Pink :01") and tab.is_visible("Green :09") and average_journey(tab) == 85.4
}

test "turning a dial drops all that's unfinished, with one message" {
  set_time_limit(12m)
  tab = open_tab("/")
  for line in ["Pink", "Green"] { ask_about(tab, line) }
  tab.press_in("Red line", "PageUp")
  wait(1s)
  expect ["Red :06", "Pink :58", "Green :09"].all(dial => tab.is_visible(dial))
  expect messages(tab) == ["The timetable changed in the meantime, so ask again."]
}

// Gives the message, and dismisses it.
fn take_best_shift(tab: BrowserTab) -> Text {
  tab.click("Best shift")
  wait(1s)
  message = messages(tab)[0]
  tab.click("Dismiss")
  message
}

test "a half-hourly line goes to its nearest best minute, and any change in its trains is told" {
  set_time_limit(12m)
  tab = open_tab("/")
  tab.click("Half-hourly")
  wait(1s)
  expect average_journey(tab) == 87.2 and tab.is_visible("27 of 30 trains")
  expect take_best_shift(tab).ends_with("in all.")
  expect tab.is_visible("Pink :01 :31") and average_journey(tab) == 84.6
  for minute in [40, 16, 17] {
    turn_to(tab, "Pink", minute)
    if minute == 17 { expect tab.has_text(css(".needs"), "It needs 4 trains") }
    message = take_best_shift(tab)
    expect tab.is_visible("Pink :31 :01")
    expect message.ends_with(
      if minute == 17 { "It now needs 5 trains, which is one more." } else { "in all." }
    )
  }
}

expect change_in_trains(2, 1) == " It now needs 1 train, which is one fewer."

// No time passes in a step, except in `answer`, which waits for the next one.
type Step = ask(Livery) | turn(Livery) | undo | answer

// What the page should do. The last of `versions` is the timetable that's shown.
data Model { versions: List<Network>, asked: List<Livery> = [] }

fn Model.lines(self) -> Network { @versions[@versions.size - 1] }

// Takes a step on the page too, and gives the start of the message that it should bring, if any.
fn Model.take_step(edit self, tab: BrowserTab, step: Step) -> Text? {
  match step {
    :ask(livery) => {
      ask_about(tab, livery.title)
      if not @asked.has(livery) { @asked.push(livery) }
      return none
    }
    :turn(livery) => {
      tab.press_in("{livery.title} line", "PageUp")
      @versions.push(@lines().with_shift(livery, (try @lines().line(livery)?.shift + 5) % 60))
    }
    :undo => {
      if @versions.size == 1 { return none }
      tab.click("Undo")
      _ = @versions.pop()
    }
    :answer => {
      if @asked.is_empty() {
        wait(1s)
        return none
      }

      livery = @asked.remove(0)
      expect becomes_true(1s, () => not messages(tab).is_empty())
      best = suggest(@lines(), livery, demand.errands())
        else return "{livery.title} is already at its best"
      @versions.push(@lines().with_shift(livery, best.shift))
      return "{livery.title} now leaves at {minute_past(best.shift)}"
    }
  }

  if replace(edit @asked, []).is_empty() { none } else { "The timetable changed in the meantime" }
}

fn expect_page_follows_model(steps: [Step]) {
  tab = open_tab("/")
  var model = Model { versions: [opening.lines()] }
  for step in steps {
    message = model.take_step(tab, step)
    expect (step, messages(tab).map(text => Text(text.cut(',').0)))
      == (step, [message].filter_map(it => it))
    if message is not none { tab.click("Dismiss") }
    expect tab.texts(css(".dials small"))
      == model.lines().lines.map(line => "{line.livery.title} {minute_past(line.shift)}")
  }
}

test "however presses, answers and edits are mixed, each answer is for the timetable as it is" {
  set_time_limit(12m)
  var rng = random.new(each(1, 2))
  steps = List.filled_by(20, _ => {
    livery = [Livery.pink, :green, :gold][rng.below(3)]
    [Step.ask(livery), :answer, :turn(livery), :undo][rng.weighted([5.0, 3.0, 1.0, 1.0]) else 0]
  })

  expect_page_follows_model(steps + List.filled(4, Step.answer))
}

test "a press after a change is answered, even if the change is undone or the line was dropped" {
  set_time_limit(12m)
  expect_page_follows_model([
    :ask(:pink), :ask(:green), :turn(:red), :undo, :ask(:green), :ask(:pink), :ask(:green), :answer,
    :ask(:green), :answer, :answer, :answer,
  ])
}
