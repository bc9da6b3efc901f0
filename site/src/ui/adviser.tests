import random
import test_tabs { BrowserTab, becomes_true, css, wait }
import ../rules/demand
import ../rules/network { Network }
import ../rules/opening
import ../rules/samples { tight_network }
import ../visitor { open_page, score, turn_to }

with test_tabs

fn average_journey(tab: BrowserTab) -> F64 {
  tab.texts(css(".score dd"))[0].cut(' ').0.to_float() else panic("no figure")
}

test "README.md's example runs as shown" {
  tab = open_page()
  expect score(tab) == "90.9 min, 25 of 30 trains" and tab.is_visible("Pink :58")
  expect tab.texts(css(".line-card h2")) == ["Pink line"]
  tab.click("Best shift")
  expect score(tab) == "85.4 min, 25 of 30 trains" and tab.is_visible("Pink :01")
}

test "the best shift is at the longest ray, and shortens the average journey" {
  tab = open_page()
  wait(1s)
  before = average_journey(tab)
  expect tab.count(css(".rays line")) == 60
  expect tab.attribute(css(".rays .best"), "transform") == "rotate(6)"
  expect tab.attribute(css(".rays .best"), "y2") == "-99"

  tab.click("Best shift")
  wait(1s)
  expect tab.is_visible("Pink :01") and average_journey(tab) < before
  expect tab.has_text(css(".toasts"), "Pink now leaves at :01, which saves passengers")

  tab.click("Best shift")
  wait(1s)
  expect tab.is_visible("Pink :01") and tab.has_text(css(".toasts"), "Pink is already at its best")
}

test "beside the rays are the average journeys that the best minute and the worst would give" {
  set_time_limit(12m)
  tab = open_page()
  wait(1s)
  averages = List.filled_by(
    60,
    shift => Survey(opening.lines().with_shift(:pink, shift), demand.errands()).average_journey()
      else 0.0,
  )
  worst = figure(averages.max_by(minutes => minutes), 1)
  expect tab.texts(css(".outlook b")) == ["85.4", worst]

  // One line's figures are never shown on another's card.
  tab.click("Red line")
  expect tab.texts(css(".outlook b")) == ["–", "–"]
}

test "advice is dropped if another dial turns while it's being worked out" {
  tab = open_page()
  tab.click("Best shift")
  tab.press_in("Red line", "PageUp")
  wait(1s)
  expect tab.is_visible("Pink :58") and tab.has_text(css(".toasts"), "ask again")
}

test "the rays hold still while their own dial goes all the way round" {
  set_time_limit(12m)
  tab = open_page()
  wait(1s)
  always(
    () => tab.count(css(".rays line")) == 60,
    () => for _ in 0..12 { tab.press_in("Departure minute", "PageUp") },
  )

  tab.press_in("Red line", "PageUp")
  expect tab.count(css(".rays line")) == 0
}

test "a change of frequency drops unfinished advice, and the rays are measured again" {
  tab = open_page()
  wait(1s)
  tab.click("Best shift")
  tab.click("Half-hourly")
  wait(1s)
  expect tab.is_visible("Pink :58 :28") and tab.has_text(css(".toasts"), "ask again")
  expect tab.count(css(".rays .best")) == 2
}

fn ask_about(tab: BrowserTab, line: Str) {
  tab.click("{line} line")
  tab.click("Best shift")
}

// The page has the newest first, and this has the oldest.
fn messages(tab: BrowserTab) -> List<Text> {
  tab.texts(css(".toasts [data-kind]")).reversed().map(text => text.replace(" ×", ""))
}

test "a second line waits its turn, and each shift has its own message and its own Undo" {
  tab = open_page()
  for line in ["Pink", "Green"] { ask_about(tab, line) }
  expect tab.is_visible("Pink :58")
  wait(1s)
  expect tab.is_visible("Pink :01") and tab.is_visible("Green :01") and average_journey(tab) == 83.4
  expect messages(tab).map(text => text.cut(',').0)
    == ["Pink now leaves at :01", "Green now leaves at :01"]

  tab.click("Undo")
  wait(1s)
  expect tab.is_visible("Pink :01") and tab.is_visible("Green :09") and average_journey(tab) == 85.4
}

test "turning a dial drops all that's unfinished, with one message" {
  tab = open_page()
  for line in ["Pink", "Green"] { ask_about(tab, line) }
  tab.press_in("Red line", "PageUp")
  wait(1s)
  expect ["Red :06", "Pink :58", "Green :09"].all(dial => tab.is_visible(dial))
  expect messages(tab) == ["The timetable changed in the meantime, so ask again."]
}

// Gives the message, and dismisses it.
fn take_best_shift(tab: BrowserTab) -> Text {
  tab.click("Best shift")
  wait(1s)
  message = messages(tab)[0]
  tab.click("Dismiss")
  message
}

test "a half-hourly line goes to its nearest best minute, and any change in its trains is told" {
  set_time_limit(12m)
  tab = open_page()
  tab.click("Half-hourly")
  wait(1s)
  expect average_journey(tab) == 87.2 and tab.is_visible("27 of 30 trains")
  expect take_best_shift(tab).ends_with("in all.")
  expect tab.is_visible("Pink :01 :31") and average_journey(tab) == 84.6
  for minute in [40, 16, 17] {
    turn_to(tab, "Pink", minute)
    if minute == 17 { expect tab.has_text(css(".needs"), "It needs 4 trains") }
    message = take_best_shift(tab)
    expect tab.is_visible("Pink :31 :01")
    expect message.ends_with(
      if minute == 17 { "It now needs 5 trains, which is one more." } else { "in all." }
    )
  }
}

expect change_in_trains(2, 1) == " It now needs 1 train, which is one fewer."
expect saving(0) == "costs passengers no time"

fn red_and_pink_half_hourly() -> Network {
  opening.lines().with_frequency(:red, :half_hourly).with_frequency(:pink, :half_hourly)
}

// The minutes whose rays are grayed out.
fn gray_rays(tab: BrowserTab) -> List<Int> {
  wait(1s)
  expect tab.count(css(".rays line")) == 60
  every_minute()
    .filter(minute => tab.count(css(".over-fleet[transform='rotate({minute * 6})']")) == 1)
}

fn every_minute() -> List<Int> { List.filled_by(60, minute => minute) }

test "the rays that don't fit are grayed out, but their lengths and the averages still count" {
  set_time_limit(12m)
  tab = open_page(lines: tight_network())
  tab.click("Blue line")
  expect gray_rays(tab)
    == every_minute().filter(minute => minute is 0..=1 | 12..=16 | 27..=31 | 42..=46 | 57..=59)
  expect tab.texts(css(".outlook b")) == ["72.3", "75.5"]
  expect tab.attribute(css(".over-fleet[transform='rotate(0)']"), "y2") == "-99"

  // They follow the trains that the other lines leave, whichever minute this one is at.
  tab.press_in("Red line", "left")
  tab.click("Blue line")
  expect gray_rays(tab) == every_minute()
  tab.click("Undo")
  tab.press_in("Blue line", "left")
  expect gray_rays(tab).size == 20 and tab.is_visible("31 of 30 trains")
}

test "where every minute fits, no ray is grayed out and the message names no other minute" {
  tab = open_page()
  expect take_best_shift(tab)
    == "Pink now leaves at :01, which saves passengers 18,461 hours in all."
  expect tab.is_visible("Pink :01") and score(tab) == "85.4 min, 25 of 30 trains"
  expect gray_rays(tab).is_empty()
}

test "Best shift keeps the goal rather than take a 31st train, and says what it passed over" {
  tab = open_page(lines: tight_network())
  tab.click("Blue line")
  expect take_best_shift(tab)
    == "Blue stays at :02. Leaving at :00 would be quicker, but the network would need 31 trains."
  expect tab.is_visible("Blue :02 :32") and tab.is_disabled("Undo")
  expect score(tab) == "72.5 min, 30 of 30 trains"
  expect tab.texts(css(".on-par")) == ["Under 74 minutes. It runs like clockwork!"]

  tab.click("Gold line")
  expect take_best_shift(tab) == "Gold now leaves at :42, which saves passengers 218 hours in all."
  expect tab.is_visible("Gold :42") and score(tab) == "72.4 min, 30 of 30 trains"
}

test "a line goes to the nearest of the best minutes that fit, in one step for Undo" {
  tab = open_page(lines: tight_network())
  tab.click("Blue line")
  turn_to(tab, "Blue", 40)
  expect score(tab) == "75.4 min, 30 of 30 trains"
  expect take_best_shift(tab)
    == "Blue now leaves at :32, which saves passengers 9,677 hours in all. Leaving at :30 would be quicker, but the network would need 31 trains."
  expect tab.is_visible("Blue :32 :02") and score(tab) == "72.5 min, 30 of 30 trains"
  tab.click("Undo")
  expect tab.is_visible("Blue :40 :10")
}

test "a line that only has two minutes that fit goes to the better" {
  tab = open_page(lines: tight_network().with_shift(:violet, 32))
  tab.click("Violet line")
  expect score(tab) == "72.9 min, 30 of 30 trains"
  expect gray_rays(tab) == every_minute().filter(minute => minute is not 2 | 32)
  expect take_best_shift(tab)
    == "Violet now leaves at :02, which saves passengers 1,342 hours in all. Leaving at :01 would be quicker, but the network would need 31 trains."
  expect tab.is_visible("Violet :02")
}

test "a network that's a train over is brought back within the fleet" {
  tab = open_page(lines: red_and_pink_half_hourly())
  tab.click("Violet line")
  expect score(tab) == "82.4 min, 31 of 30 trains"
  expect take_best_shift(tab)
    == "Violet now leaves at :02, which saves passengers 7,198 hours in all. It now needs 2 trains, which is one fewer. Leaving at :01 would be quicker, but the network would need 31 trains."
  expect tab.is_visible("Violet :02") and score(tab) == "80.3 min, 30 of 30 trains"
}

test "a press that waits its turn can use the train that an earlier one freed" {
  tab = open_page(lines: red_and_pink_half_hourly())
  tab.click("Pink line")
  for line in ["Pink", "Violet"] { ask_about(tab, line) }
  expect tab.is_visible("Pink :58 :28")
  expect score(tab) == "77.4 min, 30 of 30 trains"
  expect tab.is_visible("Pink :02 :32") and tab.is_visible("Violet :01")
  expect tab.texts(css(".on-par")) == ["Under 80 minutes. Now can you bring it under 74?"]
  tab.click("Undo")
  expect tab.is_visible("Violet :51") and tab.is_visible("30 of 30 trains")
}

test "two presses that wait their turn don't both take the last train" {
  tab = open_page(lines: red_and_pink_half_hourly().with_shift(:pink, 2).with_shift(:violet, 2))
  tab.click("Violet line")
  for line in ["Violet", "Teal"] { ask_about(tab, line) }
  expect tab.is_visible("29 of 30 trains")
  wait(1s)
  expect tab.is_visible("Violet :01") and tab.is_visible("30 of 30 trains")
  expect messages(tab)[1]
    .ends_with("Leaving at :59 would be quicker, but the network would need 31 trains.")
}

test "where no minute fits, a line takes the best that adds no train" {
  tab = open_page(lines: red_and_pink_half_hourly())
  tab.click("Green line")
  expect gray_rays(tab) == every_minute()
  expect take_best_shift(tab)
    == "Green now leaves at :31, which saves passengers 8,706 hours in all."
  expect tab.is_visible("Green :31") and score(tab) == "79.8 min, 31 of 30 trains"
}

test "where no minute fits, a quicker one that adds a train is only named" {
  tab = open_page(lines: tight_network().with_shift(:red, 1).with_shift(:blue, 10))
  tab.click("Blue line")
  expect tab.is_visible("31 of 30 trains")
  message = take_best_shift(tab)
  expect message.starts_with("Blue now leaves at :02, which saves passengers")
  expect message.ends_with(
    "in all. Leaving at :00 would be quicker, but the network would need 32 trains."
  )
  expect tab.is_visible("Blue :02 :32") and score(tab) == "72.5 min, 31 of 30 trains"
}

test "a line isn't brought within the fleet by making journeys longer, and the message says so" {
  (hand, message) = each(
    (
      1,
      "Violet is already at its best, with the other lines as they are. Every minute that fits the fleet would make journeys longer.",
    ),
    (
      0,
      "Violet stays at :00. Every minute that fits the fleet would make journeys longer. Leaving at :01 would be quicker, but the network would need 31 trains.",
    ),
  )
  tab = open_page(lines: tight_network().with_shift(:violet, hand))
  tab.click("Violet line")
  expect take_best_shift(tab) == message
  expect tab.is_visible("Violet {minute_past(hand)}") and tab.is_visible("31 of 30 trains")
  expect tab.is_disabled("Undo")
}

// No time passes in a step, except in `answer`, which waits for the next one.
type Step = ask(Livery) | turn(Livery) | undo | answer

// What the page should do. The last of `versions` is the timetable that's shown.
data Model { versions: List<Network>, asked: List<Livery> = [] }

fn Model.lines(self) -> Network { @versions[@versions.size - 1] }

// Takes a step on the page too, and gives the start of the message that it should bring, if any.
fn Model.take_step(edit self, tab: BrowserTab, step: Step) -> Text? {
  match step {
    :ask(livery) => {
      ask_about(tab, livery.title)
      if not @asked.has(livery) { @asked.push(livery) }
      return none
    }
    :turn(livery) => {
      tab.press_in("{livery.title} line", "PageUp")
      @versions.push(@lines().with_shift(livery, (try @lines().line(livery)?.shift + 5) % 60))
    }
    :undo => {
      if @versions.size == 1 { return none }
      tab.click("Undo")
      _ = @versions.pop()
    }
    :answer => {
      if @asked.is_empty() {
        wait(1s)
        return none
      }

      livery = @asked.remove(0)
      expect becomes_true(1s, () => not messages(tab).is_empty())
      best = advise(@lines(), livery, demand.errands()).suggestion
        else return "{livery.title} is already at its best"
      @versions.push(@lines().with_shift(livery, best.shift))
      return "{livery.title} now leaves at {minute_past(best.shift)}"
    }
  }

  if replace(edit @asked, []).is_empty() { none } else { "The timetable changed in the meantime" }
}

fn expect_page_follows_model(steps: [Step]) {
  tab = open_page()
  var model = Model { versions: [opening.lines()] }
  for step in steps {
    message = model.take_step(tab, step)
    expect (step, messages(tab).map(text => Text(text.cut(',').0)))
      == (step, [message].filter_map(it => it))
    if message is not none { tab.click("Dismiss") }
    expect tab.texts(css(".dials small"))
      == model.lines().lines.map(line => "{line.livery.title} {minute_past(line.shift)}")
  }
}

test "however presses, answers and edits are mixed, each answer is for the timetable as it is" {
  set_time_limit(12m)
  var rng = random.new(each(1, 2))
  steps = List.filled_by(20, _ => {
    livery = [Livery.pink, :green, :gold][rng.below(3)]
    [Step.ask(livery), :answer, :turn(livery), :undo][rng.weighted([5.0, 3.0, 1.0, 1.0]) else 0]
  })

  expect_page_follows_model(steps + List.filled(4, Step.answer))
}

test "a press after a change is answered, even if the change is undone or the line was dropped" {
  set_time_limit(12m)
  expect_page_follows_model([
    :ask(:pink), :ask(:green), :turn(:red), :undo, :ask(:green), :ask(:pink), :ask(:green), :answer,
    :ask(:green), :answer, :answer, :answer,
  ])
}
