// Help with a line's shift: the rays around its dial, and the button that finds its best minute.
import icons { Icon }
import worker
import widgets/toasts
import ../rules/advice { Advice, BarredMinute, advise, totals_by_shift, trains_by_shift }
import ../rules/demand { Errand }
import ../rules/fleet { fleet_size, trains_needed }
import ../rules/network { Line, Livery, Network }
import ../rules/survey { Survey }
import ./dial { Dial }
import ./editor
import ./format { figure, how_many, minute_past }

// The lines that are waiting for their best shift, in turn. The first is being worked out.
var asked: List<Livery> = []

// The timetable that they were asked about, with the shifts that have been taken since.
var basis = Network()

fn ask(livery: Livery) {
  if @asked.is_empty() { @basis = editor.lines }
  if not @asked.has(livery) { @asked.push(livery) }
}

task drop_if_changed {
  run while not @asked.is_empty() and editor.lines != @basis

  @asked = []
  toasts.show("The timetable changed in the meantime, so ask again.")
}

task answer_in_turn {
  run while @asked.first() is some(livery)

  (lines, errands) = (@basis, editor.errands)
  answer =
    await worker.run(() => advise(lines, livery, errands)) else advise(lines, livery, errands)

  // Advice only holds for the network that it was worked out on.
  if editor.lines != lines { return }
  take_advice(livery, answer)
  (@asked, @basis) = (@asked[1..], editor.lines)
}

fn take_advice(livery: Livery, answer: Advice) {
  before = line_of(livery)
  if answer.suggestion is some(best) {
    editor.shift(livery, best.shift)
    trains = change_in_trains(trains_needed(before), trains_needed(line_of(livery)))
    toasts.show(
      "{livery.title} now leaves at {minute_past(best.shift)}, which {saving(best.minutes_saved)} in all.{trains}{passed_over(answer.quicker)}",
      kind: :success,
    )
  } else {
    toasts.show("{staying(before, answer)}{passed_over(answer.quicker)}")
  }
}

fn line_of(livery: Livery) -> Line {
  editor.lines.line(livery) else panic("advice was taken for a closed line")
}

fn staying(line: Line, answer: Advice) -> Text {
  verdict = if answer.quicker is none {
    "{line.livery.title} is already at its best, with the other lines as they are."
  } else {
    "{line.livery.title} stays at {minute_past(line.shift)}."
  }

  if not answer.is_fitting_slower { return verdict }
  "{verdict} Every minute that fits the fleet would make journeys longer."
}

fn passed_over(quicker: BarredMinute?) -> Text {
  barred = quicker else return ""
  " Leaving at {minute_past(barred.shift)} would be quicker, but the network would need {barred.trains} trains."
}

fn change_in_trains(before: Int, after: Int) -> Text {
  if after == before { return "" }
  difference = "{how_many((after - before).abs())} {if after > before { "more" } else { "fewer" }}"
  " It now needs {after.with_noun("train", "trains")}, which is {difference}."
}

fn saving(minutes: Int) -> Text {
  if minutes == 0 {
    "costs passengers no time"
  } else {
    "saves passengers {amount_of_time(minutes)}"
  }
}

fn amount_of_time(minutes: Int) -> Text {
  if minutes < 120 { "{minutes} minutes" } else { "{(minutes / 60).with_commas()} hours" }
}

pub view BestShiftButton(livery: Livery) {
  <button class="small primary" aria-busy={@asked.has(livery)} on.click={ask(livery)}>
    <Icon name={icons.sparkles}/>"Best shift"
  </button>
}

// The total journey time and the network's trains at each of a line's minutes, and the number of
// journeys, which no shift changes.
data Outlook { totals: List<Int> = [], trains: List<Int> = [], journeys: Int = 0 }

fn Outlook.new(lines: Network, livery: Livery, errands: [Errand]) -> Outlook {
  Outlook {
    totals: totals_by_shift(lines, livery, errands),
    trains: trains_by_shift(lines, livery),
    journeys: Survey(lines, errands).journeys,
  }
}

fn Outlook.average(self, total: Int?) -> F64? { survey.average(try total, @journeys) }

// A line's large dial with its rays, and what the longest and the shortest of them stand for.
pub view DialWithRays(line: Line) {
  var outlook = Outlook {}
  live livery = line.livery

  // The rays don't depend on the line's own shift, so they hold still while its dial turns.
  live others = editor.lines.lines.map(
    other => (
      other.stops,
      other.frequency,
      if other.livery == @livery { none } else { some(other.shift) },
    )
  )

  task measure {
    restart on @others, @livery

    (lines, errands, chosen) = (editor.lines, editor.errands, @livery)
    @outlook = Outlook {}
    @outlook =
      await worker.run(() => Outlook(lines, chosen, errands)) else Outlook(lines, chosen, errands)
  }

  <Dial line={line} is_large={true}><Rays totals={@outlook.totals} trains={@outlook.trains}/></Dial>
  <p class="outlook">
    "The average journey would be "
    <b>{figure(@outlook.average(@outlook.totals.min()), 1)}</b>
    " at the best minute, and "
    <b>{figure(@outlook.average(@outlook.totals.max()), 1)}</b>
    " at the worst."
  </p>
}

// A ray for each minute of a dial. The longer it is, the shorter that shift makes people's
// journeys. It's grayed out if the network would need more trains there than the fleet has.
view Rays(totals: [Int], trains: [Int]) {
  <g class="rays">
    (best, worst) = (totals.min() else 0, totals.max() else 0)
    for minute, total in totals key minute {
      merit = F64(worst - total) / F64(max(worst - best, 1))
      <line
        class.best={total == best and best < worst}
        class.over-fleet={trains[minute] > fleet_size}
        y1="-66"
        y2={-68.0 - merit * 31.0}
        opacity={0.3 + merit * 0.7}
        transform="rotate({minute * 6})"
      />
    }
  </g>
}
