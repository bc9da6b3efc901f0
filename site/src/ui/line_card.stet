// The line that's selected, with its large dial.
import widgets/tabs
import ../rules/fleet { standing_minutes, trains_needed }
import ../rules/network { Frequency, Line }
import ../rules/timetable { ends_of, first_departure }
import ./adviser { BestShiftButton, DialWithRays }
import ./editor
import ./format { minutes_past, paint }
import ./loads { Loads }
import ./times { Times }

table Sheet | title: Str {
  counts    | "Counts"
  times     | "Timetable"
}

var sheet = Sheet.counts

pub view LineCard(line: Line) {
  (start, end) = ends_of(line, :outward)

  <section class="line-card">
    <header>
      <h2 style.color="{paint(line.livery)}">"{line.livery.title} line"</h2>
      <div class="tools">
        <BestShiftButton livery={line.livery}/>
        <button class="small" on.click={editor.close_line(line.livery)}>"Close line"</button>
      </div>
    </header>
    <div class="setting">
      <DialWithRays line={line}/>
      <div class="segmented" role="group" aria-label="Frequency">
        for choice in Frequency.all {
          <button
            class="small"
            aria-pressed={line.frequency == choice}
            on.click={editor.set_frequency(line.livery, choice)}
          >
            {choice.title}
          </button>
        }
      </div>
      <dl class="departures">
        <dt>"Leaves {start.title}"</dt>
        <dd style.color="{paint(line.livery)}">{minutes_past(line.shift, line.frequency)}</dd>
        <dt>"Back from {end.title}"</dt>
        <dd>{minutes_past(first_departure(line, :back), line.frequency)}</dd>
      </dl>
    </div>
    <p class="needs">
      "It needs " <b>{trains_needed(line).with_noun("train", "trains")}</b>
      ", standing {standing_minutes(line, :outward)} min at {start.title} and {standing_minutes(line, :back)} at {end.title}."
    </p>
    <tabs.Tabs
      id="sheets"
      aria-label="Tables"
      items={Sheet.all}
      selected={@sheet}
      on.select={@sheet = value}
    >
      view label(choice) { {choice.title} }
    </tabs.Tabs>
    <tabs.Panel id="sheets">
      match @sheet {
        :counts => <Loads line={line}/>
        :times => <Times line={line}/>
      }
    </tabs.Panel>
    <p>
      "Longer rays mean shorter journeys, and thin gray ones need more trains than the fleet has. The way back mirrors the way out, so it shifts the opposite way."
    </p>
  </section>
}
