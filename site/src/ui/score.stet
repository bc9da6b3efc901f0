// How well the timetable serves its passengers.
import worker
import ../rules/fleet { fleet_size, trains_in_all }
import ../rules/goals { par_minutes, stretch_minutes }
import ../rules/network { Network }
import ../rules/survey { Survey, quick_minutes }
import ./editor
import ./format { figure, how_many }

pub var latest = Survey {}
var surveyed: Network? = none

// A survey is left to finish while a dial turns, so that the figures keep moving.
task keep_up {
  run while @surveyed != editor.lines

  loop {
    (lines, errands) = (editor.lines, editor.errands)
    @latest = await worker.run(() => Survey(lines, errands)) else Survey(lines, errands)
    @surveyed = lines
    if lines == editor.lines { return }
  }
}

pub view Score() {
  live journey = @latest.average_journey()
  live trains = trains_in_all(editor.lines)

  // The survey may be a moment behind, so its own lines have to be within the fleet too.
  live progress = goals.progress(@latest, max(@trains, trains_in_all(@surveyed else editor.lines)))

  <section class="score" aria-label="Score">
    <dl>
      <div><dt>"Average journey"</dt><dd>{figure(@journey, 1)}<small>" min"</small></dd></div>
      <div>
        <dt>"Average change"</dt><dd>{figure(@latest.average_change(), 1)}<small>" min"</small></dd>
      </div>
      <div>
        <dt>"Within {quick_minutes} min"</dt>
        <dd>{figure(@latest.percent_quick(), 0)}<small>"%"</small></dd>
      </div>
    </dl>
    <p class="fleet">
      <b>"{@trains} of {fleet_size} trains"</b>
      if @trains > fleet_size {
        <span class="too-many" role="alert">
          "That's {how_many(@trains - fleet_size)} too many to meet a goal."
        </span>
      }
    </p>
    (par, stretch) = (par_minutes.to_fixed(0), stretch_minutes.to_fixed(0))
    if @latest.stranded > 0 {
      <p class="stranded">
        "{@latest.stranded.with_commas()} passengers have no way to get there."
      </p>
    } else {
      match @progress {
        :neither if @trains > fleet_size => <p class="goal">
          "Can you get under {par} minutes with {fleet_size} trains?"
        </p>
        :neither => <p class="goal">"Can you bring the average journey under {par} minutes?"</p>
        :par => <p class="goal on-par">
          "Under {par} minutes. Now can you bring it under {stretch}?"
        </p>
        :stretch => <p class="goal on-par">"Under {stretch} minutes. It runs like clockwork!"</p>
      }
    }
  </section>
}
