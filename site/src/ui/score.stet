// How well the timetable serves its passengers.
import worker
import ../rules/network { Network }
import ../rules/opening { par_minutes }
import ../rules/survey { Survey, quick_minutes }
import ./editor

pub var latest = Survey {}
var surveyed: Network? = none

// A survey is left to finish while a dial turns, so that the figures keep moving.
task keep_up {
  run while @surveyed != editor.lines

  loop {
    (lines, errands) = (editor.lines, editor.errands)
    @latest = await worker.run(() => Survey(lines, errands)) else Survey(lines, errands)
    @surveyed = lines
    if lines == editor.lines { return }
  }
}

fn figure(value: F64?, digits: Int) -> Text {
  value.map(number => number.to_fixed(digits)) else "–"
}

pub view Score() {
  live journey = @latest.average_journey()

  <section class="score" aria-label="Score">
    <dl>
      <div><dt>"Average journey"</dt><dd>{figure(@journey, 1)}<small>" min"</small></dd></div>
      <div>
        <dt>"Average change"</dt><dd>{figure(@latest.average_change(), 1)}<small>" min"</small></dd>
      </div>
      <div>
        <dt>"Within {quick_minutes} min"</dt>
        <dd>{figure(@latest.percent_quick(), 0)}<small>"%"</small></dd>
      </div>
    </dl>
    if @latest.stranded > 0 {
      <p class="stranded">
        "{@latest.stranded.with_commas()} passengers have no way to get there."
      </p>
    } else if @journey is some(minutes) and minutes < par_minutes {
      <p class="on-par">"Under {par_minutes.to_fixed(0)} minutes. It runs like clockwork!"</p>
    } else {
      <p>"Can you bring the average journey under {par_minutes.to_fixed(0)} minutes?"</p>
    }
  </section>
}
