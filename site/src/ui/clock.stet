// The region's time, in minutes since midnight, and the buttons that set its pace.
import icons { Icon }
import ./format { time_of_day }

table Pace | label: Str | minutes_per_second: F64 {
  slow     | "Slow"     | 0.4
  steady   | "Steady"   | 1.5
  fast     | "Fast"     | 6.0
}

// It starts just before the trains meet at Averne.
pub var time = 7.0 * 60.0 + 50.0
var pace = Pace.steady
var is_paused = false

pub live minute = @time.to_int_clamped()

pub fn advance(seconds: F64) {
  if not @is_paused { @time += seconds * @pace.minutes_per_second }
}

pub view ClockControls() {
  <div class="clock row">
    <time>{time_of_day(@minute)}</time>
    <button
      class="icon ghost small"
      aria-label={if @is_paused { "Play" } else { "Pause" }}
      on.click={@is_paused = not @is_paused}
    >
      <Icon name={if @is_paused { icons.play } else { icons.pause }}/>
    </button>
    <div class="segmented" role="group" aria-label="Pace">
      for choice in Pace.all {
        <button
          class="small"
          aria-pressed={@pace == choice}
          on.click={(@pace, @is_paused) = (choice, false)}
        >
          {choice.label}
        </button>
      }
    </div>
  </div>
}
