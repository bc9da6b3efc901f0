// The two goals that the page sets.
import ./fleet { fleet_size }
import ./survey { Survey }

// Shifts alone can bring the average journey on the opening lines to just under this.
pub const par_minutes = 80.0

// With some lines half-hourly, the fleet can bring it under this.
pub const stretch_minutes = 74.0

pub type Progress = neither | par | stretch

pub fn progress(survey: Survey, trains: Int) -> Progress {
  claim if trains > 30 or survey.stranded > 0 { result == :neither }

  if trains > fleet_size or survey.stranded > 0 { return :neither }
  minutes = survey.average_journey() else return :neither
  if minutes < stretch_minutes { :stretch } else if minutes < par_minutes { :par } else { :neither }
}

test "a goal is only met under its time, within the fleet, and with a way for everyone" {
  for (total_minutes, expected) in [
    (800, Progress.neither),
    (799, :par),
    (740, :par),
    (739, :stretch),
  ] {
    survey = Survey { journeys: 10, total_minutes }
    expect progress(survey, 30) == expected and progress(survey, 31) == :neither
    expect progress(Survey { ..survey, stranded: 10 }, 30) == :neither
  }
}
