// The region's time, in minutes since midnight.

const minutes_per_second = 1.5

// It starts just before the trains meet at Averne.
pub var time = 7.0 * 60.0 + 50.0

pub fn advance(seconds: F64) { @time += seconds * minutes_per_second }
