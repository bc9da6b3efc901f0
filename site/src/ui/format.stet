// How times, numbers and colors are written on the page.
import colors { Color }
import ../rules/network { Frequency, Livery }

pub fn minute_past(time: Int) -> Text { ":{time.floor_mod(60).zero_pad(2)}" }

// The minutes past each hour, for an hourly train at this time and any that's added after it.
pub fn minutes_past(time: Int, frequency: Frequency) -> Text {
  List.filled_by(60 / frequency.headway, i => minute_past(time + i * frequency.headway)).join(" ")
}

pub fn time_of_day(time: Int) -> Text { "{(time / 60 % 24).zero_pad(2)}{minute_past(time)}" }

pub fn figure(value: F64?, digits: Int) -> Text {
  value.map(number => number.to_fixed(digits)) else "–"
}

pub fn how_many(count: Int) -> Text {
  if count == 1 { "one" } else { "{count}" }
}

pub fn css_color(hex: u32) -> Color {
  colors.rgb(u8.wrap(hex >> 16), u8.wrap(hex >> 8), u8.wrap(hex))
}

pub fn paint(livery: Livery) -> Color { css_color(livery.color) }

expect time_of_day(25 * 60 + 5) == "01:05"
expect minutes_past(58, :half_hourly) == ":58 :28"
expect "{paint(:blue)}" == "#4f9dff"
