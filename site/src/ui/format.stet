// How times and colors are written on the page.
import colors { Color }
import ../rules/network { Livery }

pub fn minute_past(time: Int) -> Text { ":{time.floor_mod(60).zero_pad(2)}" }

pub fn time_of_day(time: Int) -> Text { "{(time / 60 % 24).zero_pad(2)}{minute_past(time)}" }

pub fn css_color(hex: u32) -> Color {
  colors.rgb(u8.wrap(hex >> 16), u8.wrap(hex >> 8), u8.wrap(hex))
}

pub fn paint(livery: Livery) -> Color { css_color(livery.color) }

expect time_of_day(25 * 60 + 5) == "01:05"
expect "{paint(:blue)}" == "#4f9dff"
