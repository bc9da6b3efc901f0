// How times and colors are written on the page.
import colors { Color }
import ../rules/network { Livery }

pub fn minute_past(time: Int) -> Text { ":{time.floor_mod(60).zero_pad(2)}" }

pub fn time_of_day(time: Int) -> Text { "{(time / 60 % 24).zero_pad(2)}{minute_past(time)}" }

pub fn paint(livery: Livery) -> Color {
  colors.rgb(u8.wrap(livery.color >> 16), u8.wrap(livery.color >> 8), u8.wrap(livery.color))
}

expect time_of_day(25 * 60 + 5) == "01:05"
expect "{paint(:blue)}" == "#4f9dff"
