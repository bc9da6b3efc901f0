// The lines that the user draws and shifts.
import json { Json }
import ./region { Town }

pub const most_stops = 12

pub type Minute = Int where 0 <= it < 60

// A line is known by its color, so there can be only as many lines as liveries.
pub table Livery | title: Str | color: u32 {
  red            | "Red"      | 0xff5d5d
  blue           | "Blue"     | 0x4f9dff
  gold           | "Gold"     | 0xffc93c
  green          | "Green"    | 0x5fdc6e
  violet         | "Violet"   | 0xb583ff
  teal           | "Teal"     | 0x35dfd6
  pink           | "Pink"     | 0xff7fcb
  orange         | "Orange"   | 0xff9340
  lime           | "Lime"     | 0xcdf04a
  silver         | "Silver"   | 0xcfd8e6
}

pub type Stops = List<Town> where 2 <= it.size <= most_stops and Set.of(it).size == it.size

// `headway` is the number of minutes from one train to the next.
pub table Frequency | title: Str    | headway: Int {
  hourly            | "Hourly"      | 60
  half_hourly       | "Half-hourly" | 30
}

// `shift` is the minute of each hour at which a train leaves the first stop. `turns` counts the
// times that the dial's hand has gone forward past the top of the hour, less the times it has gone
// back. That makes no difference to the timetable, but it says which train is which.
pub data Line {
  key livery: Livery,
  stops: Stops,
  shift: Minute,
  turns: Int = 0,
  frequency: Frequency = :hourly,
}

// How many minutes a dial's hand has gone round.
pub spec fn hand(line: Line) -> Int { line.turns * 60 + line.shift }

// The hand goes the short way round, or forward if it's just half a turn.
fn Line.with_shift(self, shift: Minute) -> Line {
  Line { ..self, shift, turns: @turns + (@shift - shift + 30).floor_div(60) }
}

pub type Network { pub readonly lines: List<Line> }
  // No two lines have the same color.
  // allow(slow-guard): there are only ten colors, so an eleventh line fails at once.
  claim every later in 0..@lines.size {
    every earlier in 0..later { @lines[earlier].livery != @lines[later].livery }
  }

pub Network is Json

pub fn Network.new() -> Network { Network { lines: [] } }

pub fn Network.line(self, livery: Livery) -> Line? {
  claim every line in @lines { (result == line) == (line.livery == livery) }
  claim if result is some(line) { @lines.has(line) }

  @lines.first_where(line => line.livery == livery)
}

// A line of another network, with the shift that it has in this one, or none if it has closed. Its
// color alone won't do, since that passes to the next line that's drawn.
pub fn Network.version_of(self, line: Line) -> Line? {
  same_color = try @line(line.livery)
  if same_color.stops == line.stops { same_color } else { none }
}

pub fn Network.spare_livery(self) -> Livery? {
  Livery.all.first_where(livery => @line(livery) is none)
}

// Returns the new line's livery, or none if they're all in use.
pub fn Network.add(edit self, stops: Stops, shift: Minute) -> ignorable Livery? {
  claim if result is some(livery) {
    @lines == old @lines + [Line { livery, stops, shift }]
  } else {
    @lines == old @lines and every livery: Livery { @line(livery) is not none }
  }

  livery = try @spare_livery()
  @lines.push(Line { livery, stops, shift })
  livery
}

pub fn Network.remove(edit self, livery: Livery) {
  claim @lines == (old @lines).filter(line => line.livery != livery)

  @lines.retain(line => line.livery != livery)
}

// Whether the same lines call at the same stops, whatever their shifts and frequencies.
pub spec fn differ_only_in_times(a: Network, b: Network) -> Bool {
  a.lines.size == b.lines.size and every i in 0..a.lines.size {
    a.lines[i].livery == b.lines[i].livery and a.lines[i].stops == b.lines[i].stops
  }
}

pub fn Network.with_shift(self, livery: Livery, shift: Minute) -> Network {
  // That line gets that shift, and nothing else changes.
  claim differ_only_in_times(self, result)
  claim every i, line in @lines {
    result.lines[i].frequency == line.frequency
      and result.lines[i].shift == if line.livery == livery { shift } else { line.shift }
  }

  // Its hand goes the short way round, and no other hand moves.
  claim every i, line in @lines { -30 < hand(result.lines[i]) - hand(line) <= 30 }

  Network {
    lines: @lines.map(line => if line.livery == livery { line.with_shift(shift) } else { line }),
  }
}

pub fn Network.with_frequency(self, livery: Livery, frequency: Frequency) -> Network {
  // That line gets that frequency, and nothing else changes.
  claim differ_only_in_times(self, result)
  claim every i, line in @lines {
    hand(result.lines[i]) == hand(line)
      and result.lines[i].frequency
        == if line.livery == livery { frequency } else { line.frequency }
  }

  Network {
    lines: @lines.map(line => if line.livery == livery {
      Line { ..line, frequency }
    } else {
      line
    }),
  }
}

pub fn Network.has_same_tracks(self, other: Network) -> Bool {
  claim result == differ_only_in_times(self, other)

  @lines.map(line => (line.livery, line.stops))
    == other.lines.map(line => (line.livery, line.stops))
}

// A station is a set of rings around a clock, with one for each line that calls there.
pub fn Network.ring_count(self, town: Town) -> Size { @lines.count(line => line.stops.has(town)) }

// Rings count outward from 0, and older lines have the inner ones.
pub spec fn ring_of(lines: [Line], index: Int, town: Town) -> Int {
  require 0 <= index < lines.size

  lines[..index].count(line => line.stops.has(town))
}

pub fn Network.ring(self, livery: Livery, town: Town) -> Size {
  claim every i, line in @lines {
    if line.livery == livery { result == ring_of(@lines, i, town) }
  } by {
    ring_is_rank(@lines, town, i)
  }

  claim result < @ring_count(town)

  calling = @lines.filter(line => line.stops.has(town))
  calling.find_where(line => line.livery == livery) else panic("the line doesn't call there")
}

// A line's ring is its position among the lines that call at the town.
proof fn ring_is_rank(lines: [Line], town: Town, index: Int) {
  require 0 <= index < lines.size

  spec calling = lines.filter(line => line.stops.has(town))
  claim if lines[index].stops.has(town) { calling.get(ring_of(lines, index, town)) == lines[index] }

  if index > 0 { ring_is_rank(lines[1..], town, index - 1) }
}
