// A line's timetable: the minutes at which its trains arrive at each stop and leave it.
import fields { Fields }
import extra/data_table { column }
import ../rules/network { Line, Network }
import ../rules/region { Town }
import ../rules/timetable { Direction, Service, ends_of, service_hops }
import ./editor
import ./format { minutes_past }

data Row { stop: Text, out_arrives: Text, out_leaves: Text, back_arrives: Text, back_leaves: Text }
Row is Fields

// The minutes at which the trains that go one way arrive at a town, and at which they leave it.
fn calls_at(lines: Network, line: Line, direction: Direction, town: Town) -> (Text, Text) {
  hops = service_hops(lines, line, Service { livery: line.livery, direction })
  arrives = hops.first_where(hop => hop.to == town).map(hop => hop.departs + hop.minutes)
  leaves = hops.first_where(hop => hop.from == town)?.departs
  (cell(line, arrives), cell(line, leaves))
}

fn cell(line: Line, time: Int?) -> Text { minutes_past(time else return "–", line.frequency) }

fn rows_for(lines: Network, line: Line) -> List<Row> {
  line.stops.map(town => {
    (out_arrives, out_leaves) = calls_at(lines, line, :outward, town)
    (back_arrives, back_leaves) = calls_at(lines, line, :back, town)
    Row { stop: town.title, out_arrives, out_leaves, back_arrives, back_leaves }
  })
}

pub view Times(line: Line) {
  live rows = rows_for(editor.lines, line)
  live columns = [
    column("stop", "Stop", sortable: false),
    column("out_arrives", "↓ Arrives", sortable: false, width: 62, numeric: true),
    column("out_leaves", "↓ Leaves", sortable: false, width: 62, numeric: true),
    column("back_arrives", "↑ Arrives", sortable: false, width: 62, numeric: true),
    column("back_leaves", "↑ Leaves", sortable: false, width: 62, numeric: true),
  ]
  live stops = data_table.table(@rows, row => row.stop, @columns, is_paged: false)
  (start, end) = ends_of(line, :outward)

  <p class="ways">"↓ to {end.title}, ↑ to {start.title}"</p>
  <data_table.Table table={@stops} label="Timetable" cards={false} class="times"/>
}
