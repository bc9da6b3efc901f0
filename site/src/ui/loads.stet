// The counts at the doors of a line's trains.
import fields { Fields }
import extra/data_table { column }
import ../rules/ledger { Tally }
import ../rules/network { Line, Network }
import ../rules/timetable { Train, ends_of, first_departure }
import ./format { time_of_day }

var tallies: List<(Train, Tally)> = []

// The network that those trains ran on. The editor's is ahead of it until the map catches up.
var counted_lines = Network()

pub fn report(lines: Network, take latest: List<(Train, Tally)>) {
  (@counted_lines, @tallies) = (lines, latest)
}

data Row { train: Text, boarded: Int, alighted: Int, aboard: Int }
Row is Fields

fn starting_time(line: Line, train: Train) -> Int {
  train.hour * 60 + first_departure(line, train.service.direction, series: train.service.series)
}

fn Row.new(line: Line, train: Train, tally: Tally) -> Row {
  (_, end) = ends_of(line, train.service.direction)
  Row {
    train: "{time_of_day(starting_time(line, train))} to {end.title}",
    boarded: tally.boarded,
    alighted: tally.alighted,
    aboard: tally.load(),
  }
}

fn rows_for(line: Line) -> List<Row> {
  counted = @counted_lines.version_of(line) else return []
  @tallies
    .filter(((train, _)) => train.service.livery == line.livery)
    .sorted_by(((train, _)) => (Int(train.service.direction), -starting_time(counted, train)))
    .map(((train, tally)) => Row(counted, train, tally))
}

pub view Loads(line: Line) {
  live rows = rows_for(line)
  live columns = [
    column("train", "Train", sortable: false),
    column("boarded", "On", sortable: false, width: 60, numeric: true),
    column("alighted", "Off", sortable: false, width: 60, numeric: true),
    column("aboard", "Aboard", sortable: false, width: 60, numeric: true),
  ]
  live trains = data_table.table(@rows, row => row.train, @columns, is_paged: false)

  <data_table.Table
    table={@trains}
    label="Passengers on each train"
    empty="No trains are running."
    cards={false}
    class="loads"
  />
}
