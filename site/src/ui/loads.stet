// The counts at the doors of a line's trains.
import fields { Fields }
import extra/data_table { column }
import ../rules/ledger { Tally }
import ../rules/network { Line }
import ../rules/timetable { Train, ends_of, first_departure }
import ./format { time_of_day }

var tallies: List<(Train, Tally)> = []

pub fn report(take latest: List<(Train, Tally)>) { @tallies = latest }

data Row { train: Text, boarded: Int, alighted: Int, aboard: Int }
Row is Fields

fn Row.new(line: Line, train: Train, tally: Tally) -> Row {
  starts = train.hour * 60 + first_departure(line, train.service.direction)
  (_, end) = ends_of(line, train.service.direction)
  Row {
    train: "{time_of_day(starts)} to {end.title}",
    boarded: tally.boarded,
    alighted: tally.alighted,
    aboard: tally.load(),
  }
}

pub view Loads(line: Line) {
  live rows = @tallies
    .filter(((train, _)) => train.service.livery == line.livery)
    .map(((train, tally)) => Row(line, train, tally))
  live columns = [
    column("train", "Train", sortable: false, width: 132),
    column("boarded", "On", sortable: false, width: 54, numeric: true),
    column("alighted", "Off", sortable: false, width: 54, numeric: true),
    column("aboard", "Aboard", sortable: false, width: 54, numeric: true),
  ]
  live trains = data_table.table(@rows, row => row.train, @columns, is_paged: false)

  <data_table.Table
    table={@trains}
    label="Passengers on each train"
    empty="No trains are running."
    cards={false}
    class="loads"
  />
}
