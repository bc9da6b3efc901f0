// The network that the user is working on, and the changes that they can make to it.
import extra/undo { History }
import ../rules/demand
import ../rules/network { Livery, Minute, Network, Stops }
import ../rules/opening

pub var errands = demand.errands()
pub var lines = opening.lines()
var history = History<Network>.new()
var last_selected = Livery.pink

pub live selected = @lines.line(@last_selected) else @lines.lines.last()
pub live can_undo = @history.can_undo()
pub live can_redo = @history.can_redo()

pub fn select(livery: Livery) { @last_selected = livery }

fn change_to(take changed: Network) {
  if changed != @lines { @history.record(replace(edit @lines, changed)) }
}

pub fn shift(livery: Livery, minute: Minute) { change_to(@lines.with_shift(livery, minute)) }

// Goes on with the last shift, so that a whole turn of a dial is undone at once.
pub fn keep_shifting(livery: Livery, minute: Minute) { @lines = @lines.with_shift(livery, minute) }

pub fn open_line(stops: Stops) {
  var extended = @lines
  select(extended.add(stops, 0) else return)
  change_to(extended)
}

pub fn close_line(livery: Livery) { @history.change(edit @lines, it => it.remove(livery)) }

pub fn scramble() {
  var scrambled = @lines
  for line in @lines.lines {
    scrambled = scrambled.with_shift(line.livery, Random.below(60))
  }

  change_to(scrambled)
}

pub fn undo_last() { @history.undo(edit @lines) }

pub fn redo_last() { @history.redo(edit @lines) }
