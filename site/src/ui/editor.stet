// The network that the user is working on, and the changes that they can make to it.
import storage
import extra/undo { History }
import ../rules/demand
import ../rules/network { Frequency, Livery, Minute, Network, Stops }
import ../rules/opening

pub var errands = demand.errands()
var history = History<Network>.new()
var last_selected = Livery.pink

// Every tab has the same lines, so Undo in one mustn't erase what's been done in another.
live saved = storage.slot("lines", opening.lines(), on.outside_change: @history.clear())

pub live lines = @saved.value
pub live selected = @lines.line(@last_selected) else @lines.lines.last()
pub live can_undo = @history.can_undo()
pub live can_redo = @history.can_redo()

pub fn select(livery: Livery) { @last_selected = livery }

fn change_to(changed: Network) {
  if changed == @lines { return }
  @history.record(@lines)
  @saved.set(changed)
}

pub fn shift(livery: Livery, minute: Minute) { change_to(@lines.with_shift(livery, minute)) }

// Goes on with the last shift, so that a whole turn of a dial is undone at once.
pub fn keep_shifting(livery: Livery, minute: Minute) {
  @saved.set(@lines.with_shift(livery, minute))
}

pub fn set_frequency(livery: Livery, frequency: Frequency) {
  change_to(@lines.with_frequency(livery, frequency))
}

pub fn open_line(stops: Stops) {
  var extended = copy @lines
  select(extended.add(stops, 0) else return)
  change_to(extended)
}

pub fn close_line(livery: Livery) {
  var reduced = copy @lines
  reduced.remove(livery)
  change_to(reduced)
}

pub fn scramble() {
  var scrambled = @lines
  for line in @lines.lines {
    scrambled = scrambled.with_shift(line.livery, Random.below(60))
  }

  change_to(scrambled)
}

pub fn start_over() { change_to(opening.lines()) }

pub fn undo_last() {
  var version = copy @lines
  if @history.undo(edit version) { @saved.set(version) }
}

pub fn redo_last() {
  var version = copy @lines
  if @history.redo(edit version) { @saved.set(version) }
}
