// The network that the user is working on.
import ../rules/demand
import ../rules/network { Livery }
import ../rules/opening

pub var errands = demand.errands()
pub var lines = opening.lines()
pub var selected: Livery? = Livery.pink
