// The network that the user is working on.
import ../rules/network { Livery }
import ../rules/opening

pub var lines = opening.lines()
pub var selected: Livery? = Livery.pink
