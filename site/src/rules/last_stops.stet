// A rider's last stop, which is where they're put back if their train is withdrawn or put off.
//
// It's the stop where their train last called, and that's read off the timetable when it's needed.
// But once a turn of the dial has slid the train, the timetable tells of calls that it never made.
// So each rider carries a `fallback`, which is their last stop from then until the train next
// calls. At other times the fallback may be out of date, so always ask `last_stop`.
import ./journey { departure }
import ./network { Livery, Network, hand }
import ./planner { Planner }
import ./region { Town }
import ./schedule { is_yet_to_leave }
import ./timetable { Hop, Leg, Train }

// When each line's trains last slid, for those that have.
pub type Slides = Map<Livery, Int>

pub fn note_slides(edit slides: Slides, before: Network, after: Network, now: Int) {
  claim has_noted_slides(old slides, slides, before, after, now)

  for line in before.lines {
    latest = after.line(line.livery) else continue
    if (latest.turns, latest.shift) != (line.turns, line.shift) { slides[line.livery] = now }
  }
}

// Nobody is put back at their goal, since they'd be there without having arrived.
pub fn last_stop(
  hops: [Hop],
  slides: Slides,
  train: Train,
  goal: Town,
  fallback: Town,
  now: Int,
) -> Town {
  proved require fallback != goal
  claim result != goal
  claim result == last_stop_by_rule(hops, slides, train, goal, fallback, now)

  // Calls only count from the minute after a slide. While a dial is being dragged that's often yet
  // to come, which saves searching the timetable for every rider on every frame.
  counts_from = slides.get(train.service.livery).map(time => time + 1) else Int.min_value()
  if now < counts_from { return fallback }

  leg = train.leg_at(hops, now) else return fallback
  if leg.departs() >= counts_from and leg.hop.from != goal { leg.hop.from } else { fallback }
}

// The fallback of a rider who has just planned again, and is now heading for the end of `leg`.
pub fn move_fallback(routes: Planner, goal: Town, leg: Leg, fallback: Town, now: Int) -> Town {
  claim result == fallback_by_rule(routes.hops, goal, leg, fallback, now)

  if leg.hop.from == fallback { return fallback }
  reached = if leg.departs() <= now { leg } else { leg.train().leg_at(routes.hops, now) else leg }
  is_behind = routes.leaves_after(leg.train(), fallback, reached.departs())
  if is_behind or reached.hop.from == goal { fallback } else { reached.hop.from }
}

// ## The terms that the claims are stated in

// A train only counts as having slid when its own dial turns.
pub spec fn has_noted_slides(
  earlier: Slides,
  slides: Slides,
  before: Network,
  after: Network,
  now: Int,
) -> Bool {
  every livery: Livery {
    is_turned = before.line(livery) is some(line)
      and after.line(livery) is some(latest)
      and hand(latest) != hand(line)
    slides.get(livery) == if is_turned { some(now) } else { earlier.get(livery) }
  }
}

pub spec fn last_stop_by_rule(
  hops: [Hop],
  slides: Slides,
  train: Train,
  goal: Town,
  fallback: Town,
  now: Int,
) -> Town {
  if last_call(hops, slides, train, now) is some(town) and town != goal { town } else { fallback }
}

// The stop where a train last called, unless it has slid since. A stop that it slid to only counts
// if it's still standing there when the clock moves on.
pub spec fn last_call(hops: [Hop], slides: Slides, train: Train, now: Int) -> Town? {
  leg = try train.leg_at(hops, now)
  has_called = if slides.get(train.service.livery) is some(time) {
    time < now and time < departure(leg)
  }

  if has_called { leg.hop.from } else { none }
}

// When a rider plans again, their fallback moves on to the start of their leg, or as near to it as
// their train has come. It never moves back, or to their goal.
pub spec fn fallback_by_rule(hops: [Hop], goal: Town, leg: Leg, fallback: Town, now: Int) -> Town {
  if leg.hop.from == fallback { return fallback }
  reached = if departure(leg) <= now { leg } else { leg.train().leg_at(hops, now) else leg }
  is_behind = is_yet_to_leave(hops, leg.train(), fallback, departure(reached))
  if is_behind or reached.hop.from == goal { fallback } else { reached.hop.from }
}
