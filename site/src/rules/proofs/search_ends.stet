// Why the planner's search ends: a hop's answer only ever improves, and can't do so forever.
part of planner

spec fn is_as_good(arrives: Int, boardings: Int, other_arrives: Int, other_boardings: Int) -> Bool {
  arrives < other_arrives or (arrives == other_arrives and boardings <= other_boardings)
}

spec fn boardings_by(hop: Hop, changes: Int, platform: Platform?, aboard: Service?) -> Int {
  changes + (if is_change(platform, aboard, hop) { 1 } else { 0 })
}

spec fn is_offer_of(
  hop: Hop,
  in_hour_zero: Int?,
  changes: Int,
  at: Position,
  choice: Choice,
) -> Bool {
  offers(hop, in_hour_zero, at, choice)
    and choice.boardings == boardings_by(hop, changes, at.platform, at.aboard)
}

// Whether a choice is as good as taking the next train on this hop.
spec fn is_no_worse(
  choice: Choice,
  hop: Hop,
  in_hour_zero: Int?,
  changes: Int,
  at: Position,
) -> Bool {
  arrives = in_hour_zero else return true
  offered = arrives + hour_caught(hop, at.platform, at.time) * 60
  is_as_good(
    choice.arrives,
    choice.boardings,
    offered,
    boardings_by(hop, changes, at.platform, at.aboard),
  )
}

// Whether going on from one hop by the next is as good as this answer.
spec fn backs(
  hop: Hop,
  arrives: Int,
  boardings: Int,
  next: Hop,
  in_hour_zero: Int?,
  changes: Int,
) -> Bool {
  onward = in_hour_zero else return false
  offered = onward + hour_caught(next, hop.to_platform, hop.departs + hop.minutes) * 60
  next.from == hop.to
    and is_as_good(
      offered,
      boardings_by(next, changes, hop.to_platform, hop.service),
      arrives,
      boardings,
    )
}

spec fn can_answer(
  hops: [Hop],
  goal: Town,
  arrivals: [Int?],
  changes: [Int],
  hop: Hop,
  answer: Int?,
  boardings: Int,
) -> Bool {
  require arrivals.size == changes.size == hops.size

  arrives = answer else return boardings == 0
  if hop.to == goal {
    return arrives == hop.departs + hop.minutes and boardings == 0
  }

  arrives >= hop.departs + hop.minutes and boardings >= 0 and any j in 0..hops.size {
    backs(hop, arrives, boardings, hops[j], arrivals[j], changes[j])
  }
}

// Whether each answer is still on offer, so that working it out again can't make it worse.
spec fn is_backed(hops: [Hop], goal: Town, arrivals: [Int?], changes: [Int]) -> Bool {
  arrivals.size == changes.size == hops.size and every i in 0..hops.size {
    can_answer(hops, goal, arrivals, changes, hops[i], arrivals[i], changes[i])
  }
}

// No answer is before its own hop has arrived, so each leg of a plan brings its end nearer.
spec fn looks_ahead(hops: [Hop], guide: Guide) -> Bool {
  guide.arrivals.size == guide.changes.size == hops.size and every i in 0..hops.size {
    if guide.arrivals[i] is some(arrives) { arrives >= hops[i].departs + hops[i].minutes }
  }
}

spec fn unanswered(arrivals: [Int?]) -> Int { arrivals.count(answer => answer is none) }

spec fn minutes_after(hop: Hop, answer: Int?) -> Int {
  if answer is some(arrives) { max(arrives - hop.departs, 0) } else { 0 }
}

spec fn minutes_to_go(hops: [Hop], arrivals: [Int?]) -> Int {
  claim result >= 0

  if hops.size == 0 or arrivals.size == 0 { return 0 }
  minutes_after(hops[0], arrivals[0]) + minutes_to_go(hops[1..], arrivals[1..])
}

spec fn has_improved(
  hops: [Hop],
  arrivals: [Int?],
  changes: [Int],
  new_arrivals: [Int?],
  new_changes: [Int],
) -> Bool {
  if unanswered(new_arrivals) != unanswered(arrivals) {
    return unanswered(new_arrivals) < unanswered(arrivals)
  }

  (before, after) = (minutes_to_go(hops, arrivals), minutes_to_go(hops, new_arrivals))
  after < before or (after == before and new_changes.sum() < changes.sum())
}

proof fn one_answer_counts_once(hops: [Hop], arrivals: [Int?], i: Int, answer: Int?) {
  require 0 <= i < hops.size == arrivals.size
  claim minutes_to_go(hops, arrivals.with_item_at(i, answer)) - minutes_to_go(hops, arrivals)
    == minutes_after(hops[i], answer) - minutes_after(hops[i], arrivals[i])

  if i > 0 {
    one_answer_counts_once(hops[1..], arrivals[1..], i - 1, answer)
  }
}

proof fn an_answer_only_improves(
  hops: [Hop],
  goal: Town,
  arrivals: [Int?],
  changes: [Int],
  i: Int,
  soonest: Int?,
  fewest: Int,
) {
  require is_backed(hops, goal, arrivals, changes) and 0 <= i < hops.size
  require can_answer(hops, goal, arrivals, changes, hops[i], soonest, fewest)
  require soonest != arrivals[i] or fewest != changes[i]
  require if arrivals[i] is some(earlier) {
    soonest is some(arrives) and is_as_good(arrives, fewest, earlier, changes[i])
  }

  spec new_arrivals = arrivals.with_item_at(i, soonest)
  spec new_changes = changes.with_item_at(i, fewest)
  claim is_backed(hops, goal, new_arrivals, new_changes)
  claim has_improved(hops, arrivals, changes, new_arrivals, new_changes)

  one_answer_counts_once(hops, arrivals, i, soonest)
}
