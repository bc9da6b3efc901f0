// Finds the earliest arrival that a timetable allows.
//
// The timetable repeats, so it's enough to know, for each goal and each hop, when someone who rides
// that hop in hour 0 can be at the goal. Any journey is then read off a station's departure board.
import ./journey { arrival, connects, departure, final_arrival, is_chain, is_journey, starts_with }
import ./region { Town }
import ./schedule { has_tracks_of, is_same_track, is_yet_to_leave }
import ./timetable { Hop, Leg, Platform, Position, Service, Train, walking_minutes }

part proofs/planner
part proofs/reach
part proofs/search_ends

// The first leg of a journey, when that journey ends, and how many more trains it means boarding.
pub data Choice { leg: Leg, arrives: Int, boardings: Int }

// For someone who rides each hop in hour 0: when they can be at one goal, and after how many
// changes.
data Guide { arrivals: List<Int?>, changes: List<Int> }

// `boards` has the positions of the hops that leave each town, and `guides` has one for each
// goal.
pub type Planner { pub readonly hops: List<Hop>, boards: List<List<Size>>, guides: List<Guide> }
  claim are_boards(@hops, @boards)
  claim @guides.size == Town.all.size
  claim every goal: Town { is_settled(@hops, goal, @guides[Int(goal)].arrivals) }
  claim every goal: Town { looks_ahead(@hops, @guides[Int(goal)]) }

pub fn Planner.new(take hops: List<Hop>) -> Planner {
  claim result.hops == hops
  claim terminates

  boards = Town.all.map(town => board(hops, town))
  guides = Town.all.map(goal => guide_to(hops, boards, goal))
  Planner { hops, boards, guides }
}

fn board(hops: [Hop], town: Town) -> List<Size> {
  claim is_board(hops, town, result)

  var leaving = List<Size>()
  for i, hop in hops {
    if hop.from == town { leaving.push(i) }
  }

  leaving
}

// Works out each hop's answer from the others', until none changes. Going backward carries an
// answer along a whole line in one round.
fn guide_to(hops: [Hop], boards: [List<Size>], goal: Town) -> Guide {
  proved require are_boards(hops, boards)
  claim is_settled(hops, goal, result.arrivals) and looks_ahead(hops, result)
  claim terminates

  var arrivals: List<Int?> = List.filled(hops.size, none), changes = List.filled(hops.size, 0)
  loop {
    invariant is_backed(hops, goal, arrivals, changes)
    decreases (unanswered(arrivals), minutes_to_go(hops, arrivals), changes.sum())

    spec earlier_arrivals = arrivals
    spec earlier_changes = changes
    var has_changed = false
    for i, hop in reverse hops {
      invariant has_changed
        or every j in i + 1..hops.size { is_settled_at(hops, goal, arrivals, j) }
      invariant is_backed(hops, goal, arrivals, changes)
      invariant if has_changed {
        has_improved(hops, earlier_arrivals, earlier_changes, arrivals, changes)
      } else {
        arrivals == earlier_arrivals and changes == earlier_changes
      }

      end = Leg { hop, hour: 0 }.end()
      onward = if hop.to == goal {
        none
      } else {
        best_choice(hops, boards[Int(hop.to)], arrivals, changes, end)
      }

      soonest = if hop.to == goal { some(end.time) } else { onward?.arrives }
      fewest = onward?.boardings else 0

      // A hop is settled if working it out again gives the same answer.
      prove if soonest == arrivals[i] { is_settled_at(hops, goal, arrivals, i) }
      if soonest != arrivals[i] or fewest != changes[i] {
        proof an_answer_only_improves(hops, goal, arrivals, changes, i, soonest, fewest)
        (arrivals[i], changes[i], has_changed) = (soonest, fewest, true)
      }
    }

    if not has_changed { return Guide { arrivals, changes } }
  }
}

fn best_choice(
  hops: [Hop],
  leaving: [Size],
  arrivals: [Int?],
  changes: [Int],
  at: Position,
) -> Choice? {
  proved require is_board(hops, at.town, leaving) and arrivals.size == changes.size == hops.size
  claim none_is_sooner(hops, arrivals, at.town, at.platform, at.time, result?.arrives)
  claim if result is some(choice) {
    any i in 0..hops.size { offers(hops[i], arrivals[i], at, choice) }
  }

  claim if result is some(choice) {
    any i in 0..hops.size { is_offer_of(hops[i], arrivals[i], changes[i], at, choice) }
  }

  claim if result is some(choice) {
    every i in leaving { is_no_worse(choice, hops[i], arrivals[i], changes[i], at) }
  }

  var best: Choice? = none
  for seen, i in leaving {
    invariant every k in 0..seen {
      is_no_sooner(hops[leaving[k]], arrivals[leaving[k]], at.platform, at.time, best?.arrives)
    }

    invariant if best is some(choice) {
      every k in 0..seen {
        is_no_worse(choice, hops[leaving[k]], arrivals[leaving[k]], changes[leaving[k]], at)
      }
    }

    in_hour_zero = arrivals[i] else continue
    leg = Leg { hop: hops[i], hour: hops[i].first_hour(at) }
    boardings = changes[i] + (if is_change(at.platform, at.aboard, leg.hop) { 1 } else { 0 })
    offer = Choice { leg, arrives: in_hour_zero + leg.hour * 60, boardings }
    if best is some(other) and not offer.is_better_than(other) { continue }
    best = offer
  }

  best
}

// Getting off to wait for the train behind is a change too, though it's at the same platform.
fn is_change(platform: Platform?, aboard: Service?, next: Hop) -> Bool {
  platform != next.from_platform or (aboard is some(service) and service != next.service)
}

// Of two trains that get someone there equally soon, they take the one with fewer changes, and then
// the later one. So nobody changes for nothing, or rides out and back to pass the time.
fn Choice.is_better_than(self, other: Choice) -> Bool {
  if @arrives != other.arrives { return @arrives < other.arrives }
  if @boardings != other.boardings { return @boardings < other.boardings }
  @leg.departs() > other.leg.departs()
}

// When someone who's at a station can be at a goal. `choose` and `plan` claim to give this time, so
// it's met by a journey, and beaten by none.
pub spec fn Planner.earliest(self, town: Town, platform: Platform?, time: Int, goal: Town) -> Int? {
  opaque

  claim if result is some(arrives) { arrives > time }

  soonest_of(@hops, @guides[Int(goal)].arrivals, town, platform, time, @hops.size)
}

// The same, for someone who rides this leg.
pub spec fn Planner.earliest_by(self, leg: Leg, goal: Town) -> Int? {
  if leg.hop.to == goal { return arrival(leg) }
  @earliest(leg.hop.to, leg.hop.to_platform, arrival(leg), goal)
}

// Where an earlier timetable's platform is in this one. If no train leaves from it any more, it's
// where it was.
pub fn Planner.find_platform(self, town: Town, earlier: Platform) -> Platform {
  spec is_in_use = any hop in @hops { hop.from == town and hop.service.way() == earlier.way }
  claim if is_in_use {
    any hop in @hops {
      hop.from == town and hop.service.way() == earlier.way and hop.from_platform == result
    }
  } else {
    result == earlier
  }

  for i in @boards[Int(town)] {
    if @hops[i].service.way() == earlier.way { return @hops[i].from_platform }
  }

  earlier
}

// Whether a train leaves this town after some time.
pub fn Planner.leaves_after(self, train: Train, town: Town, time: Int) -> Bool {
  claim result == is_yet_to_leave(@hops, train, town, time)

  @boards[Int(town)].any(
    i => @hops[i].service == train.service
      and Leg { hop: @hops[i], hour: train.hour }.departs() > time
  )
}

// The train to take next. Passengers ask this when they set out, and again at every stop.
pub fn Planner.choose(self, at: Position, goal: Town) -> Choice? {
  claim result?.arrives == @earliest(at.town, at.platform, at.time, goal)
  claim if result is some(choice) { @hops.has(choice.leg.hop) and starts_with(at, choice.leg) }
  claim if result is some(choice) { arrival(choice.leg) <= choice.arrives }
  claim if result is some(choice) { @earliest_by(choice.leg, goal) == choice.arrives } by {
    if result is some(chosen) { table_gives_earliest(self, goal, chosen.leg) }
  }

  claim terminates

  // No journey arrives sooner, and none is overlooked.
  claim every other: List<Leg> {
    if is_journey(@hops, at, other, goal) {
      result is some(choice) and choice.arrives <= final_arrival(other)
    }
  } by {
    no_journey_is_sooner(@hops, goal, @guides[Int(goal)].arrivals, at, other, result?.arrives)
  }

  guide = @guides[Int(goal)]
  best_choice(@hops, @boards[Int(at.town)], guide.arrivals, guide.changes, at)
}

// The whole journey that comes of asking `choose` at every stop.
pub fn Planner.plan(self, start: Position, goal: Town) -> List<Leg>? {
  claim (result is none) == (@choose(start, goal) is none)
  claim match @earliest(start.town, start.platform, start.time, goal) {
    some(arrives) => result is some(legs) and legs.size > 0 and final_arrival(legs) == arrives
    none => result is none
  }

  claim if result is some(legs) {
    is_journey(@hops, start, legs, goal) and @choose(start, goal)?.arrives == final_arrival(legs)
  }

  claim every other: List<Leg> {
    if is_journey(@hops, start, other, goal) {
      result is some(legs) and final_arrival(legs) <= final_arrival(other)
    }
  }

  claim terminates

  first = try @choose(start, goal)
  var leg = first.leg
  var legs: List<Leg> = [leg]
  while leg.hop.to != goal {
    invariant is_journey(@hops, start, legs, leg.hop.to) and legs[legs.size - 1] == leg

    // Each leg still leads to the arrival that the first choice promised.
    invariant leads_to(@hops, @guides[Int(goal)].arrivals, leg, first.arrives)
    decreases first.arrives - arrival(leg)

    onward = @choose(leg.end(), goal)

    // So nobody is left at a station with no way on.
    prove onward is not none
    next = onward else panic("a journey that was promised has no next leg")
    proof next_choice_keeps_promise(
      @hops,
      goal,
      @guides[Int(goal)].arrivals,
      leg,
      first.arrives,
      leg.end(),
      next,
    )
    leg = next.leg
    legs.push(leg)
  }

  legs
}
