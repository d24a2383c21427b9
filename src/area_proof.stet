// Terms and lemmas for the claims in area.stet. Nothing here runs. First comes what's claimed of
// the square metres, then what holds between the steps, and then the lemmas that join the two.

part of area

pub spec fn parts_held(holdings: [Holding]) -> Int {
  holdings.sum(holding => holding.parts.value())
}

// How far `metres` is below the exact share, in units of `1 / whole` square metres.
spec fn shortfall(metres: Int, parts: Int, whole: Int, area: Int) -> Int {
  parts * area - metres * whole
}

// Whether `metres` is less than one away from the exact share.
pub spec fn is_near(metres: Int, parts: Int, whole: Int, area: Int) -> Bool {
  -whole < shortfall(metres, parts, whole, area) < whole
}

// The shortfalls of a branch's members, added up.
spec fn branch_shortfall(
  branch: Int,
  metres: [Int],
  holdings: [Holding],
  whole: Int,
  area: Int,
) -> Int {
  last = holdings.last() else return 0
  at = holdings.size - 1
  own = shortfall(metres.get(at) else 0, last.parts.value(), whole, area)
  branch_shortfall(branch, metres, holdings[..at], whole, area)
    + if last.branch == branch { own } else { 0 }
}

// Whether each branch is less than one square metre away from its exact share.
pub spec fn are_branches_near(metres: [Int], holdings: [Holding], whole: Int, area: Int) -> Bool {
  every holding in holdings {
    -whole < branch_shortfall(holding.branch, metres, holdings, whole, area) < whole
  }
}

// A metre could move within a branch, or from one that's over its exact share to one that's under.
// Nobody has such a metre that would leave them less short than the other is, were they to give it
// up. If the two would be equally short, it's with the earlier name, or else the earlier place.
pub spec fn are_fair(metres: [Int], holdings: [Holding], whole: Int, area: Int) -> Bool {
  metres.size == holdings.size and every at, one in holdings {
    every other_at, other in holdings {
      could_move = one.branch == other.branch
        or (branch_shortfall(one.branch, metres, holdings, whole, area) < 0
          and branch_shortfall(other.branch, metres, holdings, whole, area) > 0)
      without = shortfall(metres[at] - 1, one.parts.value(), whole, area)
      others = shortfall(metres[other_at], other.parts.value(), whole, area)
      not could_move
        or without > others
        or (without == others
          and (one.name < other.name or (one.name == other.name and at < other_at)))
    }
  }
}

spec fn Floor.is_of(self, holding: Holding, whole: Int, area: Int) -> Bool {
  @lost.value() == shortfall(@metres, holding.parts.value(), whole, area)
    and @lost.value() < whole
    and @branch == holding.branch
}

spec fn all_lost(floors: [Floor]) -> Int { floors.sum(floor => floor.lost.value()) }

// The queue has just those who lost anything, each once.
spec fn has_the_losers(queue: [Size], floors: [Floor]) -> Bool {
  queue.all_distinct(at => at)
    and (every at in queue { at < floors.size })
    and every at, floor in floors { queue.has(at) == (floor.lost.value() > 0) }
}

spec fn is_queue(queue: [Size], floors: [Floor], holdings: [Holding]) -> Bool {
  floors.size == holdings.size and has_the_losers(queue, floors) and every i in 0..queue.size {
    every j in 0..i { comes_first(queue[j], queue[i], floors, holdings) }
  }
}

spec fn Handout.odd_metres(self) -> Int { @spare + @has_had_one.count(had => had) }

// Nobody lost a whole metre, `owed` is right, no branch is a whole metre over, and the spare metres
// are all still owed.
spec fn Handout.is_sound(self, floors: [Floor], whole: Int) -> Bool {
  whole > 0
    and @has_had_one.size == floors.size
    and (every floor in floors { floor.lost.value() < whole })
    and (every at, floor in floors {
      floor.branch < @owed.size and (floor.lost.value() > 0 or not @has_had_one[at])
    })
    and (every branch, own in @owed {
      own.value() == max(gap(branch, @has_had_one, floors, whole), 0)
        and gap(branch, @has_had_one, floors, whole) > -whole
    })
    and @spare * whole <= total(@owed)
}

// No branch is over its exact area, so the spare metres are just what's owed.
spec fn Handout.is_exact(self, floors: [Floor], whole: Int) -> Bool {
  @spare * whole == total(@owed)
    and every branch in 0..@owed.size { gap(branch, @has_had_one, floors, whole) >= 0 }
}

// How far a branch is below its exact area.
spec fn gap(branch: Int, has_had_one: [Bool], floors: [Floor], whole: Int) -> Int {
  last = floors.last() else return 0
  at = floors.size - 1
  own = last.lost.value() - if has_had_one.get(at) == true { whole } else { 0 }
  gap(branch, has_had_one, floors[..at], whole) + if last.branch == branch { own } else { 0 }
}

// Someone is passed over in the queue only for the sake of keeping the branches even.
spec fn keeps_order(has_had_one: [Bool], queue: [Size], floors: [Floor], whole: Int) -> Bool {
  every j in 0..queue.size {
    every i in 0..j {
      if has_had_one[queue[j]] and not has_had_one[queue[i]] {
        (served, passed) = (floors[queue[j]].branch, floors[queue[i]].branch)
        served != passed
          and (gap(served, has_had_one, floors, whole) >= 0
            or gap(passed, has_had_one, floors, whole) <= 0)
      }
    }
  }
}

spec fn has_odd_metres(metres: [Int], has_had_one: [Bool], floors: [Floor]) -> Bool {
  metres.size == floors.size
    and has_had_one.size == floors.size
    and every at, floor in floors { metres[at] == floor.metres + Int(has_had_one[at]) }
}

proof fn losses_add_up(floors: [Floor], holdings: [Holding], whole: Int, area: Int) {
  require floors.size == holdings.size
  require every at, floor in floors { floor.is_of(holdings[at], whole, area) }

  claim all_lost(floors) == parts_held(holdings) * area - floors.sum(floor => floor.metres) * whole

  if floors.size > 0 {
    losses_add_up(floors[..floors.size - 1], holdings[..holdings.size - 1], whole, area)
  }
}

proof fn a_metre_narrows_one_gap(
  at: Size,
  before: [Bool],
  after: [Bool],
  floors: [Floor],
  whole: Int,
) {
  require at < before.size, not before[at], after == before.with_item_at(at, true)
  claim every branch: Int {
    gap(branch, after, floors, whole)
      == gap(branch, before, floors, whole)
        - if at < floors.size and floors[at].branch == branch { whole } else { 0 }
  }

  if floors.size > 0 {
    a_metre_narrows_one_gap(at, before, after, floors[..floors.size - 1], whole)
  }
}

proof fn someone_is_waiting(branch: Int, has_had_one: [Bool], floors: [Floor], whole: Int) {
  require floors.size <= has_had_one.size, every floor in floors { floor.lost.value() < whole }
  claim gap(branch, has_had_one, floors, whole) <= 0 or any at, floor in floors {
    floor.branch == branch and floor.lost.value() > 0 and not has_had_one[at]
  }

  if floors.size > 0 {
    someone_is_waiting(branch, has_had_one, floors[..floors.size - 1], whole)
  }
}

proof fn gaps_are_shortfalls(
  metres: [Int],
  has_had_one: [Bool],
  floors: [Floor],
  holdings: [Holding],
  whole: Int,
  area: Int,
) {
  require floors.size == holdings.size, floors.size <= metres.size, floors.size <= has_had_one.size
  require every at, floor in floors {
    floor.branch == holdings[at].branch
      and shortfall(metres[at], holdings[at].parts.value(), whole, area)
        == floor.lost.value() - if has_had_one[at] { whole } else { 0 }
  }

  claim every branch: Int {
    branch_shortfall(branch, metres, holdings, whole, area)
      == gap(branch, has_had_one, floors, whole)
  }

  if floors.size > 0 {
    spec last = floors.size - 1
    gaps_are_shortfalls(metres, has_had_one, floors[..last], holdings[..last], whole, area)
  }
}

proof fn queue_order_is_fair(
  metres: [Int],
  has_had_one: [Bool],
  queue: [Size],
  floors: [Floor],
  holdings: [Holding],
  whole: Int,
  area: Int,
) {
  require is_queue(queue, floors, holdings), has_odd_metres(metres, has_had_one, floors)
  require keeps_order(has_had_one, queue, floors, whole)
  require every at, floor in floors {
    floor.is_of(holdings[at], whole, area)
      and (floor.lost.value() > 0 or not has_had_one[at])
      and -whole < gap(floor.branch, has_had_one, floors, whole) < whole
  }

  claim every at, holding in holdings { is_near(metres[at], holding.parts.value(), whole, area) }
  claim are_branches_near(metres, holdings, whole, area)
  claim are_fair(metres, holdings, whole, area)

  gaps_are_shortfalls(metres, has_had_one, floors, holdings, whole, area)
}
