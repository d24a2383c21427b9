// What holds between the steps of area.stet, and the lemmas that its proof uses. Nothing here runs.

part of area

spec fn Floor.is_of(self, holding: Holding, whole: Int, area: Int) -> Bool {
  @lost.value() == shortfall(@metres, holding.parts.value(), whole, area)
    and @lost.value() < whole
    and @branch == holding.branch
}

spec fn all_lost(floors: [Floor]) -> Int { floors.sum(floor => floor.lost.value()) }

// The queue has just those who lost anything, each once.
spec fn has_the_losers(queue: [Size], floors: [Floor]) -> Bool {
  queue.all_distinct(at => at)
    and (every at in queue { at < floors.size })
    and every at, floor in floors { queue.has(at) == (floor.lost.value() > 0) }
}

spec fn is_queue(queue: [Size], floors: [Floor], holdings: [Holding]) -> Bool {
  floors.size == holdings.size and has_the_losers(queue, floors) and every i in 0..queue.size {
    every j in 0..i { comes_first(queue[j], queue[i], floors, holdings) }
  }
}

spec fn Handout.odd_metres(self) -> Int { @spare + @has_had_one.count(had => had) }

// Nobody lost a whole metre, `owed` is right, no branch is a whole metre over, and the spare metres
// are all still owed.
spec fn Handout.is_sound(self, floors: [Floor], whole: Int) -> Bool {
  whole > 0
    and @has_had_one.size == floors.size
    and (every floor in floors { floor.lost.value() < whole })
    and (every at, floor in floors {
      floor.branch < @owed.size and (floor.lost.value() > 0 or not @has_had_one[at])
    })
    and (every branch, own in @owed {
      own.value() == max(gap(branch, @has_had_one, floors, whole), 0)
        and gap(branch, @has_had_one, floors, whole) > -whole
    })
    and @spare * whole <= total(@owed)
}

// No branch is over its exact area, so the spare metres are just what's owed.
spec fn Handout.is_exact(self, floors: [Floor], whole: Int) -> Bool {
  @spare * whole == total(@owed)
    and every branch in 0..@owed.size { gap(branch, @has_had_one, floors, whole) >= 0 }
}

// How far a branch is below its exact area.
spec fn gap(branch: Int, has_had_one: [Bool], floors: [Floor], whole: Int) -> Int {
  last = floors.last() else return 0
  at = floors.size - 1
  own = last.lost.value() - if has_had_one.get(at) == true { whole } else { 0 }
  gap(branch, has_had_one, floors[..at], whole) + if last.branch == branch { own } else { 0 }
}

// Someone is passed over in the queue only for the sake of keeping the branches even.
spec fn keeps_order(has_had_one: [Bool], queue: [Size], floors: [Floor], whole: Int) -> Bool {
  every j in 0..queue.size {
    every i in 0..j {
      if has_had_one[queue[j]] and not has_had_one[queue[i]] {
        (served, passed) = (floors[queue[j]].branch, floors[queue[i]].branch)
        served != passed
          and (gap(served, has_had_one, floors, whole) >= 0
            or gap(passed, has_had_one, floors, whole) <= 0)
      }
    }
  }
}

spec fn has_odd_metres(metres: [Int], has_had_one: [Bool], floors: [Floor]) -> Bool {
  metres.size == floors.size
    and has_had_one.size == floors.size
    and every at, floor in floors { metres[at] == floor.metres + Int(has_had_one[at]) }
}

proof fn losses_add_up(floors: [Floor], holdings: [Holding], whole: Int, area: Int) {
  require floors.size == holdings.size
  require every at, floor in floors { floor.is_of(holdings[at], whole, area) }

  claim all_lost(floors) == parts_held(holdings) * area - floors.sum(floor => floor.metres) * whole

  if floors.size > 0 {
    losses_add_up(floors[..floors.size - 1], holdings[..holdings.size - 1], whole, area)
  }
}

proof fn a_metre_narrows_one_gap(
  at: Size,
  before: [Bool],
  after: [Bool],
  floors: [Floor],
  whole: Int,
) {
  require at < before.size, not before[at], after == before.with_item_at(at, true)
  claim every branch: Int {
    gap(branch, after, floors, whole)
      == gap(branch, before, floors, whole)
        - if at < floors.size and floors[at].branch == branch { whole } else { 0 }
  }

  if floors.size > 0 {
    a_metre_narrows_one_gap(at, before, after, floors[..floors.size - 1], whole)
  }
}

proof fn someone_is_waiting(branch: Int, has_had_one: [Bool], floors: [Floor], whole: Int) {
  require floors.size <= has_had_one.size, every floor in floors { floor.lost.value() < whole }
  claim gap(branch, has_had_one, floors, whole) <= 0 or any at, floor in floors {
    floor.branch == branch and floor.lost.value() > 0 and not has_had_one[at]
  }

  if floors.size > 0 {
    someone_is_waiting(branch, has_had_one, floors[..floors.size - 1], whole)
  }
}

proof fn gaps_are_shortfalls(
  metres: [Int],
  has_had_one: [Bool],
  floors: [Floor],
  holdings: [Holding],
  whole: Int,
  area: Int,
) {
  require floors.size == holdings.size, floors.size <= metres.size, floors.size <= has_had_one.size
  require every at, floor in floors {
    floor.branch == holdings[at].branch
      and shortfall(metres[at], holdings[at].parts.value(), whole, area)
        == floor.lost.value() - if has_had_one[at] { whole } else { 0 }
  }

  claim every branch: Int {
    branch_shortfall(branch, metres, holdings, whole, area)
      == gap(branch, has_had_one, floors, whole)
  }

  if floors.size > 0 {
    spec last = floors.size - 1
    gaps_are_shortfalls(metres, has_had_one, floors[..last], holdings[..last], whole, area)
  }
}

proof fn queue_order_is_fair(
  metres: [Int],
  has_had_one: [Bool],
  queue: [Size],
  floors: [Floor],
  holdings: [Holding],
  whole: Int,
  area: Int,
) {
  require is_queue(queue, floors, holdings), has_odd_metres(metres, has_had_one, floors)
  require keeps_order(has_had_one, queue, floors, whole)
  require every at, floor in floors {
    floor.is_of(holdings[at], whole, area)
      and (floor.lost.value() > 0 or not has_had_one[at])
      and -whole < gap(floor.branch, has_had_one, floors, whole) < whole
  }

  claim every at, holding in holdings { is_near(metres[at], holding.parts.value(), whole, area) }
  claim are_branches_near(metres, holdings, whole, area)
  claim are_fair(metres, holdings, whole, area)

  gaps_are_shortfalls(metres, has_had_one, floors, holdings, whole, area)
}
