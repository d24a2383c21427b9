// Turns exact shares into whole square metres, which still add up to the plot's area.

import big { Nat }

pub const max_area = 1_000_000_000

// The area of a plot, in square metres.
pub type Area = Int where 1 <= it <= max_area

// Someone's exact share, as a number of parts of the whole plot. Those who are in one branch of the
// family have the same `branch`.
pub data Holding { name: Text, parts: Nat, branch: Size }

// Returns the square metres of each holding. Each is rounded down, and the metres that are left
// over go one each to those that lost the most by it, as far as that keeps the branches even.
pub fn square_metres(holdings: [Holding], whole: Nat, area: Area) -> List<Int> {
  proved require whole.value() > 0 and parts_held(holdings) == whole.value()
  claim result.size == holdings.size and result.sum() == area
  claim every at, holding in holdings {
    is_near(result[at], holding.parts.value(), whole.value(), area)
  }

  claim are_branches_near(result, holdings, whole.value(), area)
  claim are_fair(result, holdings, whole.value(), area)

  floors = holdings.map(holding => rounded_down(holding, whole, area))
  queue = queue_for_spare(floors, holdings)
  var handout = Handout.new(floors, area)
  handout.bring_branches_up(queue, floors, whole)
  handout.give_the_rest(queue, floors, whole)
  rounded_up_at(handout.has_had_one, floors)
}

// The odd metres, as they're given out. `has_had_one` is by holding. `owed` is how far each branch
// is below its exact area, in units of `1 / whole` square metres.
data Handout { spare: Int, has_had_one: List<Bool>, owed: List<Nat> }

fn Handout.new(floors: [Floor], area: Area) -> Handout {
  var owed = List.filled((floors.map(floor => floor.branch).max() else 0) + 1, Nat.zero())
  for floor in floors { owed[floor.branch] = owed[floor.branch].add(floor.lost) }

  spare = area - floors.sum(floor => floor.metres)
  Handout { spare, has_had_one: List.filled(floors.size, false), owed }
}

// Brings each branch up to its exact area rounded down.
fn Handout.bring_branches_up(edit self, queue: [Size], floors: [Floor], whole: Nat) {
  for at in queue {
    if @owed[floors[at].branch].compare(whole) >= 0 { @give(at, floors, whole) }
  }
}

// No branch is owed a whole metre any more, so none takes a second.
fn Handout.give_the_rest(edit self, queue: [Size], floors: [Floor], whole: Nat) {
  for at in queue {
    if @spare == 0 { return }
    if not @has_had_one[at] and not @owed[floors[at].branch].is_zero() { @give(at, floors, whole) }
  }
}

fn Handout.give(edit self, at: Size, floors: [Floor], whole: Nat) {
  @spare -= 1
  @has_had_one[at] = true

  // A branch that now has more than its exact area is owed nothing.
  branch = floors[at].branch
  @owed[branch] = @owed[branch].checked_sub(whole) else Nat.zero()
}

// Returns the places of those who lost anything by rounding down, the greatest loss first.
fn queue_for_spare(floors: [Floor], holdings: [Holding]) -> List<Size> {
  proved require floors.size == holdings.size
  claim is_queue(result, floors, holdings)
  claim result.size == floors.count(floor => floor.lost.value() > 0)

  var queue = List<Size>()
  for at, floor in floors {
    invariant queue.all_distinct(i => i) and every i in queue { i < at }

    if not floor.lost.is_zero() { queue.push(at) }
  }

  queue.sort_with((one, other) => comes_first(one, other, floors, holdings))
  prove every i in 0..queue.size {
    every j in 0..i {
      queue[i] != queue[j] and not comes_first(queue[i], queue[j], floors, holdings)
    }
  }

  queue
}

spec fn is_queue(queue: [Size], floors: [Floor], holdings: [Holding]) -> Bool {
  floors.size == holdings.size
    and queue.all_distinct(at => at)
    and (every at in queue { at < floors.size })
    and (every at, floor in floors { queue.has(at) == (floor.lost.value() > 0) })
    and every i in 0..queue.size {
      every j in 0..i { comes_first(queue[j], queue[i], floors, holdings) }
    }
}

fn rounded_up_at(has_had_one: [Bool], floors: [Floor]) -> List<Int> {
  List.filled_by(floors.size, at => floors[at].metres + Int(has_had_one[at]))
}

pub spec fn parts_held(holdings: [Holding]) -> Int {
  holdings.sum(holding => holding.parts.value())
}

// How far `metres` is below the exact share, in units of `1 / whole` square metres.
spec fn shortfall(metres: Int, parts: Int, whole: Int, area: Int) -> Int {
  parts * area - metres * whole
}

// Whether `metres` is less than one away from the exact share.
pub spec fn is_near(metres: Int, parts: Int, whole: Int, area: Int) -> Bool {
  -whole < shortfall(metres, parts, whole, area) < whole
}

// The shortfalls of a branch's members, added up.
spec fn branch_shortfall(
  branch: Int,
  metres: [Int],
  holdings: [Holding],
  whole: Int,
  area: Int,
) -> Int {
  last = holdings.last() else return 0
  at = holdings.size - 1
  own = shortfall(metres.get(at) else 0, last.parts.value(), whole, area)
  branch_shortfall(branch, metres, holdings[..at], whole, area)
    + if last.branch == branch { own } else { 0 }
}

// Whether each branch is less than one square metre away from its exact share.
pub spec fn are_branches_near(metres: [Int], holdings: [Holding], whole: Int, area: Int) -> Bool {
  every holding in holdings {
    -whole < branch_shortfall(holding.branch, metres, holdings, whole, area) < whole
  }
}

// A metre could move within a branch, or from one that's over its exact share to one that's under.
// Nobody has such a metre that would leave them less short than the other is, were they to give it
// up. If the two would be equally short, it's with the earlier name, or else the earlier place.
pub spec fn are_fair(metres: [Int], holdings: [Holding], whole: Int, area: Int) -> Bool {
  metres.size == holdings.size and every at, one in holdings {
    every other_at, other in holdings {
      could_move = one.branch == other.branch
        or (branch_shortfall(one.branch, metres, holdings, whole, area) < 0
          and branch_shortfall(other.branch, metres, holdings, whole, area) > 0)
      without = shortfall(metres[at] - 1, one.parts.value(), whole, area)
      others = shortfall(metres[other_at], other.parts.value(), whole, area)
      not could_move
        or without > others
        or (without == others
          and (one.name < other.name or (one.name == other.name and at < other_at)))
    }
  }
}

// A share is exactly `metres` and `lost / whole` square metres.
data Floor { metres: Int, lost: Nat, branch: Size }

spec fn Floor.is_of(self, holding: Holding, whole: Int, area: Int) -> Bool {
  @lost.value() == shortfall(@metres, holding.parts.value(), whole, area)
    and @lost.value() < whole
    and @branch == holding.branch
}

fn rounded_down(holding: Holding, whole: Nat, area: Area) -> Floor {
  claim result.is_of(holding, whole.value(), area)

  exact =
    holding.parts.mul(Nat.from_u64(u64(area))).div_rem(whole) else panic("a plot has some parts")
  metres = exact.quotient.to_u64() else panic("no share is larger than the plot")
  Floor { metres: Int(metres), lost: exact.remainder, branch: holding.branch }
}

// A tie goes by name before place. Places follow the ids, which a service may give out in the order
// of entry.
fn comes_first(one: Size, other: Size, floors: [Floor], holdings: [Holding]) -> Bool {
  order = floors[one].lost.compare(floors[other].lost)
  if order != 0 { return order > 0 }
  (holdings[one].name[..], one) < (holdings[other].name[..], other)
}

proof fn losses_add_up(floors: [Floor], holdings: [Holding], whole: Int, area: Int) {
  require floors.size == holdings.size
  require every at, floor in floors { floor.is_of(holdings[at], whole, area) }

  spec lost = parts_held(holdings) * area - floors.sum(floor => floor.metres) * whole
  claim 0 <= lost <= floors.count(floor => floor.lost.value() > 0) * whole

  if floors.size > 0 {
    losses_add_up(floors[..floors.size - 1], holdings[..holdings.size - 1], whole, area)
  }
}
