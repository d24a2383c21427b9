// Turns exact shares into whole square metres, which still add up to the plot's area.
//
// README.md gives the three steps, and they're written here in that order. After them come the
// terms of what's claimed to callers. Those that only the proof needs are in area_proof.stet.

part area_proof

import big { Nat }

import ./plot { total }

pub const max_area = 1_000_000_000

// The area of a plot, in square metres.
pub type Area = Int where 1 <= it <= max_area

// Someone's exact share, as a number of parts of the whole plot. Those who are in one branch of the
// family have the same `branch`.
pub data Holding { name: Text, parts: Nat, branch: Size }

// Returns the square metres of each holding. Each is rounded down, and the metres that are left
// over go one each to those that lost the most by it, as far as that keeps the branches even.
pub fn square_metres(holdings: [Holding], whole: Nat, area: Area) -> List<Int> {
  proved require whole.value() > 0 and parts_held(holdings) == whole.value()
  claim result.size == holdings.size and result.sum() == area
  claim every at, holding in holdings {
    is_near(result[at], holding.parts.value(), whole.value(), area)
  }

  claim are_branches_near(result, holdings, whole.value(), area)
  claim are_fair(result, holdings, whole.value(), area)

  floors = holdings.map(holding => rounded_down(holding, whole, area))
  queue = queue_for_spare(floors, holdings)
  proof losses_add_up(floors, holdings, whole.value(), area)

  var handout = Handout.new(area - floors.sum(floor => floor.metres), floors, whole)
  handout.bring_branches_up(queue, floors, whole)
  handout.give_the_rest(queue, floors, whole)

  metres = with_odd_metres(handout.has_had_one, floors)
  proof queue_order_is_fair(
    metres,
    handout.has_had_one,
    queue,
    floors,
    holdings,
    whole.value(),
    area,
  )
  metres
}

// A share is exactly `metres` and `lost / whole` square metres.
data Floor { metres: Int, lost: Nat, branch: Size }

// Step 1 rounds each share down, and queues the holders.
fn rounded_down(holding: Holding, whole: Nat, area: Area) -> Floor {
  claim result.is_of(holding, whole.value(), area)

  exact =
    holding.parts.mul(Nat.from_u64(u64(area))).div_rem(whole) else panic("a plot has some parts")
  metres = exact.quotient.to_u64() else panic("no share is larger than the plot")
  Floor { metres: Int(metres), lost: exact.remainder, branch: holding.branch }
}

// Returns the places of those who lost anything by rounding down, the greatest loss first.
fn queue_for_spare(floors: [Floor], holdings: [Holding]) -> List<Size> {
  proved require floors.size == holdings.size
  claim is_queue(result, floors, holdings)
  claim result.size == floors.count(floor => floor.lost.value() > 0)

  var queue = List<Size>()
  for at, floor in floors {
    invariant queue.all_distinct(i => i) and every i in queue { i < at }

    if not floor.lost.is_zero() { queue.push(at) }
  }

  queue.sort_with((one, other) => comes_first(one, other, floors, holdings))
  prove every i in 0..queue.size {
    every j in 0..i {
      queue[i] != queue[j] and not comes_first(queue[i], queue[j], floors, holdings)
    }
  }

  queue
}

// A tie goes by name before place. Places follow the ids, which a service may give out in the order
// of entry.
fn comes_first(one: Size, other: Size, floors: [Floor], holdings: [Holding]) -> Bool {
  order = floors[one].lost.compare(floors[other].lost)
  if order != 0 { return order > 0 }
  (holdings[one].name[..], one) < (holdings[other].name[..], other)
}

// The odd metres, as they're given out. `has_had_one` is by holding. `owed` is how far each branch
// is below its exact area, in units of `1 / whole` square metres.
data Handout { spare: Int, has_had_one: List<Bool>, owed: List<Nat> }

fn Handout.new(spare: Int, floors: [Floor], whole: Nat) -> Handout {
  proved require whole.value() > 0 and spare * whole.value() == all_lost(floors)
  proved require every floor in floors { floor.lost.value() < whole.value() }
  claim result.is_sound(floors, whole.value()) and result.is_exact(floors, whole.value())
  claim result.odd_metres() == spare and every had in result.has_had_one { not had }

  has_had_one = List.filled(floors.size, false)
  var owed = List.filled((floors.map(floor => floor.branch).max() else 0) + 1, Nat.zero())
  for at, floor in floors {
    invariant total(owed) == all_lost(floors[..at])
    invariant every i in 0..at { floors[i].branch < owed.size }
    invariant every branch, own in owed {
      own.value() == gap(branch, has_had_one, floors[..at], whole.value())
    }

    owed[floor.branch] = owed[floor.branch].add(floor.lost)
  }

  Handout { spare, has_had_one, owed }
}

// Step 2 brings each branch up to its exact area rounded down.
fn Handout.bring_branches_up(edit self, queue: [Size], floors: [Floor], whole: Nat) {
  proved require has_the_losers(queue, floors)
  proved require @is_sound(floors, whole.value()) and @is_exact(floors, whole.value())
  proved require every had in @has_had_one { not had }
  claim @is_sound(floors, whole.value()) and @odd_metres() == (old self).odd_metres()
  claim @spare >= 0
  claim every floor in floors { @owed[floor.branch].value() < whole.value() }
  claim keeps_order(@has_had_one, queue, floors, whole.value())

  for done, at in queue {
    invariant @is_sound(floors, whole.value()) and @is_exact(floors, whole.value())
    invariant @odd_metres() == (old self).odd_metres()
    invariant every i in done..queue.size { not @has_had_one[queue[i]] }
    invariant every i in 0..done {
      @has_had_one[queue[i]] or @owed[floors[queue[i]].branch].value() < whole.value()
    }

    invariant keeps_order(@has_had_one, queue, floors, whole.value())

    if @owed[floors[at].branch].compare(whole) >= 0 { @give(at, floors, whole) }
  }

  prove every floor in floors { @owed[floor.branch].value() < whole.value() } by {
    someone_is_waiting(floor.branch, @has_had_one, floors, whole.value())
  }
}

// Step 3 gives out the metres that are left. No branch is owed a whole one any more, so none takes
// a second.
fn Handout.give_the_rest(edit self, queue: [Size], floors: [Floor], whole: Nat) {
  proved require has_the_losers(queue, floors)
  proved require @is_sound(floors, whole.value()) and @spare >= 0
  proved require every floor in floors { @owed[floor.branch].value() < whole.value() }
  proved require keeps_order(@has_had_one, queue, floors, whole.value())
  claim @is_sound(floors, whole.value()) and @odd_metres() == (old self).odd_metres()
  claim @spare == 0
  claim every floor in floors { @owed[floor.branch].value() < whole.value() }
  claim keeps_order(@has_had_one, queue, floors, whole.value())

  for done, at in queue {
    invariant @is_sound(floors, whole.value()) and @spare >= 0
    invariant every floor in floors { @owed[floor.branch].value() < whole.value() }
    invariant every i in 0..done {
      @has_had_one[queue[i]] or @owed[floors[queue[i]].branch].value() == 0
    }

    // Those who were passed over are in branches that are owed nothing.
    invariant keeps_order(@has_had_one, queue, floors, whole.value())

    if @spare == 0 { return }
    if not @has_had_one[at] and not @owed[floors[at].branch].is_zero() { @give(at, floors, whole) }
  }

  // A branch that's still owed anything would have someone waiting, so no metre is left.
  prove every branch, own in @owed { own.value() == 0 } by {
    someone_is_waiting(branch, @has_had_one, floors, whole.value())
  }

  prove total(@owed) == 0
}

fn Handout.give(edit self, at: Size, floors: [Floor], whole: Nat) {
  proved require @is_sound(floors, whole.value()) and at < floors.size
  proved require not @has_had_one[at] and floors[at].lost.value() > 0
  proved require @owed[floors[at].branch].value() > 0
  claim @is_sound(floors, whole.value()) and @odd_metres() == (old self).odd_metres()
  claim @spare == old @spare - 1 and @has_had_one == (old @has_had_one).with_item_at(at, true)
  claim @owed.size == (old @owed).size
  claim every other: Int {
    gap(other, @has_had_one, floors, whole.value())
      == gap(other, old @has_had_one, floors, whole.value())
        - if other == floors[at].branch { whole.value() } else { 0 }
  }

  claim total(@owed)
    == total(old @owed) - min((old @owed)[floors[at].branch].value(), whole.value())

  @spare -= 1
  @has_had_one[at] = true
  proof a_metre_narrows_one_gap(at, old @has_had_one, @has_had_one, floors, whole.value())

  // A branch that now has more than its exact area is owed nothing.
  branch = floors[at].branch
  @owed[branch] = @owed[branch].checked_sub(whole) else Nat.zero()
}

fn with_odd_metres(has_had_one: [Bool], floors: [Floor]) -> List<Int> {
  proved require has_had_one.size == floors.size
  claim result.sum() == floors.sum(floor => floor.metres) + has_had_one.count(had => had)
  claim has_odd_metres(result, has_had_one, floors)

  List.filled_by(floors.size, at => floors[at].metres + Int(has_had_one[at]))
}

pub spec fn parts_held(holdings: [Holding]) -> Int {
  holdings.sum(holding => holding.parts.value())
}

// How far `metres` is below the exact share, in units of `1 / whole` square metres.
spec fn shortfall(metres: Int, parts: Int, whole: Int, area: Int) -> Int {
  parts * area - metres * whole
}

// Whether `metres` is less than one away from the exact share.
pub spec fn is_near(metres: Int, parts: Int, whole: Int, area: Int) -> Bool {
  -whole < shortfall(metres, parts, whole, area) < whole
}

// The shortfalls of a branch's members, added up.
spec fn branch_shortfall(
  branch: Int,
  metres: [Int],
  holdings: [Holding],
  whole: Int,
  area: Int,
) -> Int {
  last = holdings.last() else return 0
  at = holdings.size - 1
  own = shortfall(metres.get(at) else 0, last.parts.value(), whole, area)
  branch_shortfall(branch, metres, holdings[..at], whole, area)
    + if last.branch == branch { own } else { 0 }
}

// Whether each branch is less than one square metre away from its exact share.
pub spec fn are_branches_near(metres: [Int], holdings: [Holding], whole: Int, area: Int) -> Bool {
  every holding in holdings {
    -whole < branch_shortfall(holding.branch, metres, holdings, whole, area) < whole
  }
}

// A metre could move within a branch, or from one that's over its exact share to one that's under.
// Nobody has such a metre that would leave them less short than the other is, were they to give it
// up. If the two would be equally short, it's with the earlier name, or else the earlier place.
pub spec fn are_fair(metres: [Int], holdings: [Holding], whole: Int, area: Int) -> Bool {
  metres.size == holdings.size and every at, one in holdings {
    every other_at, other in holdings {
      could_move = one.branch == other.branch
        or (branch_shortfall(one.branch, metres, holdings, whole, area) < 0
          and branch_shortfall(other.branch, metres, holdings, whole, area) > 0)
      without = shortfall(metres[at] - 1, one.parts.value(), whole, area)
      others = shortfall(metres[other_at], other.parts.value(), whole, area)
      not could_move
        or without > others
        or (without == others
          and (one.name < other.name or (one.name == other.name and at < other_at)))
    }
  }
}
