// Turns exact shares into whole square metres, which still add up to the plot's area.

import big { Nat }

pub const max_area = 1_000_000_000

// The area of a plot, in square metres.
pub type Area = Int where 1 <= it <= max_area

// Someone's exact share, as a number of parts of the whole plot.
pub data Holding { name: Text, parts: Nat }

// Returns the square metres of each holding. Each is rounded down, and the metres that are left
// over go one each to those that lost the most by it.
pub fn square_metres(holdings: [Holding], whole: Nat, area: Area) -> List<Int> {
  proved require whole.value() > 0 and parts_held(holdings) == whole.value()
  claim result.size == holdings.size and result.sum() == area
  claim every at, holding in holdings {
    is_near(result[at], holding.parts.value(), whole.value(), area)
  }

  claim are_fair(result, holdings, whole.value(), area)

  floors = holdings.map(holding => rounded_down(holding.parts, whole, area))
  spare = area - floors.sum(floor => floor.metres)
  queue = queue_for_spare(floors, holdings)

  // Everyone in the queue lost less than a metre, so there are never too many to hand out.
  prove 0 <= spare <= queue.size by { losses_add_up(floors, holdings, whole.value(), area) }

  metres = rounded_up_at(queue[..spare], floors)
  proof front_of_queue_is_fair(metres, queue, spare, floors, holdings, whole.value(), area)
  metres
}

// Returns the places of those who lost anything by rounding down, the greatest loss first.
fn queue_for_spare(floors: [Floor], holdings: [Holding]) -> List<Size> {
  proved require floors.size == holdings.size
  claim is_queue(result, floors, holdings)
  claim result.size == floors.count(floor => floor.lost.value() > 0)

  var queue = List<Size>()
  for at, floor in floors {
    invariant queue.all_distinct(i => i) and every i in queue { i < at }

    if not floor.lost.is_zero() { queue.push(at) }
  }

  queue.sort_with((one, other) => comes_first(one, other, floors, holdings))
  prove every i in 0..queue.size {
    every j in 0..i {
      queue[i] != queue[j] and not comes_first(queue[i], queue[j], floors, holdings)
    }
  }

  queue
}

spec fn is_queue(queue: [Size], floors: [Floor], holdings: [Holding]) -> Bool {
  floors.size == holdings.size
    and queue.all_distinct(at => at)
    and (every at in queue { at < floors.size })
    and (every at, floor in floors { queue.has(at) == (floor.lost.value() > 0) })
    and every i in 0..queue.size {
      every j in 0..i { comes_first(queue[j], queue[i], floors, holdings) }
    }
}

fn rounded_up_at(places: [Size], floors: [Floor]) -> List<Int> {
  proved require places.all_distinct(at => at) and every at in places { at < floors.size }
  claim result.sum() == floors.sum(floor => floor.metres) + places.size
  claim is_rounded_up_at(result, places, floors)

  var metres = floors.map(floor => floor.metres)
  for at in places { metres[at] += 1 }

  metres
}

spec fn is_rounded_up_at(metres: [Int], places: [Size], floors: [Floor]) -> Bool {
  metres.size == floors.size and every at, floor in floors {
    metres[at] == floor.metres + if places.has(at) { 1 } else { 0 }
  }
}

pub spec fn parts_held(holdings: [Holding]) -> Int {
  holdings.sum(holding => holding.parts.value())
}

// How far `metres` is below the exact share, in units of `1 / whole` square metres.
spec fn shortfall(metres: Int, parts: Int, whole: Int, area: Int) -> Int {
  parts * area - metres * whole
}

// Whether `metres` is less than one away from the exact share.
pub spec fn is_near(metres: Int, parts: Int, whole: Int, area: Int) -> Bool {
  -whole < shortfall(metres, parts, whole, area) < whole
}

// Nobody has a metre that would leave them less short than someone else is, were they to give it
// up. If the two would be equally short, it's with the earlier name, or else the earlier place.
pub spec fn are_fair(metres: [Int], holdings: [Holding], whole: Int, area: Int) -> Bool {
  metres.size == holdings.size and every at, one in holdings {
    every other_at, other in holdings {
      without = shortfall(metres[at] - 1, one.parts.value(), whole, area)
      others = shortfall(metres[other_at], other.parts.value(), whole, area)
      without > others
        or (without == others
          and (one.name < other.name or (one.name == other.name and at < other_at)))
    }
  }
}

// A share is exactly `metres` and `lost / whole` square metres.
data Floor { metres: Int, lost: Nat }

spec fn Floor.is_of(self, parts: Int, whole: Int, area: Int) -> Bool {
  @lost.value() == shortfall(@metres, parts, whole, area) and @lost.value() < whole
}

fn rounded_down(parts: Nat, whole: Nat, area: Area) -> Floor {
  claim result.is_of(parts.value(), whole.value(), area)

  exact = parts.mul(Nat.from_u64(u64(area))).div_rem(whole) else panic("a plot has some parts")
  metres = exact.quotient.to_u64() else panic("no share is larger than the plot")
  Floor { metres: Int(metres), lost: exact.remainder }
}

// A tie goes by name before place. Places follow the ids, which a service may give out in the order
// of entry.
fn comes_first(one: Size, other: Size, floors: [Floor], holdings: [Holding]) -> Bool {
  order = floors[one].lost.compare(floors[other].lost)
  if order != 0 { return order > 0 }
  (holdings[one].name[..], one) < (holdings[other].name[..], other)
}

proof fn losses_add_up(floors: [Floor], holdings: [Holding], whole: Int, area: Int) {
  require floors.size == holdings.size
  require every at, floor in floors { floor.is_of(holdings[at].parts.value(), whole, area) }

  spec lost = parts_held(holdings) * area - floors.sum(floor => floor.metres) * whole
  claim 0 <= lost <= floors.count(floor => floor.lost.value() > 0) * whole

  if floors.size > 0 {
    losses_add_up(floors[..floors.size - 1], holdings[..holdings.size - 1], whole, area)
  }
}

proof fn front_of_queue_is_fair(
  metres: [Int],
  queue: [Size],
  spare: Int,
  floors: [Floor],
  holdings: [Holding],
  whole: Int,
  area: Int,
) {
  require is_queue(queue, floors, holdings), 0 <= spare <= queue.size
  require is_rounded_up_at(metres, queue[..spare], floors)
  require every at, floor in floors { floor.is_of(holdings[at].parts.value(), whole, area) }
  claim every at, holding in holdings { is_near(metres[at], holding.parts.value(), whole, area) }
  claim are_fair(metres, holdings, whole, area)

  prove every at, floor in floors {
    shortfall(metres[at], holdings[at].parts.value(), whole, area)
      == floor.lost.value() - if queue[..spare].has(at) { whole } else { 0 }
  }
}
