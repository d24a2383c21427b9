// Turns exact shares into whole square metres, which still add up to the plot's area.

import big { Nat }

pub const max_area = 1_000_000_000

// The area of a plot, in square metres.
pub type Area = Int where 1 <= it <= max_area

// Someone's exact share, as a number of parts of the whole plot.
pub data Holding { name: Text, parts: Nat }

// Returns the square metres of each holding. Each is rounded down, and the metres that are left
// over go one each to those that lost the most by it.
pub fn square_metres(holdings: [Holding], whole: Nat, area: Area) -> List<Int> {
  floors = holdings.map(holding => rounded_down(holding.parts, whole, area))
  var metres = floors.map(floor => floor.metres)
  spare = area - metres.sum()

  var queue =
    List<Size>.filled_by(floors.size, at => at).filter(at => not floors[at].lost.is_zero())
  queue.sort_with((one, other) => comes_first(one, other, floors, holdings))
  for at in queue[..spare] { metres[at] += 1 }

  metres
}

// A share is exactly `metres` and `lost / whole` square metres.
data Floor { metres: Int, lost: Nat }

fn rounded_down(parts: Nat, whole: Nat, area: Area) -> Floor {
  exact = parts.mul(Nat.from_u64(u64(area))).div_rem(whole) else panic("a plot has some parts")
  metres = exact.quotient.to_u64() else panic("no share is larger than the plot")
  Floor { metres: Int(metres), lost: exact.remainder }
}

// A tie goes by name before place. Places follow the ids, which a service may give out in the order
// of entry.
fn comes_first(one: Size, other: Size, floors: [Floor], holdings: [Holding]) -> Bool {
  if floors[one].lost != floors[other].lost {
    return floors[one].lost.compare(floors[other].lost) > 0
  }

  (holdings[one].name[..], one) < (holdings[other].name[..], other)
}
