import ./plot { sum_of }

// Reads entries such as "al=1 bo=2,cy=2", which give each person's parts. Commas join a branch.
fn measured(sketch: Str, area: Area) -> List<Int> {
  var holdings = List<Holding>()
  for branch, members in sketch.words().list() {
    for member in members.split(',') {
      (name, digits) = member.cut('=')
      parts = Nat.parse_decimal(digits else "") else panic("the test wrote a number")
      holdings.push(Holding { name, parts, branch })
    }
  }

  whole = sum_of(holdings.map(holding => holding.parts))
  if whole.is_zero() { panic("the test gave someone a part") }
  square_metres(holdings, whole, area)
}

test "shares that come out whole aren't rounded" {
  expect measured("al=4 bo=14 cy=0 di=7 ed=7", 3200) == [400, 1400, 0, 700, 700]
}

test "the metres that are left over go to those who lost the most" {
  // These are exactly 14.29, 28.57 and 57.14.
  expect measured("al=1 bo=2 cy=4", 100) == [14, 29, 57]
}

test "rounding neither loses land nor invents it" {
  expect measured("al=1 bo=1 cy=1", 100) == [34, 33, 33]
  expect measured("al=1 bo=1 cy=1", 200) == [67, 67, 66]
}

test "a tie goes by name, and then by place" {
  expect measured("cy=1 al=1 bo=1", 100) == [33, 34, 33]
  expect measured("bo=1 al=1 al=1", 100) == [33, 34, 33]
}

test "an odd metre never goes to someone with nothing, or with a share that came out whole" {
  expect measured("al=0 bo=2 cy=1 di=1", 2) == [0, 1, 1, 0]
}

test "a plot may have fewer square metres than heirs" {
  expect measured("al=1 bo=3 cy=2", 1) == [0, 1, 0]
}

test "the smallest difference counts, however many parts there are" {
  huge = "1" + "0".repeat(40)
  expect measured("al={huge}0 bo={huge}1", max_area - 1) == [499_999_999, 500_000_000]
}

test "a branch is brought up before anyone who lost more is served" {
  // These are exactly 0.5 each, and then 0.25 each in a branch that's due 1.
  expect measured("al=2 bo=2 cy=1,di=1,ed=1,flo=1", 2) == [1, 0, 1, 0, 0, 0]
}

test "a branch takes at most one of the metres that are left" {
  // These are exactly 0.45 each in the branch, and 0.37 each outside it.
  expect measured("al=27,bo=27 cy=22 di=22 ed=22", 2) == [1, 0, 1, 0, 0]
}

// Here everyone is a branch alone, and tests/branches.tests has the model for larger branches.
// The slow model hands out one metre at a time, to whoever is furthest short of their exact share.
test "it agrees with a slow model" (entries: List<(Bool, u8)>, size: u8) {
  area = Int(size) + 1
  parts = entries.map(entry => Int(entry.1))
  names = entries.map(entry => if entry.0 { "al" } else { "bo" })
  whole = parts.sum()
  if whole == 0 { return }

  var expected = List.filled(parts.size, 0)
  for _ in 0..area {
    ranks =
      List.filled_by(parts.size, at => (expected[at] * whole - parts[at] * area, names[at], at))
    expected[ranks.sorted()[0].2] += 1
  }

  sketch = List.filled_by(parts.size, at => "{names[at]}={parts[at]}").join(" ")
  expect measured(sketch, area) == expected
}
