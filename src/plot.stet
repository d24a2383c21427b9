// Keeps account of who holds how much of the plot. Land only moves from one holder to another, and
// if it won't split evenly, the whole plot is cut into finer parts first.

import big { Nat }

import ./fraction { Common, Fraction, divided_exactly, exact_quotient }

// The plot is cut into `whole` equal parts, and `held` says how many each person has.
pub type Plot { pub readonly whole: Nat, pub readonly held: List<Nat> }
  claim @whole.value() > 0
  claim total(@held) == @whole.value()

pub spec fn total(amounts: [Nat]) -> Int { amounts.sum(amount => amount.value()) }

pub fn sum_of(amounts: [Nat]) -> Nat {
  claim result.value() == total(amounts)

  var sum = Nat.zero()
  for amount in amounts { sum = sum.add(amount) }

  sum
}

// Gives each person the share that's asked for them, and leaves the rest with `owner`. If the
// shares exceed the whole, their sum becomes the whole, which reduces them all in the same
// proportion.
pub fn Plot.new(asked: Common, owner: Size) -> Plot {
  require owner < asked.numerators.size
  claim result.whole.value() == max(asked.denominator.value(), total(asked.numerators))
  claim result.held.size == asked.numerators.size
  claim every at, parts in asked.numerators { at == owner or result.held[at] == parts }

  sum = sum_of(asked.numerators)
  rest = asked.denominator.checked_sub(sum) else return Plot { whole: sum, held: asked.numerators }

  var held = asked.numerators
  held[owner] = held[owner].add(rest)
  Plot { whole: asked.denominator, held }
}

// Whether someone's share is exactly `parts` out of `whole`.
pub spec fn Plot.gives(self, holder: Int, parts: Int, whole: Int) -> Bool {
  @held.get(holder) is some(own) and own.value() * whole == parts * @whole.value()
}

pub fn Plot.share_of(self, holder: Size) -> Fraction {
  require holder < @held.size
  claim result.equals(@held[holder].value(), @whole.value())

  Fraction.new(@held[holder], @whole)
}

// Returns the places of those who hold any land.
pub fn Plot.holders(self) -> List<Size> {
  claim result.all_distinct(at => at) and every at in result { at < @held.size }
  claim every at, parts in @held { result.has(at) == (parts.value() > 0) }

  List<Size>.filled_by(@held.size, at => at).filter(at => not @held[at].is_zero())
}

// Each person has what they had, and their fraction of `shares` of what the giver had. The giver's
// own land is gone.
pub spec fn Plot.is_passed_on(self, before: Plot, giver: Int, shares: Plot) -> Bool {
  given = before.held.get(giver) else return false
  @held.size == before.held.size
    and shares.held.size == before.held.size
    and every at, parts in before.held {
      @gives(
        at,
        (if at == giver { 0 } else { parts.value() * shares.whole.value() })
          + shares.held[at].value() * given.value(),
        before.whole.value() * shares.whole.value(),
      )
    }
}

// Moves all that `giver` holds to others, in the proportions that they have of `shares`.
pub fn Plot.pass_on(edit self, giver: Size, shares: Plot) {
  proved require giver < @held.size and shares.held.size == @held.size
  claim @is_passed_on(old self, giver, shares)
  claim every at, parts in old @held {
    if (at == giver or parts.value() == 0) and shares.held[at].value() == 0 {
      @held[at].value() == 0
    }
  }

  var kept = @held.map(parts => parts.mul(shares.whole))
  proof total_scales(@held, kept, shares.whole.value())
  kept[giver] = Nat.zero()

  received = shares.held.map(parts => parts.mul(@held[giver]))
  proof total_scales(shares.held, received, @held[giver].value())

  held = List.filled_by(kept.size, at => kept[at].add(received[at]))
  proof totals_add(kept, received, held)
  self = Plot { whole: @whole.mul(shares.whole), held }.in_fewest_parts()
}

// How many pieces each part is cut into, so that `parts` can be split `count` ways.
pub spec fn cuts_for(parts: Int, count: Int) -> Int {
  if count > 0 and parts % count != 0 { count } else { 1 }
}

// How many of those pieces each taker gets.
pub spec fn portion_of(parts: Int, count: Int) -> Int {
  claim if count > 0 { result * count == parts * cuts_for(parts, count) }

  if count > 0 and parts % count == 0 { parts / count } else { parts }
}

pub spec fn Plot.is_split_of(self, before: Plot, giver: Int, takers: [Size]) -> Bool {
  given = before.held.get(giver) else return false
  factor = cuts_for(given.value(), takers.size)
  portion = portion_of(given.value(), takers.size)
  not takers.is_empty()
    and not takers.has(giver)
    and @whole.value() == before.whole.value() * factor
    and @held.size == before.held.size
    and @held[giver].value() == 0
    and every at, parts in before.held {
      at == giver
        or @held[at].value() == parts.value() * factor + (if takers.has(at) { portion } else { 0 })
    }
}

// Moves all that `giver` holds to the `takers`, in equal amounts.
pub fn Plot.split(edit self, giver: Size, takers: [Size]) {
  proved require giver < @held.size and not takers.is_empty()
  proved require every taker in takers { taker < @held.size and taker != giver }
  claim @held.size == (old @held).size and @held[giver].value() == 0
  claim every at, parts in old @held {
    if parts.value() == 0 and not takers.has(at) { @held[at].value() == 0 }
  }

  // Each taker's share grows by the giver's share over the number of takers, and no other changes.
  claim every at, parts in old @held {
    at == giver
      or @held[at].value() * (old @whole).value() * takers.size
        == (parts.value() * takers.size + takers.count_of(at) * (old @held)[giver].value())
          * @whole.value()
  }

  claim if takers.all_distinct(at => at) { @is_split_of(old self, giver, takers) }

  count = Nat.from_u64(u64(takers.size))
  if exact_quotient(@held[giver], count) is none { @cut_finer(count) }
  portion = divided_exactly(@held[giver], count)

  spec factor = cuts_for((old @held)[giver].value(), takers.size)
  prove @whole.value() == (old @whole).value() * factor
  prove every at, parts in old @held { @held[at].value() == parts.value() * factor }
  prove portion.value() == portion_of((old @held)[giver].value(), takers.size)
  @hand_out(giver, takers, portion)
  prove if takers.all_distinct(at => at) {
    every at in 0..@held.size {
      takers.count_of(at) == if takers.has(at) { 1 } else { 0 }
    }
  }

  prove every at, parts in old @held {
    at == giver
      or @held[at].value() * (old @whole).value() * takers.size
        == (parts.value() * takers.size + takers.count_of(at) * (old @held)[giver].value())
          * @whole.value()
  } by {
    share_after_split(
      parts.value(),
      (old @held)[giver].value(),
      (old @whole).value(),
      factor,
      takers.size,
      takers.count_of(at),
      portion.value(),
    )
  }
}

// Cuts each part into `factor` smaller ones.
fn Plot.cut_finer(edit self, factor: Nat) {
  proved require factor.value() > 0
  claim @whole.value() == (old @whole).value() * factor.value()
  claim @held.size == (old @held).size
  claim every at, parts in old @held { @held[at].value() == parts.value() * factor.value() }

  held = @held.map(parts => parts.mul(factor))
  proof total_scales(@held, held, factor.value())
  self = Plot { whole: @whole.mul(factor), held }
}

fn Plot.hand_out(edit self, giver: Size, takers: [Size], portion: Nat) {
  proved require giver < @held.size and portion.value() * takers.size == @held[giver].value()
  proved require every taker in takers { taker < @held.size and taker != giver }
  claim @whole == old @whole and @held.size == (old @held).size
  claim @held[giver].value() == 0
  claim every at, parts in old @held {
    at == giver or @held[at].value() == parts.value() + takers.count_of(at) * portion.value()
  }

  @held[giver] = Nat.zero()
  for done, taker in takers {
    invariant total(@held) == @whole.value() - (takers.size - done) * portion.value()

    @held[taker] = @held[taker].add(portion)
  }
}

// Returns the same shares, with the plot cut into as few parts as possible.
pub fn Plot.in_fewest_parts(self) -> Plot {
  claim result.held.size == @held.size
  claim every at, parts in @held { (result.held[at].value() == 0) == (parts.value() == 0) }
  claim result.has_shares_of(self)

  var common = @whole
  for parts in @held { common = common.gcd(parts) }

  held = @held.map(parts => divided_exactly(parts, common))
  proof total_scales(held, @held, common.value())
  Plot { whole: divided_exactly(@whole, common), held }
}

pub spec fn Plot.has_shares_of(self, other: Plot) -> Bool {
  @held.size == other.held.size
    and every at, parts in other.held { @gives(at, parts.value(), other.whole.value()) }
}

proof fn total_scales(small: [Nat], large: [Nat], factor: Int) {
  require small.size == large.size
  require every at, amount in small { large[at].value() == amount.value() * factor }
  claim total(large) == total(small) * factor

  if small.size > 0 {
    total_scales(small[..small.size - 1], large[..large.size - 1], factor)
  }
}

proof fn totals_add(one: [Nat], other: [Nat], both: [Nat]) {
  require one.size == both.size, other.size == both.size
  require every at, amount in both { amount.value() == one[at].value() + other[at].value() }
  claim total(both) == total(one) + total(other)

  if both.size > 0 {
    totals_add(one[..both.size - 1], other[..both.size - 1], both[..both.size - 1])
  }
}

proof fn share_after_split(
  own: Int,
  given: Int,
  whole: Int,
  factor: Int,
  takers: Int,
  times: Int,
  portion: Int,
) {
  require portion * takers == given * factor
  claim (own * factor + times * portion) * whole * takers
    == (own * takers + times * given) * (whole * factor)
}
