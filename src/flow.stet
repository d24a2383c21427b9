// Terms for claims about land that's split among branches. Nothing here runs.

import ./plot { Plot, cuts_for, portion_of }

// Each of the plot's first parts is cut into `scale` small ones, and `portions` says how many of
// those each person hands to each of their branches. It's one number, so the branches get the same.
pub spec data Flow { scale: Int, portions: List<Int> }

pub spec fn Flow.is_valid(self) -> Bool {
  @scale > 0 and every portion in @portions { portion >= 0 }
}

// `branches` has, for each person, those whom they hand land to.
pub spec fn Flow.received(self, at: Size, branches: [List<Size>]) -> Int {
  claim if @is_valid() { result >= 0 }

  range_list(0, branches.size).sum(giver => @sent(giver, at, branches))
}

spec fn Flow.sent(self, giver: Int, taker: Size, branches: [List<Size>]) -> Int {
  if branches.get(giver) is some(takers) and takers.has(taker) {
    @portions.get(giver) else 0
  } else {
    0
  }
}

pub spec fn Flow.handed_on(self, at: Size, branches: [List<Size>]) -> Int {
  (@portions.get(at) else 0) * (branches.get(at)?.size else 0)
}

// What someone ends up with, in small parts, if they began with `parts` of the first ones.
pub spec fn Flow.leaves(self, at: Size, parts: Int, branches: [List<Size>]) -> Int {
  parts * @scale + @received(at, branches) - @handed_on(at, branches)
}

pub spec fn Flow.leads(self, start: Plot, end: Plot, branches: [List<Size>]) -> Bool {
  opaque

  @is_valid()
    and @portions.size == branches.size
    and start.held.size == branches.size
    and end.held.size == branches.size
    and end.whole.value() == start.whole.value() * @scale
    and every at, parts in start.held {
      end.held[at].value() == @leaves(at, parts.value(), branches)
    }
}

pub spec fn no_flow(size: Int) -> Flow {
  Flow { scale: 1, portions: range_list(0, size).map(_ => 0) }
}

// The flow once `giver` has also split `parts` among `count` branches.
pub spec fn Flow.after_split(self, giver: Int, parts: Int, count: Int) -> Flow {
  @scaled(cuts_for(parts, count)).plus(giver, portion_of(parts, count))
}

spec fn Flow.scaled(self, factor: Int) -> Flow {
  Flow { scale: @scale * factor, portions: @portions.map(portion => portion * factor) }
}

spec fn Flow.plus(self, giver: Int, portion: Int) -> Flow {
  before = @portions.get(giver) else return self
  Flow { scale: @scale, portions: @portions.with_item_at(giver, before + portion) }
}

pub proof fn nothing_has_moved(plot: Plot, branches: [List<Size>]) {
  require plot.held.size == branches.size
  claim no_flow(branches.size).leads(plot, plot, branches)
}

pub proof fn split_is_recorded(
  flow: Flow,
  start: Plot,
  before: Plot,
  after: Plot,
  giver: Size,
  branches: [List<Size>],
) {
  require flow.leads(start, before, branches), giver < branches.size, giver < before.held.size
  require after.is_split_of(before, giver, branches[giver])
  claim flow.after_split(giver, before.held[giver].value(), branches[giver].size)
    .leads(start, after, branches)

  factor = cuts_for(before.held[giver].value(), branches[giver].size)
  portion = portion_of(before.held[giver].value(), branches[giver].size)
  next = flow.scaled(factor).plus(giver, portion)
  prove every at, parts in start.held {
    after.held[at].value() == next.leaves(at, parts.value(), branches)
  } by {
    leaves_scaled(flow, factor, at, parts.value(), branches)
    leaves_plus(flow.scaled(factor), giver, portion, at, parts.value(), branches)
  }
}

proof fn leaves_scaled(flow: Flow, factor: Int, at: Size, parts: Int, branches: [List<Size>]) {
  claim flow.scaled(factor).leaves(at, parts, branches) == flow.leaves(at, parts, branches) * factor

  sum_scaled(
    range_list(0, branches.size),
    factor,
    giver => flow.sent(giver, at, branches),
    giver => flow.scaled(factor).sent(giver, at, branches),
  )
}

proof fn leaves_plus(
  flow: Flow,
  giver: Int,
  portion: Int,
  at: Size,
  parts: Int,
  branches: [List<Size>],
) {
  require 0 <= giver < branches.size, flow.portions.size == branches.size
  claim flow.plus(giver, portion).leaves(at, parts, branches)
    == flow.leaves(at, parts, branches)
      + (if branches[giver].has(at) { portion } else { 0 })
      - (if at == giver { portion * branches[giver].size } else { 0 })

  sum_differs_at(
    range_list(0, branches.size),
    giver,
    other => flow.sent(other, at, branches),
    other => flow.plus(giver, portion).sent(other, at, branches),
  )
}
