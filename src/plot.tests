fn plot_of(numerators: [u64], denominator: u64) -> Plot {
  asked = Common {
    numerators: numerators.map(n => Nat.from_u64(n)),
    denominator: Nat.from_u64(denominator),
  }

  Plot.new(asked, owner: 0)
}

fn Plot.summary(self) -> Text { "{@held} of {@whole}" }

test "shares that fit are given in full, and the owner keeps the rest" {
  expect plot_of([0, 3, 4], 24).summary() == "[17, 3, 4] of 24"
  expect plot_of([0, 12, 12], 24).summary() == "[0, 12, 12] of 24"
}

test "shares that exceed the whole are reduced in proportion" {
  plot = plot_of([0, 3, 16, 4, 4], 24)
  expect plot.summary() == "[0, 3, 16, 4, 4] of 27"
  expect "{plot.share_of(1)}" == "1/9"
}

test "the plot is cut finer only when a split needs it" {
  var plot = plot_of([0, 2, 0, 0], 8)
  plot.split(0, [2, 3])
  expect plot.summary() == "[0, 2, 3, 3] of 8"
  plot.split(2, [1, 3])
  expect plot.summary() == "[0, 7, 0, 9] of 16"
}

test "the parts are made as large as possible" {
  expect plot_of([0, 6, 4], 24).in_fewest_parts().summary() == "[7, 3, 2] of 12"
}

test "one person's land is passed on in proportion, and adds to what the others hold" {
  var plot = plot_of([0, 2, 7, 7], 16)
  plot.pass_on(1, plot_of([0, 0, 1, 1], 2))
  expect plot.summary() == "[0, 0, 1, 1] of 2" and plot.holders() == [2, 3]
}
