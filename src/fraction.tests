import ./sketch { fraction_of }

test "a fraction is written in lowest terms" {
  expect "{fraction_of("6/8")}" == "3/4"
  expect "{fraction_of("7/7")}" == "1"
  expect "{fraction_of("0/9")}" == "0"
  expect "{fraction_of("2")}" == "2"
}

test "only digits, with one slash at most, are a fraction" {
  expect Fraction.read(each("", "/", "1/", "/2", "1/0", "-1/2", "0.5", "1/2/3", " 1/2")) is none
}

test "a denominator can outgrow an Int" {
  var share = fraction_of("1")
  for _ in 0..50 { share = share.divided_by(3) }
  expect "{share}" == "1/717897987691852588770249"
}

test "fractions are put over one denominator" {
  common = over_common_denominator([
    fraction_of("1/8"),
    fraction_of("2/3"),
    fraction_of("0"),
    fraction_of("1/6"),
  ])
  expect "{common.numerators} of {common.denominator}" == "[3, 16, 0, 4] of 24"
}

test "a fraction reads back from its text" (parts: Nat, whole: Nat) {
  fraction = Fraction.new(parts, whole.add(Nat.from_u64(1)))
  expect Fraction.read("{fraction}") == fraction
}
