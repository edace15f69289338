expect read("18") == 18_000_000 and read("-0.5") == -500_000 and read("1.5e2") == 150_000_000
expect read("999999999.999999") == limit - 1
expect text(100_000_000) == "100" and text(-62_500) == "-0.0625" and text(0) == "0"

test "what would have to be rounded is refused, as is what isn't a number" {
  expect read(each("1000000000", "0.0000001", "1e999999999999", "", "1.", " 1", "x")) is none
}

test "a number reads back as it's written" (number: Number) { expect reads_back(number) }

// Drawn numbers seldom end in zeros, which the text leaves out after the point.
test "a number of any length reads back, whatever zeros it has" {
  for digits in -1_100..=1_100 {
    for power in 0..=14 {
      if Number.of(digits * 10.pow(power)) is some(number) { expect reads_back(number) }
    }
  }
}
