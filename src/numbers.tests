expect read("18") == 18_000_000 and read("-0.5") == -500_000 and read("1.5e2") == 150_000_000
expect read("999999999.999999") == limit - 1
expect text(100_000_000) == "100" and text(-62_500) == "-0.0625" and text(0) == "0"

test "what would have to be rounded is refused, as is what isn't a number" {
  expect read(each("1000000000", "0.0000001", "1e999999999999", "", "1.", " 1", "x")) is none
}

test "a number reads back as it's written" (number: Number) { expect read(text(number)) == number }
