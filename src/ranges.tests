const one = 1_000_000

expect read("10..20") == Range { from: 10 * one, below: 20 * one }
expect read("-1.5..") == Range { from: -1_500_000, below: numbers.limit }
expect read("..0") == Range { from: -numbers.limit, below: 0 }
expect read("18") == Range { from: 18 * one, below: 18 * one + 1 }

test "a range that's empty or badly written is refused" {
  expect read(each("", "5..5", "6..5", "1...2", "1..2..3", "a..b", "1e9..")) is none
}

test "a range reads back as it's written" (from: Edge, below: Edge) {
  if from >= below { return }
  for range in [Range { from, below }, Range { from, below: from + 1 }] {
    expect read(write(range)) == range
  }
}
