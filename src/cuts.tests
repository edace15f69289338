const one = 1_000_000

fn cuts_of(wholes: [Int]) -> Text {
  propose(wholes.map<Number>(whole => whole * one)).map(cut => numbers.text(cut)).join(" ")
}

expect cuts_of([]) == ""
expect cuts_of([18, 12, 18]) == "12 12.000001 18 18.000001"
expect cuts_of(List.filled_by(100, i => i)) == "20 40 60 80"

// The bands follow the products, so one dear item doesn't leave the rest in a single band.
expect cuts_of([3, 7, 8, 12, 14, 19, 24, 35, 48, 55, 90, 120, 180, 260, 90_000]) == "10 20 50 200"

test "a cut is the roundest number that will do" {
  expect roundest(87 * one, 140 * one) == 100 * one
  expect roundest(-3 * one, 70 * one) == 0
  expect roundest(-58 * one, -41 * one) == -50 * one
  expect roundest(110_000, 170_000) == 150_000
  expect roundest(7, 8) == 8
}

test "many numbers make two to five bands, and none is empty" (
  extra: List<Number>,
  ties: u8,
  tied: Number,
) {
  found = extra + List.filled_by<Number>(9, i => i * one) + List.filled(ties, tied)
  edges = [-numbers.limit] + propose(found).map(cut => Int(cut)) + [numbers.limit]
  expect 3 <= edges.size <= 6
  for at in 1..edges.size {
    expect found.any(number => edges[at - 1] <= number < edges[at])
  }
}
