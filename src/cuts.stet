// Proposes where to cut a list of numbers into bands. This is a matter of taste, and bands.stet
// keeps its rules whatever is proposed here.
import ./numbers { Number }
import ./ranges { Edge }

// Up to this many different numbers get a band each, as 12, 18 and 20 volts would.
const max_singles = 8
const wanted_bands = 5

pub fn propose(found: [Number]) -> List<Edge> {
  sorted = found.sorted()
  var different = copy sorted
  different.dedup()
  if different.size <= max_singles {
    return different.flat_map<Edge>(number => [number, number + 1])
  }

  var proposed = List<Edge>(), rest = sorted[..]
  for bands_left in reverse 2..=wanted_bands {
    cut = next_cut(rest, share: rest.size / bands_left) else break
    proposed.push(cut)
    rest = rest[rest.partition_point(number => number < cut)..]
  }

  proposed
}

// Returns a round number that has about `share` of the sorted numbers below it, and leaves neither
// side empty. There's none if they're all the same.
fn next_cut(sorted: [Number], share: Size) -> Number? {
  slack = share.ceil_div(3)
  low = sorted[max(share - slack - 1, 0)]
  high = sorted[min(share + slack, sorted.size - 1)]
  if low < high { return roundest(above: low, through: high) }

  // A run of equal numbers can't be split, so cut after it, or else before it.
  if sorted.first_where(number => number > high) is some(next) { return roundest(high, next) }
  roundest(try sorted.last_where(number => number < low), low)
}

// Tries steps such as 100, 50, 10, 5 and 1, from the largest down. Of the first that has multiples
// in the range, it returns the one that's nearest the middle.
fn roundest(above: Number, through: Number) -> Number {
  require above < through

  middle = (above + through).floor_div(2)
  var power = numbers.limit
  while power > 1 {
    for step in [power, power / 2] {
      lower = middle.floor_div(step) * step
      inside = [lower, lower + step].filter(multiple => above < multiple <= through)
      if inside.min_by(multiple => (multiple - middle).abs()) is some(nearest) { return nearest }
    }

    power /= 10
  }

  through
}
