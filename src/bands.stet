// Groups a facet's numbers into bands.
import ./cuts
import ./filters { Edge, Range }
import ./numbers { Number }

pub spec fn ascend_apart(bands: [Range]) -> Bool {
  every i in 0..bands.size, j in 0..i { bands[j].below <= bands[i].from }
}

// The shopper's own ranges stay as bands, however the other filters change the numbers. If two of
// them overlap, they're split where either ends.
pub fn of(found: [Number], selected: [Range]) -> List<Range> {
  claim ascend_apart(result)
  claim every number in found {
    any band in result { band.from <= number < band.below }
  }

  var edges = cuts.propose(found).filter(cut => not selected.any(range => range.holds(cut)))
  for range in selected { edges.extend([range.from, range.below]) }

  between(edges.sorted()).filter(band => {
    selected.any(range => range.includes(band)) or found.any(number => band.holds(number))
  })
}

// Splits the whole number line at these edges. The first and last bands are open-ended.
fn between(edges: [Edge]) -> List<Range> {
  claim ascend_apart(result)
  claim every number: Number {
    any band in result { band.from <= number < band.below }
  }

  var bands = List<Range>(), from: Edge = -numbers.limit
  for edge in edges {
    if from < edge < numbers.limit {
      bands.push(Range { from, below: edge })
      from = edge
    }
  }

  bands.push(Range { from, below: numbers.limit })
  bands
}
