// Groups a facet's numbers into bands.
import ./cuts
import ./numbers { Number }
import ./ranges { Edge, Range }

pub spec fn ascend_apart(bands: [Range]) -> Bool {
  every i in 0..bands.size, j in 0..i { bands[j].below <= bands[i].from }
}

// The bands that a manager chose for a number. They may leave gaps.
pub type Bands { pub readonly ranges: BandList }
  claim ascend_apart(@ranges)
  claim every range in @ranges { range.from < range.below }

pub type BandList = List<Range> where 1 <= it.size <= 20, "must be 1 to 20 bands"

// They're read as a list in any order.
pub Bands is StandIn {
  rejection = "must not overlap"
  fn stand_in(self) -> BandList { @ranges }
  fn from_stand_in(take sent: BandList) -> Bands? {
    ranges = sent.sorted_by(range => range.from)
    for at, range in ranges {
      if range.below <= range.from or ranges[..at].any(lower => range.from < lower.below) {
        return none
      }
    }

    Bands { ranges }
  }
}

fn Bands.edges(self) -> List<Edge> {
  claim every band in @ranges { result.has(band.from) and result.has(band.below) }
  claim every band in @ranges, edge in result { edge <= band.from or band.below <= edge }

  @ranges.map<Edge>(band => band.from) + @ranges.map<Edge>(band => band.below)
}

pub spec fn is_inside_or_outside(band: Range, range: Range) -> Bool {
  range.includes(band) or band.below <= range.from or range.below <= band.from
}

// The shopper's range doesn't overlap the band, unless it's the band itself.
pub spec fn leaves_whole(range: Range, band: Range) -> Bool {
  range == band or band.below <= range.from < range.below or range.from < range.below <= band.from
}

// Cuts at the edges of the manager's bands, if there are any, so a gap between those is a band too.
// The ranges that the shopper has `selected` stay as bands, however the other filters change the
// numbers. If two of them overlap, they're split where either ends.
pub fn of(found: [Number], selected: [Range], manager_bands: Bands?) -> List<Range> {
  claim ascend_apart(result)
  claim every number in found {
    any band in result { band.from <= number < band.below }
  }

  claim every range in selected, number: Number {
    if range.holds(number) { result.any(band => band.holds(number)) }
  }

  // A band lies wholly inside a chosen range or wholly outside it, and then it has a number.
  claim every band in result, range in selected { is_inside_or_outside(band, range) }
  claim every band in result {
    band.from < band.below
      and (selected.any(range => range.includes(band)) or found.any(number => band.holds(number)))
  }

  // Each of the manager's bands that has a number is there, just as they wrote it.
  claim if manager_bands is some(bands) {
    every band in bands.ranges, number in found {
      if band.holds(number) and selected.all(range => leaves_whole(range, band)) {
        result.has(band)
      }
    }
  }

  between(edges_for(found, selected, manager_bands)).filter(band => {
    selected.any(range => range.includes(band)) or found.any(number => band.holds(number))
  })
}

fn edges_for(found: [Number], selected: [Range], manager_bands: Bands?) -> List<Edge> {
  claim result.is_sorted()
  claim every range in selected { result.has(range.from) and result.has(range.below) }
  claim if manager_bands is some(bands) {
    every band in bands.ranges {
      if selected.all(range => leaves_whole(range, band)) {
        result.has(band.from)
          and result.has(band.below)
          and every edge in result { edge <= band.from or band.below <= edge }
      }
    }
  }

  proposed = match manager_bands {
    some(bands) => bands.edges()
    none => cuts.propose(found)
  }

  var edges = proposed.filter(cut => not selected.any(range => range.holds(cut)))
  for range in selected {
    invariant every edge in edges {
      proposed.has(edge) or selected.any(it => edge == it.from or edge == it.below)
    }

    edges.extend([range.from, range.below])
  }

  edges.sorted()
}

// Splits the whole number line at these edges. The first and last bands are open-ended.
fn between(edges: [Edge]) -> List<Range> {
  claim ascend_apart(result)
  claim every number: Number {
    any band in result { band.from <= number < band.below }
  }

  claim every band in result { band.from < band.below }
  claim every band in result { band.from == -numbers.limit or edges.has(band.from) }
  claim every band in result { band.below == numbers.limit or edges.has(band.below) }
  claim if edges.is_sorted() {
    every band in result, edge in edges { edge <= band.from or band.below <= edge }
  }

  var bands = List<Range>(), from: Edge = -numbers.limit
  for at, edge in edges {
    // The next band begins past all the others, which is why none overlap.
    invariant every band in bands { band.below <= from }
    invariant every passed in edges[..at] { passed <= from or passed == numbers.limit }
    invariant if edges.is_sorted() {
      every band in bands, other in edges { other <= band.from or band.below <= other }
    }

    if from < edge < numbers.limit {
      bands.push(Range { from, below: edge })
      from = edge
    }
  }

  bands.push(Range { from, below: numbers.limit })
  bands
}
