// A range of numbers, as a shopper chooses one or a manager sets one, and how it's written.
import ./numbers { Number }

// The end of a range. The two limits lie beyond every number, so they stand for an open end.
pub type Edge = Int where -numbers.limit <= it <= numbers.limit

// It includes `from` and not `below`, so neighbors share an edge and no number.
pub data Range { from: Edge, below: Edge }

// The range that holds just this number.
pub fn exactly(number: Number) -> Range { Range { from: number, below: number + 1 } }

pub fn Range.holds(self, number: Int) -> Bool { @from <= number < @below }

pub fn Range.includes(self, other: Range) -> Bool { @from <= other.from and other.below <= @below }

// Reads "18", "10..20", "..20" or "10..".
pub fn read(text: Str) -> Range? {
  (low, rest) = text.cut_text("..")
  high = rest else return exactly(try numbers.read(low))
  from = if low.is_empty() { -numbers.limit } else { try numbers.read(low) }
  below = if high.is_empty() { numbers.limit } else { try numbers.read(high) }
  if from < below { Range { from, below } } else { none }
}

pub fn write(range: Range) -> Text {
  match (Number.of(range.from), Number.of(range.below)) {
    (some(from), _) if range == exactly(from) => numbers.text(from)
    (from, below) => "{from.map(numbers.text) else ""}..{below.map(numbers.text) else ""}"
  }
}

pub proof fn reads_back(range: Range) {
  require range.from < range.below and numbers.all_read_back()
  claim read(write(range)) == range

  if Number.of(range.from) is some(from) { prove numbers.reads_back(from) }
  if Number.of(range.below) is some(below) { prove numbers.reads_back(below) }
}

// JSON has it as a filter does.
pub Range is Shown, FromText {
  misfit = "must be a number or a range, as in a filter"
  fn text(self) -> Text { write(self) }
  fn read(text: Str) -> Range? { read(text) }
}

// It's saved as its edges, so that what's saved doesn't depend on how filters are written.
pub Range is StandIn {
  fn stand_in(self) -> (Edge, Edge) { (@from, @below) }
  fn from_stand_in(take edges: (Edge, Edge)) -> Range? { Range { from: edges.0, below: edges.1 } }
}
