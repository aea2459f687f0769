// A run of columns, words or cells, by their positions.

// It has those from `from` up to `to`, and never the one at `to`.
pub data Span { from: Size, to: Size }

// The span that has just this position.
pub fn Span.at(position: Size) -> Span { Span { from: position, to: position + 1 } }

// The span that has both of these positions, or none if they're out of order.
pub fn Span.through(first: Size, last: Size) -> Span? {
  if first <= last { Span { from: first, to: last + 1 } } else { none }
}

pub fn Span.size(self) -> Int { @to - @from }

pub fn Span.has(self, position: Int) -> Bool { @from <= position < @to }

pub fn Span.covers(self, other: Span) -> Bool { @from <= other.from and other.to <= @to }

pub fn Span.middle(self) -> Size { @from + @size() / 2 }

pub fn Span.cut(self, at: Size) -> (Span, Span) {
  (Span { from: @from, to: at }, Span { from: at, to: @to })
}
