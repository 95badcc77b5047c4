// The received bits from index `start` up to `end`, which isn't included.
pub data Span { start: Size, end: Size } where start <= end

pub fn Span.size(self) -> Size { @end - @start }

// Returns what lies between two spans that don't overlap.
internal fn Span.between(self, other: Span) -> Span {
  claim if @end <= other.start { result.start == @end and result.end == other.start }
  claim if other.end <= @start { result.start == other.end and result.end == @start }

  Span { start: min(@end, other.end), end: max(@start, other.start) }
}

// Returns the shortest span that covers both.
internal fn Span.joined(self, other: Span) -> Span {
  Span { start: min(@start, other.start), end: max(@end, other.end) }
}

pub Span is Shown {
  fn text(self) -> Text { "{@start}..{@end}" }
}
