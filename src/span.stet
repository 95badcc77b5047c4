// The received bits from index `start` up to `end`, which isn't included.
pub data Span { start: Size, end: Size } where start <= end

pub fn Span.size(self) -> Size { @end - @start }

pub Span is Shown {
  fn text(self) -> Text { "{@start}..{@end}" }
}
