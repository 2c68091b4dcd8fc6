// The addresses from `start` up to, but not including, `end`.
pub data Span { start: Size, end: Size } where start <= end

pub Span is Shown {
  fn text(self) -> Text { "0x{@start.hex(1)}..0x{@end.hex(1)}" }
}

pub fn Span.size(self) -> Size { @end - @start }

// Returns the `size` bytes at `address`, if they all lie inside this span.
pub inline fn Span.part(self, address: Int, size: Int) -> Span? {
  claim (result is not none) == (size >= 0 and @start <= address and address + size <= @end)
  claim if result is some(part) { part.start == address and part.end == address + size }

  if not (@start <= address <= @end and 0 <= size <= @end - address) { return none }
  Span { start: address, end: address + size }
}

pub spec fn Span.has(self, address: Int) -> Bool { @start <= address < @end }

pub fn Span.overlaps(self, other: Span) -> Bool { max(@start, other.start) < min(@end, other.end) }

// How many of its two ends are strictly between these addresses.
pub spec fn Span.edges_between(self, low: Int, high: Int) -> Int {
  Int(low < @start < high) + Int(low < @end < high)
}
