// The addresses from `start` up to, but not including, `end`.
pub data Span { start: Size, end: Size } where start <= end

pub Span is Shown {
  fn text(self) -> Text { "0x{@start.hex(1)}..0x{@end.hex(1)}" }
}

pub fn Span.size(self) -> Size { @end - @start }

// Returns the `size` bytes at `address`, if they all lie inside this span.
pub inline fn Span.part(self, address: Int, size: Int) -> Span? {
  claim (result is not none) == (size >= 0 and @start <= address and address + size <= @end)
  claim if result is some(part) { part.start == address and part.end == address + size }

  if not (@start <= address <= @end and 0 <= size <= @end - address) { return none }
  Span { start: address, end: address + size }
}

// Returns the runs of this span's bytes that are in none of the others, in order. Each of those has
// to overlap it.
internal fn Span.without(self, take others: List<Span>) -> List<Span> {
  proved require every other in others { other.overlaps(self) }
  claim every address: Int {
    result.any(gap => gap.has(address))
      == (@has(address) and not (old others).any(other => other.has(address)))
  }

  // A gap only starts and ends where one of the spans does.
  claim every gap in result {
    gap.size() > 0
      and gap.is_within(self)
      and (gap.start == @start or any other in old others { gap.start == other.end })
      and (gap.end == @end or any other in old others { gap.end == other.start })
  }

  others.sort_by_int(other => other.start)
  var gaps = List<Span>(), at = @start
  for index, other in others {
    invariant at >= @start and (at == @start or any done in others { at == done.end })
    invariant every done in others[..index] { done.end <= at }
    invariant every address: Int {
      gaps.any(gap => gap.has(address))
        == (@has(address) and address < at and not others.any(each => each.has(address)))
    }

    if at < other.start { gaps.push(Span { start: at, end: other.start }) }
    at = max(at, other.end)
  }

  if at < @end { gaps.push(Span { start: at, end: @end }) }
  gaps
}

pub spec fn Span.has(self, address: Int) -> Bool { @start <= address < @end }

internal fn Span.is_within(self, other: Span) -> Bool {
  other.start <= @start and @end <= other.end
}

pub fn Span.overlaps(self, other: Span) -> Bool { max(@start, other.start) < min(@end, other.end) }

// The addresses that are strictly between two others, as those inside a line are.
internal spec data Window { low: Int, high: Int }

internal spec fn Window.splits(self, address: Int) -> Bool { @low < address < @high }

// How many of its two ends are in the window.
internal spec fn Span.edges_in(self, window: Window) -> Int {
  Int(window.splits(@start)) + Int(window.splits(@end))
}
