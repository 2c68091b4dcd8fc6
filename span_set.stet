// A set of spans that may overlap, which finds those near some bytes without visiting the rest.
import sorted { SortedMap }
import ./span { Span }

// Spans of about the same size, by their start and end. A search has to look back as far as the
// longest, so one huge span would slow it down if the small ones were kept with it.
data Band { longest: Size = 0, spans: SortedMap<(Int, Int), ()> = SortedMap.new() }

pub type SpanSet { bands: List<Band> = [] }
  claim every band in @bands { band.spans.is_valid() }
  claim every index, band in @bands {
    every item in band.spans.entries() {
      0 <= item.key.0 <= item.key.1 <= 1 << 56
        and item.key.1 - item.key.0 <= band.longest
        and band_of(item.key.1 - item.key.0) == index
    }
  }

pub fn SpanSet.new() -> SpanSet {
  claim every span: Span { not result.has(span) }

  SpanSet {}
}

pub fn SpanSet.add(edit self, span: Span) {
  claim every other: Span { @has(other) == (other == span or (old self).has(other)) }

  index = band_of(span.size())
  if index >= @bands.size { @bands.grow_to(index + 1, Band {}) }
  edit band = @bands[index]
  band.longest = max(band.longest, span.size())
  _ = band.spans.put((span.start, span.end), ())
}

pub fn SpanSet.remove(edit self, span: Span) {
  claim every other: Span { @has(other) == (other != span and (old self).has(other)) }

  _ = @bands[band_of(span.size())].spans.remove((span.start, span.end))
}

// Returns the spans that start at or before `latest_start`, and end at or after `earliest_end`.
pub fn SpanSet.search(self, latest_start: Int, earliest_end: Int) -> List<Span> {
  claim every span: Span {
    result.has(span) == (@has(span) and span.start <= latest_start and span.end >= earliest_end)
  }

  var found = List<Span>()
  for band in @bands { band.search(latest_start, earliest_end, edit found) }

  found
}

fn Band.search(self, latest_start: Int, earliest_end: Int, edit found: List<Span>) {
  proved require @spans.is_valid()
  proved require every item in @spans.entries() { item.key.1 - item.key.0 <= @longest }
  claim every span: Span {
    found.has(span)
      == ((old found).has(span)
        or (@spans.has((span.start, span.end))
          and span.start <= latest_start
          and span.end >= earliest_end))
  }

  for item in @spans.iter().at_least((earliest_end - @longest, 0)) {
    invariant every span: Span {
      found.has(span)
        == ((old found).has(span)
          or (@spans.has((span.start, span.end))
            and span.start <= latest_start
            and span.end >= earliest_end
            and not any later in _rest.entries() { later.key == (span.start, span.end) }))
    }

    (start, end) = item.key
    if start > latest_start { break }
    if end >= earliest_end { found.push(Span { start, end }) }
  }
}

pub spec fn SpanSet.has(self, span: Span) -> Bool {
  @bands.get(band_of(span.size())) is some(band) and band.spans.has((span.start, span.end))
}

// The sizes in a band are within 16 times of each other.
fn band_of(size: Size) -> Size { u64(size).bit_width() / 4 }
