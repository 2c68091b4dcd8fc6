// A set of spans that may overlap, which finds those near some bytes without visiting the rest.
import sorted { SortedMap }
import ./span { Span }

// Spans of about the same size, by their start and end. A search has to look back as far as the
// longest, so one huge span would slow it down if the small ones were kept with it.
data Band { longest: Size = 0, spans: SortedMap<(Int, Int), ()> = SortedMap.new() }

pub type SpanSet { bands: List<Band> = [] }

pub fn SpanSet.new() -> SpanSet { SpanSet {} }

pub fn SpanSet.add(edit self, span: Span) {
  index = band_of(span)
  if index >= @bands.size { @bands.grow_to(index + 1, Band {}) }
  edit band = @bands[index]
  band.longest = max(band.longest, span.size())
  _ = band.spans.put((span.start, span.end), ())
}

pub fn SpanSet.remove(edit self, span: Span) {
  _ = @bands[band_of(span)].spans.remove((span.start, span.end))
}

// Returns the spans that start at or before `latest_start`, and end at or after `earliest_end`.
pub fn SpanSet.search(self, latest_start: Int, earliest_end: Int) -> List<Span> {
  var found = List<Span>()
  for band in @bands {
    for item in band.spans.iter().at_least((earliest_end - band.longest, 0)) {
      (start, end) = item.key
      if start > latest_start { break }
      if end >= earliest_end { found.push(Span { start, end }) }
    }
  }

  found
}

// The sizes in a band are within 16 times of each other.
fn band_of(span: Span) -> Size { u64(span.size()).bit_width() / 4 }
