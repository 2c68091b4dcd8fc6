import random { Rng }

// Sizes are spread over several bands, and may be 0.
fn random_span(edit rng: Rng) -> Span {
  start = rng.below(300)
  Span { start, end: start + rng.below(1 << rng.below(10)) }
}

fn in_order(spans: [Span]) -> List<Span> { spans.sorted_by(span => (span.start, span.end)) }

test "a search finds just what a look at every span does" (seed: u64) {
  var rng = random.new(seed), spans = SpanSet.new(), plain = List<Span>()
  for _ in 0..60 {
    if rng.below(3) == 0 and not plain.is_empty() {
      spans.remove(plain.swap_remove(rng.below(plain.size)))
    } else {
      span = random_span(edit rng)
      spans.add(span)
      _ = plain.push_unique(span)
    }

    latest_start = rng.below(400)
    earliest_end = latest_start + 2 - rng.below(1 << rng.below(8))
    expect in_order(spans.search(latest_start, earliest_end))
      == in_order(plain.filter(span => span.start <= latest_start and span.end >= earliest_end))
  }
}
