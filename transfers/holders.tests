import random { Rng }

// Sizes are spread over several bands, and may be 0.
fn random_span(edit rng: Rng) -> Span {
  start = rng.below(300)
  Span { start, end: start + rng.below(1 << rng.below(10)) }
}

test "a search finds just what a look at every span does" (seed: u64) {
  var rng = random.new(seed), holders = Holders.new(), plain = List<Transfer>()
  for number in 0..60 {
    if rng.below(3) == 0 and not plain.is_empty() {
      holders.remove(plain.remove(rng.below(plain.size)))
    } else {
      transfer = Transfer { device: "nic", direction: :read, span: random_span(edit rng), number }
      holders.add(transfer)
      plain.push(transfer)
    }

    bytes = random_span(edit rng)
    overlapping = plain.filter(each => each.span.overlaps(bytes))
    expect bytes.without(holders.held(bytes)) == bytes.without(overlapping.map(each => each.span))
    expect holders.oldest_holding(bytes.end)
      == plain.first_where(each => each.span.start <= bytes.end < each.span.end)
  }

  for transfer in plain { holders.remove(transfer) }
  expect holders.bands.all(band => band.groups.is_empty())
}
