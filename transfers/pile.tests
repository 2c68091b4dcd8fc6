import random

test "a pile gives the answers that a look at each of its spans does" (seed: u64) {
  var rng = random.new(seed), pile = Pile.new(), plain = List<Transfer>()
  width = each(2, 20)
  for number in 0..100 {
    if rng.below(30) < plain.size {
      pile.remove(plain.remove(rng.below(plain.size)).number)
    } else {
      span = Span { start: width - rng.below(width), end: width + 1 + rng.below(width) }
      transfer = Transfer { device: "nic", direction: :read, span, number }
      pile.add(transfer)
      plain.push(transfer)
    }

    expect pile.is_empty() == plain.is_empty()
    expect pile.held()?.start == plain.map(each => each.span.start).min()
    expect pile.held()?.end == plain.map(each => each.span.end).max()
    for start in 0..=2 * width {
      byte = Span { start, end: start + 1 }
      expect pile.oldest_holding(start)
        == plain.first_where(each => each.span.overlaps(byte))?.number
    }
  }
}
