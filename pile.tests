import random

test "a pile gives the answers that a look at each of its spans does" (seed: u64) {
  var rng = random.new(seed), pile = Pile.new(), plain = List<(Int, Span)>()
  width = each(2, 20)
  for number in 0..100 {
    if rng.below(30) < plain.size {
      pile.remove(plain.remove(rng.below(plain.size)).0)
    } else {
      span = Span { start: width - rng.below(width), end: width + 1 + rng.below(width) }
      pile.add(number, span)
      plain.push((number, span))
    }

    expect pile.is_empty() == plain.is_empty()
    expect pile.held()?.start == plain.map(each => each.1.start).min()
    expect pile.held()?.end == plain.map(each => each.1.end).max()
    for address in 0..=2 * width {
      expect pile.oldest_holding(address)
        == plain.first_where(each => each.1.start <= address < each.1.end)?.0
    }
  }
}
