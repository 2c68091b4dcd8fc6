// What a Pile's layers say of its transfers, and lemmas for the claims in transfers/pile.stet.
part of transfers

spec fn span_of(transfers: ByNumber, number: Int) -> Span? {
  if Int.min_value() <= number <= Int.max_value() { transfers.get(number)?.span } else { none }
}

// Whether the layer's reach runs from the first byte to the last that it and the older ones hold.
spec fn is_layer(layer: Layer, transfers: ByNumber) -> Bool {
  span_of(transfers, layer.number) is not none
    and every number: Int {
      if number <= layer.number and span_of(transfers, number) is some(span) {
        span.is_within(layer.reach)
      }
    }
    and any first: Int {
      first <= layer.number and span_of(transfers, first)?.start == layer.reach.start
    }
    and any last: Int {
      last <= layer.number and span_of(transfers, last)?.end == layer.reach.end
    }
}

spec fn are_layers(layers: [Layer], transfers: ByNumber) -> Bool {
  is_in_order(layers) and every layer in layers { is_layer(layer, transfers) }
}

spec fn is_in_order(layers: [Layer]) -> Bool {
  every later in 0..layers.size {
    every earlier in 0..later { layers[earlier].number < layers[later].number }
  }
}

// Whether any transfer of this number has a layer, or needs none.
spec fn is_reached(layers: [Layer], transfers: ByNumber, number: Int) -> Bool {
  span = span_of(transfers, number) else return true
  any layer in layers { layer.number <= number and span.is_within(layer.reach) }
}

// Whether these are all the layers of the transfers up to this number.
spec fn are_layers_to(layers: [Layer], transfers: ByNumber, done: Int) -> Bool {
  are_layers(layers, transfers)
    and every layer in layers { layer.number <= done }
    and every number: Int { number > done or is_reached(layers, transfers, number) }
}

spec fn has_lost(now: ByNumber, before: ByNumber, number: Int) -> Bool {
  span_of(now, number) is none and every other: Int {
    other == number or span_of(now, other) == span_of(before, other)
  }
}

proof fn last_layer_has_all(layers: [Layer], transfers: ByNumber, done: Int) {
  require are_layers_to(layers, transfers, done)
  claim every number: Int {
    if number <= done and span_of(transfers, number) is some(span) {
      layers.last() is some(last) and span.is_within(last.reach)
    }
  }
}

proof fn addition_keeps_layers(layers: [Layer], before: ByNumber, now: ByNumber, added: Int) {
  require has_lost(before, now, added), are_layers(layers, before)
  require every number: Int { is_reached(layers, before, number) }
  require every number: Int { number < added or span_of(before, number) is none }
  claim are_layers_to(layers, now, added - 1)
}

// Older transfers hold all the bytes of one that has no layer.
proof fn other_removal_keeps_layers(
  layers: [Layer],
  before: ByNumber,
  now: ByNumber,
  removed: Int,
) {
  require has_lost(now, before, removed), are_layers(layers, before)
  require every number: Int { is_reached(layers, before, number) }
  require every layer in layers { layer.number != removed }
  claim are_layers(layers, now) and every number: Int { is_reached(layers, now, number) }
}

proof fn earlier_layers_stay(
  layers: [Layer],
  before: ByNumber,
  now: ByNumber,
  removed: Int,
  index: Int,
) {
  require has_lost(now, before, removed), are_layers(layers, before)
  require every number: Int { is_reached(layers, before, number) }
  require 0 <= index < layers.size and layers[index].number == removed
  claim are_layers_to(layers[..index], now, removed)
}

// `rebuilt` are the layers before the transfer `next`, and `layers[first..]` are the old ones from
// it on.
proof fn later_layers_stay(
  layers: [Layer],
  rebuilt: [Layer],
  before: ByNumber,
  now: ByNumber,
  removed: Int,
  next: Int,
  first: Int,
) {
  require has_lost(now, before, removed), are_layers(layers, before)
  require every number: Int { is_reached(layers, before, number) }
  require removed < next, are_layers_to(rebuilt, now, next - 1)
  require span_of(before, removed) is some(span)
    and rebuilt.last() is some(last)
    and span.is_within(last.reach)
  require 0 <= first <= layers.size
    and every index, layer in layers { (layer.number < next) == (index < first) }
  claim are_layers(rebuilt + layers[first..], now)
  claim every number: Int { is_reached(rebuilt + layers[first..], now, number) }

  cover = rebuilt[rebuilt.size - 1]
  joined = rebuilt + layers[first..]
  last_layer_has_all(rebuilt, now, next - 1)

  prove every layer in layers {
    if layer.number < next { layer.reach.is_within(cover.reach) } else { joined.has(layer) }
  }
}
