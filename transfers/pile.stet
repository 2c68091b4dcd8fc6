// Transfers that all hold one byte. However many there are, the bytes that they hold are a single
// run, and so are those of the oldest few.
part of transfers

// A transfer adds a layer if it holds a byte that no older one does. `reach` is what it and the
// older ones hold, so each layer covers the one before.
data Layer { number: Int, reach: Span }

type ByNumber = SortedMap<Int, Transfer>

type Pile { by_number: ByNumber = SortedMap.new(), layers: List<Layer> = [] }
  claim @by_number.is_valid()
  claim every item in @by_number.entries() { item.key == item.value.number }
  claim are_layers(@layers, @by_number)
  claim every number: Int { is_reached(@layers, @by_number, number) }

fn Pile.new() -> Pile {
  claim every transfer: Transfer { not result.has(transfer) }

  Pile {}
}

fn Pile.is_empty(self) -> Bool {
  claim result == every transfer: Transfer { not @has(transfer) }

  @by_number.is_empty()
}

fn Pile.get(self, number: Int) -> read Transfer? { @by_number.get(number) }

fn Pile.add(edit self, take transfer: Transfer) {
  proved require every other: Transfer { not @has(other) or other.number < transfer.number }
  claim every other: Transfer {
    @has(other) == (other == old transfer or (old self).has(other))
  }

  (number, span) = (transfer.number, transfer.span)
  _ = @by_number.put(number, transfer)
  proof addition_keeps_layers(@layers, old @by_number, @by_number, number)
  add_layer(edit @layers, number, span, @by_number)
}

// This may take time for each of the pile's younger transfers.
fn Pile.remove(edit self, number: Int) {
  claim every other: Transfer {
    @has(other) == (other.number != number and (old self).has(other))
  }

  span = @by_number.remove(number)?.span else panic("that transfer is running")
  index = @layers.partition_point(layer => layer.number < number)
  if @layers.get(index)?.number != number {
    proof other_removal_keeps_layers(@layers, old @by_number, @by_number, number)
    return
  }

  later = @layers.split_off(index)
  proof earlier_layers_stay(old @layers, old @by_number, @by_number, number, index)
  spec var done = number
  for younger in @by_number.iter().greater_than(number) {
    invariant done >= number and are_layers_to(@layers, @by_number, done)
    invariant _rest.is_valid() and not _rest.is_reversed()
    invariant every item in _rest.entries() {
      item.key > done and @by_number.get(item.key) == item.value
    }

    invariant every other: Int {
      other <= done
        or span_of(@by_number, other) is none
        or any item in _rest.entries() { item.key == other }
    }

    prove are_layers_to(@layers, @by_number, younger.key - 1)

    // Once all of its bytes are held again, the remaining layers are as they were.
    if @layers.last() is some(last) and span.is_within(last.reach) {
      first = later.partition_point(layer => layer.number < younger.key)
      proof later_layers_stay(
        old @layers,
        @layers,
        old @by_number,
        @by_number,
        number,
        younger.key,
        index + first,
      )
      prove later[first..] == (old @layers)[index + first..]
      @layers.extend(later[first..])
      return
    }

    add_layer(edit @layers, younger.key, younger.value.span, @by_number)
    spec done = younger.key
  }
}

// Adds a layer for the next transfer, if it needs one.
fn add_layer(edit layers: List<Layer>, number: Int, span: Span, _transfers: ByNumber) {
  proved require span_of(_transfers, number) == span, are_layers_to(layers, _transfers, number - 1)
  claim are_layers_to(layers, _transfers, number)

  if layers.last() is some(last) and span.is_within(last.reach) { return }
  held = layers.last()?.reach else span
  reach = Span { start: min(held.start, span.start), end: max(held.end, span.end) }
  layers.push(Layer { number, reach })
}

// Returns the bytes that any of the transfers holds.
inline fn Pile.held(self) -> Span? {
  claim every transfer: Transfer {
    if @has(transfer) { result is some(run) and transfer.span.is_within(run) }
  }

  claim if result is some(run) {
    any first: Transfer { @has(first) and first.span.start == run.start }
      and any last: Transfer { @has(last) and last.span.end == run.end }
  }

  @layers.last()?.reach
}

// Returns the number of the oldest transfer that holds the byte at this address.
inline fn Pile.oldest_holding(self, address: Size) -> Int? {
  @layers.get(
    @layers.partition_point(layer => not layer.reach.start <= address < layer.reach.end)
  )?.number
}

spec fn Pile.has(self, transfer: Transfer) -> Bool { @by_number.get(transfer.number) == transfer }
