// Transfers that all hold one byte. However many there are, the bytes that they hold are a single
// run, and so are those of the oldest few.
part proofs/pile

import sorted { SortedMap }
import ./span { Span }
import ./transfer { Transfer }

// A transfer that holds a byte which no older one does. `reach` is what it and the older ones hold.
data Step { number: Int, reach: Span }

type ByNumber = SortedMap<Int, Transfer>

pub type Pile { by_number: ByNumber = SortedMap.new(), steps: List<Step> = [] }
  claim @by_number.is_valid()
  claim every item in @by_number.entries() { item.key == item.value.number }
  claim are_steps(@steps, @by_number)
  claim every number: Int { is_reached(@steps, @by_number, number) }

pub fn Pile.new() -> Pile {
  claim every transfer: Transfer { not result.has(transfer) }

  Pile {}
}

pub fn Pile.is_empty(self) -> Bool {
  claim result == every transfer: Transfer { not @has(transfer) }

  @by_number.is_empty()
}

pub fn Pile.get(self, number: Int) -> read Transfer? { @by_number.get(number) }

internal fn Pile.add(edit self, take transfer: Transfer) {
  proved require every other: Transfer { not @has(other) or other.number < transfer.number }
  claim every other: Transfer {
    @has(other) == (other == old transfer or (old self).has(other))
  }

  (number, span) = (transfer.number, transfer.span)
  _ = @by_number.put(number, transfer)
  proof addition_keeps_steps(@steps, old @by_number, @by_number, number)
  climb(edit @steps, number, span, @by_number)
}

// This may take time for each of the pile's younger transfers.
pub fn Pile.remove(edit self, number: Int) {
  claim every other: Transfer {
    @has(other) == (other.number != number and (old self).has(other))
  }

  span = @by_number.remove(number)?.span else panic("that transfer is running")
  index = @steps.partition_point(step => step.number < number)
  if @steps.get(index)?.number != number {
    proof other_removal_keeps_steps(@steps, old @by_number, @by_number, number)
    return
  }

  later = @steps.split_off(index)
  proof earlier_steps_stay(old @steps, old @by_number, @by_number, number, index)
  spec var done = number
  for younger in @by_number.iter().greater_than(number) {
    invariant done >= number and are_steps_to(@steps, @by_number, done)
    invariant _rest.is_valid() and not _rest.is_reversed()
    invariant every item in _rest.entries() {
      item.key > done and @by_number.get(item.key) == item.value
    }

    invariant every other: Int {
      other <= done
        or span_of(@by_number, other) is none
        or any item in _rest.entries() { item.key == other }
    }

    prove are_steps_to(@steps, @by_number, younger.key - 1)

    // Once all of its bytes are held again, the remaining steps are as they were.
    if @steps.last() is some(last) and span.is_within(last.reach) {
      first = later.partition_point(step => step.number < younger.key)
      proof later_steps_stay(
        old @steps,
        @steps,
        old @by_number,
        @by_number,
        number,
        younger.key,
        index + first,
      )
      prove later[first..] == (old @steps)[index + first..]
      @steps.extend(later[first..])
      return
    }

    climb(edit @steps, younger.key, younger.value.span, @by_number)
    spec done = younger.key
  }
}

// Adds a step for the next transfer, if it needs one.
fn climb(edit steps: List<Step>, number: Int, span: Span, _transfers: ByNumber) {
  proved require span_of(_transfers, number) == span, are_steps_to(steps, _transfers, number - 1)
  claim are_steps_to(steps, _transfers, number)

  if steps.last() is some(last) and span.is_within(last.reach) { return }
  held = steps.last()?.reach else span
  reach = Span { start: min(held.start, span.start), end: max(held.end, span.end) }
  steps.push(Step { number, reach })
}

// Returns the bytes that any of the transfers holds.
pub inline fn Pile.held(self) -> Span? {
  claim every transfer: Transfer {
    if @has(transfer) { result is some(run) and transfer.span.is_within(run) }
  }

  claim if result is some(run) {
    any first: Transfer { @has(first) and first.span.start == run.start }
      and any last: Transfer { @has(last) and last.span.end == run.end }
  }

  @steps.last()?.reach
}

// Returns the number of the oldest transfer that holds the byte at this address.
pub inline fn Pile.oldest_holding(self, address: Size) -> Int? {
  @steps.get(
    @steps.partition_point(step => not step.reach.start <= address < step.reach.end)
  )?.number
}

pub spec fn Pile.has(self, transfer: Transfer) -> Bool {
  @by_number.get(transfer.number) == transfer
}
