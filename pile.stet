// Transfers that all hold one byte. However many there are, the bytes that they hold are a single
// run, and so are those of the oldest few.
import sorted { SortedMap }
import ./span { Span }
import ./transfer { Transfer }

// A transfer that holds a byte which no older one does. `reach` is what it and the older ones hold.
data Step { number: Int, reach: Span }

pub type Pile { by_number: SortedMap<Int, Transfer> = SortedMap.new(), steps: List<Step> = [] }
  claim @by_number.is_valid()
  claim every item in @by_number.entries() { item.key == item.value.number }
  claim are_steps(@steps, @by_number)
  claim every item in @by_number.entries() { is_reached(@steps, item.value) }

pub fn Pile.new() -> Pile {
  claim every transfer: Transfer { not result.has(transfer) }

  Pile {}
}

pub fn Pile.is_empty(self) -> Bool {
  claim result == every transfer: Transfer { not @has(transfer) }

  @by_number.is_empty()
}

pub fn Pile.get(self, number: Int) -> read Transfer? { @by_number.get(number) }

internal fn Pile.add(edit self, take transfer: Transfer) {
  proved require every other: Transfer { not @has(other) or other.number < transfer.number }
  claim every other: Transfer {
    @has(other) == (other == old transfer or (old self).has(other))
  }

  number = transfer.number
  climb(edit @steps, transfer)
  _ = @by_number.put(number, transfer)
}

// This may take time for each of the pile's younger transfers.
pub fn Pile.remove(edit self, number: Int) {
  claim every other: Transfer {
    @has(other) == (other.number != number and (old self).has(other))
  }

  span = @by_number.remove(number)?.span else panic("that transfer is running")
  index = @steps.partition_point(step => step.number < number)
  if @steps.get(index)?.number != number { return }

  later = @steps.split_off(index)
  for younger in @by_number.iter().greater_than(number) {
    // Once all of its bytes are held again, the remaining steps are as they were.
    if @steps.last() is some(last) and span.is_within(last.reach) {
      @steps.extend(later[later.partition_point(step => step.number < younger.key)..])
      return
    }

    climb(edit @steps, younger.value)
  }
}

// Adds a step for the next transfer, if it needs one.
fn climb(edit steps: List<Step>, transfer: Transfer) {
  span = transfer.span
  if steps.last() is some(last) and span.is_within(last.reach) { return }
  held = steps.last()?.reach else span
  reach = Span { start: min(held.start, span.start), end: max(held.end, span.end) }
  steps.push(Step { number: transfer.number, reach })
}

// Returns the bytes that any of the transfers holds.
pub inline fn Pile.held(self) -> Span? {
  claim every transfer: Transfer {
    if @has(transfer) { result is some(run) and transfer.span.is_within(run) }
  }

  claim if result is some(run) {
    any first: Transfer { @has(first) and first.span.start == run.start }
      and any last: Transfer { @has(last) and last.span.end == run.end }
  }

  @steps.last()?.reach
}

// Returns the number of the oldest transfer that holds the byte at this address.
pub inline fn Pile.oldest_holding(self, address: Size) -> Int? {
  @steps.get(
    @steps.partition_point(step => not step.reach.start <= address < step.reach.end)
  )?.number
}

pub spec fn Pile.has(self, transfer: Transfer) -> Bool {
  @by_number.get(transfer.number) == transfer
}

// Whether the steps are oldest first, and each has the right reach.
spec fn are_steps(steps: [Step], transfers: SortedMap<Int, Transfer>) -> Bool {
  every later in 0..steps.size {
    every earlier in 0..later { steps[earlier].number < steps[later].number }
  } and every step in steps { is_step(step, transfers) }
}

spec fn is_step(step: Step, transfers: SortedMap<Int, Transfer>) -> Bool {
  items = transfers.entries()
  every item in items {
    item.key > step.number or item.value.span.is_within(step.reach)
  }
    and any item in items {
      item.key <= step.number and item.value.span.start == step.reach.start
    }
    and any item in items {
      item.key <= step.number and item.value.span.end == step.reach.end
    }
}

spec fn is_reached(steps: [Step], transfer: Transfer) -> Bool {
  any step in steps {
    step.number <= transfer.number and transfer.span.is_within(step.reach)
  }
}
