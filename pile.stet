// The spans of transfers that all hold one byte. However many there are, the bytes that they hold
// are a single run, and so are those of the oldest few.
import sorted { SortedMap }
import ./span { Span }

// A transfer that holds a byte which no older one does. `reach` is what it and the older ones hold.
data Step { number: Int, reach: Span }

pub type Pile {
  // By their transfers' numbers.
  spans: SortedMap<Int, Span> = SortedMap.new(),
  // Oldest first, so each one's reach is inside the next's.
  steps: List<Step> = [],
}

pub fn Pile.new() -> Pile { Pile {} }

pub fn Pile.is_empty(self) -> Bool { @spans.is_empty() }

// Adds a transfer that's younger than the others.
pub fn Pile.add(edit self, number: Int, span: Span) {
  _ = @spans.put(number, span)
  climb(edit @steps, number, span)
}

// This may take time for each of the pile's younger transfers.
pub fn Pile.remove(edit self, number: Int) {
  span = @spans.remove(number) else panic("that transfer is running")
  index = @steps.partition_point(step => step.number < number)
  if @steps.get(index)?.number != number { return }

  later = @steps.split_off(index + 1)
  _ = @steps.pop()
  for younger in @spans.iter().greater_than(number) {
    // Once all of its bytes are held again, the remaining steps are as they were.
    if @steps.last() is some(last) and span.is_within(last.reach) {
      @steps.extend(later[later.partition_point(step => step.number < younger.key)..])
      return
    }

    climb(edit @steps, younger.key, younger.value)
  }
}

fn climb(edit steps: List<Step>, number: Int, span: Span) {
  if steps.last() is some(last) and span.is_within(last.reach) { return }
  held = steps.last()?.reach else span
  reach = Span { start: min(held.start, span.start), end: max(held.end, span.end) }
  steps.push(Step { number, reach })
}

// Returns the bytes that any of the transfers holds.
pub inline fn Pile.held(self) -> Span? { @steps.last()?.reach }

// Returns the number of the oldest transfer that holds the byte at this address.
pub inline fn Pile.oldest_holding(self, address: Int) -> Int? {
  @steps.get(
    @steps.partition_point(step => not step.reach.start <= address < step.reach.end)
  )?.number
}
