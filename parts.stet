// The running transfers of parts of one buffer. No call visits a part that's far from the bytes
// that it's about.
import sorted { SortedMap }
import ./line { Loan }
import ./span { Span }
import ./span_set { SpanSet }
import ./transfer { Queue, Transfer, older }

pub type Parts {
  // The transfers of each span that has any.
  queues: Map<Span, Queue> = Map(),
  spans: SpanSet = SpanSet.new(),
  // The span of each of a device's transfers, by its number.
  by_device: Map<Text, SortedMap<Int, Span>> = Map(),
}

pub fn Parts.new() -> Parts { Parts {} }

pub fn Parts.is_empty(self) -> Bool { @queues.is_empty() }

pub fn Parts.add(edit self, take transfer: Transfer) {
  span = transfer.span
  @spans.add(span)
  _ = @by_device.get_or_insert(transfer.device, SortedMap.new()).put(transfer.number, span)
  @queues.get_or_insert(span, Queue.new()).push(transfer)
}

// Removes the transfer of this span that has this number, which has to be running.
pub fn Parts.remove(edit self, span: Span, number: Int) -> Transfer {
  edit queue = @queues.get(span) else panic("that transfer is running")
  transfer = queue.remove(number)
  if queue.is_empty() {
    _ = @queues.swap_remove(span)
    @spans.remove(span)
  }

  edit own = @by_device.get(transfer.device) else panic("each transfer is listed by its device")
  _ = own.remove(number)
  if own.is_empty() { _ = @by_device.swap_remove(transfer.device) }
  transfer
}

pub fn Parts.oldest(self, device: Str) -> read Transfer? {
  from self

  first = try (try @by_device.get(device)).first()
  @queue(first.value).oldest_of(device)
}

pub fn Parts.oldest_at(self, device: Str, start: Size) -> read Transfer? {
  from self

  var oldest: read Transfer? = none
  for span in @spans.search(start, start) {
    if span.start == start { oldest = older(oldest, @queue(span).oldest_of(device)) }
  }

  oldest
}

// Returns the transfers that hold any of these bytes in this way. Of those that have the same span,
// it only returns the oldest.
pub fn Parts.holders(self, loan: Loan, bytes: Span) -> List<read Transfer> {
  var holders = List<read Transfer>()
  for span in @spans.search(bytes.end - 1, bytes.start + 1) {
    if span.overlaps(bytes) and @queue(span).oldest_with(loan) is some(holder) {
      holders.push(holder)
    }
  }

  holders
}

// Returns the runs of these bytes that no transfer holds in this way, in order.
pub fn Parts.gaps(self, loan: Loan, bytes: Span) -> List<Span> {
  var held = @holders(loan, bytes).map(holder => holder.span)
  held.sort_by_int(span => span.start)

  var gaps = List<Span>(), at = bytes.start
  for span in held {
    if at < span.start { gaps.push(Span { start: at, end: span.start }) }
    at = max(at, span.end)
  }

  if at < bytes.end { gaps.push(Span { start: at, end: bytes.end }) }
  gaps
}

fn Parts.queue(self, span: Span) -> read Queue {
  @queues.get(span) else panic("the indexes only list spans that have transfers")
}
