// The running transfers of parts of one buffer. No call visits a part that's far from the bytes
// that it's about.
import sorted { SortedMap }
import ./line { Loan }
import ./span { Span }
import ./span_set { SpanSet }
import ./transfer { Queue, Transfer, is_as_old, loan_for, older }

pub type Parts {
  // The transfers of each span that has any.
  queues: Map<Span, Queue> = Map(),
  spans: SpanSet = SpanSet.new(),
  by_device: DeviceIndex = DeviceIndex {},
}
  // The indexes have just the transfers that the queues do.
  claim every span: Span { @spans.has(span) == @queues.has(span) }
  claim every span, queue in @queues {
    not queue.is_empty()
      and every transfer: Transfer { not queue.has(transfer) or transfer.span == span }
  }
  claim every transfer: Transfer {
    not @has(transfer) or @by_device.get(transfer.device, transfer.number) == transfer.span
  }
  claim every device: Text {
    every number: Int {
      if @by_device.get(device, number) is some(span) {
        any transfer: Transfer {
          @has(transfer)
            and transfer.device == device
            and transfer.number == number
            and transfer.span == span
        }
      }
    }
  }

pub fn Parts.new() -> Parts {
  claim every transfer: Transfer { not result.has(transfer) }

  Parts {}
}

pub fn Parts.is_empty(self) -> Bool {
  claim result == every transfer: Transfer { not @has(transfer) }

  @queues.is_empty()
}

internal fn Parts.add(edit self, take transfer: Transfer) {
  proved require every other: Transfer { not @has(other) or other.number < transfer.number }
  claim every other: Transfer {
    @has(other) == (other == old transfer or (old self).has(other))
  }

  span = transfer.span
  @spans.add(span)
  @by_device.add(transfer)
  @queues.get_or_insert(span, Queue.new()).push(transfer)
  prove every other: Transfer {
    @has(other) == (other == old transfer or (old self).has(other))
  }

  prove @has(old transfer)
}

// Removes the transfer of this span that has this number, which has to be running.
pub fn Parts.remove(edit self, span: Span, number: Int) -> Transfer {
  claim (old self).has(result) and result.span == span and result.number == number
  claim every other: Transfer { @has(other) == (other != result and (old self).has(other)) }

  edit queue = @queues.get(span) else panic("that transfer is running")
  transfer = queue.remove(number)
  prove (old self).has(transfer) and transfer.span == span
  if queue.is_empty() {
    _ = @queues.swap_remove(span)
    @spans.remove(span)
  }

  @by_device.remove(transfer)
  prove every other: Transfer { @has(other) == (other != transfer and (old self).has(other)) }
  transfer
}

pub fn Parts.oldest(self, device: Str) -> read Transfer? {
  from self
  claim if result is some(oldest) { @has(oldest) and oldest.device == device }
  claim every other: Transfer {
    if @has(other) and other.device == device { is_as_old(result, other) }
  }

  @queue(try @by_device.oldest(device)).oldest_of(device)
}

pub fn Parts.oldest_at(self, device: Str, start: Size) -> read Transfer? {
  from self
  claim if result is some(oldest) {
    @has(oldest) and oldest.device == device and oldest.span.start == start
  }

  claim every other: Transfer {
    if @has(other) and other.device == device and other.span.start == start {
      is_as_old(result, other)
    }
  }

  var oldest: read Transfer? = none
  spans = @spans.search(start, start)
  for index, span in spans {
    invariant if oldest is some(found) {
      @has(found) and found.device == device and found.span.start == start
    }

    invariant every other: Transfer {
      if @has(other)
          and other.device == device
          and other.span.start == start
          and spans[..index].has(other.span) {
        is_as_old(oldest, other)
      }
    }

    if span.start == start { oldest = older(oldest, @queue(span).oldest_of(device)) }
  }

  oldest
}

// Returns the transfers that hold any of these bytes in this way. Of those that have the same span,
// it only returns the oldest.
pub fn Parts.holders(self, loan: Loan, bytes: Span) -> List<read Transfer> {
  claim every holder in result { @has(holder) and holder.holds_any(loan, bytes) }
  claim every other: Transfer {
    if @has(other) and other.holds_any(loan, bytes) {
      any holder in result { holder.span == other.span and holder.number <= other.number }
    }
  }

  var holders = List<read Transfer>()
  spans = @spans.search(bytes.end - 1, bytes.start + 1)
  for index, span in spans {
    invariant every holder in holders { @has(holder) and holder.holds_any(loan, bytes) }
    invariant every other: Transfer {
      if @has(other) and other.holds_any(loan, bytes) and spans[..index].has(other.span) {
        any holder in holders { holder.span == other.span and holder.number <= other.number }
      }
    }

    if span.overlaps(bytes) and @queue(span).oldest_with(loan) is some(holder) {
      holders.push(holder)
    }
  }

  holders
}

fn Parts.queue(self, span: Span) -> read Queue {
  @queues.get(span) else panic("the indexes only list spans that have transfers")
}

pub spec fn Parts.has(self, transfer: Transfer) -> Bool {
  @queues.get(transfer.span) is some(queue) and queue.has(transfer)
}

// The span of each of a device's transfers, by its number.
type DeviceIndex { devices: Map<Text, SortedMap<Int, Span>> = Map() }
  claim every _, own in @devices { own.is_valid() }

fn DeviceIndex.add(edit self, transfer: Transfer) {
  claim @has_set(old self, transfer, transfer.span)

  _ = @devices.get_or_insert(transfer.device, SortedMap.new()).put(transfer.number, transfer.span)
}

fn DeviceIndex.remove(edit self, transfer: Transfer) {
  claim @has_set(old self, transfer, none)

  edit own = @devices.get(transfer.device) else panic("each transfer is listed by its device")
  _ = own.remove(transfer.number)
  if own.is_empty() { _ = @devices.swap_remove(transfer.device) }
}

fn DeviceIndex.oldest(self, device: Str) -> Span? {
  claim if result is some(span) {
    any first: Int {
      @get(device, first) == span
        and every number: Int { number >= first or @get(device, number) is none }
    }
  } else {
    every number: Int { @get(device, number) is none }
  }

  first = try (try @devices.get(device)).first()
  prove @get(device, first.key) == first.value
  first.value
}

spec fn DeviceIndex.get(self, device: Str, number: Int) -> Span? {
  (try @devices.get(device)).get(number)
}

spec fn DeviceIndex.has_set(self, before: DeviceIndex, transfer: Transfer, span: Span?) -> Bool {
  every device: Text {
    every number: Int {
      is_its = device == transfer.device and number == transfer.number
      @get(device, number) == if is_its { span } else { before.get(device, number) }
    }
  }
}
