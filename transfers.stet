// The running transfers of one buffer. No call visits a part that's far from the bytes that it's
// about.
import sorted { SortedMap }
import ./line { Action, Loan }
import ./span { Span }
import ./span_set { SpanSet }

// What a device does with a buffer's bytes. An update reads them and writes them.
pub table Direction | writes: Bool {
  read              | false
  write             | true
  update            | true
}

internal table loan_for(direction: Direction) -> Loan {
  :read             => :reading
  :write or :update => :writing
}

internal table start_of(direction: Direction) -> Action {
  :read   => :start_read
  :write  => :start_write
  :update => :start_update
}

// A transfer holds the bytes of its span. An older one has a lower number.
pub data Transfer { device: Text, direction: Direction, span: Span, number: Int }

pub type Transfers {
  // All of the buffer's bytes.
  pub readonly whole: Span,
  // The transfers of all of those, oldest first. They're kept out of the indexes, so that a driver
  // that has no parts doesn't pay for them.
  wholes: List<Transfer> = [],
  // The transfers of each other span that has any, oldest first.
  parts: Map<Span, List<Transfer>> = Map(),
  spans: SpanSet = SpanSet.new(),
  // The span of each of a device's parts, by the transfer's number.
  by_device: Map<Text, SortedMap<Int, Span>> = Map(),
  next_number: Int = 0,
  // Every running transfer, oldest first.
  pub readonly all: ProofOnly<List<Transfer>> = proof_only([]),
}

pub fn Transfers.new(whole: Span) -> Transfers { Transfers { whole } }

pub fn Transfers.is_empty(self) -> Bool { @wholes.is_empty() and @parts.is_empty() }

// Whether a transfer of this span adds edges to the shadow. The buffer's own are there already.
pub fn Transfers.has_edges(self, span: Span) -> Bool { span != @whole and span.size() > 0 }

pub fn Transfers.add(edit self, device: Str, direction: Direction, span: Span) {
  number = @next_number
  @next_number += 1
  transfer = Transfer { device, direction, span, number }
  @all = proof_only(@all + [transfer])
  if span == @whole {
    @wholes.push(transfer)
    return
  }

  @parts.get_or_insert(span, []).push(transfer)
  @spans.add(span)
  _ = @by_device.get_or_insert(device, SortedMap.new()).put(number, span)
}

// Removes the transfer of this span that has this number, which has to be running.
pub fn Transfers.remove(edit self, span: Span, number: Int) -> Transfer {
  if span == @whole { return take_out(edit @wholes, number) }

  edit queue = @parts.get(span) else panic("it's running")
  transfer = take_out(edit queue, number)
  if queue.is_empty() {
    _ = @parts.swap_remove(span)
    @spans.remove(span)
  }

  edit own = @by_device.get(transfer.device) else panic("each part is listed by its device")
  _ = own.remove(number)
  if own.is_empty() { _ = @by_device.swap_remove(transfer.device) }
  transfer
}

// Returns the device's oldest transfer.
pub fn Transfers.oldest(self, device: Str) -> read Transfer? {
  from self

  whole = @first_of(@whole, device)
  part = (@by_device.get(device) else return whole).first() else return whole
  older(whole, @first_of(part.value, device))
}

// Returns the device's oldest transfer that starts at this address.
pub fn Transfers.oldest_at(self, device: Str, start: Size) -> read Transfer? {
  from self

  var oldest = if start == @whole.start { @first_of(@whole, device) } else { none }
  for span in @spans.search(start, start) {
    if span.start == start { oldest = older(oldest, @first_of(span, device)) }
  }

  oldest
}

// Returns the transfers that hold any of these bytes in this way. Of those that have the same span,
// it only returns the oldest.
pub fn Transfers.holders(self, loan: Loan, bytes: Span) -> List<read Transfer> {
  var holders = List<read Transfer>()
  if @is_empty() { return holders }
  for span in @spans.search(bytes.end - 1, bytes.start + 1) + [@whole] {
    if span.overlaps(bytes)
        and @queue(span).first_where(each => loan_for(each.direction) == loan) is some(holder) {
      holders.push(holder)
    }
  }

  holders
}

// Returns the device of the oldest transfer that holds the byte at this address in this way.
pub fn Transfers.holder(self, loan: Loan, address: Size) -> Text? {
  holders = @holders(loan, Span { start: address, end: address + 1 })
  holders.min_by(holder => holder.number)?.device
}

// Returns the bytes from the first that's held in this way to the last.
pub fn Transfers.held(self, loan: Loan) -> Span? {
  holders = @holders(loan, @whole)
  Span {
    start: try holders.map(holder => holder.span.start).min(),
    end: try holders.map(holder => holder.span.end).max(),
  }
}

// Returns the runs of these bytes that no transfer holds in this way, in order.
pub fn Transfers.gaps(self, loan: Loan, bytes: Span) -> List<Span> {
  var held = @holders(loan, bytes).map(holder => holder.span)
  held.sort_by_int(span => span.start)

  var gaps = List<Span>(), at = bytes.start
  for span in held {
    if at < span.start { gaps.push(Span { start: at, end: span.start }) }
    at = max(at, span.end)
  }

  if at < bytes.end { gaps.push(Span { start: at, end: bytes.end }) }
  gaps
}

// The transfers of just this span, oldest first.
fn Transfers.queue(self, span: Span) -> [Transfer] {
  if span == @whole { return @wholes }
  if @parts.get(span) is some(queue) { queue } else { [] }
}

fn Transfers.first_of(self, span: Span, device: Str) -> read Transfer? {
  from self

  @queue(span).first_where(transfer => transfer.device == device)
}

fn older(a: read Transfer?, b: read Transfer?) -> read Transfer? {
  first = a else return b
  second = b else return a
  if first.number < second.number { first } else { second }
}

fn take_out(edit queue: List<Transfer>, number: Int) -> Transfer {
  queue.remove(queue.find_where(transfer => transfer.number == number) else panic("it's running"))
}

// The rest of this file defines the words that the claims use.

pub spec fn Transfer.holds(self, loan: Loan, address: Int) -> Bool {
  loan_for(@direction) == loan and @span.has(address)
}

pub spec fn Transfers.is_lent(self, loan: Loan, address: Int) -> Bool {
  any transfer in @all { transfer.holds(loan, address) }
}

pub spec fn Transfers.has_started(
  self,
  before: Transfers,
  device: Str,
  direction: Direction,
  span: Span,
) -> Bool {
  @all == before.all + [Transfer { device, direction, span, number: before.next_number }]
}

pub spec fn Transfers.has_ended(self, before: Transfers, number: Int) -> Bool {
  before.all.find_where(transfer => transfer.number == number) is some(index)
    and @all == before.all.without(index)
}
