// The running transfers of one buffer.
import ./line { Loan }
import ./parts { Parts }
import ./span { Span, Window }
import ./transfer { Direction, Transfer, is_oldest_first, loan_for, older, removal_keeps_order }
import ./wholes { Wholes }

pub type Transfers {
  // All of the buffer's bytes.
  pub readonly whole: Span,
  // The transfers of all of those. They're kept apart, so that a driver that has no parts doesn't
  // pay for the indexes.
  wholes: Wholes = Wholes.new(),
  // The rest, which includes any that `wholes` had no room for.
  parts: Box<Parts>? = none,
  next_number: Int = 0,
  // Every running transfer, oldest first.
  pub readonly all: ProofOnly<List<Transfer>> = proof_only([]),
}
  claim is_oldest_first(@all)
  claim every transfer in @all {
    transfer.number < @next_number and transfer.span.is_within(@whole)
  }
  // Each is kept in just one place.
  claim every transfer: Transfer {
    is_part = @parts is some(parts) and parts.has(transfer)
    if @wholes.has(transfer) {
      @has(transfer) and transfer.span == @whole and not is_part
    } else {
      @has(transfer) == is_part
    }
  }

pub fn Transfers.new(whole: Span) -> Transfers {
  claim result.whole == whole and result.all.is_empty()

  Transfers { whole }
}

pub inline fn Transfers.is_empty(self) -> Bool {
  claim result == @all.is_empty()

  @wholes.is_empty() and not (@parts is some(parts) and not parts.is_empty())
}

// Whether a transfer of this span adds edges to the shadow. The buffer's own are there already.
pub inline fn Transfers.has_edges(self, span: Span) -> Bool { span != @whole and span.size() > 0 }

internal inline fn Transfers.add(edit self, device: Str, direction: Direction, span: Span) {
  proved require span.is_within(@whole)
  claim @has_started(old self, device, direction, span)

  var transfer = Transfer { device, direction, span, number: @next_number }
  @next_number += 1
  @all = proof_only(@all + [transfer])
  if span == @whole { transfer = @wholes.add(transfer) else return }
  if @parts is none { @parts = Box.of(Parts.new()) }
  edit parts = @parts else panic("it was just set")
  parts.add(transfer)
}

// Removes the device's transfer that has this number, which has to be running.
pub inline fn Transfers.remove(edit self, device: Str, number: Int) -> Transfer {
  claim result.number == number and @has_ended(old self, result)

  transfer = @wholes.remove(device, number) else {
    edit parts = @parts else panic("that transfer is running")
    parts.remove(device, number)
  }

  prove (old self).has(transfer)
  spec index = @all.find(transfer) else 0
  proof removal_keeps_order(@all, index)
  @all = proof_only(@all.without(index))
  transfer
}

// Returns the device's oldest transfer.
pub inline fn Transfers.oldest(self, device: Str) -> read Transfer? {
  from self
  claim result == @all.first_where(transfer => transfer.device == device)

  whole = @wholes.oldest_of(device)
  parts = @parts else return whole
  older(whole, parts.oldest(device))
}

// Returns the device's oldest transfer that starts at this address.
pub fn Transfers.oldest_at(self, device: Str, start: Size) -> read Transfer? {
  from self
  claim result
    == @all.first_where(transfer => transfer.device == device and transfer.span.start == start)

  whole = if start == @whole.start { @wholes.oldest_of(device) } else { none }
  parts = @parts else return whole
  older(whole, parts.oldest_at(device, start))
}

// Returns the device of the oldest transfer that holds the buffer's byte at this address in this
// way.
pub fn Transfers.holder(self, loan: Loan, address: Size) -> Text? {
  var oldest = @wholes.oldest_with(loan)
  if @parts is some(parts) { oldest = older(oldest, parts.oldest_holding(loan, address)) }
  oldest?.device
}

// Returns the bytes from the first that's held in this way to the last.
internal fn Transfers.held(self, loan: Loan) -> Span? {
  proved require @whole.size() > 0
  claim (result is not none) == @has_lent(loan)

  if @wholes.oldest_with(loan) is not none { return @whole }
  runs = (try @parts).held(loan, @whole)
  Span { start: try runs.map(run => run.start).min(), end: try runs.map(run => run.end).max() }
}

// Returns the runs of these bytes of the buffer that no transfer holds in this way, in order.
internal fn Transfers.gaps(self, loan: Loan, bytes: Span) -> List<Span> {
  proved require bytes.is_within(@whole)
  claim every address: Int {
    result.any(gap => gap.has(address)) == (bytes.has(address) and not @is_lent(loan, address))
  }

  claim every gap in result {
    gap.is_within(bytes)
      and (gap.start == bytes.start or @has_end_at(gap.start))
      and (gap.end == bytes.end or @has_end_at(gap.end))
  }

  if @wholes.oldest_with(loan) is not none { return [] }
  parts = @parts else return [bytes]
  bytes.without(parts.held(loan, bytes))
}

// The rest of this file defines the words that the claims use.

pub spec fn Transfers.has(self, transfer: Transfer) -> Bool { @all.has(transfer) }

pub spec fn Transfers.is_lent(self, loan: Loan, address: Int) -> Bool {
  any transfer: Transfer { @has(transfer) and transfer.holds(loan, address) }
}

// Whether any byte is held in this way.
pub spec fn Transfers.has_lent(self, loan: Loan) -> Bool {
  any transfer: Transfer { @has(transfer) and transfer.holds_any(loan, @whole) }
}

// Whether a running part that has any bytes starts or ends at this address.
pub spec fn Transfers.has_end_at(self, address: Int) -> Bool {
  any transfer: Transfer {
    @has(transfer)
      and @has_edges(transfer.span)
      and (transfer.span.start == address or transfer.span.end == address)
  }
}

// The number of edges that a transfer of this span adds strictly between two addresses.
pub spec fn part_edges(whole: Span, span: Span, window: Window) -> Int {
  if span != whole and span.size() > 0 { span.edges_in(window) } else { 0 }
}

pub spec fn Transfers.edges_in(self, window: Window) -> Int {
  @all.sum(transfer => part_edges(@whole, transfer.span, window))
}

pub spec fn Transfers.has_started(
  self,
  before: Transfers,
  device: Str,
  direction: Direction,
  span: Span,
) -> Bool {
  @whole == before.whole
    and @all == before.all + [Transfer { device, direction, span, number: before.next_number }]
}

pub spec fn Transfers.has_ended(self, before: Transfers, ended: Transfer) -> Bool {
  @whole == before.whole
    and before.has(ended)
    and every other: Transfer { @has(other) == (other != ended and before.has(other)) }
    and every window: Window {
      @edges_in(window) == before.edges_in(window) - part_edges(@whole, ended.span, window)
    }
}

pub proof fn edges_have_parts(transfers: Transfers, window: Window) {
  claim transfers.edges_in(window) >= 0
  claim (transfers.edges_in(window) > 0)
    == any address: Int { window.splits(address) and transfers.has_end_at(address) }
}
