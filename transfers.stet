// The running transfers of one buffer.
import ./line { Loan }
import ./parts { Parts }
import ./span { Span }
import ./transfer { Direction, Queue, Transfer, older }

pub type Transfers {
  // All of the buffer's bytes.
  pub readonly whole: Span,
  // The transfers of all of those. They're kept apart, so that a driver that has no parts doesn't
  // pay for the indexes.
  wholes: Queue = Queue.new(),
  parts: Box<Parts>? = none,
  next_number: Int = 0,
  // Every running transfer, oldest first.
  pub readonly all: ProofOnly<List<Transfer>> = proof_only([]),
}

pub fn Transfers.new(whole: Span) -> Transfers { Transfers { whole } }

pub inline fn Transfers.is_empty(self) -> Bool {
  @wholes.is_empty() and not (@parts is some(parts) and not parts.is_empty())
}

// Whether a transfer of this span adds edges to the shadow. The buffer's own are there already.
pub inline fn Transfers.has_edges(self, span: Span) -> Bool { span != @whole and span.size() > 0 }

pub inline fn Transfers.add(edit self, device: Str, direction: Direction, span: Span) {
  transfer = Transfer { device, direction, span, number: @next_number }
  @next_number += 1
  @all = proof_only(@all + [transfer])
  if span == @whole {
    @wholes.push(transfer)
    return
  }

  if @parts is none { @parts = Box.of(Parts.new()) }
  edit parts = @parts else panic("it was just set")
  parts.add(transfer)
}

// Removes the transfer of this span that has this number, which has to be running.
pub inline fn Transfers.remove(edit self, span: Span, number: Int) -> Transfer {
  if span == @whole { return @wholes.remove(number) }
  edit parts = @parts else panic("that transfer is running")
  parts.remove(span, number)
}

// Returns the device's oldest transfer.
pub inline fn Transfers.oldest(self, device: Str) -> read Transfer? {
  from self

  whole = @wholes.oldest_of(device)
  parts = @parts else return whole
  older(whole, parts.oldest(device))
}

// Returns the device's oldest transfer that starts at this address.
pub fn Transfers.oldest_at(self, device: Str, start: Size) -> read Transfer? {
  from self

  whole = if start == @whole.start { @wholes.oldest_of(device) } else { none }
  parts = @parts else return whole
  older(whole, parts.oldest_at(device, start))
}

// Returns the device of the oldest transfer that holds the buffer's byte at this address in this
// way.
pub fn Transfers.holder(self, loan: Loan, address: Size) -> Text? {
  var oldest = @wholes.oldest_with(loan)
  if @parts is some(parts) {
    for part in parts.holders(loan, Span { start: address, end: address + 1 }) {
      oldest = older(oldest, part)
    }
  }

  oldest?.device
}

// Returns the bytes from the first that's held in this way to the last.
pub fn Transfers.held(self, loan: Loan) -> Span? {
  if @wholes.oldest_with(loan) is not none { return @whole }
  holders = (try @parts).holders(loan, @whole)
  Span {
    start: try holders.map(holder => holder.span.start).min(),
    end: try holders.map(holder => holder.span.end).max(),
  }
}

// Returns the runs of these bytes of the buffer that no transfer holds in this way, in order.
pub fn Transfers.gaps(self, loan: Loan, bytes: Span) -> List<Span> {
  if @wholes.oldest_with(loan) is not none { return [] }
  if @parts is some(parts) { parts.gaps(loan, bytes) } else { [bytes] }
}

// The rest of this file defines the words that the claims use.

pub spec fn Transfers.is_lent(self, loan: Loan, address: Int) -> Bool {
  any transfer in @all { transfer.holds(loan, address) }
}

pub spec fn Transfers.has_started(
  self,
  before: Transfers,
  device: Str,
  direction: Direction,
  span: Span,
) -> Bool {
  @all == before.all + [Transfer { device, direction, span, number: before.next_number }]
}

pub spec fn Transfers.has_ended(self, before: Transfers, number: Int) -> Bool {
  before.all.find_where(transfer => transfer.number == number) is some(index)
    and @all == before.all.without(index)
}
