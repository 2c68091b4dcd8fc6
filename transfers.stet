// The running transfers of one buffer.
import ./line { Loan }
import ./parts { Parts }
import ./span { Span, Window }
import ./transfer { Direction, Transfer, is_oldest_first, loan_for, removal_keeps_order }
import ./wholes { Wholes }

pub type Transfers {
  // All of the buffer's bytes.
  pub readonly whole: Span,
  // The transfers of all of those. They're kept apart, so that a driver that has no parts doesn't
  // pay for the indexes.
  wholes: Wholes = Wholes.new(),
  // The rest, which includes any that `wholes` has no room for.
  parts: Box<Parts>? = none,
  next_number: Int = 0,
  // Every running transfer, oldest first.
  pub readonly all: ProofOnly<List<Transfer>> = proof_only([]),
}
  claim is_oldest_first(@all)
  claim every transfer in @all {
    transfer.number < @next_number and transfer.span.is_within(@whole)
  }
  // Each is kept in just one place.
  claim every transfer: Transfer {
    is_part = @parts is some(parts) and parts.has(transfer)
    if @wholes.has(transfer) {
      @has(transfer) and transfer.span == @whole and not is_part
    } else {
      @has(transfer) == is_part
    }
  }

// Where one of a device's transfers is kept, so that it can be removed with no second search. It's
// the oldest in the queue at that position, or the device's oldest that starts at that address.
pub type Place = in_wholes(Int) | in_parts(Size)

// A transfer that can be finished, until the buffer's transfers next change.
pub data Found { place: Place, span: Span }

pub inline fn Transfers.new(whole: Span) -> Transfers {
  claim result.whole == whole and result.all.is_empty()

  Transfers { whole }
}

pub inline fn Transfers.is_empty(self) -> Bool {
  claim result == @all.is_empty()

  @wholes.is_empty() and not (@parts is some(parts) and not parts.is_empty())
}

// Whether a transfer of this span adds edges to the shadow. The buffer's own are there already.
pub inline fn Transfers.has_edges(self, span: Span) -> Bool { span != @whole and span.size() > 0 }

internal inline fn Transfers.add(edit self, device: Str, direction: Direction, span: Span) {
  proved require span.is_within(@whole)
  claim @has_started(old self, device, direction, span)

  transfer = Transfer { device, direction, span, number: @next_number }
  @next_number += 1
  @all = proof_only(@all + [transfer])
  if span == @whole and @wholes.position_for(device, direction) is some(position) {
    @wholes.add(position, transfer)
    return
  }

  if @parts is none { @parts = Box.of(Parts.new()) }
  edit parts = @parts else panic("it was just set")
  parts.add(transfer)
}

internal inline fn Transfers.remove(edit self, device: Str, place: Place) -> Transfer {
  proved require @at(device, place) is not none
  claim result == (old self).at(device, place) and @has_ended(old self, result)

  transfer = match place {
    :in_wholes(position) => @wholes.remove(position)
    :in_parts(start) => {
      edit parts = @parts else panic("that transfer is running")
      parts.remove(device, start)
    }
  }

  prove (old self).has(transfer)
  spec index = @all.find(transfer) else 0
  proof removal_keeps_order(@all, index)
  @all = proof_only(@all.without(index))
  transfer
}

// Finds the device's oldest transfer.
pub inline fn Transfers.oldest(self, device: Str) -> Found? {
  claim @has_found(device, result, @all.first_where(transfer => transfer.device == device))

  position = @wholes.find_oldest(each => each.device == device)
  parts = @parts else return Found { place: :in_wholes(try position), span: @whole }
  @older(position, parts.oldest(device))
}

// Finds the device's oldest transfer that starts at this address.
pub fn Transfers.oldest_at(self, device: Str, start: Size) -> Found? {
  claim @has_found(
    device,
    result,
    @all.first_where(transfer => transfer.device == device and transfer.span.start == start),
  )

  position = if start == @whole.start {
    @wholes.find_oldest(each => each.device == device)
  } else {
    none
  }

  @older(position, @parts?.oldest_at(device, start))
}

// Chooses between one of the `wholes` and one of the rest.
inline fn Transfers.older(self, position: Int?, other: read Transfer?) -> Found? {
  if position is some(at) and is_older(@wholes.head(at), other) {
    return Found { place: :in_wholes(at), span: @whole }
  }

  span = (try other).span
  Found { place: :in_parts(span.start), span }
}

// Whether there's a first transfer, and it's older than any second.
inline fn is_older(first: read Transfer?, second: read Transfer?) -> Bool {
  first is some(a) and not (second is some(b) and b.number < a.number)
}

// Returns the device of the oldest transfer that holds the buffer's byte at this address in this
// way.
pub fn Transfers.holder(self, loan: Loan, address: Size) -> Text? {
  whole = @oldest_whole(loan)
  other = @parts?.oldest_holding(loan, address)
  if is_older(whole, other) { whole?.device } else { other?.device }
}

// Returns the bytes from the first that's held in this way to the last.
internal fn Transfers.held(self, loan: Loan) -> Span? {
  proved require @whole.size() > 0
  claim (result is not none) == @has_lent(loan)

  if @oldest_whole(loan) is not none { return @whole }
  runs = (try @parts).held(loan, @whole)
  Span { start: try runs.map(run => run.start).min(), end: try runs.map(run => run.end).max() }
}

// Returns the runs of these bytes of the buffer that no transfer holds in this way, in order.
internal fn Transfers.gaps(self, loan: Loan, bytes: Span) -> List<Span> {
  proved require bytes.is_within(@whole)
  claim every address: Int {
    result.any(gap => gap.has(address)) == (bytes.has(address) and not @is_lent(loan, address))
  }

  claim every gap in result {
    gap.is_within(bytes)
      and (gap.start == bytes.start or @has_end_at(gap.start))
      and (gap.end == bytes.end or @has_end_at(gap.end))
  }

  if @oldest_whole(loan) is not none { return [] }
  parts = @parts else return [bytes]
  bytes.without(parts.held(loan, bytes))
}

inline fn Transfers.oldest_whole(self, loan: Loan) -> read Transfer? {
  @wholes.head(try @wholes.find_oldest(each => loan_for(each.direction) == loan))
}

// The rest of this file defines the words that the claims use.

pub spec fn Transfers.has(self, transfer: Transfer) -> Bool { @all.has(transfer) }

pub spec fn Transfers.at(self, device: Str, place: Place) -> Transfer? {
  match place {
    :in_wholes(position) => @wholes.head(position)
    :in_parts(start) => @parts?.oldest_at(device, start)
  }
}

// Whether a search found just the transfer that it should have, if there is one.
pub spec fn Transfers.has_found(self, device: Str, found: Found?, expected: Transfer?) -> Bool {
  Found { place, span } = found else return expected is none
  expected is some(transfer) and @at(device, place) == transfer and span == transfer.span
}

pub spec fn Transfers.is_lent(self, loan: Loan, address: Int) -> Bool {
  any transfer: Transfer { @has(transfer) and transfer.holds(loan, address) }
}

// Whether any byte is held in this way.
pub spec fn Transfers.has_lent(self, loan: Loan) -> Bool {
  any transfer: Transfer { @has(transfer) and transfer.holds_any(loan, @whole) }
}

// Whether a running part that has any bytes starts or ends at this address.
pub spec fn Transfers.has_end_at(self, address: Int) -> Bool {
  any transfer: Transfer {
    @has(transfer)
      and @has_edges(transfer.span)
      and (transfer.span.start == address or transfer.span.end == address)
  }
}

// The number of edges that a transfer of this span adds strictly between two addresses.
pub spec fn part_edges(whole: Span, span: Span, window: Window) -> Int {
  if span != whole and span.size() > 0 { span.edges_in(window) } else { 0 }
}

pub spec fn Transfers.edges_in(self, window: Window) -> Int {
  @all.sum(transfer => part_edges(@whole, transfer.span, window))
}

pub spec fn Transfers.has_started(
  self,
  before: Transfers,
  device: Str,
  direction: Direction,
  span: Span,
) -> Bool {
  @whole == before.whole
    and @all == before.all + [Transfer { device, direction, span, number: before.next_number }]
}

pub spec fn Transfers.has_ended(self, before: Transfers, ended: Transfer) -> Bool {
  @whole == before.whole
    and before.has(ended)
    and every other: Transfer { @has(other) == (other != ended and before.has(other)) }
    and every window: Window {
      @edges_in(window) == before.edges_in(window) - part_edges(@whole, ended.span, window)
    }
}

pub proof fn edges_have_parts(transfers: Transfers, window: Window) {
  claim transfers.edges_in(window) >= 0
  claim (transfers.edges_in(window) > 0)
    == any address: Int { window.splits(address) and transfers.has_end_at(address) }
}
