// The running transfers of one buffer. A finish asks for a device's oldest, and a report asks who
// holds a byte. Neither may take time for every transfer, since a driver that forgets its waits
// leaves any number running. So each is kept in one of two places, and an answer is the older of
// theirs. The files are in transfers/.
//
// Transfers
//   Wholes (wholes.stet) is a shortcut for transfers of the whole buffer, by the first few devices.
//     Queue (queue.stet) has those of one device and direction.
//   Index (index.stet) has all the others, whether parts or whole. It lists each of them twice:
//     Backlog (index.stet) finds one device's, with a Queue for each address that they start at.
//     Holders (holders.stet) finds those that hold a byte, by their size and where they are.
//       Pile (pile.stet) has those of about the same size that share a byte.
part transfers/queue, transfers/wholes, transfers/index, transfers/holders, transfers/pile
part proofs/pile

import sorted { SortedMap }
import ./line { Loan }
import ./span { Span, Window }
import ./transfer { Direction, Transfer, loan_for }

pub type Transfers {
  // All of the buffer's bytes.
  pub readonly whole: Span,
  wholes: Wholes = Wholes.new(),
  // It's only made once it's needed, so that most drivers without parts never pay for it.
  index: Box<Index>? = none,
  next_number: Int = 0,
  // Every running transfer, oldest first.
  pub readonly all: ProofOnly<List<Transfer>> = proof_only([]),
}
  claim is_oldest_first(@all)
  claim every transfer in @all {
    transfer.number < @next_number and transfer.span.is_within(@whole)
  }
  // Each is kept in just one place.
  claim every transfer: Transfer {
    is_indexed = @index is some(index) and index.has(transfer)
    if @wholes.has(transfer) {
      @has(transfer) and transfer.span == @whole and not is_indexed
    } else {
      @has(transfer) == is_indexed
    }
  }

// Where one of a device's transfers is kept, so that it can be removed with no second search. It's
// the oldest in the queue at that position, or the device's oldest that starts at that address.
pub type Place = in_wholes(Int) | in_index(Size)

// A transfer that can be finished, until the buffer's transfers next change.
pub data Located { place: Place, span: Span }

pub inline fn Transfers.new(whole: Span) -> Transfers {
  claim result.whole == whole and result.all.is_empty()

  Transfers { whole }
}

pub inline fn Transfers.is_empty(self) -> Bool {
  claim result == @all.is_empty()

  @wholes.is_empty() and not (@index is some(index) and not index.is_empty())
}

// Whether a transfer of this span adds edges to the shadow. The buffer's own are there already.
pub inline fn Transfers.has_edges(self, span: Span) -> Bool { span != @whole and span.size() > 0 }

internal inline fn Transfers.add(edit self, device: Str, direction: Direction, span: Span) {
  proved require span.is_within(@whole)
  claim @has_started(old self, device, direction, span)

  transfer = Transfer { device, direction, span, number: @next_number }
  @next_number += 1
  @all = proof_only(@all + [transfer])
  if span == @whole and @wholes.position_for(device, direction) is some(position) {
    @wholes.add(position, transfer)
    return
  }

  if @index is none { @index = Box.of(Index.new()) }
  edit index = @index else panic("it was just set")
  index.add(transfer)
}

internal inline fn Transfers.remove(edit self, device: Str, place: Place) -> Transfer {
  proved require @at(device, place) is not none
  claim result == (old self).at(device, place) and @has_ended(old self, result)

  transfer = match place {
    :in_wholes(position) => @wholes.remove(position)
    :in_index(start) => {
      edit index = @index else panic("that transfer is running")
      index.remove(device, start)
    }
  }

  prove (old self).has(transfer)
  spec at = @all.find(transfer) else 0
  proof removal_keeps_order(@all, at)
  @all = proof_only(@all.without(at))
  transfer
}

// Finds the device's oldest transfer.
pub inline fn Transfers.oldest(self, device: Str) -> Located? {
  claim @has_located(device, result, @all.first_where(transfer => transfer.device == device))

  position = @wholes.find_oldest(each => each.device == device)
  index = @index else return Located { place: :in_wholes(try position), span: @whole }
  @older(position, index.oldest(device))
}

// Finds the device's oldest transfer that starts at this address.
pub fn Transfers.oldest_at(self, device: Str, start: Size) -> Located? {
  claim @has_located(
    device,
    result,
    @all.first_where(transfer => transfer.device == device and transfer.span.start == start),
  )

  position = if start == @whole.start {
    @wholes.find_oldest(each => each.device == device)
  } else {
    none
  }

  @older(position, @index?.oldest_at(device, start))
}

// Chooses between the head of a queue in `wholes` and a transfer in the index.
inline fn Transfers.older(self, position: Int?, other: read Transfer?) -> Located? {
  if position is some(at) and is_older(@wholes.head(at), other) {
    return Located { place: :in_wholes(at), span: @whole }
  }

  span = (try other).span
  Located { place: :in_index(span.start), span }
}

// Whether there's a first transfer, and it's older than any second.
inline fn is_older(first: read Transfer?, second: read Transfer?) -> Bool {
  first is some(a) and not (second is some(b) and b.number < a.number)
}

// Returns the device of the oldest transfer that holds the buffer's byte at this address in this
// way.
pub fn Transfers.holder(self, loan: Loan, address: Size) -> Text? {
  var oldest = @oldest_whole(loan)
  if @index is some(index) {
    other = index.oldest_holding(loan, address)
    if is_older(other, oldest) { oldest = other }
  }

  oldest?.device
}

// Returns the bytes from the first that's held in this way to the last.
internal fn Transfers.held(self, loan: Loan) -> Span? {
  proved require @whole.size() > 0
  claim (result is not none) == @has_lent(loan)

  if @oldest_whole(loan) is not none { return @whole }
  runs = (try @index).held(loan, @whole)
  Span { start: try runs.map(run => run.start).min(), end: try runs.map(run => run.end).max() }
}

// Returns the runs of these bytes of the buffer that no transfer holds in this way, in order.
internal fn Transfers.gaps(self, loan: Loan, bytes: Span) -> List<Span> {
  proved require bytes.is_within(@whole)
  claim every address: Int {
    result.any(gap => gap.has(address)) == (bytes.has(address) and not @is_lent(loan, address))
  }

  claim every gap in result {
    gap.is_within(bytes)
      and (gap.start == bytes.start or @has_end_at(gap.start))
      and (gap.end == bytes.end or @has_end_at(gap.end))
  }

  if @oldest_whole(loan) is not none { return [] }
  index = @index else return [bytes]
  bytes.without(index.held(loan, bytes))
}

inline fn Transfers.oldest_whole(self, loan: Loan) -> read Transfer? {
  @wholes.head(try @wholes.find_oldest(each => loan_for(each.direction) == loan))
}

// The rest of this file defines the words that the claims use.

pub spec fn Transfers.has(self, transfer: Transfer) -> Bool { @all.has(transfer) }

pub spec fn Transfers.at(self, device: Str, place: Place) -> Transfer? {
  match place {
    :in_wholes(position) => @wholes.head(position)
    :in_index(start) => @index?.oldest_at(device, start)
  }
}

// Whether a search found just the transfer that it should have, if there is one.
pub spec fn Transfers.has_located(self, device: Str, found: Located?, expected: Transfer?) -> Bool {
  Located { place, span } = found else return expected is none
  expected is some(transfer) and @at(device, place) == transfer and span == transfer.span
}

pub spec fn Transfers.is_lent(self, loan: Loan, address: Int) -> Bool {
  any transfer: Transfer { @has(transfer) and transfer.holds(loan, address) }
}

// Whether any byte is held in this way.
pub spec fn Transfers.has_lent(self, loan: Loan) -> Bool {
  any transfer: Transfer { @has(transfer) and transfer.holds_any(loan, @whole) }
}

// Whether a running part that has any bytes starts or ends at this address.
pub spec fn Transfers.has_end_at(self, address: Int) -> Bool {
  any transfer: Transfer {
    @has(transfer)
      and @has_edges(transfer.span)
      and (transfer.span.start == address or transfer.span.end == address)
  }
}

// The number of edges that a transfer of this span adds strictly between two addresses.
pub spec fn part_edges(whole: Span, span: Span, window: Window) -> Int {
  if span != whole and span.size() > 0 { span.edges_in(window) } else { 0 }
}

pub spec fn Transfers.edges_in(self, window: Window) -> Int {
  @all.sum(transfer => part_edges(@whole, transfer.span, window))
}

pub spec fn Transfers.has_started(
  self,
  before: Transfers,
  device: Str,
  direction: Direction,
  span: Span,
) -> Bool {
  @whole == before.whole
    and @all == before.all + [Transfer { device, direction, span, number: before.next_number }]
}

pub spec fn Transfers.has_ended(self, before: Transfers, ended: Transfer) -> Bool {
  @whole == before.whole
    and before.has(ended)
    and every other: Transfer { @has(other) == (other != ended and before.has(other)) }
    and every window: Window {
      @edges_in(window) == before.edges_in(window) - part_edges(@whole, ended.span, window)
    }
}

pub proof fn edges_have_parts(transfers: Transfers, window: Window) {
  claim transfers.edges_in(window) >= 0
  claim (transfers.edges_in(window) > 0)
    == any address: Int { window.splits(address) and transfers.has_end_at(address) }
}
