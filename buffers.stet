// The driver's buffers, which never overlap.
import idmap { Id, IdMap }
import sorted { SortedMap }
import ./line { Loan }
import ./refusal { Refusal }
import ./span { Span }
import ./transfer { Direction, Transfer, loan_for }
import ./transfers { Transfers }

// Refers to a buffer. Use it only with the checker that it came from.
pub type Buffer { id: Id<Entry>, pub readonly address: Size, pub readonly size: Size }

// The devices that have written a buffer since it was last written whole, counting that write.
pub type Writers = nobody | one(Text) | several

pub data Entry {
  name: Text,
  span: Span,
  transfers: Transfers,
  writers: Writers = :nobody,
  // The driver has removed it, and it only stays until its transfers finish.
  is_removed: Bool = false,
}

// Whether any of its bytes is held in this way.
pub spec fn Entry.is_lent(self, loan: Loan) -> Bool {
  any transfer in @transfers.all {
    loan_for(transfer.direction) == loan and transfer.span.size() > 0
  }
}

fn Writers.add(edit self, take device: Text, is_whole: Bool) {
  is_alone = match self {
    :nobody => true
    :one(other) => is_whole or other == device
    :several => is_whole
  }

  self = if is_alone { :one(device) } else { :several }
}

pub type Buffers {
  entries: IdMap<Entry> = IdMap.new(),
  by_start: SortedMap<Int, Id<Entry>> = SortedMap.new(),
}
  claim every id: Id<Entry> {
    every other: Id<Entry> {
      if id != other and @entries.get(id) is some(a) and @entries.get(other) is some(b) {
        not a.span.overlaps(b.span)
      }
    }
  }
  // The index has just the buffers that there are.
  claim @by_start.is_valid()
  claim every id: Id<Entry> {
    if @entries.get(id) is some(entry) {
      entry.span.start < entry.span.end and @by_start.get(entry.span.start) == id
    }
  }
  claim every item in @by_start.entries() { @entries.get(item.value)?.span.start == item.key }

// A whole buffer, or all of a gap between buffers.
pub data Region { span: Span, owner: read Entry? }

pub fn Buffers.new() -> Buffers {
  claim every id: Id<Entry> { result.entry(id) is none }
  claim every low: Int {
    every high: Int { result.edges_between(low, high) == 0 }
  }

  Buffers {}
}

pub fn Buffers.add(edit self, name: Str, span: Span) -> Buffer fails Refusal {
  claim fails
    == (span.size() == 0 or any id: Id<Entry> {
      (old self).entry(id) is some(entry) and entry.span.overlaps(span)
    })

  claim if fails { identical(self, old self) }
  claim if succeeds {
    (old self).entry(result.key()) is none
      and @entry(result.key()) is some(added)
      and added.span == span
      and added.transfers.all.is_empty()
      and not added.is_removed
      and result.address == span.start
      and result.size == span.size()
      and every id: Id<Entry> { id == result.key() or @entry(id) == (old self).entry(id) }
  }

  claim if succeeds {
    every low: Int {
      every high: Int {
        @edges_between(low, high)
          == (old self).edges_between(low, high) + span.edges_between(low, high)
      }
    }
  }

  if span.size() == 0 { fail :empty_buffer }
  if @last_starting_by(span.end - 1) is some(other) and other.span.end > span.start {
    fail :overlaps(other.name)
  }

  id = @entries.add(Entry { name, span, transfers: Transfers.new(span) })
  _ = @by_start.put(span.start, id)
  Buffer { id, address: span.start, size: span.size() }
}

pub inline fn Buffers.get(self, buffer: Buffer) -> read Entry? {
  entry = try @entries.get(buffer.id)

  // Another checker's ids are the same as this one's, and mustn't lead to other bytes.
  if entry.span.start == buffer.address and entry.span.size() == buffer.size { entry } else { none }
}

pub inline fn Buffers.start_transfer(
  edit self,
  buffer: Buffer,
  device: Str,
  direction: Direction,
  span: Span,
) {
  claim @only_changed(old self, buffer)
  claim (old self).entry(buffer.key()) is some(was)
    and @entry(buffer.key()) is some(now)
    and now.transfers.has_started(was.transfers, device, direction, span)
    and now.is_removed == was.is_removed

  @entries.at(buffer.id).transfers.add(device, direction, span)
}

// Ends the transfer of this span that has this number, which has moved some of its bytes. Returns
// its direction.
pub inline fn Buffers.end_transfer(
  edit self,
  buffer: Buffer,
  span: Span,
  number: Int,
  moved: Span,
) -> Direction {
  claim @only_changed(old self, buffer)
  claim (old self).entry(buffer.key()) is some(was)
    and @entry(buffer.key()) is some(now)
    and now.transfers.has_ended(was.transfers, number)
    and now.is_removed == was.is_removed

  edit entry = @entries.at(buffer.id)
  Transfer { device, direction, .. } = entry.transfers.remove(span, number)
  if direction.writes and moved.size() > 0 { entry.writers.add(device, moved == entry.span) }
  direction
}

pub fn Buffers.mark_removed(edit self, buffer: Buffer) {
  claim @only_changed(old self, buffer)
  claim (old self).entry(buffer.key()) is some(was)
    and @entry(buffer.key()) is some(now)
    and identical(now.transfers, was.transfers)
    and now.is_removed

  @entries.at(buffer.id).is_removed = true
}

pub fn Buffers.remove(edit self, buffer: Buffer) -> Entry? {
  claim result == (old self).entry(buffer.key()) and @entry(buffer.key()) is none
  claim every id: Id<Entry> { id == buffer.key() or @entry(id) == (old self).entry(id) }
  claim if result is some(entry) {
    every low: Int {
      every high: Int {
        @edges_between(low, high)
          == (old self).edges_between(low, high) - entry.span.edges_between(low, high)
      }
    }
  }

  entry = try @entries.remove(buffer.id)
  _ = @by_start.remove(entry.span.start)
  entry
}

// Returns the region that has this address. The first and last gaps end where `memory` does.
pub fn Buffers.region_at(self, address: Int, memory: Span) -> Region {
  before = @last_starting_by(address)
  if before is some(entry) and address < entry.span.end {
    return Region { span: entry.span, owner: entry }
  }

  var later = @by_start.iter().greater_than(address)
  start = before?.span.end else memory.start
  end = later.next()?.key else memory.end
  Region { span: Span { start, end }, owner: none }
}

fn Buffers.last_starting_by(self, address: Int) -> read Entry? {
  claim if result is some(last) {
    last.span.start <= address and any id: Id<Entry> { @entry(id) == last }
  }

  claim every id: Id<Entry> {
    if @entry(id) is some(entry) and entry.span.start <= address {
      result is some(last) and entry.span.start <= last.span.start
    }
  }

  var earlier = @by_start.iter().at_most(address).descending()
  @entries.at((try earlier.next()).value)
}

internal spec fn Buffer.key(self) -> Id<Entry> { @id }

pub spec fn Buffers.entry(self, id: Id<Entry>) -> Entry? { @entries.get(id) }

// The number of starts and ends of buffers that are strictly between two addresses.
pub spec fn Buffers.edges_between(self, low: Int, high: Int) -> Int {
  @entries.values.sum(entry => entry.span.edges_between(low, high))
}

// Whether every buffer is where it was, and the others haven't changed at all.
pub spec fn Buffers.only_changed(self, before: Buffers, buffer: Buffer) -> Bool {
  @entry(buffer.id)?.span == before.entry(buffer.id)?.span
    and every id: Id<Entry> { id == buffer.id or @entry(id) == before.entry(id) }
    and every low: Int {
      every high: Int { @edges_between(low, high) == before.edges_between(low, high) }
    }
}

pub proof fn edges_have_buffers(buffers: Buffers, low: Int, high: Int) {
  claim buffers.edges_between(low, high) >= 0
  claim (buffers.edges_between(low, high) > 0) == any id: Id<Entry> {
    buffers.entry(id) is some(entry) and entry.span.edges_between(low, high) > 0
  }

  prove every at in 0..buffers.entries.values.size {
    buffers.entry(buffers.entries.id_at(at)) == buffers.entries.values[at]
  }
}

// Whether a running transfer holds the byte at this address in this way.
pub spec fn Buffers.is_lent(self, loan: Loan, address: Int) -> Bool {
  any id: Id<Entry> {
    @entry(id) is some(entry) and entry.transfers.is_lent(loan, address)
  }
}
