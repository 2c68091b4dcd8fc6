// The driver's buffers, which never overlap.
import idmap { Id, IdMap }
import sorted { SortedMap }
import ./line { Loan }
import ./refusal { Refusal }
import ./span { Span, Window }
import ./transfer { Direction, Transfer }
import ./transfers { Place, Transfers, part_edges }

// Refers to a buffer. Use it only with the checker that it came from.
pub type Buffer { id: Id<Entry>, pub readonly address: Size, pub readonly size: Size }

// The devices that have written a buffer since it was last written whole, counting that write.
// They're `unknown` if there are several, or if one may have been before the buffer was added.
pub type Writers = nobody | one(Text) | unknown

pub data Entry {
  name: Text,
  span: Span,
  transfers: Transfers,
  writers: Writers = :nobody,
  // The driver has removed it, and it only stays until its transfers finish.
  is_removed: Bool = false,
}

fn Writers.add(edit self, device: Str, is_whole: Bool) {
  match self {
    :one(other) if other == device => {}
    :one(_) | :unknown if not is_whole => self = :unknown
    else => self = :one(device)
  }
}

pub type Buffers {
  entries: IdMap<Entry> = IdMap.new(),
  by_start: SortedMap<Int, Id<Entry>> = SortedMap.new(),
}
  claim every id: Id<Entry> {
    every other: Id<Entry> {
      if id != other and @entries.get(id) is some(a) and @entries.get(other) is some(b) {
        not a.span.overlaps(b.span)
      }
    }
  }
  // The index has just the buffers that there are.
  claim @by_start.is_valid()
  claim every id: Id<Entry> {
    if @entries.get(id) is some(entry) {
      entry.span.start < entry.span.end
        and entry.transfers.whole == entry.span
        and @by_start.get(entry.span.start) == id
    }
  }
  claim every item in @by_start.entries() { @entries.get(item.value)?.span.start == item.key }

// A whole buffer, or all of a gap between buffers.
pub data Region { span: Span, owner: read Entry? }

pub fn Buffers.new() -> Buffers {
  claim every id: Id<Entry> { result.entry(id) is none }
  claim every window: Window { result.edges_in(window) == 0 }

  Buffers {}
}

pub fn Buffers.add(edit self, name: Str, span: Span, take writers: Writers = :nobody) -> Buffer
    fails Refusal {
  claim fails
    == (span.size() == 0 or any id: Id<Entry> {
      (old self).entry(id) is some(entry) and entry.span.overlaps(span)
    })

  claim if fails { identical(self, old self) }
  claim if succeeds {
    (old self).entry(result.key()) is none
      and @entry(result.key()) is some(added)
      and added.span == span
      and added.transfers.all.is_empty()
      and not added.is_removed
      and result.address == span.start
      and result.size == span.size()
      and every id: Id<Entry> {
        id == result.key() or identical(@entry(id), (old self).entry(id))
      }
  }

  claim if succeeds {
    every window: Window {
      @edges_in(window) == (old self).edges_in(window) + span.edges_in(window)
    }
  }

  if span.size() == 0 { fail :empty_buffer }
  if @last_starting_by(span.end - 1) is some(other) and other.span.end > span.start {
    fail :overlaps(other.name)
  }

  id = @entries.add(Entry { name, span, transfers: Transfers.new(span), writers })
  _ = @by_start.put(span.start, id)
  Buffer { id, address: span.start, size: span.size() }
}

pub inline fn Buffers.get(self, buffer: Buffer) -> read Entry? {
  entry = try @entries.get(buffer.id)

  // Another checker's ids are the same as this one's, and mustn't lead to other bytes.
  if entry.span.start == buffer.address and entry.span.size() == buffer.size { entry } else { none }
}

internal inline fn Buffers.start_transfer(
  edit self,
  buffer: Buffer,
  device: Str,
  direction: Direction,
  span: Span,
) {
  proved require @entry(buffer.key()) is some(entry) and span.is_within(entry.span)
  claim @only_changed(old self, buffer, span, 1)
  claim (old self).entry(buffer.key()) is some(was)
    and @entry(buffer.key()) is some(now)
    and now.transfers.has_started(was.transfers, device, direction, span)
    and now.is_removed == was.is_removed

  @entries.at(buffer.id).transfers.add(device, direction, span)
}

// Ends and returns the device's transfer at this place, which has moved some of its bytes.
internal inline fn Buffers.end_transfer(
  edit self,
  buffer: Buffer,
  device: Str,
  place: Place,
  moved: Span,
) -> Transfer {
  proved require @entry(buffer.key())?.transfers.at(device, place) is not none
  claim result == (old self).entry(buffer.key())?.transfers.at(device, place)
  claim @only_changed(old self, buffer, result.span, -1)
  claim (old self).entry(buffer.key()) is some(was)
    and @entry(buffer.key()) is some(now)
    and now.transfers.has_ended(was.transfers, result)
    and now.is_removed == was.is_removed

  edit entry = @entries.at(buffer.id)
  ended = entry.transfers.remove(device, place)
  if ended.direction.writes and moved.size() > 0 {
    entry.writers.add(ended.device, moved == entry.span)
  }

  ended
}

pub fn Buffers.mark_removed(edit self, buffer: Buffer) {
  claim @only_changed(old self, buffer, Span { start: 0, end: 0 }, 0)
  claim (old self).entry(buffer.key()) is some(was)
    and @entry(buffer.key()) is some(now)
    and identical(now.transfers, was.transfers)
    and now.is_removed

  @entries.at(buffer.id).is_removed = true
}

pub fn Buffers.remove(edit self, buffer: Buffer) -> Entry? {
  claim identical(result, (old self).entry(buffer.key())) and @entry(buffer.key()) is none
  claim every id: Id<Entry> {
    id == buffer.key() or identical(@entry(id), (old self).entry(id))
  }

  claim if result is some(entry) {
    every window: Window {
      @edges_in(window) == (old self).edges_in(window) - entry.edges_in(window)
    }
  }

  if not @entries.has(buffer.id) { return none }

  // Without this step, an importer's search for this proof reaches its limit.
  proof removal_takes_its_edges(@entries.values, @entries.position_of(buffer.id))
  entry = try remove_entry(edit @entries, buffer.id)
  _ = @by_start.remove(entry.span.start)
  entry
}

// An importer can only prove this claim in a function of its own.
inline fn remove_entry(edit entries: IdMap<Entry>, id: Id<Entry>) -> Entry? {
  require entries.has(id)
  claim identical(entries.values, (old entries).values.swap_removed((old entries).position_of(id)))

  entries.remove(id)
}

// Returns the region that has this address. The first and last gaps end where `memory` does.
pub fn Buffers.region_at(self, address: Int, memory: Span) -> Region {
  before = @last_starting_by(address)
  if before is some(entry) and address < entry.span.end {
    return Region { span: entry.span, owner: entry }
  }

  var later = @by_start.iter().greater_than(address)
  start = before?.span.end else memory.start
  end = later.next()?.key else memory.end
  Region { span: Span { start, end }, owner: none }
}

// Returns where the region that has this address starts, or none if no buffer starts by then.
pub fn Buffers.region_start(self, address: Int) -> Size? {
  // No other region is taken for a buffer.
  claim every id: Id<Entry> {
    if @entry(id) is some(entry) { entry.span.has(address) == (result == entry.span.start) }
  }

  span = (try @last_starting_by(address)).span
  if address < span.end { span.start } else { span.end }
}

fn Buffers.last_starting_by(self, address: Int) -> read Entry? {
  claim if result is some(last) {
    last.span.start <= address and any id: Id<Entry> { identical(@entry(id), some(last)) }
  }

  claim every id: Id<Entry> {
    if @entry(id) is some(entry) and entry.span.start <= address {
      result is some(last) and entry.span.start <= last.span.start
    }
  }

  var earlier = @by_start.iter().at_most(address).descending()
  @entries.at((try earlier.next()).value)
}

internal spec fn Buffer.key(self) -> Id<Entry> { @id }

pub spec fn Buffers.entry(self, id: Id<Entry>) -> Entry? { @entries.get(id) }

pub spec fn Entry.edges_in(self, window: Window) -> Int {
  @span.edges_in(window) + @transfers.edges_in(window)
}

// The number of starts and ends of buffers and running parts that are strictly between two
// addresses.
pub spec fn Buffers.edges_in(self, window: Window) -> Int {
  @entries.values.sum(entry => entry.edges_in(window))
}

pub spec fn Entry.has_edge_at(self, address: Int) -> Bool {
  address == @span.start or address == @span.end or @transfers.has_end_at(address)
}

// Whether a buffer, or a running part that has any bytes, starts or ends at this address.
pub spec fn Buffers.has_edge_at(self, address: Int) -> Bool {
  any id: Id<Entry> { @entry(id) is some(entry) and entry.has_edge_at(address) }
}

// Whether every buffer is where it was, the others haven't changed at all, and this one has `more`
// transfers of the span than it had.
pub spec fn Buffers.only_changed(
  self,
  before: Buffers,
  buffer: Buffer,
  span: Span,
  more: Int,
) -> Bool {
  whole = before.entry(buffer.id)?.span else return false
  @entry(buffer.id)?.span == whole
    and every id: Id<Entry> { id == buffer.id or identical(@entry(id), before.entry(id)) }
    and every window: Window {
      @edges_in(window) == before.edges_in(window) + more * part_edges(whole, span, window)
    }
}

proof fn removal_takes_its_edges(entries: [Entry], position: Int) {
  require 0 <= position < entries.size
  claim every window: Window {
    entries.swap_removed(position).sum(entry => entry.edges_in(window))
      == entries.sum(entry => entry.edges_in(window)) - entries[position].edges_in(window)
  }
}

pub proof fn edges_have_buffers(buffers: Buffers, window: Window) {
  claim buffers.edges_in(window) >= 0
  claim (buffers.edges_in(window) > 0)
    == any address: Int { window.splits(address) and buffers.has_edge_at(address) }

  prove every at in 0..buffers.entries.values.size {
    identical(buffers.entry(buffers.entries.id_at(at)), some(buffers.entries.values[at]))
  }

  prove every entry in buffers.entries.values {
    entry.edges_in(window) >= 0
      and (entry.edges_in(window) > 0)
        == any address: Int { window.splits(address) and entry.has_edge_at(address) }
  } by {
    transfers.edges_have_parts(entry.transfers, window)
  }
}

// Whether a running transfer holds the byte at this address in this way.
pub spec fn Buffers.is_lent(self, loan: Loan, address: Int) -> Bool {
  any id: Id<Entry> {
    @entry(id) is some(entry) and entry.transfers.is_lent(loan, address)
  }
}
