// The driver's buffers, which never overlap.
import idmap { Id, IdMap }
import sorted { SortedMap }
import ./refusal { Refusal }
import ./span { Span }

// Refers to a buffer. Use it only with the checker that it came from.
pub type Buffer { id: Id<Entry>, pub readonly address: Size, pub readonly size: Size }

// What a device does with a buffer's bytes. An update reads them and writes them.
pub table Direction | writes: Bool {
  read              | false
  write             | true
  update            | true
}

pub data Transfer { device: Text, direction: Direction }

pub data Entry {
  name: Text,
  span: Span,
  // Those that haven't finished, oldest first. Any number of devices may read at once.
  transfers: List<Transfer> = [],
  last_writer: Text? = none,
  // The driver has removed it, and it only stays until its transfers finish.
  is_removed: Bool = false,
}

// Returns the device of the oldest running transfer that only reads.
pub fn Entry.reader(self) -> Str? {
  @transfers.first_where(transfer => not transfer.direction.writes)?.device
}

// Returns the device of the oldest running transfer that writes.
pub fn Entry.writer(self) -> Str? {
  @transfers.first_where(transfer => transfer.direction.writes)?.device
}

pub spec fn Entry.is_read(self) -> Bool {
  any transfer in @transfers { not transfer.direction.writes }
}

pub spec fn Entry.is_written(self) -> Bool {
  any transfer in @transfers { transfer.direction.writes }
}

pub type Buffers {
  entries: IdMap<Entry> = IdMap.new(),
  by_start: SortedMap<Int, Id<Entry>> = SortedMap.new(),
}

// A whole buffer, or all of a gap between buffers.
pub data Region { span: Span, owner: read Entry? }

pub fn Buffers.new() -> Buffers { Buffers {} }

pub fn Buffers.add(edit self, name: Str, span: Span) -> Buffer fails Refusal {
  if span.size() == 0 { fail :empty_buffer }
  if @last_starting_by(span.end - 1) is some(other) and other.span.end > span.start {
    fail :overlaps(other.name)
  }

  id = @entries.add(Entry { name, span })
  _ = @by_start.put(span.start, id)
  Buffer { id, address: span.start, size: span.size() }
}

pub fn Buffers.get(self, buffer: Buffer) -> edit Entry? {
  edit entry = try @entries.get(buffer.id)

  // Another checker's ids are the same as this one's, and mustn't lead to other bytes.
  if entry.span.start == buffer.address and entry.span.size() == buffer.size { entry } else { none }
}

pub fn Buffers.remove(edit self, buffer: Buffer) -> Entry? {
  entry = try @entries.remove(buffer.id)
  _ = @by_start.remove(entry.span.start)
  entry
}

// Returns the region that has this address. The first and last gaps end where `memory` does.
pub fn Buffers.region_at(self, address: Int, memory: Span) -> Region {
  before = @last_starting_by(address)
  if before is some(entry) and address < entry.span.end {
    return Region { span: entry.span, owner: entry }
  }

  var later = @by_start.iter().greater_than(address)
  start = before?.span.end else memory.start
  end = later.next()?.key else memory.end
  Region { span: Span { start, end }, owner: none }
}

fn Buffers.last_starting_by(self, address: Int) -> read Entry? {
  var earlier = @by_start.iter().at_most(address).descending()
  @entries.at((try earlier.next()).value)
}
