// Shadows memory that's shared by a simulated processor and devices, and catches missing cache
// flushes and buffers that are touched during a transfer.
//
// A simulator tells a Checker of each load, store, flush, invalidation and transfer, and takes its
// reports. It doesn't tell it of evictions, since a driver has to be right whenever they come.

pub module

part claims, proofs/bufcheck

import idmap { Id }
import ./buffers { Buffers, Entry, Writers, edges_have_buffers }
import ./line { Action, Line, Loan, agrees }
import ./monitor { Monitor, has_report }
import ./problem
import ./refusal
import ./release { line_once_ended, release }
import ./repeats { Mistake, Stretch, tells_of }
import ./report
import ./shadow { Shadow }
import ./span
import ./transfer { Transfer, start_of }
import ./transfers { Place, Transfers }

pub type Buffer = buffers.Buffer
pub type Direction = transfer.Direction
pub type Kind = problem.Kind
pub type Missing = problem.Missing
pub type Operation = report.Operation
pub type Problem = problem.Problem
pub type Refusal = refusal.Refusal
pub type Report = report.Report
pub type Span = span.Span
pub type Start = report.Start

const address_space = Span { start: 0, end: 1 << 56 }

pub type Checker { monitor: Monitor, buffers: Buffers = Buffers.new() }
  claim counts_edges(@monitor.shadow, @buffers)
  claim marks_loans(@monitor.shadow, @buffers)
  claim every step: Int {
    every problem: Problem {
      step <= @monitor.step or not has_report(@monitor.reports, step, problem)
    }
  }
  // Whatever a stretch would leave out has a report that hasn't been taken.
  claim every mistake in @monitor.stretch.told { tells_of(@monitor.reports, mistake, @buffers) }
  // Any other call ends a stretch.
  claim every method except [load, store, load_or_store] {
    if succeeds { @monitor.stretch.told.is_empty() }
  }
  // A call that's refused changes nothing.
  claim every method except [take_reports, forget] {
    if fails { identical(self, old self) }
  }
  // Only `take_reports` loses a report.
  claim every method except [take_reports] {
    every step: Int {
      every problem: Problem {
        has_report(@monitor.reports, step, problem)
          or not has_report(old @monitor.reports, step, problem)
      }
    }
  }

// Watches `size` bytes of memory at `address`, with nothing dirty in the cache. It allocates a byte
// for each line.
pub fn Checker.new(address: Int, size: Int, line_size: Int = 64) -> Checker fails Refusal {
  claim succeeds == can_exist(address, size, line_size)
  claim if succeeds {
    result.lines().memory == Span { start: address, end: address + size }
      and result.lines().line_size == line_size
      and result.reports().is_empty()
  }

  claim if succeeds {
    every index: Int { result.lines().line_at(index) == Line {} }
      and every buffer: Buffer { result.entry(buffer) is none }
  }

  if not (1 <= line_size <= shadow.max_line_size and line_size.is_power_of_two()) {
    fail :bad_line_size
  }

  memory = address_space.part(address, size) else fail :bad_memory
  if address % line_size != 0 or size % line_size != 0 { fail :bad_memory }
  Checker { monitor: Monitor { shadow: Shadow.new(memory, line_size) } }
}

// Names some bytes that can be handed to devices. Add a buffer before you store in it: in a line
// that it shares, an earlier store may have been to any of the bytes.
pub fn Checker.add_buffer(edit self, name: Str, address: Int, size: Int) -> Buffer fails Refusal {
  claim succeeds == (old self).can_add(address, size)
  claim if succeeds {
    result.address == address and result.size == size and @has_added(old self, result)
  }

  bytes = @span_of(address, size)
  writers: Writers = if @monitor.shadow.lacks_invalidation(bytes) { :unknown } else { :nobody }
  buffer = @buffers.add(name, bytes, writers)
  @monitor.stretch.end()
  @monitor.shadow.add_edges(bytes)
  proof shadow.same_loans(old @monitor.shadow, @monitor.shadow)
  buffer
}

// Frees a buffer's bytes for another buffer. What the cache may hold of them isn't forgotten.
// If a device still has the buffer, that's reported, and it stays until its transfers finish.
pub fn Checker.remove_buffer(edit self, buffer: Buffer) fails Refusal {
  claim succeeds == (old self).can_start(buffer, 0, 0)
  claim if succeeds { @has_removed(old self, buffer) }

  entry = @buffers.get(buffer) else fail :unknown_buffer
  if entry.is_removed { fail :unknown_buffer }
  @monitor.begin_step()
  proof shadow.lines_are_kept(@monitor.shadow)
  if entry.transfers.is_empty() {
    @forget(buffer)
  } else {
    @monitor.report_removal(entry)
    @buffers.mark_removed(buffer)
  }
}

// A series of loads and stores is a stretch, which any other call that edits the checker ends. It
// only gets its first report of each problem, buffer and device, but every `touched_while_written`.
pub fn Checker.load(edit self, address: Int, size: Int) fails Refusal {
  claim succeeds == (old self).has_bytes(address, size)
  claim if succeeds {
    @has_watched(old self, :load, Span { start: address, end: address + size })
      and @has_continued_stretch(old self)
  }

  bytes = @span_of(address, size)
  @load_or_store(:load, bytes, () => :load(bytes))
}

// It leaves out repeated reports, as `load` does.
pub fn Checker.store(edit self, address: Int, size: Int) fails Refusal {
  claim succeeds == (old self).has_bytes(address, size)
  claim if succeeds {
    @has_watched(old self, :store, Span { start: address, end: address + size })
      and @has_continued_stretch(old self)
  }

  bytes = @span_of(address, size)
  @load_or_store(:store, bytes, () => :store(bytes))
}

// Writes back each dirty line that has any of these bytes. The lines stay in the cache.
pub fn Checker.flush(edit self, address: Int, size: Int) fails Refusal {
  claim succeeds == (old self).has_bytes(address, size)
  claim if succeeds {
    @has_watched(old self, :flush, Span { start: address, end: address + size })
  }

  bytes = @span_of(address, size)
  @monitor.begin_step()
  was_needed = @monitor.apply(:flush, bytes, @buffers, () => :flush(bytes))
  proof shadow.loans_after(old @monitor.shadow, @monitor.shadow, :flush, bytes)
  if size > 0 and not was_needed { @monitor.report_needless_flush(bytes, @buffers) }
}

// Drops each line that has any of these bytes, without writing it back. That's no mistake in
// itself, but it's reported if someone later reads a store that it discarded.
pub fn Checker.invalidate(edit self, address: Int, size: Int) fails Refusal {
  claim succeeds == (old self).has_bytes(address, size)
  claim if succeeds {
    @has_watched(old self, :invalidate, Span { start: address, end: address + size })
  }

  bytes = @span_of(address, size)
  @monitor.begin_step()
  @monitor.shadow.mark(:invalidate, bytes)
  proof {
    lines_are_even(old @monitor.shadow, old @monitor.shadow, @buffers)
    shadow.loans_after(old @monitor.shadow, @monitor.shadow, :invalidate, bytes)
  }
}

// A device starts to read a buffer from memory. Until it finishes, the buffer may only be read.
pub fn Checker.start_read(edit self, device: Str, buffer: Buffer) fails Refusal {
  claim succeeds == (old self).can_start(buffer, 0, buffer.size)
  claim if succeeds {
    @has_started(old self, device, :read, buffer, 0, buffer.size)
  }

  @start(device, :read, buffer, 0, buffer.size)
}

// The same, but the device has just the `size` bytes at `offset` in the buffer.
pub fn Checker.start_read_part(edit self, device: Str, buffer: Buffer, offset: Int, size: Int)
    fails Refusal {
  claim succeeds == (old self).can_start(buffer, offset, size)
  claim if succeeds { @has_started(old self, device, :read, buffer, offset, size) }

  @start(device, :read, buffer, offset, size)
}

// A device starts to write a buffer in memory. Until it finishes, nobody may touch the buffer.
pub fn Checker.start_write(edit self, device: Str, buffer: Buffer) fails Refusal {
  claim succeeds == (old self).can_start(buffer, 0, buffer.size)
  claim if succeeds {
    @has_started(old self, device, :write, buffer, 0, buffer.size)
  }

  @start(device, :write, buffer, 0, buffer.size)
}

// The same, but the device has just the `size` bytes at `offset` in the buffer.
pub fn Checker.start_write_part(edit self, device: Str, buffer: Buffer, offset: Int, size: Int)
    fails Refusal {
  claim succeeds == (old self).can_start(buffer, offset, size)
  claim if succeeds { @has_started(old self, device, :write, buffer, offset, size) }

  @start(device, :write, buffer, offset, size)
}

// A device starts to read a buffer and write it in place, so the rules for both apply.
pub fn Checker.start_update(edit self, device: Str, buffer: Buffer) fails Refusal {
  claim succeeds == (old self).can_start(buffer, 0, buffer.size)
  claim if succeeds {
    @has_started(old self, device, :update, buffer, 0, buffer.size)
  }

  @start(device, :update, buffer, 0, buffer.size)
}

// The same, but the device has just the `size` bytes at `offset` in the buffer.
pub fn Checker.start_update_part(edit self, device: Str, buffer: Buffer, offset: Int, size: Int)
    fails Refusal {
  claim succeeds == (old self).can_start(buffer, offset, size)
  claim if succeeds {
    @has_started(old self, device, :update, buffer, offset, size)
  }

  @start(device, :update, buffer, offset, size)
}

// Ends the device's oldest transfer of the buffer, in full. Call it when the driver learns of the
// end, and not when the device happens to get there, or a missing wait could go unseen.
pub fn Checker.finish(edit self, device: Str, buffer: Buffer) fails Refusal {
  claim succeeds == (old self).transfers(buffer).any(transfer => transfer.device == device)
  claim if succeeds {
    (old self).oldest(device, buffer) is some(ended)
      and @has_finished(old self, buffer, ended, ended.span)
  }

  entry = @buffers.get(buffer) else fail :unknown_buffer
  found = entry.transfers.oldest(device) else fail :no_transfer
  @end(buffer, device, found.place, found.span)
}

// Ends the device's oldest transfer that starts at `offset` in the buffer, and says that it only
// moved its first `size` bytes. All of its bytes are released, but only those need an invalidation.
pub fn Checker.finish_part(edit self, device: Str, buffer: Buffer, offset: Int, size: Int)
    fails Refusal {
  spec oldest = (old self).oldest_at(device, buffer, offset)
  claim succeeds == (oldest is some(ended) and 0 <= size <= ended.span.size())
  claim if succeeds {
    oldest is some(ended)
      and ended.span.part(ended.span.start, size) is some(moved)
      and @has_finished(old self, buffer, ended, moved)
  }

  entry = @buffers.get(buffer) else fail :unknown_buffer
  if not 0 <= offset <= entry.span.size() { fail :no_transfer }
  start = entry.span.start + offset
  found = entry.transfers.oldest_at(device, start) else fail :no_transfer
  moved = found.span.part(start, size) else fail :outside_transfer
  @end(buffer, device, found.place, moved)
}

// The reports that haven't been taken yet, oldest first.
pub fn Checker.reports(self) -> [Report] { @monitor.reports }

// Returns the reports so far, oldest first, and forgets them. That ends a stretch.
pub fn Checker.take_reports(edit self) -> List<Report> {
  claim result == (old self).reports() and @reports().is_empty()
  claim identical(@lines(), (old self).lines()) and identical(@buffers, old @buffers)

  @monitor.stretch.end()
  replace(edit @monitor.reports, [])
}

// The number of lines that have byte masks.
pub fn Checker.masked_lines(self) -> Size { @monitor.shadow.masked_lines() }

inline fn Checker.load_or_store(
  edit self,
  action: Action,
  bytes: Span,
  operation: fn() -> Operation,
) {
  proved require action is :load | :store
  claim @has_watched(old self, action, bytes) and @has_continued_stretch(old self)

  @monitor.step += 1
  first = @monitor.reports.size
  _ = @monitor.apply(action, bytes, @buffers, operation)
  proof shadow.loans_after(old @monitor.shadow, @monitor.shadow, action, bytes)
  spec applied = @monitor.reports
  proof earlier_reports_stay(old self, applied)
  if @monitor.reports.size > first {
    @monitor.stretch.drop_repeats(edit @monitor.reports, first, @buffers)
  }

  proof stretch_goes_on(old self, applied, @monitor.reports, @monitor.stretch)
}

fn Checker.start(
  edit self,
  device: Str,
  direction: Direction,
  buffer: Buffer,
  offset: Int,
  size: Int,
) fails Refusal {
  claim succeeds == (old self).can_start(buffer, offset, size)
  claim if succeeds {
    @has_started(old self, device, direction, buffer, offset, size)
  }

  entry = @buffers.get(buffer) else fail :unknown_buffer
  if entry.is_removed { fail :unknown_buffer }
  if not 0 <= offset <= entry.span.size() { fail :outside_buffer }
  bytes = entry.span.part(entry.span.start + offset, size) else fail :outside_buffer
  @monitor.begin_step()

  if entry.transfers.has_edges(bytes) { @monitor.shadow.add_edges(bytes) }
  spec edged = @monitor.shadow
  _ = @monitor.apply(start_of(direction), bytes, @buffers, () => :transfer(Start {
    device,
    direction,
    buffer: entry.name,
  }))

  // This comes last, so that a report names a device that had the bytes first.
  @buffers.start_transfer(buffer, device, direction, bytes)
  proof {
    start_keeps_loans(old self, edged, @monitor.shadow, @buffers, buffer, device, direction, bytes)
    start_is_complete(old self, self, device, direction, buffer, offset, size, bytes)
  }
}

// Ends the device's running transfer that's kept at this place.
inline fn Checker.end(edit self, buffer: Buffer, device: Str, place: Place, moved: Span) {
  proved require @entry(buffer)?.transfers.at(device, place) is some(ended)
    and moved.start == ended.span.start
    and moved.end <= ended.span.end

  claim (old self).entry(buffer)?.transfers.at(device, place) is some(ended)
    and @has_finished(old self, buffer, ended, moved)

  claim every step: Int {
    every problem: Problem {
      has_report(@monitor.reports, step, problem) == has_report(old @monitor.reports, step, problem)
    }
  }

  @monitor.begin_step()
  ended = @buffers.end_transfer(buffer, device, place, moved)
  entry = @buffers.get(buffer) else panic("the caller found it")
  proof end_can_release(old self, buffer, entry.transfers, ended, moved)
  release(edit @monitor.shadow, ended, moved, entry.transfers)

  spec released = @monitor.shadow
  proof end_keeps_loans(old self, released, @buffers, buffer, ended)
  proof shadow.lines_are_kept(released)
  if entry.transfers.has_edges(ended.span) { @monitor.shadow.remove_edges(ended.span) }
  proof {
    prove counts_edges(@monitor.shadow, @buffers)
    packing_keeps_loans(released, @monitor.shadow, @buffers)
    prove @has_released(old self, buffer, ended, moved)
  }

  spec kept = self
  if entry.is_removed and entry.transfers.is_empty() {
    @forget(buffer)
    proof forgetting_keeps_release(old self, kept, self, buffer, ended, moved)
  }

  prove @has_finished(old self, buffer, ended, moved)
}

fn Checker.forget(edit self, buffer: Buffer) {
  proved require @buffers.entry(buffer.key()) is some(entry) and entry.transfers.all.is_empty()
  proved require @monitor.stretch.told.is_empty()
  claim @monitor.step == old @monitor.step and @monitor.reports == old @monitor.reports
  claim @lines().has_same_loans((old self).lines())
  claim every index: Int {
    @lines().line_at(index) == @lines().kept(index, (old self).lines().line_at(index))
      and @lines().edges_in(index) <= (old self).lines().edges_in(index)
  }

  claim @buffers.entry(buffer.key()) is none
  claim every id: Id<buffers.Entry> {
    id == buffer.key() or identical(@buffers.entry(id), (old @buffers).entry(id))
  }

  entry = @buffers.remove(buffer) else panic("the caller found it")
  @monitor.shadow.remove_edges(entry.span)
  prove marks_loans(old @monitor.shadow, @buffers)
  proof packing_keeps_loans(old @monitor.shadow, @monitor.shadow, @buffers)
}

inline fn Checker.span_of(self, address: Int, size: Int) -> Span fails Refusal {
  @monitor.shadow.memory.part(address, size) else fail :outside_memory
}
