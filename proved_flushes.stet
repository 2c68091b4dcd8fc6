// A forgotten flush is reported by a whole Checker, whatever else is flushed meanwhile. This file
// is only here for its proof.
import ./bufcheck { Buffer, Checker, Direction, Problem, Span }
import ./line { Action, Line, Mask }
import ./proved { line_stays_within, without_masks }
import ./proved_calls { Call, effect, follow, has_followed, span_of }
import ./shadow { byte_mask }

// Stores some bytes of a buffer that no device is writing, and makes any calls but those that flush
// any of the buffer, remove it or have a device write it. The store and the calls may be mistakes.
// Returns whether a device's read or update of the buffer is then accepted, and gets a report that
// a flush is missing.
pub fn forget_to_flush(
  take checker: Checker,
  buffer: Buffer,
  stored: Span,
  calls: [Call],
  device: Str,
  is_update: Bool,
) -> ProofOnly<Bool> {
  proved require checker.can_start(buffer, stored.start - buffer.address, stored.size()),
    stored.size() > 0
  proved require checker.entry(buffer) is some(entry) and not entry.is_written()
  claim result

  spec start = checker
  spec index = checker.lines().grid().index_of(stored.start)
  if not follow(edit checker, :store(stored)) { return proof_only(true) }
  proof store_is_owed(start, checker, buffer, stored, index)
  for call in calls {
    // Some of the stored bytes are still dirty, discarded, or only flushed by a neighbor.
    invariant owes_flush(checker, buffer, stored, index)

    if not is_excuse(call, buffer) {
      keep_owing(edit checker, call, buffer, proof_only(stored), proof_only(index))
    }
  }

  direction: Direction = if is_update { :update } else { :read }
  proof debt_is_found(checker, buffer, stored, index, bufcheck.checked_as(direction))
  was_made = follow(edit checker, :start(device, direction, buffer))
  proof_only(
    was_made
      and any problem: Problem { problem.missing == :flush and checker.has_reported(problem) }
  )
}

inline fn is_excuse(call: Call, buffer: Buffer) -> Bool {
  match call {
    :flush(bytes) => max(bytes.start, buffer.address) < min(bytes.end, buffer.address + buffer.size)
    :remove_buffer(other) | :start(_, :write | :update, other) => other == buffer
    else => false
  }
}

// `own` has the buffer's bytes in the line. If that's all of them, the line has no masks.
spec fn is_owed(line: Line, stored: Mask, own: Mask, whole: Mask) -> Bool {
  carried = if own == whole { 0 } else { line.carried }
  stored != 0
    and stored & ~own == 0
    and own & ~whole == 0
    and line.is_within(whole)
    and own & line.writing == 0
    and stored & ~(line.dirty | line.discarded_or_maybe() | carried) == 0
}

spec fn owes_flush(checker: Checker, buffer: Buffer, stored: Span, index: Int) -> Bool {
  grid = checker.lines().grid()
  checker.can_start(buffer, 0, buffer.size)
    and is_owed(
      checker.lines().line_at(index),
      grid.bytes_in(stored, index),
      grid.bytes_in(span_of(checker, buffer), index),
      byte_mask(0, grid.line_size),
    )
}

fn keep_owing(
  edit checker: Checker,
  call: Call,
  _buffer: Buffer,
  _stored: ProofOnly<Span>,
  _index: ProofOnly<Int>,
) {
  proved require owes_flush(checker, _buffer, _stored, _index), not is_excuse(call, _buffer)
  claim owes_flush(checker, _buffer, _stored, _index)

  was_made = follow(edit checker, call)
  proof if was_made {
    call_keeps_debt(old checker, checker, call, _buffer, _stored, _index)
  }
}

proof fn store_is_owed(before: Checker, now: Checker, buffer: Buffer, stored: Span, index: Int) {
  require before.can_start(buffer, stored.start - buffer.address, stored.size()), stored.size() > 0
  require before.lines().grid().has(index, stored.start), has_followed(before, now, :store(stored))
  require before.entry(buffer) is some(entry) and not entry.is_written()
  claim owes_flush(now, buffer, stored, index)

  grid = before.lines().grid()
  line = before.lines().line_at(index)
  bytes = grid.bytes_in(stored, index)
  own = grid.bytes_in(span_of(before, buffer), index)
  whole = byte_mask(0, grid.line_size)
  bufcheck.can_lend(before, buffer, span_of(before, buffer), :start_read)
  bufcheck.can_lend(now, buffer, span_of(before, buffer), :start_read)
  shadow.compare_bytes(grid, stored, span_of(before, buffer), index)
  bufcheck.only_writes_are_marked(before, buffer, index)
  store_makes_debt(line, bytes, own, whole)
  packing_keeps_debt(line.after(:store, bytes), bytes, own, whole)
  prove is_owed(before.lines().line_after(index, :store, stored), bytes, own, whole)
  packing_keeps_debt(before.lines().line_after(index, :store, stored), bytes, own, whole)
}

proof fn call_keeps_debt(
  before: Checker,
  now: Checker,
  call: Call,
  buffer: Buffer,
  stored: Span,
  index: Int,
) {
  require owes_flush(before, buffer, stored, index),
    not is_excuse(call, buffer),
    has_followed(before, now, call)
  claim owes_flush(now, buffer, stored, index)

  grid = before.lines().grid()
  line = before.lines().line_at(index)
  done = effect(before, now, call)
  bytes = grid.bytes_in(done.bytes, index)
  owed = grid.bytes_in(stored, index)
  own = grid.bytes_in(span_of(before, buffer), index)
  whole = byte_mask(0, grid.line_size)
  bufcheck.can_lend(before, buffer, span_of(before, buffer), :start_read)
  bufcheck.can_lend(now, buffer, span_of(before, buffer), :start_read)
  bufcheck.writes_are_marked(before, buffer, index)
  prove own != 0 and not (before.entry(buffer) is some(entry) and entry.is_written())
  if call is :start(_, _, other) { bufcheck.buffers_are_apart(before, buffer, other) }
  if call is :finish(_, other) { bufcheck.buffers_are_apart(before, buffer, other) }
  prove if done.action is :flush | :start_write | :start_update | :end_write {
    not done.bytes.overlaps(span_of(before, buffer))
  } by {
    cases call
  }

  shadow.compare_bytes(grid, done.bytes, span_of(before, buffer), index)
  if bytes != 0 {
    action_keeps_debt(line, done.action, bytes, owed, own, whole)
    packing_keeps_debt(line.after(done.action, bytes), owed, own, whole)
  }

  prove is_owed(before.lines().line_after(index, done.action, done.bytes), owed, own, whole)
  packing_keeps_debt(before.lines().line_after(index, done.action, done.bytes), owed, own, whole)
}

proof fn store_makes_debt(line: Line, bytes: Mask, own: Mask, whole: Mask) {
  require bytes != 0, bytes & ~own == 0, own & ~whole == 0, line.is_within(whole)
  require own & line.writing == 0
  claim is_owed(line.after(:store, bytes), bytes, own, whole)
}

proof fn action_keeps_debt(
  line: Line,
  action: Action,
  bytes: Mask,
  stored: Mask,
  own: Mask,
  whole: Mask,
) {
  require is_owed(line, stored, own, whole), bytes != 0, bytes & ~whole == 0
  require bytes & own == 0 or action is not :flush | :start_write | :start_update | :end_write
  claim is_owed(line.after(action, bytes), stored, own, whole)

  // Taking its parts one at a time keeps the search short.
  proof {
    next = line.after(action, bytes)
    line_stays_within(line, action, bytes, whole)
    prove own & next.writing == 0 by { cases action }
    prove stored & ~(next.dirty | next.discarded_or_maybe() | next.carried) == 0 by { cases action }
    prove own != whole or stored & ~(next.dirty | next.discarded_or_maybe()) == 0 by {
      cases action
    }
  }
}

proof fn packing_keeps_debt(line: Line, stored: Mask, own: Mask, whole: Mask) {
  require is_owed(line, stored, own, whole)
  claim if own == whole { is_owed(without_masks(line, whole), stored, own, whole) }
}

proof fn debt_is_found(checker: Checker, buffer: Buffer, stored: Span, index: Int, action: Action) {
  require owes_flush(checker, buffer, stored, index), action is :device_read | :start_update

  spec bytes = span_of(checker, buffer)
  claim checker.lines().line_has(index, :unflushed_read, action, bytes)
    or checker.lines().line_has(index, :discarded_read, action, bytes)
    or checker.lines().line_has(index, :maybe_discarded_read, action, bytes)
    or checker.lines().line_has(index, :flushed_by_neighbor, action, bytes)
}
