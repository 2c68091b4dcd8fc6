// A forgotten flush is reported by a whole Checker, whatever else is flushed meanwhile, and one
// that was made isn't. This file is only here for its proofs.
import ./bufcheck { Buffer, Checker, Direction, Problem, Refusal, Span }
import ./line { Action, Line, Mask }
import ./proved { line_stays_within, without_masks }
import ./proved_calls { Call, effect, follow, has_followed, span_of }
import ./shadow { byte_mask }
import ./transfer { start_of }

// Stores some bytes, of which some are in a buffer that no device is writing. Then makes any calls
// but those that flush any of the buffer, remove it or have a device write it, or that invalidate
// any of it if `direction` is a write. The store and the calls may be mistakes. Returns whether a
// transfer of the buffer is then accepted, and gets a report that a flush is missing.
pub fn forget_to_flush(
  take checker: Checker,
  buffer: Buffer,
  stored: Span,
  calls: [Call],
  device: Str,
  direction: Direction,
) -> ProofOnly<Bool> {
  proved require checker.can_start(buffer, 0, buffer.size), reaches(stored, buffer)
  proved require checker.entry(buffer) is some(entry) and not entry.is_lent(:writing)
  claim result

  spec start = checker
  spec index = checker.lines().grid().index_of(max(stored.start, buffer.address))
  if not follow(edit checker, :store(stored)) { return proof_only(true) }
  proof store_is_owed(start, checker, buffer, stored, index, direction)
  for call in calls {
    // Some of the stored bytes are still dirty, discarded, or only cleaned by a neighbor.
    invariant owes_flush(checker, buffer, stored, index, direction)

    if not is_excuse(call, buffer, direction) {
      keep_owing(edit checker, call, buffer, proof_only(stored), proof_only(index), direction)
    }
  }

  proof debt_is_found(checker, buffer, stored, index, direction)
  was_made = follow(edit checker, :start(device, direction, buffer))
  proof_only(
    was_made
      and any problem: Problem { problem.missing == :flush and checker.has_reported(problem) }
  )
}

// Flushes or invalidates all of a buffer, whatever its past, and lets a device start to write it.
// Returns whether that write is spared the warning about a neighbor. It fails if a call is refused.
pub fn clean_and_write(
  take checker: Checker,
  buffer: Buffer,
  is_flush: Bool,
  device: Str,
) -> ProofOnly<Bool> fails Refusal {
  claim if succeeds { result }

  spec start = checker
  if is_flush {
    checker.flush(buffer.address, buffer.size)
  } else {
    checker.invalidate(buffer.address, buffer.size)
  }

  spec cleaned = checker
  checker.start_write(device, buffer)
  proof {
    bytes = span_of(cleaned, buffer)
    nothing_is_left(start, cleaned, if is_flush { :flush } else { :invalidate }, bytes)
    prove checker.has_found(cleaned, :start_write, bytes)
  }

  proof_only(not checker.has_reported(:cleaned_by_neighbor))
}

proof fn nothing_is_left(before: Checker, now: Checker, action: Action, bytes: Span) {
  require action is :flush | :invalidate, now.has_applied(before, action, bytes)
  require now.lines().grid() == before.lines().grid()
  claim every index: Int {
    not now.lines().line_has(index, :cleaned_by_neighbor, :start_write, bytes)
  }
}

inline fn reaches(bytes: Span, buffer: Buffer) -> Bool {
  max(bytes.start, buffer.address) < min(bytes.end, buffer.address + buffer.size)
}

inline fn is_excuse(call: Call, buffer: Buffer, direction: Direction) -> Bool {
  match call {
    :flush(bytes) => reaches(bytes, buffer)
    :invalidate(bytes) => direction is :write and reaches(bytes, buffer)
    :remove_buffer(other) | :start(_, :write | :update, other) => other == buffer
    else => false
  }
}

// The stores for which a transfer would be told that a flush is missing.
spec fn debts(line: Line, is_shared: Bool, direction: Direction) -> Mask {
  match (direction, is_shared) {
    (:write, false) => line.dirty
    (:write, true) => line.dirty | line.cleaned
    (_, false) => line.dirty | line.discarded_or_maybe()
    (_, true) => line.dirty | line.discarded_or_maybe() | line.carried
  }
}

// `own` has the buffer's bytes in the line. If that's all of them, the line has no masks.
spec fn is_owed(line: Line, stored: Mask, own: Mask, whole: Mask, direction: Direction) -> Bool {
  stored != 0
    and stored & ~own == 0
    and own & ~whole == 0
    and line.is_within(whole)
    and own & line.writing == 0
    and stored & ~debts(line, own != whole, direction) == 0
}

spec fn owes_flush(
  checker: Checker,
  buffer: Buffer,
  stored: Span,
  index: Int,
  direction: Direction,
) -> Bool {
  grid = checker.lines().grid()
  own = grid.bytes_in(span_of(checker, buffer), index)
  checker.can_start(buffer, 0, buffer.size)
    and is_owed(
      checker.lines().line_at(index),
      grid.bytes_in(stored, index) & own,
      own,
      byte_mask(0, grid.line_size),
      direction,
    )
}

fn keep_owing(
  edit checker: Checker,
  call: Call,
  _buffer: Buffer,
  _stored: ProofOnly<Span>,
  _index: ProofOnly<Int>,
  _direction: Direction,
) {
  proved require owes_flush(checker, _buffer, _stored, _index, _direction),
    not is_excuse(call, _buffer, _direction)
  claim owes_flush(checker, _buffer, _stored, _index, _direction)

  was_made = follow(edit checker, call)
  proof if was_made {
    call_keeps_debt(old checker, checker, call, _buffer, _stored, _index, _direction)
  }
}

proof fn store_is_owed(
  before: Checker,
  now: Checker,
  buffer: Buffer,
  stored: Span,
  index: Int,
  direction: Direction,
) {
  require before.can_start(buffer, 0, buffer.size), reaches(stored, buffer)
  require before.lines().grid().has(index, max(stored.start, buffer.address))
  require has_followed(before, now, :store(stored))
  require before.entry(buffer) is some(entry) and not entry.is_lent(:writing)
  claim owes_flush(now, buffer, stored, index, direction)

  grid = before.lines().grid()
  line = before.lines().line_at(index)
  bytes = grid.bytes_in(stored, index)
  own = grid.bytes_in(span_of(before, buffer), index)
  whole = byte_mask(0, grid.line_size)
  bufcheck.can_lend(before, buffer, span_of(before, buffer), :start_read)
  bufcheck.can_lend(now, buffer, span_of(before, buffer), :start_read)
  shadow.spans_meet(grid, stored, span_of(before, buffer), index, max(stored.start, buffer.address))
  bufcheck.only_writes_are_marked(before, buffer, index)
  store_makes_debt(line, bytes, own, whole, direction)
  packing_keeps_debt(line.after(:store, bytes), bytes & own, own, whole, direction)
  prove is_owed(
    before.lines().line_after(index, :store, stored),
    bytes & own,
    own,
    whole,
    direction,
  )
  packing_keeps_debt(
    before.lines().line_after(index, :store, stored),
    bytes & own,
    own,
    whole,
    direction,
  )
}

proof fn call_keeps_debt(
  before: Checker,
  now: Checker,
  call: Call,
  buffer: Buffer,
  stored: Span,
  index: Int,
  direction: Direction,
) {
  require owes_flush(before, buffer, stored, index, direction),
    not is_excuse(call, buffer, direction),
    has_followed(before, now, call)
  claim owes_flush(now, buffer, stored, index, direction)

  grid = before.lines().grid()
  line = before.lines().line_at(index)
  done = effect(before, now, call)
  bytes = grid.bytes_in(done.bytes, index)
  own = grid.bytes_in(span_of(before, buffer), index)
  owed = grid.bytes_in(stored, index) & own
  whole = byte_mask(0, grid.line_size)
  bufcheck.can_lend(before, buffer, span_of(before, buffer), :start_read)
  bufcheck.can_lend(now, buffer, span_of(before, buffer), :start_read)
  bufcheck.writes_are_marked(before, buffer, index)
  prove own != 0 and not (before.entry(buffer) is some(entry) and entry.is_lent(:writing))
  if call is :start(_, _, other) { bufcheck.buffers_are_apart(before, buffer, other) }
  if call is :finish(_, other) { bufcheck.buffers_are_apart(before, buffer, other) }
  prove if settles(done.action, direction) { not done.bytes.overlaps(span_of(before, buffer)) } by {
    cases call
  }

  shadow.compare_bytes(grid, done.bytes, span_of(before, buffer), index)
  if bytes != 0 {
    action_keeps_debt(line, done.action, bytes, owed, own, whole, direction)
    packing_keeps_debt(line.after(done.action, bytes), owed, own, whole, direction)
  }

  prove is_owed(
    before.lines().line_after(index, done.action, done.bytes),
    owed,
    own,
    whole,
    direction,
  )
  packing_keeps_debt(
    before.lines().line_after(index, done.action, done.bytes),
    owed,
    own,
    whole,
    direction,
  )
}

proof fn store_makes_debt(line: Line, bytes: Mask, own: Mask, whole: Mask, direction: Direction) {
  require bytes & own != 0, bytes & ~whole == 0, own & ~whole == 0, line.is_within(whole)
  require own & line.writing == 0
  claim is_owed(line.after(:store, bytes), bytes & own, own, whole, direction)
}

// Whether an action on the buffer's own bytes may pay its debt.
spec fn settles(action: Action, direction: Direction) -> Bool {
  action is :flush | :start_write | :start_update | :end_write
    or (action is :invalidate and direction is :write)
}

proof fn action_keeps_debt(
  line: Line,
  action: Action,
  bytes: Mask,
  stored: Mask,
  own: Mask,
  whole: Mask,
  direction: Direction,
) {
  require is_owed(line, stored, own, whole, direction), bytes != 0, bytes & ~whole == 0
  require bytes & own == 0 or not settles(action, direction)
  claim is_owed(line.after(action, bytes), stored, own, whole, direction)

  // Taking its parts one at a time keeps the search short.
  proof {
    next = line.after(action, bytes)
    line_stays_within(line, action, bytes, whole)
    prove own & next.writing == 0 by { cases action }
    if direction is :write {
      write_stays_owed(line, action, bytes, stored, own != whole)
    } else {
      read_stays_owed(line, action, bytes, stored, own != whole)
    }
  }
}

proof fn write_stays_owed(line: Line, action: Action, bytes: Mask, stored: Mask, is_shared: Bool) {
  require stored & ~debts(line, is_shared, :write) == 0
  require not settles(action, :write) or (is_shared and bytes & stored == 0)
  claim stored & ~debts(line.after(action, bytes), is_shared, :write) == 0
}

proof fn read_stays_owed(line: Line, action: Action, bytes: Mask, stored: Mask, is_shared: Bool) {
  require stored & ~debts(line, is_shared, :read) == 0, stored & line.writing == 0
  require not settles(action, :read) or (is_shared and bytes & stored == 0)
  claim stored & ~debts(line.after(action, bytes), is_shared, :read) == 0
}

proof fn packing_keeps_debt(
  line: Line,
  stored: Mask,
  own: Mask,
  whole: Mask,
  direction: Direction,
) {
  require is_owed(line, stored, own, whole, direction)
  claim if own == whole {
    is_owed(without_masks(line, whole), stored, own, whole, direction)
  }
}

proof fn debt_is_found(
  checker: Checker,
  buffer: Buffer,
  stored: Span,
  index: Int,
  direction: Direction,
) {
  require owes_flush(checker, buffer, stored, index, direction)

  spec action = start_of(direction)
  spec bytes = span_of(checker, buffer)
  claim checker.lines().line_has(index, :unflushed_read, action, bytes)
    or checker.lines().line_has(index, :discarded_read, action, bytes)
    or checker.lines().line_has(index, :maybe_discarded_read, action, bytes)
    or checker.lines().line_has(index, :flushed_by_neighbor, action, bytes)
    or checker.lines().line_has(index, :write_under_dirty, action, bytes)
    or checker.lines().line_has(index, :cleaned_by_neighbor, action, bytes)
}
