// A forgotten flush is reported by a whole Checker, whatever else is flushed meanwhile, and one
// that was made isn't.
import ../bufcheck { Buffer, Checker, Direction, Problem, Span }
import ../line { Action, Line, Mask, line_stays_within }
import ./one_line { without_masks }
import ./calls {
  Call, Ending, Part, access, ending, follow, has_followed, next_line, part_or_all, span_of,
}
import ../release
import ../shadow { byte_mask }
import ../transfer { start_of }

// Stores some bytes, of which some are in a buffer, or in a part that shares no line with the rest
// of its buffer. No device is writing that. Then makes any calls, and starts a transfer of it. The
// store and the calls may be mistakes. Returns whether the transfer is accepted, and gets a report
// that a flush is missing, unless one of the calls is an excuse.
pub fn forget_to_flush(
  take checker: Checker,
  buffer: Buffer,
  part: Part?,
  stored: Span,
  calls: [Call],
  device: Text,
  direction: Direction,
) -> ProofOnly<Bool> {
  spec asked = part_or_all(part, buffer)
  spec bytes = access(old checker, :start(device, direction, buffer, part)).bytes

  proved require checker.can_start(buffer, asked.offset, asked.size), stored.overlaps(bytes)
  proved require has_own_lines(checker, buffer, bytes)
  proved require every address in bytes.start..bytes.end { not checker.is_being_written(address) }
  claim result

  spec start = checker
  spec index = checker.lines().grid().index_of(max(stored.start, bytes.start))
  spec debt = Debt { buffer, bytes, stored, index, direction }
  if not follow(edit checker, :store(stored)) { return proof_only(true) }
  proof store_is_owed(start, checker, debt)

  spec var is_excused = false
  for call in calls {
    // Some of the stored bytes are still dirty, discarded, or only cleaned by a neighbor.
    invariant is_excused
      or (owes_flush(checker, debt) and span_of(checker, buffer) == span_of(start, buffer))

    spec before = checker
    was_made = follow(edit checker, call)
    spec is_excused = is_excused or (was_made and is_excuse(before, call, debt))
    proof if was_made and not is_excused { call_keeps_debt(before, checker, call, debt) }
  }

  last = Call.start(device, direction, buffer, part)
  proof if not is_excused {
    debt_is_found(checker, debt)
    prove access(checker, last).bytes == bytes
  }

  was_made = follow(edit checker, last)
  proof_only(
    is_excused
      or (was_made
        and any problem: Problem { problem.missing == :flush and checker.has_reported(problem) })
  )
}

// Flushes or invalidates all of a buffer or a part, whatever its past, and lets a device start to
// write it. Returns whether that write is spared the warning about a neighbor, or a call is
// refused.
pub fn clean_and_write(
  take checker: Checker,
  buffer: Buffer,
  part: Part?,
  bytes: Span,
  is_flush: Bool,
  device: Text,
) -> ProofOnly<Bool> {
  proved require access(checker, :start(device, :write, buffer, part)).bytes == bytes
  proved require checker.can_start(buffer, 0, buffer.size)
  claim result

  spec start = checker
  clean: Call = if is_flush { :flush(bytes) } else { :invalidate(bytes) }
  if not follow(edit checker, clean) { return proof_only(true) }

  spec cleaned = checker
  write = Call.start(device, :write, buffer, part)
  if not follow(edit checker, write) { return proof_only(true) }
  proof {
    nothing_is_left(start, cleaned, if is_flush { :flush } else { :invalidate }, bytes)
    prove checker.has_found(cleaned, :start_write, bytes)
  }

  proof_only(not checker.has_reported(:cleaned_by_neighbor))
}

proof fn nothing_is_left(before: Checker, now: Checker, action: Action, bytes: Span) {
  require action is :flush | :invalidate, now.has_applied(before, action, bytes)
  require now.lines().grid() == before.lines().grid()
  claim every index: Int {
    not now.lines().line_has(index, :cleaned_by_neighbor, :start_write, bytes)
  }
}

// A flush that's owed for the `stored` bytes of a buffer or a part, in the line at `index`.
spec data Debt { buffer: Buffer, bytes: Span, stored: Span, index: Int, direction: Direction }

// Whether each end of these bytes is their buffer's own, or is between lines.
spec fn has_own_lines(checker: Checker, buffer: Buffer, bytes: Span) -> Bool {
  whole = span_of(checker, buffer)
  grid = checker.lines().grid()
  every index: Int {
    (bytes.start == whole.start or not grid.splits(bytes.start, index))
      and (bytes.end == whole.end or not grid.splits(bytes.end, index))
  }
}

// Whether a call flushes any of the bytes, has a device write any or removes their buffer. Before a
// write, invalidating any will do too.
spec fn is_excuse(before: Checker, call: Call, debt: Debt) -> Bool {
  done = access(before, call)
  call == :remove_buffer(debt.buffer)
    or (settles(done.action, debt.direction) and done.bytes.overlaps(debt.bytes))
}

// The stores for which a transfer would be told that a flush is missing.
spec fn debts(line: Line, is_shared: Bool, direction: Direction) -> Mask {
  match (direction, is_shared) {
    (:write, false) => line.dirty
    (:write, true) => line.dirty | line.cleaned
    (_, false) => line.dirty | line.discarded_or_maybe()
    (_, true) => line.dirty | line.discarded_or_maybe() | line.carried
  }
}

// `own` has the buffer's or the part's bytes in the line. Unless that's all, the line has masks.
spec fn is_owed(line: Line, stored: Mask, own: Mask, whole: Mask, direction: Direction) -> Bool {
  stored != 0
    and stored & ~own == 0
    and own & ~whole == 0
    and line.is_within(whole)
    and own & line.writing == 0
    and stored & ~debts(line, own != whole, direction) == 0
}

spec fn is_owed_in(line: Line, checker: Checker, debt: Debt) -> Bool {
  grid = checker.lines().grid()
  own = grid.bytes_in(debt.bytes, debt.index)
  is_owed(
    line,
    grid.bytes_in(debt.stored, debt.index) & own,
    own,
    byte_mask(0, grid.line_size),
    debt.direction,
  )
}

spec fn owes_flush(checker: Checker, debt: Debt) -> Bool {
  checker.can_start(debt.buffer, 0, debt.buffer.size)
    and has_own_lines(checker, debt.buffer, debt.bytes)
    and is_owed_in(checker.lines().line_at(debt.index), checker, debt)
}

proof fn store_is_owed(before: Checker, now: Checker, debt: Debt) {
  spec first = max(debt.stored.start, debt.bytes.start)

  require before.can_start(debt.buffer, 0, debt.buffer.size), debt.stored.overlaps(debt.bytes)
  require has_own_lines(before, debt.buffer, debt.bytes),
    before.lines().grid().has(debt.index, first)
  require has_followed(before, now, :store(debt.stored))
  require every address in debt.bytes.start..debt.bytes.end { not before.is_being_written(address) }

  claim owes_flush(now, debt) and span_of(now, debt.buffer) == span_of(before, debt.buffer)

  grid = before.lines().grid()
  line = before.lines().line_at(debt.index)
  stored = grid.bytes_in(debt.stored, debt.index)
  own = grid.bytes_in(debt.bytes, debt.index)
  shadow.line_is_within(before.lines(), debt.index)
  shadow.spans_meet(grid, debt.stored, debt.bytes, debt.index, first)
  bufcheck.only_writes_are_marked(before, debt.bytes, debt.index)
  store_makes_debt(line, stored, own, byte_mask(0, grid.line_size), debt.direction)
  storing_keeps_debt(before, now, :store(debt.stored), debt)
}

proof fn call_keeps_debt(before: Checker, now: Checker, call: Call, debt: Debt) {
  require owes_flush(before, debt),
    not is_excuse(before, call, debt),
    has_followed(before, now, call)
  claim owes_flush(now, debt) and span_of(now, debt.buffer) == span_of(before, debt.buffer)

  if ending(before, call) is none {
    access_keeps_debt(before, now, call, debt)
  } else {
    finish_keeps_debt(before, now, call, debt)
  }

  storing_keeps_debt(before, now, call, debt)
}

proof fn access_keeps_debt(before: Checker, now: Checker, call: Call, debt: Debt) {
  require is_owed_in(before.lines().line_at(debt.index), before, debt)
  require not is_excuse(before, call, debt), ending(before, call) is none
  claim is_owed_in(next_line(before, now, call, debt.index), before, debt)

  grid = before.lines().grid()
  done = access(before, call)
  bytes = grid.bytes_in(done.bytes, debt.index)
  own = grid.bytes_in(debt.bytes, debt.index)
  owed = grid.bytes_in(debt.stored, debt.index) & own
  shadow.compare_bytes(grid, done.bytes, debt.bytes, debt.index)
  if bytes != 0 {
    line = before.lines().line_at(debt.index)
    action_keeps_debt(
      line,
      done.action,
      bytes,
      owed,
      own,
      byte_mask(0, grid.line_size),
      debt.direction,
    )
  }
}

// No running write has any of the bytes, so none that finishes can have moved them.
proof fn finish_keeps_debt(before: Checker, now: Checker, call: Call, debt: Debt) {
  require is_owed_in(before.lines().line_at(debt.index), before, debt),
    ending(before, call) is not none
  claim is_owed_in(next_line(before, now, call, debt.index), before, debt)

  Debt { index, direction, .. } = debt
  grid = before.lines().grid()
  whole = byte_mask(0, grid.line_size)
  own = grid.bytes_in(debt.bytes, index)
  owed = grid.bytes_in(debt.stored, index) & own
  if ending(before, call) is some(Ending { buffer, transfer, moved }) {
    held = grid.bytes_in(transfer.span, index)
    lent = now.lines().line_at(index)
    pinned = before.lines()
      .line_at(index)
      .pinned_if(release.pins(grid, index, transfer, moved, span_of(before, buffer)))
    if transfer.direction.writes {
      written = grid.bytes_in(moved, index)
      bufcheck.writes_are_marked(before, buffer, transfer, index)
      shadow.bytes_are_within(grid, moved, transfer.span)
      prove written & own == 0
      action_keeps_debt(pinned, :mark_written, written, owed, own, whole, direction)
      action_keeps_debt(
        pinned.after(:mark_written, written),
        :release_write,
        held & ~lent.writing,
        owed,
        own,
        whole,
        direction,
      )
    } else {
      action_keeps_debt(pinned, :end_read, held & ~lent.reading, owed, own, whole, direction)
    }
  }
}

// The line can only lose its masks if the bytes have all of it.
proof fn storing_keeps_debt(before: Checker, now: Checker, call: Call, debt: Debt) {
  spec next = next_line(before, now, call, debt.index)

  require before.can_start(debt.buffer, 0, debt.buffer.size),
    has_own_lines(before, debt.buffer, debt.bytes)
  require has_followed(before, now, call),
    call != :remove_buffer(debt.buffer),
    is_owed_in(next, before, debt)

  claim owes_flush(now, debt) and span_of(now, debt.buffer) == span_of(before, debt.buffer)

  grid = before.lines().grid()
  whole = byte_mask(0, grid.line_size)
  own = grid.bytes_in(debt.bytes, debt.index)
  prove now.can_start(debt.buffer, 0, debt.buffer.size)
    and span_of(now, debt.buffer) == span_of(before, debt.buffer)
  bufcheck.buffer_can_cut(now, debt.buffer)
  prove own == whole or now.lines().edges_in(debt.index) > 0
  prove now.lines().line_at(debt.index) == now.lines().kept(debt.index, next)
  packing_keeps_debt(next, grid.bytes_in(debt.stored, debt.index) & own, own, whole, debt.direction)
}

proof fn store_makes_debt(line: Line, bytes: Mask, own: Mask, whole: Mask, direction: Direction) {
  require bytes & own != 0, bytes & ~whole == 0, own & ~whole == 0, line.is_within(whole)
  require own & line.writing == 0
  claim is_owed(line.after(:store, bytes), bytes & own, own, whole, direction)
}

// Whether an action on the buffer's own bytes may pay its debt.
spec fn settles(action: Action, direction: Direction) -> Bool {
  action is :flush | :start_write | :start_update | :end_write | :mark_written
    or (action is :invalidate and direction is :write)
}

proof fn action_keeps_debt(
  line: Line,
  action: Action,
  bytes: Mask,
  stored: Mask,
  own: Mask,
  whole: Mask,
  direction: Direction,
) {
  require is_owed(line, stored, own, whole, direction), bytes & ~whole == 0
  require bytes & own == 0 or not settles(action, direction)
  require bytes != 0 or action is not :flush | :invalidate
  claim is_owed(line.after(action, bytes), stored, own, whole, direction)

  // Taking its parts one at a time keeps the search short.
  proof {
    next = line.after(action, bytes)
    line_stays_within(line, action, bytes, whole)
    prove own & next.writing == 0 by { cases action }
    if direction is :write {
      write_stays_owed(line, action, bytes, stored, own != whole)
    } else {
      read_stays_owed(line, action, bytes, stored, own != whole)
    }
  }
}

proof fn write_stays_owed(line: Line, action: Action, bytes: Mask, stored: Mask, is_shared: Bool) {
  require stored & ~debts(line, is_shared, :write) == 0
  require not settles(action, :write)
    or (bytes & stored == 0 and (is_shared or action is not :flush | :invalidate))
  claim stored & ~debts(line.after(action, bytes), is_shared, :write) == 0
}

proof fn read_stays_owed(line: Line, action: Action, bytes: Mask, stored: Mask, is_shared: Bool) {
  require stored & ~debts(line, is_shared, :read) == 0, stored & line.writing == 0
  require not settles(action, :read)
    or (bytes & stored == 0 and (is_shared or action is not :flush))
  claim stored & ~debts(line.after(action, bytes), is_shared, :read) == 0
}

proof fn packing_keeps_debt(
  line: Line,
  stored: Mask,
  own: Mask,
  whole: Mask,
  direction: Direction,
) {
  require is_owed(line, stored, own, whole, direction)
  claim if own == whole {
    is_owed(without_masks(line, whole), stored, own, whole, direction)
  }
}

proof fn debt_is_found(checker: Checker, debt: Debt) {
  require owes_flush(checker, debt)

  spec action = start_of(debt.direction)
  spec bytes = debt.bytes
  spec index = debt.index
  claim checker.lines().line_has(index, :unflushed_read, action, bytes)
    or checker.lines().line_has(index, :discarded_read, action, bytes)
    or checker.lines().line_has(index, :maybe_discarded_read, action, bytes)
    or checker.lines().line_has(index, :flushed_by_neighbor, action, bytes)
    or checker.lines().line_has(index, :write_under_dirty, action, bytes)
    or checker.lines().line_has(index, :cleaned_by_neighbor, action, bytes)

  grid = checker.lines().grid()
  own = grid.bytes_in(bytes, index)
  line_debt_is_found(
    checker.lines().line_at(index),
    grid.bytes_in(debt.stored, index) & own,
    own,
    own != byte_mask(0, grid.line_size),
    debt.direction,
  )
}

proof fn line_debt_is_found(
  line: Line,
  stored: Mask,
  own: Mask,
  is_shared: Bool,
  direction: Direction,
) {
  require stored != 0, stored & ~own == 0, own & line.writing == 0
  require stored & ~debts(line, is_shared, direction) == 0

  spec action = start_of(direction)
  claim line.at_risk(:unflushed_read, action, own) != 0
    or line.at_risk(:discarded_read, action, own) != 0
    or line.at_risk(:maybe_discarded_read, action, own) != 0
    or line.at_risk(:flushed_by_neighbor, action, own) != 0
    or line.at_risk(:write_under_dirty, action, own) != 0
    or line.at_risk(:cleaned_by_neighbor, action, own) != 0
}
