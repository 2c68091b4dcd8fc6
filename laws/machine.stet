// The harm that must never happen, for a whole Checker: someone reads an old byte, and no report
// was a danger. This file runs any calls beside the real cache line of hardware.stet, which
// may be any line of memory.
import ../bufcheck { Checker, Problem }
import ../line { Action, Line, Mask, line_stays_within }
import ./one_line { has_danger, without_masks }
import ./calls { Call, Ending, access, ending, follow, has_followed, next_line, span_of }
import ./hardware { Event, Hardware, Values, describes, is_dangerous, is_impossible, watch }
import ../release
import ../shadow { byte_mask }

// A call comes with the values that it would write in the line.
pub type Move = call(Call, Values) | fetch | evict | device_reads | device_writes(Mask, Values)

// Runs any moves on a new checker, up to its first danger. Returns whether every read of the line
// at `index` got the newest bytes, and it had nothing to write back at each flush that's called
// needless. Nothing is promised once the driver says that a write stopped short of a byte that the
// device has written.
pub fn run_until_danger(
  address: Int,
  size: Int,
  line_size: Int,
  index: Int,
  contents: Values,
  moves: [Move],
) -> ProofOnly<Bool> {
  claim result

  var checker = Checker.new(address, size, line_size) catch _ { return proof_only(true) }
  spec var real = Hardware { newest: contents, memory: contents }
  spec var is_fine = true
  spec var is_truthful = true
  for move in moves {
    invariant is_fine and (not is_truthful or describes(checker.lines().line_at(index), real))

    spec before = checker
    if move is :call(call, _) {
      if not follow(edit checker, call) { continue }
      if checker.reports().any(report => report.problem.is_danger) { break }
    }

    spec event = event_of(before, checker, move, index)
    spec is_truthful = is_truthful and not is_untrue(before, move, index, real)
    proof if is_truthful { move_is_safe(before, checker, move, index, real) }
    spec is_fine = is_fine and (not is_truthful or is_harmless(checker, real, event))
    spec real = after(real, event)
  }

  proof_only(is_fine)
}

// A finish in full is never untrue.
spec fn is_untrue(before: Checker, move: Move, index: Int, real: Hardware) -> Bool {
  grid = before.lines().grid()
  move is :call(call, _)
    and ending(before, call) is some(Ending { transfer, moved, .. })
    and transfer.direction.writes
    and real.changed & grid.bytes_in(transfer.span, index) & ~grid.bytes_in(moved, index) != 0
}

spec fn is_harmless(checker: Checker, real: Hardware, event: Event?) -> Bool {
  happened = event else return true
  not real.reads_old_byte(happened)
    and not (happened is :flush(_) and checker.has_reported(:needless_flush) and real.is_dirty)
}

spec fn after(real: Hardware, event: Event?) -> Hardware {
  if event is some(happened) { real.after(happened) } else { real }
}

// What a move is to the line at `index`, or none if it doesn't reach that line.
spec fn event_of(before: Checker, now: Checker, move: Move, index: Int) -> Event? {
  match move {
    :call(call, values) => {
      grid = before.lines().grid()
      done = access(before, call)
      Ending { transfer, moved, .. } = ending(before, call)
        else return event_for(done.action, grid.bytes_in(done.bytes, index), values)

      // A line's marks say which bytes another transfer still holds, by the claims on Checker.
      line = now.lines().line_at(index)
      held = grid.bytes_in(transfer.span, index)
      if transfer.direction.writes {
        :end_write(grid.bytes_in(moved, index), values, held & ~line.writing)
      } else {
        :end_read(held & ~line.reading)
      }
    }
    :fetch => :fetch
    :evict => :evict
    :device_reads => :device_reads
    :device_writes(bytes, values) => :device_writes(bytes, values)
  }
}

spec fn event_for(action: Action, bytes: Mask, values: Values) -> Event? {
  if bytes == 0 { return none }
  match action {
    :load => :load(bytes)
    :store => :store(bytes, values)
    :flush => :flush(bytes)
    :invalidate => :invalidate(bytes)
    :start_read => :start_read(bytes)
    :start_write => :start_write(bytes)
    :start_update => :start_update(bytes)
    :end_read | :end_write | :mark_written | :release_write => none
  }
}

proof fn move_is_safe(before: Checker, now: Checker, move: Move, index: Int, real: Hardware) {
  require describes(before.lines().line_at(index), real), not is_untrue(before, move, index, real)
  require if move is :call(call, _) {
    has_followed(before, now, call) and not now.reports().any(report => report.problem.is_danger)
  } else {
    identical(now, before)
  }

  spec event = event_of(before, now, move, index)
  claim is_harmless(now, real, event) and describes(now.lines().line_at(index), after(real, event))

  if move is :call(call, values) {
    next = next_line(before, now, call, index)
    if ending(before, call) is none {
      access_is_safe(before, now, call, values, index, real)
    } else {
      finish_is_safe(before, now, call, values, index, real)
    }

    // Naming the line's new state first keeps the search short.
    calls.line_is_followed(before, now, call, index)
    packing_is_safe(next, after(real, event), byte_mask(0, before.lines().line_size))
  } else if event is some(happened) {
    hardware.every_event_is_safe(before.lines().line_at(index), real, happened)
  }
}

// Whether a call is harmless, and leaves a line that describes the hardware's until it's stored.
spec fn is_safe(
  before: Checker,
  now: Checker,
  call: Call,
  values: Values,
  index: Int,
  real: Hardware,
) -> Bool {
  event = event_of(before, now, :call(call, values), index)
  next = next_line(before, now, call, index)
  is_harmless(now, real, event)
    and describes(next, after(real, event))
    and next.is_within(byte_mask(0, before.lines().line_size))
}

proof fn access_is_safe(
  before: Checker,
  now: Checker,
  call: Call,
  values: Values,
  index: Int,
  real: Hardware,
) {
  require describes(before.lines().line_at(index), real), ending(before, call) is none
  require has_followed(before, now, call), not now.reports().any(report => report.problem.is_danger)
  claim is_safe(before, now, call, values, index, real)

  line = before.lines().line_at(index)
  done = access(before, call)
  bytes = before.lines().grid().bytes_in(done.bytes, index)
  shadow.line_is_within(before.lines(), index)
  if bytes != 0 {
    prove every problem: Problem {
      not (problem.is_danger and before.lines().line_has(index, problem, done.action, done.bytes))
    }

    action_is_safe(line, real, done.action, bytes, values, byte_mask(0, before.lines().line_size))
    prove if done.action is :flush and now.has_reported(:needless_flush) {
      not before.lines().line_needs_flush(index, done.bytes)
    }
  }
}

proof fn action_is_safe(
  line: Line,
  real: Hardware,
  action: Action,
  bytes: Mask,
  values: Values,
  whole: Mask,
) {
  require describes(line, real), line.is_within(whole), bytes != 0, bytes & ~whole == 0
  require not has_danger(line, action, bytes)
  require action is not :end_read | :end_write | :mark_written | :release_write

  claim event_for(action, bytes, values) is some(event)
    and not real.reads_old_byte(event)
    and describes(line.after(action, bytes), real.after(event))
  claim line.after(action, bytes).is_within(whole)
  claim line.needs_flush(bytes) or not real.is_dirty

  line_stays_within(line, action, bytes, whole)
  if event_for(action, bytes, values) is some(event) {
    prove not is_dangerous(line, event)
    prove watch(line, event) == line.after(action, bytes)
    hardware.every_event_is_safe(line, real, event)
  }
}

proof fn finish_is_safe(
  before: Checker,
  now: Checker,
  call: Call,
  values: Values,
  index: Int,
  real: Hardware,
) {
  require describes(before.lines().line_at(index), real), ending(before, call) is not none
  require not is_untrue(before, :call(call, values), index, real)
  claim is_safe(before, now, call, values, index, real)

  grid = before.lines().grid()
  whole = byte_mask(0, grid.line_size)
  line = before.lines().line_at(index)
  lent = now.lines().line_at(index)
  shadow.line_is_within(before.lines(), index)
  if ending(before, call) is some(Ending { buffer, transfer, moved }) {
    held = grid.bytes_in(transfer.span, index)
    pinned = line.pinned_if(release.pins(grid, index, transfer, moved, span_of(before, buffer)))
    if transfer.direction.writes {
      bufcheck.writes_are_marked(before, buffer, transfer, index)
      shadow.bytes_are_within(grid, moved, transfer.span)
      write_ends_safely(
        pinned,
        real,
        held,
        grid.bytes_in(moved, index),
        values,
        lent.writing,
        whole,
      )
    } else {
      line_stays_within(pinned, :end_read, held & ~lent.reading, whole)
      hardware.every_event_is_safe(pinned, real, :end_read(held & ~lent.reading))
    }
  }
}

proof fn write_ends_safely(
  line: Line,
  real: Hardware,
  held: Mask,
  moved: Mask,
  values: Values,
  still_lent: Mask,
  whole: Mask,
) {
  spec event = Event.end_write(moved, values, held & ~still_lent)

  require describes(line, real), line.is_within(whole), held & ~whole == 0
  require moved & ~held == 0, held & ~line.writing == 0, real.changed & held & ~moved == 0

  claim describes(watch(line, event), real.after(event)) and watch(line, event).is_within(whole)

  prove not is_impossible(line, real, event) by bits
  hardware.every_event_is_safe(line, real, event)
}

proof fn packing_is_safe(line: Line, real: Hardware, whole: Mask) {
  require describes(line, real), line.is_within(whole)
  claim describes(without_masks(line, whole), real) and without_masks(line, whole).is_within(whole)

  // The first step keeps the search for the second short.
  prove (line.dirty | line.stale | line.discarded_or_maybe() | line.reading | line.writing) & ~whole
    == 0
  prove watch(line, :lose_masks(whole)) == without_masks(line, whole)

  hardware.every_event_is_safe(line, real, :lose_masks(whole))
}
