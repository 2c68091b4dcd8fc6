// Laws about the life of one cache line, of any size, with masks or without.
import ../line { Action, Line, Mask }
import ../problem { Missing, Problem }
import ../state

// `lose_masks` packs the line into its few bits. That happens after each action in a line that has
// no masks, and when a line's last reason for them goes: a buffer is removed, a part finishes, or
// the line is invalidated after a write that started or ended inside it.
pub type Change = act(Action, Mask) | lose_masks

pub inline fn has_error(line: Line, action: Action, bytes: Mask) -> Bool {
  Problem.all.any(problem => problem.is_error and line.at_risk(problem, action, bytes) != 0)
}

pub inline fn has_danger(line: Line, action: Action, bytes: Mask) -> Bool {
  Problem.all.any(problem => problem.is_danger and line.at_risk(problem, action, bytes) != 0)
}

pub inline fn without_masks(line: Line, whole: Mask) -> Line {
  state.unpack(state.pack(line, whole), whole)
}

// Stores some bytes, makes any changes but a flush or a device's write of them, and lets a device
// read one of them. Returns whether that got an error. A warning only counts if the line had to
// forget which of its bytes were discarded.
pub fn read_without_flush(
  start: Line,
  whole: Mask,
  stored: Mask,
  changes: [Change],
  read: Mask,
) -> Bool {
  require stored & read & whole != 0
  claim result

  if has_error(start, :store, stored) { return true }
  var line = start.after(:store, stored), has_forgotten = false
  for change in changes {
    // The stored bytes are still dirty, or known to be discarded.
    invariant remembers(line, stored & whole, has_forgotten)

    match change {
      :act(:flush, _) => {}
      :act(:start_write | :start_update, bytes) if bytes & stored != 0 => {}
      :act(action, asked) => {
        // Only a write that has started can end.
        is_end = action is :end_write | :mark_written
        bytes = if is_end { asked & line.writing & ~stored } else { asked }
        if has_error(line, action, bytes) { return true }
        proof action_remembers(line, stored & whole, has_forgotten, action, bytes)
        line = line.after(action, bytes)
      }
      :lose_masks => {
        if line.discarded != 0 and line.discarded != whole { has_forgotten = true }
        proof packing_remembers(line, stored & whole, has_forgotten, whole)
        line = without_masks(line, whole)
      }
    }
  }

  proof read_is_reported(line, stored & whole, has_forgotten, read)
  if has_forgotten {
    has_danger(line, :start_read, read) and has_danger(line, :start_update, read)
  } else {
    has_error(line, :start_read, read) and has_error(line, :start_update, read)
  }
}

spec fn remembers(line: Line, stored: Mask, has_forgotten: Bool) -> Bool {
  lost = if has_forgotten { line.discarded_or_maybe() } else { line.discarded }
  stored & ~(line.dirty | lost) == 0 and (line.dirty == 0 or line.writing == 0)
}

proof fn action_remembers(
  line: Line,
  stored: Mask,
  has_forgotten: Bool,
  action: Action,
  bytes: Mask,
) {
  require remembers(line, stored, has_forgotten), not has_error(line, action, bytes)
  require action is not :flush
  require action is not :start_write | :start_update | :end_write | :mark_written
    or bytes & stored == 0
  claim remembers(line.after(action, bytes), stored, has_forgotten)
}

proof fn packing_remembers(line: Line, stored: Mask, has_forgotten: Bool, whole: Mask) {
  require remembers(line, stored, has_forgotten), stored & ~whole == 0
  require has_forgotten or line.discarded == 0 or line.discarded == whole
  claim remembers(without_masks(line, whole), stored, has_forgotten) by bits
}

proof fn read_is_reported(line: Line, stored: Mask, has_forgotten: Bool, read: Mask) {
  require remembers(line, stored, has_forgotten), stored & read != 0
  claim has_danger(line, :start_read, read) and has_danger(line, :start_update, read) by bits
  claim has_forgotten
    or (has_error(line, :start_read, read) and has_error(line, :start_update, read)) by bits
}

// Stores some bytes of a shared line, and makes any changes but a flush or a device's write of
// those bytes, mistakes included. So a neighbor may flush the line. Returns the line, in which a
// device's read of one of them gets a report that a flush is missing.
pub fn rely_on_neighbor(start: Line, stored: Mask, changes: [(Action, Mask)], read: Mask) -> Line {
  require stored & read != 0, stored & start.writing == 0
  claim lacking_flush(result, :start_read, read) != 0
  claim lacking_flush(result, :start_update, read) != 0

  var line = start.after(:store, stored)
  for (action, bytes) in changes {
    invariant stored & ~(line.dirty | line.discarded | line.carried) == 0
    invariant stored & line.writing == 0

    match action {
      :flush | :start_write | :start_update | :end_write | :mark_written =>
        line = line.after(action, bytes & ~stored)
      else => line = line.after(action, bytes)
    }
  }

  line
}

// Returns those of the bytes for which the action gets a report that a flush is missing.
inline fn lacking_flush(line: Line, action: Action, bytes: Mask) -> Mask {
  var lacking: Mask = 0
  for problem in Problem.all {
    if problem.missing == :flush { lacking |= line.at_risk(problem, action, bytes) }
  }

  lacking & bytes
}

// Whatever mistakes led to the line, a flush of other bytes doesn't change which of a buffer's
// bytes are reported as missing a flush. Nor, for a write, does an invalidation of other bytes.
pub proof fn a_neighbor_hides_nothing(line: Line, own: Mask, others: Mask, action: Action) {
  require own & others == 0
  claim lacking_flush(line.after(:flush, others), action, own) == lacking_flush(line, action, own)
  claim lacking_flush(line.after(:invalidate, others), :start_write, own)
    == lacking_flush(line, :start_write, own)
}

// Makes any changes, mistakes included, but never stores some bytes that were clean. Returns the
// line, in which a write of them isn't blamed for what their neighbors stored.
pub fn leave_alone(start: Line, own: Mask, changes: [(Action, Mask)]) -> Line {
  require (start.unflushed() | start.cleaned) & own == 0
  claim result.at_risk(:cleaned_by_neighbor, :start_write, own) == 0

  var line = start
  for (action, bytes) in changes {
    invariant (line.unflushed() | line.cleaned) & own == 0

    line = line.after(action, if action is :store { bytes & ~own } else { bytes })
  }

  line
}

pub proof fn only_a_write_is_warned_of_cleaning(line: Line, action: Action, bytes: Mask) {
  claim action is :start_write or line.at_risk(:cleaned_by_neighbor, action, bytes) == 0
}

// The ways to hand a buffer to a device and take it back.
pub type Handover = send | receive | discard_and_receive | update

// Stores some of a buffer's bytes in a clean line, hands the buffer over, and loads it. Returns the
// line, or none if an action had a problem. It's clean again, so any handover can follow. If the
// line isn't shared, the buffer has all of it.
pub fn hand_over(buffer: Mask, is_shared: Bool, stored: Mask, handover: Handover) -> Line? {
  claim result == Line {}

  filled = try act(Line {}, :store, stored & buffer, is_shared, buffer)
  prove filled == Line { dirty: filled.dirty } and filled.dirty & ~buffer == 0
  preparation: Action = if handover is :discard_and_receive { :invalidate } else { :flush }
  var line = try act(filled, preparation, buffer, is_shared, buffer)
  prove line == Line { discarded: line.discarded, maybe_discarded: line.maybe_discarded }
  prove line.discarded_or_maybe() & ~buffer == 0
  prove handover is :discard_and_receive or line == Line {}
  if handover is :send {
    line = try act(line, :start_read, buffer, is_shared, buffer)
    prove line == Line { reading: buffer }
    line = try act(line, :end_read, buffer, is_shared, buffer)
  } else {
    start: Action = if handover is :update { :start_update } else { :start_write }
    line = try act(line, start, buffer, is_shared, buffer)
    prove line
      == Line { writing: buffer, discarded: line.discarded, maybe_discarded: line.maybe_discarded }
    prove line.discarded_or_maybe() & ~buffer == 0
    line = try act(line, :end_write, buffer, is_shared, buffer)
    prove line == Line { stale: buffer }
    line = try act(line, :invalidate, buffer, is_shared, buffer)
  }

  prove line == Line {}
  act(line, :load, buffer, is_shared, buffer)
}

inline fn act(line: Line, action: Action, bytes: Mask, is_shared: Bool, whole: Mask) -> Line? {
  if line.has_problem(action, bytes) { return none }
  next = line.after(action, bytes)
  if is_shared { next } else { without_masks(next, whole) }
}

// Doing what a report names as missing, just before the operation, takes that problem away. For a
// discarded store it's too late by then, and the flush has to come before the invalidation.
pub proof fn the_missing_operation_helps(
  line: Line,
  problem: Problem,
  action: Action,
  bytes: Mask,
) {
  require problem is not :discarded_read | :maybe_discarded_read
  claim if problem.missing is some(missing) {
    after_doing(line, missing, bytes).at_risk(problem, action, bytes) == 0
  }
}

inline fn after_doing(line: Line, missing: Missing, bytes: Mask) -> Line {
  match missing {
    :flush => line.after(:flush, bytes)
    :invalidate => line.after(:invalidate, bytes)
    :wait => line.after(:end_read, line.reading).after(:end_write, line.writing)
  }
}

pub proof fn a_flush_prevents_a_discard(line: Line, flushed: Mask, invalidated: Mask) {
  claim line.after(:flush, flushed).after(:invalidate, invalidated).discarded == line.discarded
}

// Deleting a needless flush changes no later report, since the flush changes nothing.
pub proof fn a_needless_flush_does_nothing(line: Line, bytes: Mask) {
  claim line.needs_flush(bytes) == (line.after(:flush, bytes) != line)
}

// Bytes that were stored again, or never lost, aren't called discarded because others in their line
// were.
pub proof fn losing_masks_discards_nothing(line: Line, whole: Mask, action: Action, bytes: Mask) {
  claim line.at_risk(:discarded_read, action, bytes) != 0
    or without_masks(line, whole).at_risk(:discarded_read, action, bytes) == 0
}
