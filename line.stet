// The rules, for one cache line.
//
// The machine's cache may fetch any line, and write back and drop any line, at any moment. So the
// rules never ask what the cache holds, only what the driver's own operations have guaranteed.
import ./problem { Problem }

// A set of a line's bytes. Bit i stands for the byte at offset i.
pub type Mask = u64

const all_bytes: Mask = u64.max_value()

pub data Line {
  // Stored by the processor, and not yet flushed.
  dirty: Mask = 0,
  // The same, but a device has since finished writing them, so discarding them is no loss.
  overtaken: Mask = 0,
  // Written by a device since the line was last invalidated. A write may stop short, so this and
  // the next two outlast its start, but they aren't reported while it holds the bytes.
  stale: Mask = 0,
  // Stored, and then invalidated without a flush.
  discarded: Mask = 0,
  // Some of these were discarded, but the line had no masks to say which, or whether all of those
  // have been stored again.
  maybe_discarded: Mask = 0,
  // Held by a device that's reading them, or writing them.
  reading: Mask = 0,
  writing: Mask = 0,
  // Stored, and then written back by a flush that only asked for other bytes of the line.
  carried: Mask = 0,
  // These were `carried` when a running write started, and will be again if it stops short of them.
  shelved: Mask = 0,
  // Stored, and then written back or dropped by a flush or an invalidation of other bytes. A write
  // only needs the line to be clean, so an invalidation of these bytes settles this, but not
  // `carried`.
  cleaned: Mask = 0,
  // A finished write's bytes start or end inside the line, so it keeps its masks to tell them from
  // the rest of their buffer.
  is_pinned: Bool = false,
}

// What can be done to some of a line's bytes. An update is a write that also reads the bytes that
// it replaces. `end_write` is `mark_written` and then `release_write`, which are done apart if a
// write stops short, or another may still have its bytes.
pub type Action =
  | load
  | store
  | flush
  | invalidate
  | start_read
  | end_read
  | start_write
  | start_update
  | end_write
  | mark_written
  | release_write

pub inline fn Line.unflushed(self) -> Mask { @dirty | @overtaken }

pub inline fn Line.discarded_or_maybe(self) -> Mask { @discarded | @maybe_discarded }

// Returns the bytes of one buffer that have this problem if the action is done to `bytes`. They may
// not be among those, since the cache moves whole lines. `own` has the buffer's bytes in the line,
// or those of a gap between buffers. Without it, all of the line is taken for one buffer.
pub inline fn Line.at_risk(
  self,
  problem: Problem,
  action: Action,
  bytes: Mask,
  own: Mask = all_bytes,
) -> Mask {
  is_device_read = action is :start_read | :start_update
  is_read = is_device_read or action is :load
  is_change = action is :store | :start_write | :start_update
  in_line = match problem {
    :unflushed_read if is_device_read => @unflushed() & bytes
    :discarded_read if is_read => @discarded & ~@writing & bytes
    :maybe_discarded_read if is_read => @maybe_discarded & ~(@discarded | @writing) & bytes
    :flushed_by_neighbor if is_device_read => @carried & bytes
    :uninvalidated_load if action is :load => @stale & ~@writing & bytes
    :touched_while_written if is_read or is_change => @writing & bytes
    :changed_while_read if is_change => @reading & bytes
    // A store that touches this buffer's write is told of that instead. Touching another buffer's
    // hides nothing.
    :store_beside_write if action is :store and @writing & own & bytes == 0 => @writing
    :uninvalidated_store if action is :store => @stale & ~@writing & ~bytes
    :write_under_dirty if action is :start_write => @unflushed()
    // An update's own dirty bytes are reported as an unflushed read.
    :write_under_dirty if action is :start_update => @unflushed() & ~bytes
    :cleaned_by_neighbor if action is :start_write => @cleaned & bytes
    else => 0
  }

  in_line & own
}

pub inline fn Line.has_problem(self, action: Action, bytes: Mask) -> Bool {
  Problem.all.any(problem => @at_risk(problem, action, bytes) != 0)
}

// A flush is only needless if this is false for every line that it covers.
pub inline fn Line.needs_flush(self, bytes: Mask) -> Bool {
  @unflushed() | ((@carried | @cleaned) & bytes) != 0
}

// Returns the line as it is after the action, whether or not that was a mistake.
pub inline fn Line.after(self, action: Action, bytes: Mask) -> Line {
  match action {
    :load => self
    :store => Line {
      ..@replaced(bytes),
      dirty: @dirty | bytes,
      stale: @stale & ~bytes,
      carried: @carried & ~bytes,
      cleaned: @cleaned & ~bytes,
    }
    :flush => Line { ..@made_clean(bytes), carried: (@carried | @unflushed()) & ~bytes }
    :invalidate => Line {
      ..@made_clean(bytes),
      stale: 0,
      discarded: @discarded | @dirty,
      is_pinned: false,
    }
    :start_read => Line { ..self, reading: @reading | bytes }
    :end_read => Line { ..self, reading: @reading & ~bytes }
    :start_write | :start_update => Line {
      ..self,
      writing: @writing | bytes,
      carried: @carried & ~bytes,
      shelved: @shelved | (@carried & bytes),
      cleaned: @cleaned & ~bytes,
    }
    :end_write => @written(bytes).released(bytes)
    :mark_written => @written(bytes)
    :release_write => @released(bytes)
  }
}

// A flush or an invalidation cleans the whole line, whichever of its bytes it names.
inline fn Line.made_clean(self, named: Mask) -> Line {
  Line { ..self, dirty: 0, overtaken: 0, cleaned: (@cleaned | @unflushed()) & ~named }
}

// The line can be fetched until the write's last moment, so only a later invalidation counts.
inline fn Line.written(self, bytes: Mask) -> Line {
  Line {
    ..@replaced(bytes),
    dirty: @dirty & ~bytes,
    overtaken: @overtaken | (@dirty & bytes),
    stale: @stale | bytes,
  }
}

inline fn Line.released(self, bytes: Mask) -> Line {
  freed = @writing & bytes
  Line {
    ..self,
    writing: @writing & ~freed,
    carried: @carried | (@shelved & freed),
    shelved: @shelved & ~freed,
  }
}

// Once bytes have new values, it no longer matters what became of the earlier stores to them.
inline fn Line.replaced(self, bytes: Mask) -> Line {
  Line {
    ..self,
    discarded: @discarded & ~bytes,
    maybe_discarded: @maybe_discarded & ~bytes,
    shelved: @shelved & ~bytes,
  }
}

pub spec fn Line.is_within(self, whole: Mask) -> Bool {
  used = @unflushed() | @stale | @discarded_or_maybe() | @reading | @writing
  (used | @carried | @shelved | @cleaned) & ~whole == 0
}

pub proof fn line_stays_within(line: Line, action: Action, bytes: Mask, whole: Mask) {
  require line.is_within(whole), bytes & ~whole == 0
  claim line.after(action, bytes).is_within(whole)
}

pub spec fn Line.pinned_if(self, is_split: Bool) -> Line {
  Line { ..self, is_pinned: @is_pinned or is_split }
}

pub spec fn Line.problems(self, action: Action, bytes: Mask) -> [Problem] {
  opaque

  claim every problem: Problem {
    result.has(problem) == (@at_risk(problem, action, bytes) != 0)
  }

  Problem.all.filter(problem => @at_risk(problem, action, bytes) != 0)
}

// The claims take each line for one buffer, and find a problem due if `at_risk` does then. The
// reports go buffer by buffer, and agree with that, with this one exception: a store that touches a
// write may also be beside another buffer's.
pub spec fn agrees(
  is_reported: Bool,
  is_due: Bool,
  problem: Problem,
  action: Action,
  is_touch: Bool,
) -> Bool {
  may_come = problem is :store_beside_write and action is :store and is_touch
  if is_reported { is_due or may_come } else { not is_due }
}

pub proof fn each_buffer_agrees(line: Line, action: Action, bytes: Mask, own: Mask) {
  spec is_touch = line.at_risk(:touched_while_written, action, bytes) != 0
  claim every problem: Problem {
    is_reported = line.at_risk(problem, action, bytes, own) != 0
    agrees(is_reported, line.at_risk(problem, action, bytes) & own != 0, problem, action, is_touch)
  }
}

// The two ways in which a device can have a byte.
pub type Loan = reading | writing

pub spec fn Line.lent(self, loan: Loan) -> Mask {
  if loan is :reading { @reading } else { @writing }
}

// Whether a byte is lent after an action is done to it.
pub spec fn is_lent_after(action: Action, loan: Loan, was_lent: Bool) -> Bool {
  match (action, loan) {
    (:start_read, :reading) | (:start_write | :start_update, :writing) => true
    (:end_read, :reading) | (:end_write | :release_write, :writing) => false
    else => was_lent
  }
}
