// A correct handover gets no error, whatever the buffer's past and whatever its neighbors are doing
// meanwhile. This file follows one buffer's bytes in one line. A
// part is followed in the same way, but its line may lose its masks.
import ../line { Action, Line, Mask }
import ./one_line { has_error, without_masks }

// Where the buffer is in a handover.
pub type Phase =
  // No device has it, and nothing else is known.
  | unknown
  // It has been flushed, but its bytes aren't worth reading.
  | blank
  // The same, but it has been invalidated, so it can be stored in a piece at a time.
  | emptied
  | refilling
  | filled
  | ready
  | being_read
  | being_written
  // A device has finished writing it, and it hasn't been invalidated since.
  | received

// What the buffer's driver may do next, going by the book. `is_whole` says that the action is done
// to all of the buffer, or is the store that completes a refill. Only the last of several readers
// gets to `end_read`.
pub table next_phase(phase: Phase, action: Action, is_whole: Bool) -> Phase? {
  :filled or :ready                | :store        | _     => :filled
  :unknown or :blank or :received  | :store        | true  => :filled
  :emptied or :refilling           | :store        | true  => :filled
  :emptied or :refilling           | :store        | false => :refilling
  :filled or :ready or :being_read | :load         | _     => phase
  :filled                          | :flush        | true  => :ready
  :unknown                         | :flush        | true  => :blank
  _                                | :flush        | _     => phase
  :unknown or :blank               | :invalidate   | _     => :emptied
  :refilling or :filled            | :invalidate   | _     => :emptied
  :received                        | :invalidate   | _     => :ready
  _                                | :invalidate   | _     => phase
  :ready or :being_read            | :start_read   | true  => :being_read
  :being_read                      | :end_read     | true  => :ready
  :blank or :emptied               | :start_write  | true  => :being_written
  :ready or :received              | :start_write  | true  => :being_written
  :ready or :received              | :start_update | true  => :being_written
  :being_written                   | :end_write    | true  => :received
  _                                | _             | _     => none
}

// What a driver has to know of the rest of the line, since the cache moves whole lines.
pub data Neighbors {
  has_unflushed_stores: Bool,
  being_written: Mask,
  // A device has finished writing one, and the line hasn't been invalidated since.
  has_received: Bool,
  // The line has been without masks since an unflushed store, which so counts for all of its bytes.
  is_blurred: Bool = false,
}

// These are the only times that a handover waits for a neighbor. Going ahead could lose bytes.
pub inline fn Neighbors.hold_up(self, action: Action) -> Bool {
  match action {
    :store => @being_written != 0 or @has_received
    :start_write | :start_update => @has_unflushed_stores
    else => false
  }
}

// The limits of a line with no masks, which hold for every part in it.
inline fn Neighbors.is_past_limits(self, action: Action) -> Bool {
  @is_blurred and action is :start_read | :invalidate
}

// `bytes` are those of the action's bytes that aren't the buffer's.
inline fn Neighbors.after(self, action: Action, bytes: Mask) -> Neighbors {
  match action {
    :store if bytes != 0 => Neighbors { ..self, has_unflushed_stores: true }
    :flush => Neighbors { ..self, has_unflushed_stores: false, is_blurred: false }
    :invalidate => Neighbors { ..self, has_unflushed_stores: false, has_received: false }
    :start_write | :start_update => Neighbors { ..self, being_written: @being_written | bytes }
    :end_write if bytes != 0 => Neighbors {
      ..self,
      being_written: @being_written & ~bytes,
      has_received: true,
    }
    :mark_written if bytes != 0 => Neighbors { ..self, has_received: true }
    :release_write => Neighbors { ..self, being_written: @being_written & ~bytes }
    else => self
  }
}

inline fn Neighbors.after_losing_masks(self, line: Line) -> Neighbors {
  if line.unflushed() == 0 {
    self
  } else {
    Neighbors { ..self, has_unflushed_stores: true, is_blurred: true }
  }
}

// An action on some of the buffer's bytes, or on some of the line's other bytes. `lose_masks` has
// all of the line's bytes, and only happens while no transfer or finished write splits it.
pub type Move = own(Action, Mask) | neighbor(Action, Mask) | lose_masks(Mask)

data Progress {
  phase: Phase,
  // The bytes that have been stored so far, if the phase is `refilling`.
  refilled: Mask = 0,
  // A neighbor has flushed or invalidated the line since the buffer's last store.
  is_cleaned: Bool = false,
}

// Returns none if the move isn't by the book.
inline fn Progress.after(self, action: Action, bytes: Mask, buffer: Mask) -> Progress? {
  refilled = if action is :store { @refilled | bytes } else { @refilled }

  // A write only needs a clean line, whoever cleaned it.
  is_spared = action is :start_write and @is_cleaned and @phase is :unknown | :refilling | :filled
  from: Phase = if is_spared { :blank } else { @phase }
  phase = try next_phase(from, action, buffer == if action is :store { refilled } else { bytes })
  Progress {
    phase,
    refilled: if phase is :refilling { refilled } else { 0 },
    is_cleaned: @is_cleaned and action is not :store,
  }
}

// A neighbor's invalidation throws the buffer's stores away, so they have to be made again.
inline fn Progress.after_neighbor(self, action: Action) -> Progress {
  is_lost = action is :invalidate and @phase is :refilling | :filled
  next = if is_lost { Progress { phase: :emptied } } else { self }
  Progress { ..next, is_cleaned: @is_cleaned or action is :flush | :invalidate }
}

// What a phase means for the checker's line.
inline fn describes(line: Line, buffer: Mask, progress: Progress, neighbors: Neighbors) -> Bool {
  Progress { phase, refilled, is_cleaned } = progress
  is_flushed = line.unflushed() & buffer == 0 or neighbors.is_blurred
  (phase is :refilling or refilled == 0)
    and line.discarded & refilled == 0
    and (not is_cleaned or is_flushed)
    and (phase is :unknown | :refilling | :filled or is_flushed)
    and (neighbors.has_unflushed_stores or not neighbors.is_blurred)
    and (phase is :unknown | :blank | :being_written | :received or line.stale & buffer == 0)
    and (phase is :unknown | :blank | :emptied | :refilling | :being_written
      or line.discarded & buffer == 0)
    and (phase is :being_read or line.reading & buffer == 0)
    and (phase is :being_written or line.writing & buffer == 0)
    and (neighbors.has_unflushed_stores or line.unflushed() & ~buffer == 0)
    and (neighbors.has_received or line.stale & ~buffer == 0)
    and line.writing & ~buffer == neighbors.being_written
}

// Starts from any line in which no device has the buffer. The buffer's driver takes those of its
// moves that are by the book, and its neighbors take all of theirs, mistakes included. Returns
// whether the driver got no error. If the line isn't shared, the buffer has all of it.
pub fn go_by_the_book(past: Line, buffer: Mask, is_shared: Bool, moves: [Move]) -> Bool {
  require (past.reading | past.writing) & buffer == 0
  require is_shared or bits_are_within(past, buffer)
  claim result

  is_clean = (past.unflushed() | past.stale | past.discarded) & buffer == 0
  var line = past, progress = Progress { phase: if is_clean { :ready } else { :unknown } }
  var neighbors = Neighbors {
    has_unflushed_stores: past.unflushed() & ~buffer != 0,
    being_written: past.writing,
    has_received: past.stale & ~buffer != 0,
  }

  for move in moves {
    invariant describes(line, buffer, progress, neighbors)

    // So packing a line that isn't shared only concerns the buffer's own bytes.
    invariant is_shared or bits_are_within(line, buffer)

    match move {
      :own(action, asked) => {
        bytes = asked & buffer
        next = progress.after(action, bytes, buffer) else continue
        if neighbors.hold_up(action) or neighbors.is_past_limits(action) { continue }
        proof own_move_is_fine(line, buffer, progress, neighbors, action, bytes, next)
        if has_error(line, action, bytes) { return false }
        proof if not is_shared { stays_within(line, buffer, action, bytes) }
        line = line.after(action, bytes)
        progress = next
        neighbors = neighbors.after(action, 0)
        if not is_shared {
          proof masks_can_go(line, buffer, progress, neighbors)
          line = without_masks(line, buffer)
        }
      }
      :neighbor(action, asked) => if is_shared and not neighbors.is_past_limits(action) {
        proof neighbors_move_is_fine(line, buffer, progress, neighbors, action, asked & ~buffer)
        line = line.after(action, asked & ~buffer)
        neighbors = neighbors.after(action, asked & ~buffer)
        progress = progress.after_neighbor(action)
      }
      :lose_masks(whole) => if is_shared and is_unsplit(line, buffer, whole) {
        proof shared_masks_can_go(line, buffer, progress, neighbors, whole)
        neighbors = neighbors.after_losing_masks(line)
        line = without_masks(line, whole)
      }
    }
  }

  true
}

// Whether the masks that packing keeps are within the buffer. Unlike `Line.is_within`, this asks
// nothing of `carried`, `shelved` and `cleaned`. Packing forgets those and they only lead to
// warnings, so the law holds whatever is in them.
inline fn bits_are_within(line: Line, buffer: Mask) -> Bool {
  used = line.unflushed() | line.stale | line.discarded_or_maybe() | line.reading | line.writing
  used & ~buffer == 0
}

inline fn is_unsplit(line: Line, buffer: Mask, whole: Mask) -> Bool {
  buffer & ~whole == 0
    and bits_are_within(line, whole)
    and (line.reading == 0 or line.reading == whole)
    and (line.writing == 0 or line.writing == whole)
    and (line.stale == 0 or line.stale == whole)
}

proof fn own_move_is_fine(
  line: Line,
  buffer: Mask,
  progress: Progress,
  neighbors: Neighbors,
  action: Action,
  bytes: Mask,
  next: Progress,
) {
  require describes(line, buffer, progress, neighbors), bytes & ~buffer == 0
  require progress.after(action, bytes, buffer) == next, not neighbors.hold_up(action)
  require not neighbors.is_past_limits(action)
  claim not has_error(line, action, bytes) by { cases action }
  claim describes(line.after(action, bytes), buffer, next, neighbors.after(action, 0)) by {
    cases action
  }

  if action is :store {
    own_store_is_fine(line, buffer, progress, neighbors, bytes, next)
  }
}

proof fn own_store_is_fine(
  line: Line,
  buffer: Mask,
  progress: Progress,
  neighbors: Neighbors,
  bytes: Mask,
  next: Progress,
) {
  require describes(line, buffer, progress, neighbors), bytes & ~buffer == 0
  require progress.after(:store, bytes, buffer) == next, not neighbors.hold_up(:store)
  claim not has_error(line, :store, bytes)
  claim describes(line.after(:store, bytes), buffer, next, neighbors)

  stored = line.after(:store, bytes)
  prove line.writing == 0 and line.reading & buffer == 0
  prove line.stale & ~bytes == 0
  prove stored.stale == 0 and stored.discarded & (progress.refilled | bytes) == 0
  prove stored.unflushed() & ~buffer == line.unflushed() & ~buffer
  prove next.phase is :refilling or stored.discarded & buffer == 0
}

proof fn stays_within(line: Line, buffer: Mask, action: Action, bytes: Mask) {
  require bits_are_within(line, buffer), bytes & ~buffer == 0
  claim bits_are_within(line.after(action, bytes), buffer)
}

proof fn neighbors_move_is_fine(
  line: Line,
  buffer: Mask,
  progress: Progress,
  neighbors: Neighbors,
  action: Action,
  bytes: Mask,
) {
  require describes(line, buffer, progress, neighbors), bytes & buffer == 0
  require not neighbors.is_past_limits(action)
  claim describes(
    line.after(action, bytes),
    buffer,
    progress.after_neighbor(action),
    neighbors.after(action, bytes),
  )
}

proof fn masks_can_go(line: Line, buffer: Mask, progress: Progress, neighbors: Neighbors) {
  require describes(line, buffer, progress, neighbors), bits_are_within(line, buffer)
  claim describes(without_masks(line, buffer), buffer, progress, neighbors)
  claim bits_are_within(without_masks(line, buffer), buffer)
}

proof fn shared_masks_can_go(
  line: Line,
  buffer: Mask,
  progress: Progress,
  neighbors: Neighbors,
  whole: Mask,
) {
  require describes(line, buffer, progress, neighbors), is_unsplit(line, buffer, whole)
  claim describes(without_masks(line, whole), buffer, progress, neighbors.after_losing_masks(line))
}
