// The harm that must never happen: someone reads an old byte, and no danger was reported. This file
// runs one line's rules beside a real cache line. machine.stet carries that over to a whole
// Checker.
import ../line { Action, Line, Mask }
import ./one_line { has_danger, without_masks }

// One bit stands for the value of each byte, since the machine treats all eight alike.
pub type Values = u64

pub type Event =
  // What the driver does.
  | load(Mask)
  | store(Mask, Values)
  | flush(Mask)
  | invalidate(Mask)
  | start_read(Mask)
  | end_read(Mask)
  | start_write(Mask)
  | start_update(Mask)
  // A device has written the first bytes, with these last values, and no longer has the second.
  | end_write(Mask, Values, Mask)
  // What can happen at any moment, without the checker being told.
  | fetch
  | evict
  | device_reads
  | device_writes(Mask, Values)
  // The checker packs the line into its few bits. The mask has all of the line's bytes.
  | lose_masks(Mask)

// It knows none of the rules.
pub data Hardware {
  // What the bytes would be if there were no cache.
  newest: Values,
  memory: Values,
  cached: Values = 0,
  is_cached: Bool = false,
  is_dirty: Bool = false,
  being_read: Mask = 0,
  being_written: Mask = 0,
  // Those of them that a device has got to so far.
  changed: Mask = 0,
}

inline fn mixed(before: Values, bytes: Mask, values: Values) -> Values {
  (before & ~bytes) | (values & bytes)
}

// What the processor would load.
inline fn Hardware.view(self) -> Values {
  if @is_cached { @cached } else { @memory }
}

inline fn Hardware.written_back(self) -> Hardware {
  Hardware { ..self, memory: if @is_dirty { @cached } else { @memory }, is_dirty: false }
}

inline fn Hardware.after_device_writes(self, bytes: Mask, values: Values) -> Hardware {
  Hardware {
    ..self,
    newest: mixed(@newest, bytes, values),
    memory: mixed(@memory, bytes, values),
    changed: @changed | bytes,
  }
}

pub inline fn Hardware.after(self, event: Event) -> Hardware {
  match event {
    :load(_) | :fetch => Hardware { ..self, cached: @view(), is_cached: true }
    // A store of no bytes doesn't reach the cache.
    :store(0, _) => self
    :store(bytes, values) => Hardware {
      ..self,
      newest: mixed(@newest, bytes, values),
      cached: mixed(@view(), bytes, values),
      is_cached: true,
      is_dirty: true,
    }
    :flush(_) => @written_back()
    :invalidate(_) => Hardware { ..self, is_cached: false, is_dirty: false }
    :evict => Hardware { ..@written_back(), is_cached: false }
    :start_read(bytes) => Hardware { ..self, being_read: @being_read | bytes }
    :end_read(bytes) => Hardware { ..self, being_read: @being_read & ~bytes }
    :start_write(bytes) | :start_update(bytes) => Hardware {
      ..self,
      being_written: @being_written | bytes,
    }
    :device_writes(bytes, values) => @after_device_writes(bytes & @being_written, values)
    :end_write(moved, values, freed) => Hardware {
      ..@after_device_writes(moved, values),
      being_written: @being_written & ~freed,
      changed: @changed & ~moved,
    }
    :device_reads | :lose_masks(_) => self
  }
}

pub inline fn Hardware.reads_old_byte(self, event: Event) -> Bool {
  match event {
    :load(bytes) => (@view() ^ @newest) & bytes != 0
    :start_update(bytes) => (@memory ^ @newest) & bytes != 0
    :device_reads => (@memory ^ @newest) & @being_read != 0
    else => false
  }
}

pub inline fn is_dangerous(line: Line, event: Event) -> Bool {
  match event {
    :load(bytes) => has_danger(line, :load, bytes)
    :store(bytes, _) => has_danger(line, :store, bytes)
    :start_read(bytes) => has_danger(line, :start_read, bytes)
    :start_write(bytes) => has_danger(line, :start_write, bytes)
    :start_update(bytes) => has_danger(line, :start_update, bytes)
    else => false
  }
}

// Only a write that has started can end, and it can't stop short of a byte that it has written.
pub inline fn is_impossible(line: Line, real: Hardware, event: Event) -> Bool {
  event is :end_write(moved, _, freed)
    and (moved & ~line.writing) | (real.changed & freed & ~moved) != 0
}

// Returns the checker's line after the event.
pub inline fn watch(line: Line, event: Event) -> Line {
  match event {
    :load(bytes) => line.after(:load, bytes)
    :store(bytes, _) => line.after(:store, bytes)
    :flush(bytes) => line.after(:flush, bytes)
    :invalidate(bytes) => line.after(:invalidate, bytes)
    :start_read(bytes) => line.after(:start_read, bytes)
    :end_read(bytes) => line.after(:end_read, bytes)
    :start_write(bytes) => line.after(:start_write, bytes)
    :start_update(bytes) => line.after(:start_update, bytes)
    :end_write(moved, _, freed) => line.after(:mark_written, moved).after(:release_write, freed)
    :lose_masks(whole) => {
      used = line.dirty | line.stale | line.discarded_or_maybe() | line.reading | line.writing
      if used & ~whole == 0 { without_masks(line, whole) } else { line }
    }
    :fetch | :evict | :device_reads | :device_writes(_, _) => line
  }
}

// What the checker's line means for the hardware's, as long as there has been no danger.
pub inline fn describes(line: Line, real: Hardware) -> Bool {
  written = line.stale | real.changed
  (real.view() ^ real.newest) & ~(written | line.discarded_or_maybe()) == 0
    and (real.memory ^ real.newest) & ~(line.dirty | line.discarded_or_maybe()) == 0
    and (real.memory ^ real.newest) & real.being_read == 0
    and (line.dirty == 0 or line.stale | line.writing == 0)
    and real.changed & ~real.being_written == 0
    and line.overtaken == 0
    and real.being_read & ~line.reading == 0
    and real.being_written & ~line.writing == 0
    and real.being_read & real.being_written == 0
    and if real.is_dirty {
      real.is_cached and line.dirty != 0 and (real.cached ^ real.newest) & real.being_read == 0
    } else {
      (real.view() ^ real.memory) & ~written == 0
    }
}

inline fn is_harmless(line: Line, real: Hardware, event: Event) -> Bool {
  describes(watch(line, event), real.after(event)) and not real.reads_old_byte(event)
}

inline fn is_safe(line: Line, real: Hardware, event: Event) -> Bool {
  is_impossible(line, real, event) or is_dangerous(line, event) or is_harmless(line, real, event)
}

pub proof fn every_event_is_safe(line: Line, real: Hardware, event: Event) {
  require describes(line, real)
  claim is_safe(line, real, event)

  // A proof by bits has to know which event it is.
  match event {
    :load(bytes) => { prove is_safe(line, real, :load(bytes)) by bits }
    :store(bytes, values) => if not is_dangerous(line, event) {
      prove line.writing == 0 and line.reading & bytes == 0 and line.stale & ~bytes == 0
      prove is_harmless(line, real, :store(bytes, values)) by bits
    }
    :flush(bytes) => { prove is_safe(line, real, :flush(bytes)) by bits }
    :invalidate(bytes) => { prove is_safe(line, real, :invalidate(bytes)) by bits }
    :start_read(bytes) => if not is_dangerous(line, event) {
      prove (line.dirty | line.discarded_or_maybe() | line.writing) & bytes == 0
      prove is_harmless(line, real, :start_read(bytes)) by bits
    }
    :end_read(bytes) => { prove is_safe(line, real, :end_read(bytes)) by bits }
    :start_write(bytes) => if not is_dangerous(line, event) {
      prove line.dirty == 0 and (line.reading | line.writing) & bytes == 0
      prove is_harmless(line, real, :start_write(bytes)) by bits
    }
    :start_update(bytes) => if not is_dangerous(line, event) {
      prove line.dirty == 0
        and (line.reading | line.writing | line.discarded_or_maybe()) & bytes == 0
      prove is_harmless(line, real, :start_update(bytes)) by bits
    }
    :end_write(moved, values, freed) => {
      prove is_safe(line, real, :end_write(moved, values, freed)) by bits
    }
    :fetch => { prove is_safe(line, real, :fetch) by bits }
    :evict => { prove is_safe(line, real, :evict) by bits }
    :device_reads => { prove is_safe(line, real, :device_reads) by bits }
    :device_writes(bytes, values) => {
      prove is_safe(line, real, :device_writes(bytes, values)) by bits
    }
    :lose_masks(whole) => rounding_is_safe(line, watch(line, :lose_masks(whole)), real)
  }
}

// Losing its masks only adds bytes to a line's sets.
proof fn rounding_is_safe(line: Line, rounded: Line, real: Hardware) {
  require describes(line, real), rounded.dirty == 0 or rounded.stale | rounded.writing == 0
  require line.dirty & ~rounded.dirty == 0,
    line.discarded_or_maybe() & ~rounded.discarded_or_maybe() == 0
  require line.stale & ~rounded.stale == 0, line.writing & ~rounded.writing == 0
  require line.reading & ~rounded.reading == 0, rounded.overtaken == 0
  claim describes(rounded, real) by bits
}

// Runs any events up to the first danger. Returns whether every read got the newest bytes, and
// every flush that the rules call needless had nothing to write back.
pub fn run_line_until_danger(contents: Values, events: [Event]) -> Bool {
  claim result

  var line = Line {}, real = Hardware { newest: contents, memory: contents }
  for event in events {
    // Every old byte in the cache or in memory is one that the line has marked.
    invariant describes(line, real)

    if is_impossible(line, real, event) { continue }
    proof every_event_is_safe(line, real, event)
    if event is :flush(bytes) and not line.needs_flush(bytes) and real.is_dirty { return false }
    if is_dangerous(line, event) { break }
    if real.reads_old_byte(event) { return false }
    line = watch(line, event)
    real = real.after(event)
  }

  true
}
