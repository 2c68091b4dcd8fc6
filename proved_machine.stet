// The harm that must never happen, for a whole Checker: someone reads an old byte, and no report
// was a danger. This file runs any calls beside the real cache line of proved_hardware.stet, which
// may be any line of memory. It's only here for its proof.
import ./bufcheck { Checker, Problem }
import ./line { Action, Line, Mask }
import ./proved { has_danger, line_stays_within, without_masks }
import ./proved_calls { Call, access, effect, follow }
import ./proved_hardware { Event, Hardware, Values, describes, is_dangerous, watch }
import ./shadow { byte_mask }

// A call comes with the values that it would write in the line.
pub type Move = call(Call, Values) | fetch | evict | device_reads | device_writes(Values)

// Runs any moves on a new checker, up to its first danger. Returns whether every read of the line
// at `index` got the newest bytes, and it had nothing to write back at each flush that's called
// needless.
pub fn run_until_danger(
  address: Int,
  size: Int,
  line_size: Int,
  index: Int,
  contents: Values,
  moves: [Move],
) -> ProofOnly<Bool> {
  claim result

  var checker = Checker.new(address, size, line_size) catch _ { return proof_only(true) }
  spec var real = Hardware { newest: contents, memory: contents }
  spec var is_fine = true
  for move in moves {
    invariant is_fine and describes(checker.lines().line_at(index), real)

    spec before = checker
    if move is :call(call, _) {
      if not follow(edit checker, call) { continue }
      if checker.reports().any(report => report.problem.is_danger) { break }
    }

    spec event = event_of(before, checker, move, index)
    proof move_is_safe(before, checker, move, index, real)
    spec is_fine = is_fine and is_harmless(checker, real, event)
    spec real = after(real, event)
  }

  proof_only(is_fine)
}

spec fn is_harmless(checker: Checker, real: Hardware, event: Event?) -> Bool {
  happened = event else return true
  not real.reads_old_byte(happened)
    and not (happened is :flush(_) and checker.has_reported(:needless_flush) and real.is_dirty)
}

spec fn after(real: Hardware, event: Event?) -> Hardware {
  if event is some(happened) { real.after(happened) } else { real }
}

// What a move is to the line at `index`, or none if it doesn't reach that line.
spec fn event_of(before: Checker, now: Checker, move: Move, index: Int) -> Event? {
  match move {
    :call(call, values) => {
      grid = before.lines().grid()
      done = effect(before, now, call)
      event_for(done.action, grid.bytes_in(done.bytes, index), values)
    }
    :fetch => :fetch
    :evict => :evict
    :device_reads => :device_reads
    :device_writes(values) => :device_writes(values)
  }
}

spec fn event_for(action: Action, bytes: Mask, values: Values) -> Event? {
  if bytes == 0 { return none }
  match action {
    :load => :load(bytes)
    :store => :store(bytes, values)
    :flush => :flush(bytes)
    :invalidate => :invalidate(bytes)
    :start_read => :start_read(bytes)
    :end_read => :end_read(bytes)
    :start_write => :start_write(bytes, values)
    :start_update => :start_update(bytes, values)
    :end_write => :end_write(bytes)
    :mark_written | :release_write => none
  }
}

proof fn move_is_safe(before: Checker, now: Checker, move: Move, index: Int, real: Hardware) {
  require describes(before.lines().line_at(index), real)
  require if move is :call(call, _) {
    proved_calls.has_followed(before, now, call)
      and not now.reports().any(report => report.problem.is_danger)
  } else {
    identical(now, before)
  }

  spec event = event_of(before, now, move, index)
  claim is_harmless(now, real, event) and describes(now.lines().line_at(index), after(real, event))

  line = before.lines().line_at(index)
  if move is :call(call, values) {
    grid = before.lines().grid()
    whole = byte_mask(0, grid.line_size)
    done = effect(before, now, call)
    checked = access(before, call)
    bytes = grid.bytes_in(done.bytes, index)
    read = grid.bytes_in(checked.bytes, index)

    // Naming the line's new state first keeps the search short.
    prove now.lines().line_at(index)
      == now.lines().kept(index, before.lines().line_after(index, done.action, done.bytes))

    shadow.line_is_within(before.lines(), index)
    if call is :finish(_, buffer) { bufcheck.writes_are_marked(before, buffer, index) }

    if bytes != 0 {
      action_is_safe(line, real, done.action, bytes, checked.action, read, values, whole)
      prove if done.action is :flush and now.has_reported(:needless_flush) {
        not before.lines().line_needs_flush(index, done.bytes)
      }

      packing_is_safe(line.after(done.action, bytes), after(real, event), whole)
    }

    packing_is_safe(
      before.lines().line_after(index, done.action, done.bytes),
      after(real, event),
      whole,
    )

    prove describes(now.lines().line_at(index), after(real, event)) by {
      cases now.lines().edges_in(index) > 0
    }
  } else if event is some(happened) {
    proved_hardware.every_event_is_safe(line, real, happened)
  }
}

proof fn action_is_safe(
  line: Line,
  real: Hardware,
  action: Action,
  bytes: Mask,
  checked: Action,
  read: Mask,
  values: Values,
  whole: Mask,
) {
  require describes(line, real), line.is_within(whole), bytes != 0, bytes & ~whole == 0
  require read == 0 or not has_danger(line, checked, read)
  require match action {
    :load | :store | :start_read | :start_write | :start_update =>
      checked == action and read == bytes
    :end_write => bytes & ~line.writing == 0
    :flush | :invalidate | :end_read => true
    :mark_written | :release_write => false
  }

  claim event_for(action, bytes, values) is some(event)
    and not real.reads_old_byte(event)
    and describes(line.after(action, bytes), real.after(event))
  claim line.after(action, bytes).is_within(whole)
  claim line.needs_flush(bytes) or not real.is_dirty

  line_stays_within(line, action, bytes, whole)
  if event_for(action, bytes, values) is some(event) {
    prove not is_dangerous(line, event) by { cases action }
    prove watch(line, event) == line.after(action, bytes) by { cases action }
    proved_hardware.every_event_is_safe(line, real, event)
  }
}

proof fn packing_is_safe(line: Line, real: Hardware, whole: Mask) {
  require describes(line, real), line.is_within(whole)
  claim describes(without_masks(line, whole), real) and without_masks(line, whole).is_within(whole)

  // The first step keeps the search for the second short.
  prove (line.dirty | line.stale | line.discarded_or_maybe() | line.reading | line.writing) & ~whole
    == 0
  prove watch(line, :lose_masks(whole)) == without_masks(line, whole)

  proved_hardware.every_event_is_safe(line, real, :lose_masks(whole))
}
