// A touch of bytes that a device is writing is always reported, by a whole Checker.
import ../bufcheck { Buffer, Checker, Direction, Problem, Span }
import ../transfer { Transfer }
import ./calls {
  Call, Part, access, ending, follow, has_finished, has_started, make, start_is_followed,
}

// Lets a device start to write a buffer or a part, and makes any calls, mistakes included. Returns
// whether one more call, if it touches those bytes, is reported or refused, unless a call finished
// that very write.
pub fn touch_while_written(
  take checker: Checker,
  writer: Str,
  is_update: Bool,
  buffer: Buffer,
  part: Part?,
  calls: [Call],
  touch: Call,
) -> ProofOnly<Bool> {
  claim result and Problem.touched_while_written.is_error

  spec fresh = checker
  direction: Direction = if is_update { :update } else { :write }
  start = Call.start(writer, direction, buffer, part)
  if not make(edit checker, start) { return proof_only(true) }
  proof start_is_followed(fresh, checker, writer, direction, buffer, part)

  spec write = checker.transfers(buffer)[checker.transfers(buffer).size - 1]
  spec var has_ended = false
  for call in calls {
    invariant has_ended or checker.transfers(buffer).has(write)

    spec has_ended = has_ended or ends(checker, call, buffer, write)
    keep_writing(edit checker, call, buffer, proof_only(write))
  }

  spec touched = touches(checker, touch, buffer, access(fresh, start).bytes)
  was_made = touch_bytes(edit checker, touch, buffer, proof_only(write))
  proof_only(
    has_ended or not (was_made and touched) or checker.has_reported(:touched_while_written)
  )
}

spec fn ends(checker: Checker, call: Call, buffer: Buffer, write: Transfer) -> Bool {
  ending(checker, call) is some(ended) and ended.buffer == buffer and ended.transfer == write
}

spec fn touches(checker: Checker, call: Call, buffer: Buffer, written: Span) -> Bool {
  match call {
    :load(_) | :store(_) | :start(_, _, _, _) => access(checker, call).bytes.overlaps(written)
    :remove_buffer(other) => other == buffer and written.size() > 0
    :add_buffer(_, _, _) | :flush(_) | :invalidate(_) | :finish(_, _, _) | :take_reports => false
  }
}

fn keep_writing(edit checker: Checker, call: Call, _buffer: Buffer, _write: ProofOnly<Transfer>) {
  claim if (old checker).transfers(_buffer).has(_write)
      and not ends(old checker, call, _buffer, _write) {
    checker.transfers(_buffer).has(_write)
  }

  was_made = make(edit checker, call)
  proof if was_made and call is :finish(_, _, _) {
    finish_leaves_others(old checker, checker, call, _buffer, _write)
  } else if was_made and call is :start(device, direction, buffer, part) {
    start_leaves_others(old checker, checker, device, direction, buffer, part, _buffer)
  } else {
    prove (old checker).transfers(_buffer).is_prefix_of(checker.transfers(_buffer)) by {
      cases call
    }
  }
}

proof fn start_leaves_others(
  before: Checker,
  now: Checker,
  device: Str,
  direction: Direction,
  started: Buffer,
  part: Part?,
  buffer: Buffer,
) {
  require has_started(before, now, device, direction, started, part)
  claim before.transfers(buffer).is_prefix_of(now.transfers(buffer))
}

proof fn finish_leaves_others(
  before: Checker,
  now: Checker,
  call: Call,
  buffer: Buffer,
  write: Transfer,
) {
  require has_finished(before, now, call)
  claim if before.transfers(buffer).has(write) and not ends(before, call, buffer, write) {
    now.transfers(buffer).has(write)
  }
}

fn touch_bytes(
  edit checker: Checker,
  call: Call,
  _buffer: Buffer,
  _write: ProofOnly<Transfer>,
) -> Bool {
  spec is_running = (old checker).transfers(_buffer).has(_write) and _write.direction.writes
  claim if result and is_running and touches(old checker, call, _buffer, _write.span) {
    checker.has_reported(:touched_while_written)
  }

  proof if is_running { bufcheck.touches_are_found(checker, _buffer, _write) }
  if call is :remove_buffer(_) { make(edit checker, call) } else { follow(edit checker, call) }
}
