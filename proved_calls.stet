// Laws about a whole Checker, which hold for any calls of its public methods. This file is only
// here for its proofs, and the package's users can't import it.
import ./bufcheck { Buffer, Checker, Direction, Problem, Span }
import ./line { Action, Line }
import ./monitor { has_report }
import ./release { line_once_ended }
import ./shadow
import ./transfer { Transfer, start_of }

pub data Part { offset: Int, size: Int }

pub type Call =
  | add_buffer(Text, Int, Int)
  | remove_buffer(Buffer)
  | load(Span)
  | store(Span)
  | flush(Span)
  | invalidate(Span)
  | start(Text, Direction, Buffer, Part?)
  | finish(Text, Buffer, Part?)
  | take_reports

// Returns false if the call was refused.
pub inline fn make(edit checker: Checker, call: Call) -> Bool {
  {
    match call {
      :add_buffer(name, address, size) => _ = checker.add_buffer(name, address, size)
      :remove_buffer(buffer) => checker.remove_buffer(buffer)
      :load(bytes) => checker.load(bytes.start, bytes.size())
      :store(bytes) => checker.store(bytes.start, bytes.size())
      :flush(bytes) => checker.flush(bytes.start, bytes.size())
      :invalidate(bytes) => checker.invalidate(bytes.start, bytes.size())
      :start(device, :read, buffer, none) => checker.start_read(device, buffer)
      :start(device, :write, buffer, none) => checker.start_write(device, buffer)
      :start(device, :update, buffer, none) => checker.start_update(device, buffer)
      :start(device, :read, buffer, some(part)) =>
        checker.start_read_part(device, buffer, part.offset, part.size)
      :start(device, :write, buffer, some(part)) =>
        checker.start_write_part(device, buffer, part.offset, part.size)
      :start(device, :update, buffer, some(part)) =>
        checker.start_update_part(device, buffer, part.offset, part.size)
      :finish(device, buffer, none) => checker.finish(device, buffer)
      :finish(device, buffer, some(part)) =>
        checker.finish_part(device, buffer, part.offset, part.size)
      :take_reports => _ = checker.take_reports()
    }
  } catch _ {
    return false
  }

  true
}

pub spec data Access { action: Action, bytes: Span }

const nothing = Span { start: 0, end: 0 }

pub spec fn span_of(checker: Checker, buffer: Buffer) -> Span {
  checker.entry(buffer)?.span else nothing
}

pub spec fn part_or_all(part: Part?, buffer: Buffer) -> Part {
  part else Part { offset: 0, size: buffer.size }
}

// What a call other than a finish does to the lines, and is checked for.
pub spec fn access(before: Checker, call: Call) -> Access {
  match call {
    :load(bytes) => Access { action: :load, bytes }
    :store(bytes) => Access { action: :store, bytes }
    :flush(bytes) => Access { action: :flush, bytes }
    :invalidate(bytes) => Access { action: :invalidate, bytes }
    :start(_, direction, buffer, part) => {
      whole = span_of(before, buffer)
      Part { offset, size } = part_or_all(part, buffer)
      bytes = if 0 <= offset <= whole.size() {
        whole.part(whole.start + offset, size) else nothing
      } else {
        nothing
      }

      Access { action: start_of(direction), bytes }
    }
    :finish(_, _, _) | :add_buffer(_, _, _) | :remove_buffer(_) | :take_reports => Access {
      action: :load,
      bytes: nothing,
    }
  }
}

// The transfer that a call ends, and the bytes that it says were moved.
pub spec data Ending { buffer: Buffer, transfer: Transfer, moved: Span }

pub spec fn ending(before: Checker, call: Call) -> Ending? {
  :finish(device, buffer, part) = call else return none
  if part is some(Part { offset, size }) {
    ended = try before.oldest_at(device, buffer, offset)
    Ending { buffer, transfer: ended, moved: try ended.span.part(ended.span.start, size) }
  } else {
    ended = try before.oldest(device, buffer)
    Ending { buffer, transfer: ended, moved: ended.span }
  }
}

// What the rules make of a line in a call, before it's stored.
pub spec fn next_line(before: Checker, now: Checker, call: Call, index: Int) -> Line {
  if ending(before, call) is some(Ending { buffer, transfer, moved }) {
    line_once_ended(
      before.lines(),
      index,
      transfer,
      moved,
      span_of(before, buffer),
      now.lines().line_at(index),
    )
  } else {
    before.lines().line_by_rules(index, access(before, call).action, access(before, call).bytes)
  }
}

// Whether the latest step has a report of this problem, or an earlier one may stand in for it.
spec fn is_known(checker: Checker, problem: Problem) -> Bool {
  checker.has_reported(problem)
    or (problem is not :touched_while_written
      and any step: Int { has_report(checker.reports(), step, problem) })
}

// Says in one way, for every kind of call, what bufcheck.stet claims that it does.
pub spec fn has_followed(before: Checker, now: Checker, call: Call) -> Bool {
  checked = access(before, call)
  now.lines().grid() == before.lines().grid()
    and every index: Int {
      now.lines().line_at(index) == now.lines().kept(index, next_line(before, now, call, index))
    }
    and every problem: Problem {
      is_known(now, problem) or not before.lines().finds(problem, checked.action, checked.bytes)
    }
    and (call is not :start(_, _, _, _) or now.has_found(before, checked.action, checked.bytes))
    and every buffer: Buffer {
      not before.can_start(buffer, 0, buffer.size)
        or call == :remove_buffer(buffer)
        or (now.can_start(buffer, 0, buffer.size)
          and span_of(now, buffer) == span_of(before, buffer))
    }
    and not (call is :flush(bytes)
      and now.has_reported(:needless_flush)
      and before.lines().needs_flush(bytes))
}

pub fn follow(edit checker: Checker, call: Call) -> Bool {
  claim if result {
    has_followed(old checker, checker, call)
  } else {
    identical(checker, old checker)
  }

  claim if call is :start(_, _, buffer, part) {
    Part { offset, size } = part_or_all(part, buffer)
    result == (old checker).can_start(buffer, offset, size)
  }

  was_made = make(edit checker, call)
  proof if was_made {
    match call {
      :start(device, direction, buffer, part) =>
        start_is_followed(old checker, checker, device, direction, buffer, part)
      :finish(_, _, _) => finish_is_followed(old checker, checker, call)
      :add_buffer(_, _, _) => {
        shadow.lines_are_kept(checker.lines())

        prove every buffer: Buffer {
          if (old checker).entry(buffer) is some(entry) {
            identical(checker.entry(buffer), some(entry))
          }
        }
      }
      else => {
        shadow.lines_are_kept(checker.lines())
        bufcheck.repeats_have_reports(old checker)
        prove has_followed(old checker, checker, call)
      }
    }
  }

  was_made
}

spec fn has_started(
  before: Checker,
  now: Checker,
  device: Str,
  direction: Direction,
  buffer: Buffer,
  part: Part?,
) -> Bool {
  Part { offset, size } = part_or_all(part, buffer)
  before.can_start(buffer, offset, size)
    and now.has_started(before, device, direction, buffer, offset, size)
}

proof fn start_is_followed(
  before: Checker,
  now: Checker,
  device: Text,
  direction: Direction,
  buffer: Buffer,
  part: Part?,
) {
  spec call = Call.start(device, direction, buffer, part)
  spec bytes = access(before, call).bytes

  require has_started(before, now, device, direction, buffer, part)

  claim has_followed(before, now, call)
  claim now.transfers(buffer).last() is some(started)
    and started.direction == direction
    and started.span == bytes

  Part { offset, size } = part_or_all(part, buffer)
  whole = span_of(before, buffer)
  prove whole.part(whole.start + offset, size) == bytes
  prove now.has_applied(before, start_of(direction), bytes)
    and now.has_found(before, start_of(direction), bytes)
}

spec fn has_finished(before: Checker, now: Checker, call: Call) -> Bool {
  ending(before, call) is some(Ending { buffer, transfer, moved })
    and now.has_finished(before, buffer, transfer, moved)
}

proof fn finish_is_followed(before: Checker, now: Checker, call: Call) {
  require has_finished(before, now, call)
  claim has_followed(before, now, call)
}

pub proof fn line_is_followed(before: Checker, now: Checker, call: Call, index: Int) {
  require has_followed(before, now, call)
  claim now.lines().line_at(index) == now.lines().kept(index, next_line(before, now, call, index))
}

// Lets a device start to write a buffer or a part, and makes any calls, mistakes included. Returns
// whether one more call, if it touches those bytes, is reported or refused, unless a call finished
// that very write.
pub fn touch_while_written(
  take checker: Checker,
  writer: Str,
  is_update: Bool,
  buffer: Buffer,
  part: Part?,
  calls: [Call],
  touch: Call,
) -> ProofOnly<Bool> {
  claim result

  spec fresh = checker
  direction: Direction = if is_update { :update } else { :write }
  start = Call.start(writer, direction, buffer, part)
  if not make(edit checker, start) { return proof_only(true) }
  proof start_is_followed(fresh, checker, writer, direction, buffer, part)

  spec write = checker.transfers(buffer)[checker.transfers(buffer).size - 1]
  spec var has_ended = false
  for call in calls {
    invariant has_ended or checker.transfers(buffer).has(write)

    spec has_ended = has_ended or ends(checker, call, buffer, write)
    keep_writing(edit checker, call, buffer, proof_only(write))
  }

  spec touched = touches(checker, touch, buffer, access(fresh, start).bytes)
  was_made = touch_bytes(edit checker, touch, buffer, proof_only(write))
  proof_only(
    has_ended or not (was_made and touched) or checker.has_reported(:touched_while_written)
  )
}

spec fn ends(checker: Checker, call: Call, buffer: Buffer, write: Transfer) -> Bool {
  ending(checker, call) is some(ended) and ended.buffer == buffer and ended.transfer == write
}

spec fn touches(checker: Checker, call: Call, buffer: Buffer, written: Span) -> Bool {
  match call {
    :load(_) | :store(_) | :start(_, _, _, _) => access(checker, call).bytes.overlaps(written)
    :remove_buffer(other) => other == buffer and written.size() > 0
    :add_buffer(_, _, _) | :flush(_) | :invalidate(_) | :finish(_, _, _) | :take_reports => false
  }
}

fn keep_writing(edit checker: Checker, call: Call, _buffer: Buffer, _write: ProofOnly<Transfer>) {
  claim if (old checker).transfers(_buffer).has(_write)
      and not ends(old checker, call, _buffer, _write) {
    checker.transfers(_buffer).has(_write)
  }

  was_made = make(edit checker, call)
  proof if was_made and call is :finish(_, _, _) {
    finish_leaves_others(old checker, checker, call, _buffer, _write)
  } else if was_made and call is :start(device, direction, buffer, part) {
    start_leaves_others(old checker, checker, device, direction, buffer, part, _buffer)
  } else {
    prove (old checker).transfers(_buffer).is_prefix_of(checker.transfers(_buffer)) by {
      cases call
    }
  }
}

proof fn start_leaves_others(
  before: Checker,
  now: Checker,
  device: Str,
  direction: Direction,
  started: Buffer,
  part: Part?,
  buffer: Buffer,
) {
  require has_started(before, now, device, direction, started, part)
  claim before.transfers(buffer).is_prefix_of(now.transfers(buffer))
}

proof fn finish_leaves_others(
  before: Checker,
  now: Checker,
  call: Call,
  buffer: Buffer,
  write: Transfer,
) {
  require has_finished(before, now, call)
  claim if before.transfers(buffer).has(write) and not ends(before, call, buffer, write) {
    now.transfers(buffer).has(write)
  }
}

fn touch_bytes(
  edit checker: Checker,
  call: Call,
  _buffer: Buffer,
  _write: ProofOnly<Transfer>,
) -> Bool {
  spec is_running = (old checker).transfers(_buffer).has(_write) and _write.direction.writes
  claim if result and is_running and touches(old checker, call, _buffer, _write.span) {
    checker.has_reported(:touched_while_written)
  }

  proof if is_running { bufcheck.touches_are_found(checker, _buffer, _write) }
  if call is :remove_buffer(_) { make(edit checker, call) } else { follow(edit checker, call) }
}
