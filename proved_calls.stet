// Laws about a whole Checker, which hold for any calls of its public methods. This file is only
// here for its proofs, and the package's users can't import it.
import ./bufcheck { Buffer, Checker, Direction, Problem, Span }
import ./line { Action }
import ./shadow
import ./transfer { start_of }

pub type Call =
  | add_buffer(Text, Int, Int)
  | remove_buffer(Buffer)
  | load(Span)
  | store(Span)
  | flush(Span)
  | invalidate(Span)
  | start(Text, Direction, Buffer)
  | start_read_part(Text, Buffer, Int, Int)
  | finish(Text, Buffer)
  | take_reports

// Returns false if the call was refused.
pub inline fn make(edit checker: Checker, call: Call) -> Bool {
  {
    match call {
      :add_buffer(name, address, size) => _ = checker.add_buffer(name, address, size)
      :remove_buffer(buffer) => checker.remove_buffer(buffer)
      :load(bytes) => checker.load(bytes.start, bytes.size())
      :store(bytes) => checker.store(bytes.start, bytes.size())
      :flush(bytes) => checker.flush(bytes.start, bytes.size())
      :invalidate(bytes) => checker.invalidate(bytes.start, bytes.size())
      :start(device, :read, buffer) => checker.start_read(device, buffer)
      :start(device, :write, buffer) => checker.start_write(device, buffer)
      :start(device, :update, buffer) => checker.start_update(device, buffer)
      :start_read_part(device, buffer, offset, size) =>
        checker.start_read_part(device, buffer, offset, size)
      :finish(device, buffer) => checker.finish(device, buffer)
      :take_reports => _ = checker.take_reports()
    }
  } catch _ {
    return false
  }

  true
}

pub spec data Access { action: Action, bytes: Span }

const nothing = Span { start: 0, end: 0 }

pub spec fn span_of(checker: Checker, buffer: Buffer) -> Span {
  checker.entry(buffer)?.span else nothing
}

// What a call does to the lines, going by the buffers and transfers before and after it.
pub spec fn effect(before: Checker, after: Checker, call: Call) -> Access {
  match call {
    :load(bytes) => Access { action: :load, bytes }
    :store(bytes) => Access { action: :store, bytes }
    :flush(bytes) => Access { action: :flush, bytes }
    :invalidate(bytes) => Access { action: :invalidate, bytes }
    :start(_, direction, buffer) => Access {
      action: start_of(direction),
      bytes: span_of(before, buffer),
    }
    :start_read_part(_, buffer, _, _) => Access {
      action: :start_read,
      bytes: span_of(before, buffer),
    }
    :finish(_, buffer) if has(before, buffer, true) and not has(after, buffer, true) => Access {
      action: :end_write,
      bytes: span_of(before, buffer),
    }
    :finish(_, buffer) if has(before, buffer, false) and not has(after, buffer, false) => Access {
      action: :end_read,
      bytes: span_of(before, buffer),
    }
    :finish(_, _) | :add_buffer(_, _, _) | :remove_buffer(_) | :take_reports => Access {
      action: :load,
      bytes: nothing,
    }
  }
}

spec fn has(checker: Checker, buffer: Buffer, writes: Bool) -> Bool {
  any transfer in checker.transfers(buffer) { transfer.direction.writes == writes }
}

// What a call is checked for.
pub spec fn access(before: Checker, call: Call) -> Access {
  match call {
    :load(bytes) => Access { action: :load, bytes }
    :store(bytes) => Access { action: :store, bytes }
    :start(_, direction, buffer) => Access {
      action: start_of(direction),
      bytes: span_of(before, buffer),
    }
    :start_read_part(_, buffer, offset, size) => {
      whole = span_of(before, buffer)
      Access {
        action: :start_read,
        bytes: if 0 <= offset <= whole.size() {
          whole.part(whole.start + offset, size) else nothing
        } else {
          nothing
        },
      }
    }
    else => Access { action: :load, bytes: nothing }
  }
}

// Says in one way, for every kind of call, what bufcheck.stet claims that it does.
pub spec fn has_followed(before: Checker, now: Checker, call: Call) -> Bool {
  done = effect(before, now, call)
  checked = access(before, call)
  now.lines().grid() == before.lines().grid()
    and every index: Int {
      now.lines().line_at(index)
        == now.lines().kept(index, before.lines().line_after(index, done.action, done.bytes))
    }
    and every problem: Problem {
      now.has_reported(problem) or not before.lines().finds(problem, checked.action, checked.bytes)
    }
    and every buffer: Buffer {
      not before.can_start(buffer, 0, buffer.size)
        or call == :remove_buffer(buffer)
        or (now.can_start(buffer, 0, buffer.size)
          and span_of(now, buffer) == span_of(before, buffer))
    }
    and not (call is :flush(bytes)
      and now.has_reported(:needless_flush)
      and before.lines().needs_flush(bytes))
}

pub fn follow(edit checker: Checker, call: Call) -> Bool {
  claim if result {
    has_followed(old checker, checker, call)
  } else {
    identical(checker, old checker)
  }

  claim if call is :start(_, _, buffer) {
    result == (old checker).can_start(buffer, 0, buffer.size)
  }

  was_made = make(edit checker, call)
  proof if was_made {
    match call {
      :start(device, direction, buffer) =>
        start_is_followed(old checker, checker, call, device, direction, buffer, 0, buffer.size)
      :start_read_part(device, buffer, offset, size) =>
        start_is_followed(old checker, checker, call, device, :read, buffer, offset, size)
      :finish(device, buffer) => finish_is_followed(old checker, checker, device, buffer)
      :add_buffer(_, _, _) => {
        shadow.lines_are_kept(checker.lines())

        prove every buffer: Buffer {
          if (old checker).entry(buffer) is some(entry) { checker.entry(buffer) == entry }
        }
      }
      else => {
        shadow.lines_are_kept(checker.lines())
        prove has_followed(old checker, checker, call)
      }
    }
  }

  was_made
}

proof fn start_is_followed(
  before: Checker,
  now: Checker,
  call: Call,
  device: Str,
  direction: Direction,
  buffer: Buffer,
  offset: Int,
  size: Int,
) {
  require before.can_start(buffer, offset, size),
    now.has_started(before, device, direction, buffer, offset, size)
  require match call {
    :start(_, its_direction, its_buffer) =>
      (its_direction, its_buffer, 0, buffer.size) == (direction, buffer, offset, size)
    :start_read_part(_, its_buffer, its_offset, its_size) =>
      (Direction.read, its_buffer, its_offset, its_size) == (direction, buffer, offset, size)
    else => false
  }

  claim has_followed(before, now, call)

  done = effect(before, now, call)
  checked = access(before, call)
  shadow.lines_are_kept(now.lines())
  prove done.action == start_of(direction) and checked.action == start_of(direction)
  prove done.bytes == span_of(before, buffer)
    and done.bytes.part(done.bytes.start + offset, size) == checked.bytes
  prove now.has_applied(before, done.action, done.bytes)
    and now.has_found(before, checked.action, checked.bytes)
}

proof fn finish_is_followed(before: Checker, now: Checker, device: Text, buffer: Buffer) {
  require now.has_finished(before, device, buffer)
  claim has_followed(before, now, :finish(device, buffer))
}

// Lets a device start to write a buffer, and makes any calls but that device's `finish` of it,
// mistakes included. Returns whether one more call, if it touches the buffer, is reported or
// refused.
pub fn touch_while_written(
  take checker: Checker,
  writer: Str,
  is_update: Bool,
  buffer: Buffer,
  calls: [Call],
  touch: Call,
) -> ProofOnly<Bool> {
  claim result

  if not make(edit checker, :start(writer, if is_update { :update } else { :write }, buffer)) {
    return proof_only(true)
  }

  for call in calls {
    invariant is_writing(checker, writer, buffer)

    if call is :finish(device, finished) and device == writer and finished == buffer { continue }
    keep_writing(edit checker, call, writer, buffer)
  }

  touch_buffer(edit checker, touch, buffer)
}

spec fn touches(call: Call, buffer: Buffer) -> Bool {
  match call {
    :load(bytes) | :store(bytes) =>
      max(bytes.start, buffer.address) < min(bytes.end, buffer.address + buffer.size)
    :start(_, _, other) | :remove_buffer(other) => other == buffer
    :start_read_part(_, other, _, size) => other == buffer and size > 0
    :add_buffer(_, _, _) | :flush(_) | :invalidate(_) | :finish(_, _) | :take_reports => false
  }
}

spec fn is_writing(checker: Checker, device: Str, buffer: Buffer) -> Bool {
  any transfer in checker.transfers(buffer) {
    transfer.device == device and transfer.direction.writes
  }
}

fn keep_writing(edit checker: Checker, call: Call, _writer: Str, _buffer: Buffer) {
  proved require is_writing(checker, _writer, _buffer)
  proved require not (call is :finish(device, buffer) and device == _writer and buffer == _buffer)
  claim is_writing(checker, _writer, _buffer)

  was_made = make(edit checker, call)
  proof if was_made and call is :finish(device, buffer) {
    finish_leaves_others(old checker, checker, device, buffer, _writer, _buffer)
  } else {
    prove (old checker).transfers(_buffer).is_prefix_of(checker.transfers(_buffer)) by {
      cases call
    }
  }
}

proof fn finish_leaves_others(
  before: Checker,
  now: Checker,
  device: Str,
  finished: Buffer,
  writer: Str,
  buffer: Buffer,
) {
  require now.has_finished(before, device, finished), device != writer or finished != buffer
  claim if is_writing(before, writer, buffer) { is_writing(now, writer, buffer) }
}

fn touch_buffer(edit checker: Checker, call: Call, _buffer: Buffer) -> ProofOnly<Bool> {
  proved require checker.entry(_buffer) is some(entry) and entry.is_lent(:writing)
  claim result

  proof bufcheck.touches_are_found(checker, _buffer)
  was_made = make(edit checker, call)
  proof if was_made and touches(call, _buffer) {
    match call {
      :start(device, direction, buffer) =>
        start_is_reported(old checker, checker, device, direction, buffer, 0, buffer.size)
      :start_read_part(device, buffer, offset, size) =>
        start_is_reported(old checker, checker, device, :read, buffer, offset, size)
      else => {}
    }
  }

  proof_only(
    not (was_made and touches(call, _buffer)) or checker.has_reported(:touched_while_written)
  )
}

proof fn start_is_reported(
  before: Checker,
  now: Checker,
  device: Str,
  direction: Direction,
  buffer: Buffer,
  offset: Int,
  size: Int,
) {
  require before.can_start(buffer, offset, size),
    now.has_started(before, device, direction, buffer, offset, size)
  require before.entry(buffer) is some(entry) and entry.is_lent(:writing), size > 0
  claim now.has_reported(:touched_while_written)

  whole = span_of(before, buffer)
  moved = whole.part(whole.start + offset, size) else nothing
  bufcheck.touches_are_found(before, buffer)
  prove now.has_found(before, start_of(direction), moved)
  prove before.lines().finds(:touched_while_written, start_of(direction), moved)
}
