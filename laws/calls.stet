// Any call of a Checker's public methods, and what it does to the lines. The laws about a whole
// Checker are stated with these.
import ../bufcheck { Buffer, Checker, Direction, Problem, Span }
import ../line { Action, Line }
import ../monitor { has_report }
import ../release { line_once_ended }
import ../shadow
import ../transfer { Transfer, start_of }

pub data Part { offset: Int, size: Int }

pub type Call =
  | add_buffer(Text, Int, Int)
  | remove_buffer(Buffer)
  | load(Span)
  | store(Span)
  | flush(Span)
  | invalidate(Span)
  | start(Text, Direction, Buffer, Part?)
  | finish(Text, Buffer, Part?)
  | take_reports

// Returns false if the call was refused.
pub inline fn make(edit checker: Checker, call: Call) -> Bool {
  {
    match call {
      :add_buffer(name, address, size) => _ = checker.add_buffer(name, address, size)
      :remove_buffer(buffer) => checker.remove_buffer(buffer)
      :load(bytes) => checker.load(bytes.start, bytes.size())
      :store(bytes) => checker.store(bytes.start, bytes.size())
      :flush(bytes) => checker.flush(bytes.start, bytes.size())
      :invalidate(bytes) => checker.invalidate(bytes.start, bytes.size())
      :start(device, :read, buffer, none) => checker.start_read(device, buffer)
      :start(device, :write, buffer, none) => checker.start_write(device, buffer)
      :start(device, :update, buffer, none) => checker.start_update(device, buffer)
      :start(device, :read, buffer, some(part)) =>
        checker.start_read_part(device, buffer, part.offset, part.size)
      :start(device, :write, buffer, some(part)) =>
        checker.start_write_part(device, buffer, part.offset, part.size)
      :start(device, :update, buffer, some(part)) =>
        checker.start_update_part(device, buffer, part.offset, part.size)
      :finish(device, buffer, none) => checker.finish(device, buffer)
      :finish(device, buffer, some(part)) =>
        checker.finish_part(device, buffer, part.offset, part.size)
      :take_reports => _ = checker.take_reports()
    }
  } catch _ {
    return false
  }

  true
}

pub spec data Access { action: Action, bytes: Span }

const nothing = Span { start: 0, end: 0 }

pub spec fn span_of(checker: Checker, buffer: Buffer) -> Span {
  checker.entry(buffer)?.span else nothing
}

pub spec fn part_or_all(part: Part?, buffer: Buffer) -> Part {
  part else Part { offset: 0, size: buffer.size }
}

// What a call other than a finish does to the lines, and is checked for.
pub spec fn access(before: Checker, call: Call) -> Access {
  match call {
    :load(bytes) => Access { action: :load, bytes }
    :store(bytes) => Access { action: :store, bytes }
    :flush(bytes) => Access { action: :flush, bytes }
    :invalidate(bytes) => Access { action: :invalidate, bytes }
    :start(_, direction, buffer, part) => {
      whole = span_of(before, buffer)
      Part { offset, size } = part_or_all(part, buffer)
      bytes = if 0 <= offset <= whole.size() {
        whole.part(whole.start + offset, size) else nothing
      } else {
        nothing
      }

      Access { action: start_of(direction), bytes }
    }
    :finish(_, _, _) | :add_buffer(_, _, _) | :remove_buffer(_) | :take_reports => Access {
      action: :load,
      bytes: nothing,
    }
  }
}

// The transfer that a call ends, and the bytes that it says were moved.
pub spec data Ending { buffer: Buffer, transfer: Transfer, moved: Span }

pub spec fn ending(before: Checker, call: Call) -> Ending? {
  :finish(device, buffer, part) = call else return none
  if part is some(Part { offset, size }) {
    ended = try before.oldest_at(device, buffer, offset)
    Ending { buffer, transfer: ended, moved: try ended.span.part(ended.span.start, size) }
  } else {
    ended = try before.oldest(device, buffer)
    Ending { buffer, transfer: ended, moved: ended.span }
  }
}

// What the rules make of a line in a call, before it's stored.
pub spec fn next_line(before: Checker, now: Checker, call: Call, index: Int) -> Line {
  if ending(before, call) is some(Ending { buffer, transfer, moved }) {
    line_once_ended(
      before.lines(),
      index,
      transfer,
      moved,
      span_of(before, buffer),
      now.lines().line_at(index),
    )
  } else {
    before.lines().line_by_rules(index, access(before, call).action, access(before, call).bytes)
  }
}

// Whether the latest step has a report of this problem, or an earlier one may stand in for it.
spec fn is_known(checker: Checker, problem: Problem) -> Bool {
  checker.has_reported(problem)
    or (problem is not :touched_while_written
      and any step: Int { has_report(checker.reports(), step, problem) })
}

// Says in one way, for every kind of call, what bufcheck.stet claims that it does.
pub spec fn has_followed(before: Checker, now: Checker, call: Call) -> Bool {
  checked = access(before, call)
  now.lines().grid() == before.lines().grid()
    and every index: Int {
      now.lines().line_at(index) == now.lines().kept(index, next_line(before, now, call, index))
    }
    and every problem: Problem {
      is_known(now, problem) or not before.lines().finds(problem, checked.action, checked.bytes)
    }
    and (call is not :start(_, _, _, _) or now.has_found(before, checked.action, checked.bytes))
    and every buffer: Buffer {
      not before.can_start(buffer, 0, buffer.size)
        or call == :remove_buffer(buffer)
        or (now.can_start(buffer, 0, buffer.size)
          and span_of(now, buffer) == span_of(before, buffer))
    }
    and not (call is :flush(bytes)
      and now.has_reported(:needless_flush)
      and before.lines().needs_flush(bytes))
}

pub fn follow(edit checker: Checker, call: Call) -> Bool {
  claim if result {
    has_followed(old checker, checker, call)
  } else {
    identical(checker, old checker)
  }

  claim if call is :start(_, _, buffer, part) {
    Part { offset, size } = part_or_all(part, buffer)
    result == (old checker).can_start(buffer, offset, size)
  }

  was_made = make(edit checker, call)
  proof if was_made {
    match call {
      :start(device, direction, buffer, part) =>
        start_is_followed(old checker, checker, device, direction, buffer, part)
      :finish(_, _, _) => finish_is_followed(old checker, checker, call)
      :add_buffer(_, _, _) => {
        prove every buffer: Buffer {
          if (old checker).entry(buffer) is some(entry) {
            identical(checker.entry(buffer), some(entry))
          }
        }
      }
      else => {
        shadow.lines_are_kept(checker.lines())
        bufcheck.repeats_have_reports(old checker)
        prove has_followed(old checker, checker, call)
      }
    }
  }

  was_made
}

pub spec fn has_started(
  before: Checker,
  now: Checker,
  device: Str,
  direction: Direction,
  buffer: Buffer,
  part: Part?,
) -> Bool {
  Part { offset, size } = part_or_all(part, buffer)
  before.can_start(buffer, offset, size)
    and now.has_started(before, device, direction, buffer, offset, size)
}

pub proof fn start_is_followed(
  before: Checker,
  now: Checker,
  device: Text,
  direction: Direction,
  buffer: Buffer,
  part: Part?,
) {
  spec call = Call.start(device, direction, buffer, part)
  spec bytes = access(before, call).bytes

  require has_started(before, now, device, direction, buffer, part)

  claim has_followed(before, now, call)
  claim now.transfers(buffer).last() is some(started)
    and started.direction == direction
    and started.span == bytes

  Part { offset, size } = part_or_all(part, buffer)
  whole = span_of(before, buffer)
  prove whole.part(whole.start + offset, size) == bytes
  prove now.has_applied(before, start_of(direction), bytes)
    and now.has_found(before, start_of(direction), bytes)
}

pub spec fn has_finished(before: Checker, now: Checker, call: Call) -> Bool {
  ending(before, call) is some(Ending { buffer, transfer, moved })
    and now.has_finished(before, buffer, transfer, moved)
}

proof fn finish_is_followed(before: Checker, now: Checker, call: Call) {
  require has_finished(before, now, call)
  claim has_followed(before, now, call)
}

pub proof fn line_is_followed(before: Checker, now: Checker, call: Call, index: Int) {
  require has_followed(before, now, call)
  claim now.lines().line_at(index) == now.lines().kept(index, next_line(before, now, call, index))
}
