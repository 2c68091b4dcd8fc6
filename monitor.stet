// Counts the steps, runs their actions on the shadow, and turns the masks of bytes at risk into
// reports about buffers. repeats.stet decides which of those to leave out.
import ./buffers { Buffers, Entry, Region }
import ./line { Action, Line, Loan, Mask, agrees, each_buffer_agrees }
import ./problem { Problem }
import ./repeats { Stretch }
import ./report { Operation, Report }
import ./shadow { Found, Shadow, Touch, byte_mask }
import ./span { Span }

pub data Monitor {
  shadow: Shadow,
  step: Int = 0,
  reports: List<Report> = [],
  stretch: Stretch = Stretch {},
}

// Begins any step but a load or a store, and so ends their stretch.
pub inline fn Monitor.begin_step(edit self) {
  @step += 1
  @stretch.end()
}

// Does an action and reports its problems. `operation` is only called for a report, since it may
// copy names. Returns true if the action is a flush, and some line needed it.
pub inline fn Monitor.apply(
  edit self,
  action: Action,
  bytes: Span,
  buffers: Buffers,
  operation: fn() -> Operation,
) -> Bool {
  spec before = old @shadow
  claim @step == old @step and @shadow.is_after(before, action, bytes)
  claim result == (action is :flush and before.needs_flush(bytes))
  claim only_adds(@reports, old @reports, @step) and identical(@stretch, old @stretch)
  claim every step: Int {
    every problem: Problem {
      is_due = has_report(old @reports, step, problem)
        or (step == @step and before.finds(problem, action, bytes))
      is_touch = step == @step and before.finds(:touched_while_written, action, bytes)
      agrees(has_report(@reports, step, problem), is_due, problem, action, is_touch)
    }
  }

  memory = @shadow.memory
  var found: Found = proof_only([])
  was_needed = @shadow.apply(action, bytes, edit found, touch => {
    invariant has_gained(@reports, old @reports, old @step, action, found)
    invariant only_adds(@reports, old @reports, old @step)

    prove touch.line.is_within(first_bytes(touch.span.size()))
    report_line(edit @reports, @step, touch, action, buffers, memory, operation)
  })

  // Without these steps, the proof takes over a minute.
  prove has_gained(@reports, old @reports, old @step, action, found)
  prove every problem: Problem { found.has(problem) == before.finds(problem, action, bytes) }
  was_needed
}

// The report only names a buffer if the flush stayed inside it.
pub fn Monitor.report_needless_flush(edit self, bytes: Span, buffers: Buffers) {
  claim @step == old @step and identical(@shadow, old @shadow)
  claim every step: Int {
    every problem: Problem {
      has_report(@reports, step, problem)
        == (has_report(old @reports, step, problem)
          or (step == @step and problem is :needless_flush))
    }
  }

  first = buffers.region_at(bytes.start, @shadow.memory)
  region = if bytes.end <= first.span.end { first } else { Region { span: bytes, owner: none } }
  @reports.push(new_report(@step, :flush(bytes), :needless_flush, bytes, region))
}

// Reports the bytes that are still held as a buffer is removed.
internal fn Monitor.report_removal(edit self, entry: Entry) {
  proved require entry.transfers.whole.size() > 0
  claim @step == old @step and identical(@shadow, old @shadow)
  claim every step: Int {
    every problem: Problem {
      has_report(@reports, step, problem)
        == (has_report(old @reports, step, problem)
          or (step == @step
            and (problem is :touched_while_written and entry.transfers.has_lent(:writing)
              or problem is :changed_while_read and entry.transfers.has_lent(:reading))))
    }
  }

  region = Region { span: entry.span, owner: entry }
  for (loan, problem) in [
    (Loan.writing, Problem.touched_while_written),
    (:reading, :changed_while_read),
  ] {
    if entry.transfers.held(loan) is some(bytes) {
      @reports.push(new_report(@step, :removal(entry.name), problem, bytes, region))
    }
  }
}

// Reports the problems of each region in the touched line, in order of address.
fn report_line(
  edit reports: List<Report>,
  step: Int,
  touch: Touch,
  action: Action,
  buffers: Buffers,
  memory: Span,
  operation: fn() -> Operation,
) {
  claim only_adds(reports, old reports, step)
  claim if touch.line.is_within(first_bytes(touch.span.size())) {
    has_gained(reports, old reports, step, action, touch.line.problems(action, touch.bytes))
  }

  spec is_touch = touch.line.at_risk(:touched_while_written, action, touch.bytes) != 0
  var at = touch.span.start
  while at < touch.span.end {
    spec done = first_bytes(at - touch.span.start)

    invariant every any_step: Int {
      every problem: Problem {
        is_due = has_report(old reports, any_step, problem)
          or (any_step == step and touch.line.at_risk(problem, action, touch.bytes) & done != 0)
        is_reported = has_report(reports, any_step, problem)
        agrees(is_reported, is_due, problem, action, any_step == step and is_touch)
      }
    }

    decreases touch.span.end - at

    region = buffers.region_at(at, memory)
    end = min(region.span.end, touch.span.end)
    inside = byte_mask(at - touch.span.start, end - touch.span.start)
    prove first_bytes(end - touch.span.start) == first_bytes(at - touch.span.start) | inside by {
      more_bytes(at - touch.span.start, end - touch.span.start)
    }

    report_region(edit reports, step, touch, action, region, inside, operation)
    proof each_buffer_agrees(touch.line, action, touch.bytes, inside)
    at = end
  }

  proof risks_are_within(touch.line, first_bytes(touch.span.size()), action, touch.bytes)
}

// Reports each problem of the region, which has the bytes `inside` of the touched line, with the
// span from its first byte at risk to its last.
inline fn report_region(
  edit reports: List<Report>,
  step: Int,
  touch: Touch,
  action: Action,
  region: Region,
  inside: Mask,
  operation: fn() -> Operation,
) {
  claim only_adds(reports, old reports, step)
  claim every any_step: Int {
    every problem: Problem {
      has_report(reports, any_step, problem)
        == (has_report(old reports, any_step, problem)
          or (any_step == step and touch.line.at_risk(problem, action, touch.bytes, inside) != 0))
    }
  }

  for index, problem in Problem.all {
    invariant only_adds(reports, old reports, step)
    invariant every any_step: Int {
      every other: Problem {
        has_report(reports, any_step, other)
          == (has_report(old reports, any_step, other)
            or (any_step == step
              and Int(other) < index
              and touch.line.at_risk(other, action, touch.bytes, inside) != 0))
      }
    }

    at_risk = touch.line.at_risk(problem, action, touch.bytes, inside)
    if at_risk == 0 { continue }
    start = touch.span.start + at_risk.trailing_zeros()
    bytes = Span { start, end: touch.span.start + at_risk.bit_width() }
    if not widen(edit reports, step, problem, bytes, region) {
      reports.push(new_report(step, operation(), problem, bytes, region))
    }
  }
}

// If this step has already reported the problem in this region, extends that report over `bytes`.
// A step's regions come in order of address, so only the last few reports can match.
fn widen(edit reports: [Report], step: Int, problem: Problem, bytes: Span, region: Region) -> Bool {
  claim if result { has_report(reports, step, problem) }
  claim only_adds(reports, old reports, step)
  claim every any_step: Int {
    every other: Problem {
      has_report(reports, any_step, other) == has_report(old reports, any_step, other)
    }
  }

  for index in reverse 0..reports.size {
    edit earlier = reports[index]
    if earlier.step != step or earlier.bytes.start < region.span.start { break }
    if earlier.problem == problem {
      earlier.bytes = Span { start: earlier.bytes.start, end: bytes.end }
      return true
    }
  }

  false
}

fn new_report(
  step: Int,
  take operation: Operation,
  problem: Problem,
  bytes: Span,
  region: Region,
) -> Report {
  // A device only matters if the driver had to wait for it, or to invalidate after it.
  claim result.device is none or result.problem.missing is some(:wait | :invalidate)

  device = if region.owner is some(entry) {
    device_involved(problem, entry, bytes.start)
  } else {
    none
  }

  Report { step, operation, problem, bytes, buffer: region.owner?.name, device }
}

fn device_involved(problem: Problem, entry: Entry, first_byte: Size) -> Text? {
  match problem {
    :touched_while_written | :store_beside_write => entry.transfers.holder(:writing, first_byte)
    :changed_while_read => entry.transfers.holder(:reading, first_byte)
    :uninvalidated_load | :uninvalidated_store => if entry.writers is :one(device) {
      device
    } else {
      none
    }
    :unflushed_read | :discarded_read | :maybe_discarded_read | :flushed_by_neighbor => none
    :write_under_dirty | :cleaned_by_neighbor | :needless_flush => none
  }
}

pub spec fn has_report(reports: [Report], step: Int, problem: Problem) -> Bool {
  any report in reports { report.step == step and report.problem == problem }
}

// Whether the reports of other steps are as they were, and any new ones are of this step.
pub spec fn only_adds(reports: [Report], before: [Report], step: Int) -> Bool {
  reports.size >= before.size and every index, report in reports {
    if index < before.size and before[index].step != step {
      report == before[index]
    } else {
      report.step == step
    }
  }
}

spec fn first_bytes(count: Int) -> Mask {
  if count <= 0 { 0 } else { byte_mask(0, min(count, 64)) }
}

proof fn more_bytes(first: Int, end: Int) {
  require 0 <= first < end <= 64
  claim first_bytes(end) == first_bytes(first) | byte_mask(first, end)
}

proof fn risks_are_within(line: Line, whole: Mask, action: Action, bytes: Mask) {
  claim if line.is_within(whole) {
    every problem: Problem {
      line.at_risk(problem, action, bytes) & whole == line.at_risk(problem, action, bytes)
    }
  }
}

// Whether the reports are those that there were, and those of this step for the problems that are
// due.
spec fn has_gained(
  reports: [Report],
  before: [Report],
  step: Int,
  action: Action,
  problems: [Problem],
) -> Bool {
  every any_step: Int {
    every problem: Problem {
      is_due = has_report(before, any_step, problem) or (any_step == step and problems.has(problem))
      is_touch = any_step == step and problems.has(:touched_while_written)
      agrees(has_report(reports, any_step, problem), is_due, problem, action, is_touch)
    }
  }
}
