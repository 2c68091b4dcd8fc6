// Runs actions on the shadow, and turns the masks of bytes at risk into reports about buffers.
import ./buffers { Buffers, Entry, Region }
import ./line { Action }
import ./problem { Problem }
import ./report { Operation, Report }
import ./shadow { Shadow, Touch, byte_mask }
import ./span { Span }

pub data Monitor { shadow: Shadow, step: Int = 0, reports: List<Report> = [] }

// Does an action and reports its problems. `operation` is only called for a report, since it may
// copy names. Returns true if the action is a flush, and some line needed it.
pub inline fn Monitor.apply(
  edit self,
  action: Action,
  bytes: Span,
  buffers: Buffers,
  operation: fn() -> Operation,
) -> Bool {
  memory = @shadow.memory
  @shadow.apply(action, bytes, touch => {
    each_problem(touch, action, buffers, memory, (problem, at_risk, region) => {
      if not widen(edit @reports, @step, problem, at_risk, region) {
        @reports.push(new_report(@step, operation(), problem, at_risk, region))
      }
    })
  })
}

// Does an action that's never a mistake.
pub inline fn Monitor.mark(edit self, action: Action, bytes: Span) {
  _ = @shadow.apply(action, bytes, _ => panic("{action} has no problems"))
}

// The report only names a buffer if the flush stayed inside it.
pub fn Monitor.report_needless_flush(edit self, bytes: Span, buffers: Buffers) {
  first = buffers.region_at(bytes.start, @shadow.memory)
  region = if bytes.end <= first.span.end { first } else { Region { span: bytes, owner: none } }
  @reports.push(new_report(@step, :flush(bytes), :needless_flush, bytes, region))
}

// Reports the transfers that are still running as a buffer is removed.
pub fn Monitor.report_removal(edit self, entry: Entry) {
  region = Region { span: entry.span, owner: entry }
  for problem in [Problem.touched_while_written, :changed_while_read] {
    if device_involved(problem, entry) is not none {
      @reports.push(new_report(@step, :removal(entry.name), problem, entry.span, region))
    }
  }
}

// Visits each problem of each region in the touched line, in order of region, with the span from
// its first byte at risk to its last.
fn each_problem(
  touch: Touch,
  action: Action,
  buffers: Buffers,
  memory: Span,
  visit: fn(Problem, Span, Region),
) {
  var at = touch.span.start
  while at < touch.span.end {
    decreases touch.span.end - at

    region = buffers.region_at(at, memory)
    end = min(region.span.end, touch.span.end)
    inside = byte_mask(at - touch.span.start, end - touch.span.start)
    for problem in Problem.all {
      at_risk = touch.line.at_risk(problem, action, touch.bytes) & inside
      if at_risk == 0 { continue }
      start = touch.span.start + at_risk.trailing_zeros()
      visit(problem, Span { start, end: touch.span.start + at_risk.bit_width() }, region)
    }

    at = end
  }
}

// If this step has already reported the problem in this region, extends that report over `bytes`.
// A step's regions come in order of address, so only the last few reports can match.
fn widen(edit reports: [Report], step: Int, problem: Problem, bytes: Span, region: Region) -> Bool {
  for index in reverse 0..reports.size {
    edit earlier = reports[index]
    if earlier.step != step or earlier.bytes.start < region.span.start { break }
    if earlier.problem == problem {
      earlier.bytes = Span { start: earlier.bytes.start, end: bytes.end }
      return true
    }
  }

  false
}

fn new_report(
  step: Int,
  take operation: Operation,
  problem: Problem,
  bytes: Span,
  region: Region,
) -> Report {
  device = if region.owner is some(entry) { device_involved(problem, entry) } else { none }
  Report { step, operation, problem, bytes, buffer: region.owner?.name, device }
}

fn device_involved(problem: Problem, entry: Entry) -> Text? {
  match problem {
    :touched_while_written | :store_beside_write => entry.writer()
    :changed_while_read => entry.reader()
    :uninvalidated_load | :uninvalidated_store => entry.last_writer
    :unflushed_read | :discarded_read | :flushed_by_neighbor => none
    :write_under_dirty | :needless_flush => none
  }
}
