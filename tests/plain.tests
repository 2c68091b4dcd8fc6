// Compares the checker with a plain version that has a record for every byte, and no masks.
import bufcheck { Operation, Problem, Refusal, Report, Span, Start }
import random
import ./traces { Device, Driver, Layout, Range, Step, Transfer, base }

data Byte {
  is_dirty: Bool = false,
  // It has a store that no device has overwritten, and that an invalidation would lose.
  is_worth_keeping: Bool = false,
  is_stale: Bool = false,
  is_lost: Bool = false,
  may_be_lost: Bool = false,
  is_lucky: Bool = false,
  // It was lucky when a running write started.
  was_lucky: Bool = false,
  // A flush or an invalidation took away its store, and none has named it since.
  is_unsettled: Bool = false,
}

type Plain {
  layout: Layout,
  bytes: List<Byte>,
  // Oldest first.
  running: List<Transfer> = [],
  removed: Set<Int> = Set(),
  // The devices that have written each buffer since it was last written whole, counting that write.
  writers: Map<Int, Set<Device>> = Map(),
  // The buffers that lacked an invalidation when they were added, and haven't been written whole.
  added_stale: Set<Int> = Set(),
  // Where finished writes started or ended, in lines that haven't been invalidated since.
  seams: List<Int> = [],
  steps_taken: Int = 0,
  // It tells the bytes of every line apart, which the checker can't.
  is_exact: Bool = false,
}

fn Plain.new(layout: Layout) -> Plain { Plain { layout, bytes: List.filled(layout.size, Byte {}) } }

fn has(range: Range, at: Int) -> Bool { range.start <= at < range.end }

fn span_of(range: Range) -> Span { Span { start: base + range.start, end: base + range.end } }

fn starts_write(step: Step) -> Bool { step is :start(transfer) and transfer.direction is not :read }

fn Plain.exists(self, buffer: Int) -> Bool {
  not @removed.has(buffer) or @running.any(transfer => transfer.buffer == buffer)
}

fn Plain.owner(self, at: Int) -> Int? {
  for buffer, range in @layout.buffers {
    if has(range, at) and @exists(buffer) { return buffer }
  }

  none
}

fn Plain.refusal(self, step: Step) -> Refusal? {
  match step {
    :start(transfer) if @removed.has(transfer.buffer) => :unknown_buffer
    :remove(buffer) if @removed.has(buffer) => :unknown_buffer
    :finish(buffer, _) | :finish_part(buffer, _, _) => {
      if not @exists(buffer) { return :unknown_buffer }
      transfer = @running[traces.ended_by(step, @running) else return :no_transfer]
      if step is :finish_part(_, _, moved) and moved.end > transfer.range.end {
        return :outside_transfer
      }

      none
    }
    // Of several buffers that are in the way, it names the last.
    :add(range) => {
      for at in reverse range.start..range.end {
        if @owner(at) is some(buffer) { return :overlaps("{buffer}") }
      }

      none
    }
    else => none
  }
}

// The device that has been reading this byte the longest.
fn Plain.reader(self, at: Int) -> Device? {
  @running.first_where(each => has(each.range, at) and each.direction is :read)?.device
}

fn Plain.writer(self, at: Int) -> Device? {
  @running.first_where(each => has(each.range, at) and each.direction is not :read)?.device
}

fn Plain.is_written(self, at: Int) -> Bool { @writer(at) is not none }

// Widens a range to whole lines.
fn Plain.lines(self, range: Range) -> Range {
  if range.start == range.end { return range }
  size = @layout.line_size
  Range { start: range.start / size * size, end: range.end.round_up(size) }
}

fn Plain.line_at(self, at: Int) -> Range { @lines(Range { start: at, end: at + 1 }) }

fn Plain.is_shared(self, line: Range) -> Bool {
  var cuts = copy @seams
  for Transfer { range, .. } in @running {
    if range.start < range.end { cuts.extend([range.start, range.end]) }
  }

  owner = @owner(line.start)
  cuts.any(at => line.start < at < line.end)
    or any at in line.start..line.end { @owner(at) != owner }
}

// The position of the transfer that a step ends.
fn Plain.ended_by(self, step: Step) -> Int {
  traces.ended_by(step, @running) else panic("that's refused")
}

fn Plain.range_of(self, step: Step) -> Range {
  match step {
    :load(range) | :store(range) | :flush(range) | :invalidate(range) | :add(range) => range
    :start(transfer) => transfer.range
    :finish(_, _) | :finish_part(_, _, _) => @running[@ended_by(step)].range
    :remove(buffer) => @layout.buffers[buffer]
  }
}

// Lists what a step would put at risk in one byte of the lines that it reaches.
fn Plain.problems_at(self, step: Step, at: Int) -> List<Problem> {
  range = @range_of(step)
  var byte = copy @bytes[at]
  if @is_written(at) {
    (byte.is_stale, byte.is_lost, byte.may_be_lost) = (false, false, false)
  }

  is_device_read = step is :start(transfer) and transfer.direction is :read | :update
  reads = is_device_read or step is :load(_)
  changes = step is :store(_) | :remove(_) or starts_write(step)

  var found = List<Problem>()
  if has(range, at) {
    if is_device_read and byte.is_dirty { found.push(:unflushed_read) }
    if is_device_read and byte.is_lucky { found.push(:flushed_by_neighbor) }
    if starts_write(step) and not is_device_read and byte.is_unsettled {
      found.push(:cleaned_by_neighbor)
    }

    if reads and byte.is_lost { found.push(:discarded_read) }
    if reads and byte.may_be_lost and not byte.is_lost { found.push(:maybe_discarded_read) }
    if step is :load(_) and byte.is_stale { found.push(:uninvalidated_load) }
    if (reads or changes) and @is_written(at) { found.push(:touched_while_written) }
    if changes and @reader(at) is not none { found.push(:changed_while_read) }
  } else if step is :store(_) {
    if byte.is_stale { found.push(:uninvalidated_store) }

    // A store that touches such a byte of this buffer in this line has the graver report instead.
    line = @line_at(at)
    if @is_written(at) and not any other in line.start..line.end {
      has(range, other) and @is_written(other) and @owner(other) == @owner(at)
    } {
      found.push(:store_beside_write)
    }
  }

  if starts_write(step) and byte.is_dirty and not found.has(:unflushed_read) {
    found.push(:write_under_dirty)
  }

  found
}

fn operation_of(step: Step) -> Operation {
  match step {
    :load(range) => :load(span_of(range))
    :store(range) => :store(span_of(range))
    :flush(range) => :flush(span_of(range))
    :start(Transfer { buffer, device, direction, .. }) =>
      :transfer(Start { device: device.name, direction, buffer: "{buffer}" })
    :remove(buffer) => :removal("{buffer}")
    :invalidate(_) | :finish(_, _) | :finish_part(_, _, _) | :add(_) =>
      panic("it's never a mistake")
  }
}

fn Plain.only_writer(self, buffer: Int) -> Device? {
  if @added_stale.has(buffer) { return none }
  [device] = (try @writers.get(buffer)).keys() else return none
  device
}

fn Plain.report(self, step: Step, problem: Problem, range: Range) -> Report {
  var owner = @owner(range.start)
  if owner != @owner(range.end - 1) { owner = none }
  device = match problem {
    :touched_while_written | :store_beside_write => @writer(range.start)
    :changed_while_read => @reader(range.start)
    :uninvalidated_load | :uninvalidated_store if owner is some(buffer) => @only_writer(buffer)
    else => none
  }

  Report {
    step: @steps_taken + 1,
    operation: operation_of(step),
    problem,
    bytes: span_of(range),
    buffer: owner.map(buffer => "{buffer}"),
    device: device.map(each => "{each.name}"),
  }
}

// This tells one gap from another.
fn Plain.buffers_before(self, at: Int) -> Int {
  var count = 0
  for index, buffer in @layout.buffers { count += Int(@exists(index) and buffer.end <= at) }
  count
}

// Gives each problem's first and last byte, for each buffer and each gap.
fn Plain.reports(self, step: Step) -> List<Report> {
  range = @range_of(step)
  lines = @lines(range)
  var spans = Map<(Problem, Int?, Int), Range>(), needs_flush = false
  for at in lines.start..lines.end {
    byte = @bytes[at]
    if byte.is_dirty or (has(range, at) and (byte.is_lucky or byte.is_unsettled)) {
      needs_flush = true
    }

    for problem in @problems_at(step, at) {
      gap = @buffers_before(at)
      spans.get_or_insert((problem, @owner(at), gap), Range { start: at, end: at }).end = at + 1
    }
  }

  if step is :flush(_) and range.end > range.start and not needs_flush {
    return [@report(step, :needless_flush, range)]
  }

  spans.map((key, span) => @report(step, key.0, span))
}

// Records who wrote some of a buffer's bytes, and where those start and end.
fn Plain.note_write(edit self, transfer: Transfer, written: Range) {
  if written.start == written.end { return }
  whole = @layout.buffers[transfer.buffer]
  if written == whole {
    @writers[transfer.buffer] = Set()
    _ = @added_stale.swap_remove(transfer.buffer)
  }

  _ = @writers.get_or_insert(transfer.buffer, Set()).add(transfer.device)
  for at in [written.start, written.end] {
    if at != whole.start and at != whole.end { @seams.push(at) }
  }
}

fn Plain.run(edit self, step: Step) {
  range = @range_of(step)
  lines = @lines(range)
  var written = Range { start: 0, end: 0 }
  if step is not :add(_) { @steps_taken += 1 }
  match step {
    :start(transfer) => @running.push(transfer)
    :finish(_, _) | :finish_part(_, _, _) => {
      transfer = @running.remove(@ended_by(step))
      if transfer.direction is not :read {
        written = if step is :finish_part(_, _, moved) { moved } else { range }
      }

      @note_write(transfer, written)
    }
    :invalidate(_) => @seams.retain(at => not has(lines, at))
    :remove(buffer) => _ = @removed.add(buffer)
    :add(_) => {
      if any at in range.start..range.end {
        @problems_at(:load(range), at).has(:uninvalidated_load)
      } {
        _ = @added_stale.add(@layout.buffers.size)
      }

      @layout.buffers.push(range)
    }
    :load(_) | :store(_) | :flush(_) => {}
  }

  for at in lines.start..lines.end {
    is_named = has(range, at)
    is_written = @is_written(at)
    edit byte = @bytes[at]
    if step is :flush(_) | :invalidate(_) {
      if byte.is_dirty { byte.is_unsettled = true }
      if is_named { byte.is_unsettled = false }
    }

    match step {
      :store(_) if is_named => byte = Byte { is_dirty: true, is_worth_keeping: true }
      :start(_) if is_named and starts_write(step) => {
        byte.was_lucky = byte.was_lucky or byte.is_lucky
        byte.is_lucky = false
        byte.is_unsettled = false
      }
      :finish(_, _) | :finish_part(_, _, _) if has(written, at) => byte = Byte {
        is_dirty: byte.is_dirty,
        is_stale: true,
        is_lucky: byte.is_lucky,
        is_unsettled: byte.is_unsettled,
      }
      :finish_part(_, _, _) if byte.was_lucky and not is_written =>
        (byte.is_lucky, byte.was_lucky) = (true, false)
      :flush(_) => {
        byte.is_lucky = (byte.is_lucky or byte.is_dirty) and not is_named
        byte.is_dirty = false
        byte.is_worth_keeping = false
      }
      :invalidate(_) => {
        if byte.is_worth_keeping { byte.is_lost = true }
        byte.is_dirty = false
        byte.is_worth_keeping = false
        byte.is_stale = false
      }
      else => {}
    }
  }

  if @is_exact { return }

  // The last finish of a buffer that was removed can take masks from lines outside its part.
  reached = if step is :finish(buffer, _) | :finish_part(buffer, _, _) {
    @lines(@layout.buffers[buffer])
  } else {
    lines
  }

  for at in reached.start..reached.end by @layout.line_size { @blur(@line_at(at)) }
}

// In a line that isn't shared, what's true of one byte counts as true of all. But if only some are
// lost, each of them only may be.
fn Plain.blur(edit self, line: Range) {
  if @is_shared(line) { return }
  bytes = @bytes[line.start..line.end]
  is_lost = bytes.all(byte => byte.is_lost)
  blurred = Byte {
    is_dirty: bytes.any(byte => byte.is_dirty),
    is_worth_keeping: bytes.any(byte => byte.is_worth_keeping),
    is_stale: bytes.any(byte => byte.is_stale),
    is_lost,
    may_be_lost: bytes.any(byte => byte.may_be_lost or (byte.is_lost and not is_lost)),
  }

  @bytes[line.start..line.end].fill(blurred)
}

fn Plain.shared_lines(self) -> Int {
  var count = 0
  for at in 0..@layout.size by @layout.line_size { count += Int(@is_shared(@line_at(at))) }
  count
}

// The order of one step's reports isn't specified.
fn in_order(reports: [Report]) -> List<Report> {
  reports.sorted_by(report => (report.step, report.bytes.start, Int(report.problem)))
}

fn compare(edit driver: Driver, edit plain: Plain, step: Step) {
  if plain.refusal(step) is some(expected) {
    expect driver.run(step) fails refusal and refusal == expected
    return
  }

  expect in_order(driver.run(step)) == in_order(plain.reports(step))
  plain.run(step)
  expect driver.checker.masked_lines() == plain.shared_lines()
}

test "the checker gives the plain version's reports, and has masks just for shared lines" (
  seed: u64,
) {
  set_time_limit(120s)
  var rng = random.new(seed)
  layout = traces.random_layout(edit rng, each(traces.line_sizes))
  var driver = Driver.new(layout), plain = Plain.new(layout)
  for _ in 0..80 {
    compare(edit driver, edit plain, traces.random_step(edit rng, driver))
  }
}

// The random layouts are too roomy, and their buffers too short-lived, for one mistake to meet
// another very often.
test "it does so too when one mistake follows another in the same few bytes" (seed: u64) {
  set_time_limit(120s)
  var rng = random.new(seed)
  ends: List<(Int, Int)> = each([(0, 4)], [(0, 2), (2, 4)], [(1, 3)], [(0, 8)])
  buffers = ends.map(((start, end)) => Range { start, end })
  layout = Layout { line_size: 4, size: buffers[0].end.round_up(4), buffers }
  var driver = Driver.new(layout), plain = Plain.new(layout)
  for _ in 0..500 {
    step = traces.random_step(edit rng, driver)
    if step is not :add(_) | :remove(_) { compare(edit driver, edit plain, step) }
  }
}

// Whether a load or a store leaves out a report, if its stretch has had the earlier one.
fn Plain.repeats(self, report: Report, earlier: Report) -> Bool {
  report.problem is not :touched_while_written
    and report.problem == earlier.problem
    and report.device == earlier.device
    and report.buffer == earlier.buffer
    and @buffers_before(report.bytes.start - base) == @buffers_before(earlier.bytes.start - base)
}

fn problems_by_buffer(reports: [Report]) -> Set<(Text?, Problem)> {
  Set.of(reports.map(report => (report.buffer, report.problem)))
}

test "just a stretch's repeats are left out, and no buffer loses a problem" (seed: u64) {
  set_time_limit(120s)
  var rng = random.new(seed)
  layout = traces.random_layout(edit rng, each(traces.line_sizes))
  var driver = Driver.new(layout), plain = Plain.new(layout)
  for _ in 0..4 {
    var with_repeats = List<Report>(), expected = List<Report>(), stretch = List<Report>()
    for _ in 0..30 {
      step = if rng.below(2) == 0 {
        traces.random_access(edit rng, layout)
      } else {
        traces.random_step(edit rng, driver)
      }

      if plain.refusal(step) is some(reason) {
        expect driver.call(step) fails refusal and refusal == reason
        continue
      }

      var reports = plain.reports(step)
      with_repeats.extend(reports)
      if step is :load(_) | :store(_) {
        reports.retain(report => not stretch.any(earlier => plain.repeats(report, earlier)))
        stretch.extend(reports)
      } else {
        stretch.clear()
      }

      expected.extend(reports)
      driver.call(step)
      plain.run(step)
    }

    taken = driver.take_reports()
    expect in_order(taken) == in_order(expected)
    expect problems_by_buffer(taken) == problems_by_buffer(with_repeats)
  }
}

fn covers(report: Report, problem: Problem, at: Int) -> Bool {
  is_same = report.problem == problem
    or (problem is :discarded_read and report.problem is :maybe_discarded_read)
  is_same and report.bytes.start <= base + at < report.bytes.end
}

test "a line's few bits leave no error unreported, even after other errors" (seed: u64) {
  set_time_limit(120s)
  var rng = random.new(seed)
  layout = traces.random_layout(edit rng, each(traces.line_sizes))
  var driver = Driver.new(layout), plain = Plain { ..Plain.new(layout), is_exact: true }
  for _ in 0..80 {
    step = traces.random_step(edit rng, driver)
    if plain.refusal(step) is not none { continue }
    reports = driver.run(step)
    lines = plain.lines(plain.range_of(step))
    for at in lines.start..lines.end {
      for problem in plain.problems_at(step, at) {
        expect not problem.is_error or reports.any(report => covers(report, problem, at))
      }
    }

    plain.run(step)
  }
}
