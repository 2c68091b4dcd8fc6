// Compares the checker with a plain version that has a record for every byte, and no masks.
import bufcheck { Direction, Problem }
import random
import ./traces { Driver, Layout, Range, Step, base }

data Byte {
  is_dirty: Bool = false,
  is_stale: Bool = false,
  is_lost: Bool = false,
  is_lucky: Bool = false,
}

// `transfers` has each buffer's running transfers.
type Plain {
  layout: Layout,
  bytes: List<Byte>,
  transfers: List<List<Direction>>,
  removed: Set<Int> = Set(),
}

fn Plain.new(layout: Layout) -> Plain {
  transfers = layout.buffers.map(_ => List<Direction>())
  Plain { layout, bytes: List.filled(layout.size, Byte {}), transfers }
}

fn has(range: Range, at: Int) -> Bool { range.start <= at < range.end }

fn Plain.exists(self, buffer: Int) -> Bool {
  not @removed.has(buffer) or not @transfers[buffer].is_empty()
}

fn Plain.owner(self, at: Int) -> Int? {
  buffer = try @layout.buffers.find_where(range => has(range, at))
  if @exists(buffer) { buffer } else { none }
}

fn Plain.refuses(self, step: Step) -> Bool {
  match step {
    :start(buffer, _, _) | :remove(buffer) => @removed.has(buffer)
    :finish(buffer) => @transfers[buffer].is_empty()
    :add(buffer) => @exists(buffer)
    else => false
  }
}

fn Plain.is_held(self, at: Int, direction: Direction) -> Bool {
  @owner(at) is some(buffer) and @transfers[buffer].has(direction)
}

// Widens a range to whole lines.
fn Plain.lines(self, range: Range) -> Range {
  if range.start == range.end { return range }
  size = @layout.line_size
  Range { start: range.start / size * size, end: range.end.round_up(size) }
}

fn Plain.line_at(self, at: Int) -> Range { @lines(Range { start: at, end: at + 1 }) }

fn Plain.is_shared(self, line: Range) -> Bool {
  owner = @owner(line.start)
  any at in line.start..line.end { @owner(at) != owner }
}

fn Plain.range_of(self, step: Step) -> Range {
  match step {
    :load(range) | :store(range) | :flush(range) | :invalidate(range) => range
    :start(_, _, range) => range
    :finish(buffer) | :remove(buffer) | :add(buffer) => @layout.buffers[buffer]
  }
}

// Lists what a step would put at risk in one byte of the lines that it reaches.
fn Plain.problems_at(self, step: Step, at: Int) -> List<Problem> {
  range = @range_of(step)
  byte = @bytes[at]
  is_device_read = step is :start(_, :read | :update, _)
  reads = is_device_read or step is :load(_)
  changes = step is :store(_) | :start(_, :write | :update, _) | :remove(_)

  var found = List<Problem>()
  if has(range, at) {
    if is_device_read and byte.is_dirty { found.push(:unflushed_read) }
    if is_device_read and byte.is_lucky { found.push(:flushed_by_neighbor) }
    if reads and byte.is_lost { found.push(:discarded_read) }
    if step is :load(_) and byte.is_stale { found.push(:uninvalidated_load) }
    if (reads or changes) and @is_held(at, :write) { found.push(:touched_while_written) }
    if changes and @is_held(at, :read) { found.push(:changed_while_read) }
  } else if step is :store(_) {
    if byte.is_stale { found.push(:uninvalidated_store) }

    // A store that touches such a buffer in this line has the graver report instead.
    line = @line_at(at)
    if @is_held(at, :write) and not any other in line.start..line.end {
      has(range, other) and @is_held(other, :write)
    } {
      found.push(:store_beside_write)
    }
  }

  if step is :start(_, :write | :update, _) and byte.is_dirty and not found.has(:unflushed_read) {
    found.push(:write_under_dirty)
  }

  found
}

// Gives each problem's first and last byte, for each buffer and each gap. A gap is known by the
// number of buffers before it.
fn Plain.reports(self, step: Step) -> List<Text> {
  range = @range_of(step)
  lines = @lines(range)
  var spans = Map<Text, Range>(), needs_flush = false
  for at in lines.start..lines.end {
    if @bytes[at].is_dirty or (@bytes[at].is_lucky and has(range, at)) { needs_flush = true }
    for problem in @problems_at(step, at) {
      var gap = 0
      for index, buffer in @layout.buffers { gap += Int(@exists(index) and buffer.end <= at) }
      key = "{problem.name} {@owner(at) else -1}/{gap}"
      spans.get_or_insert(key, Range { start: at, end: at }).end = at + 1
    }
  }

  if step is :flush(_) and range.end > range.start and not needs_flush {
    return ["needless_flush {range.start}..{range.end}"]
  }

  spans.map((key, span) => "{key.cut('/').0} {span.start}..{span.end}")
}

fn Plain.run(edit self, step: Step) {
  range = @range_of(step)
  was_written = @is_held(range.start, :write)
  if step is :start(buffer, direction, _) {
    @transfers[buffer].push(if direction is :read { :read } else { :write })
  }

  if step is :finish(buffer) { _ = @transfers[buffer].remove(0) }
  if step is :remove(buffer) { _ = @removed.add(buffer) }
  if step is :add(buffer) { _ = @removed.swap_remove(buffer) }

  lines = @lines(range)
  for at in lines.start..lines.end {
    is_named = has(range, at)
    is_written = @is_held(at, :write)
    edit byte = @bytes[at]
    match step {
      :store(_) if is_named => byte = Byte { is_dirty: true }
      :start(_, :write | :update, _) if is_named => byte = Byte { is_dirty: byte.is_dirty }
      :finish(_) if is_named and was_written and not is_written => byte.is_stale = true
      :flush(_) => {
        byte.is_lucky = (byte.is_lucky or byte.is_dirty) and not is_named
        byte.is_dirty = false
      }
      :invalidate(_) => {
        if byte.is_dirty and not byte.is_stale and not is_written { byte.is_lost = true }
        byte.is_dirty = false
        byte.is_stale = false
      }
      else => {}
    }
  }

  for at in lines.start..lines.end by @layout.line_size { @blur(@line_at(at)) }
}

// In a line that isn't shared, what's true of one byte counts as true of all.
fn Plain.blur(edit self, line: Range) {
  if @is_shared(line) { return }
  bytes = @bytes[line.start..line.end]
  blurred = Byte {
    is_dirty: bytes.any(byte => byte.is_dirty),
    is_stale: bytes.any(byte => byte.is_stale),
    is_lost: bytes.any(byte => byte.is_lost),
  }

  @bytes[line.start..line.end].fill(blurred)
}

fn Plain.shared_lines(self) -> Int {
  var count = 0
  for at in 0..@layout.size by @layout.line_size { count += Int(@is_shared(@line_at(at))) }
  count
}

test "the checker gives the plain version's reports, and has masks just for shared lines" (
  seed: u64,
) {
  set_time_limit(120s)
  var rng = random.new(seed)
  layout = traces.random_layout(edit rng)
  var driver = Driver.new(layout), plain = Plain.new(layout)
  for _ in 0..80 {
    step = traces.random_step(edit rng, layout)
    if plain.refuses(step) {
      expect driver.run(step) fails _
      continue
    }

    found = driver.run(step).map(report => {
      owner = if report.problem is :needless_flush { "" } else { " {report.buffer else "-1"}" }
      "{report.problem.name}{owner} {report.bytes.start - base}..{report.bytes.end - base}"
    })

    expect found.sorted() == plain.reports(step).sorted()
    plain.run(step)
  }

  expect driver.checker.masked_lines() == plain.shared_lines()
}
