// Runs drivers on a machine with real bytes and a real cache, which fetches and evicts at random.
// It knows none of the checker's rules, only what each byte should be.
import random { Rng }
import ./traces { Driver, Layout, Range, Step, Transfer }

data CachedLine { values: List<Int>, is_dirty: Bool = false }

type Machine {
  layout: Layout,
  // What each byte would be if there were no cache. Each write has a value of its own.
  newest: List<Int>,
  memory: List<Int>,
  cache: Map<Int, CachedLine> = Map(),
  // The running transfers, and how far each has got.
  transfers: List<Transfer> = [],
  written_to: List<Int> = [],
  writes: Int = 0,
}

fn Machine.new(layout: Layout) -> Machine {
  zeros = List.filled(layout.size, 0)
  Machine { layout, newest: zeros, memory: zeros }
}

fn Machine.fetch(edit self, line: Int) {
  size = @layout.line_size
  if not @cache.has(line) {
    @cache[line] = CachedLine { values: copy @memory[line * size..(line + 1) * size] }
  }
}

fn Machine.write_back(edit self, line: Int) {
  size = @layout.line_size
  if edit @cache.get(line) is some(cached) and cached.is_dirty {
    @memory[line * size..(line + 1) * size].copy_from(cached.values)
    cached.is_dirty = false
  }
}

fn Machine.lines(self, range: Range) -> List<Int> {
  if range.start == range.end { return [] }
  first = range.start / @layout.line_size
  List.filled_by(range.end.ceil_div(@layout.line_size) - first, index => first + index)
}

// The cache leaves each line alone, fetches it or evicts it.
fn Machine.meddle(edit self, edit rng: Rng) {
  for line in 0..@layout.size / @layout.line_size {
    match rng.below(4) {
      0 => @fetch(line)
      1 => {
        @write_back(line)
        _ = @cache.swap_remove(line)
      }
      else => {}
    }
  }
}

// Returns false if the device read an old byte.
fn Machine.read(self, transfer: Transfer, range: Range) -> Bool {
  Range { start, end } = range
  transfer.direction is :write or @memory[start..end] == @newest[start..end]
}

fn Machine.write(edit self, transfer: Transfer, range: Range) {
  if transfer.direction is :read { return }
  @writes += 1
  @newest[range.start..range.end].fill(@writes)
  @memory[range.start..range.end].fill(@writes)
}

// Returns false if the processor or a device read an old byte. A device moves its bytes both as its
// transfer starts and as it ends, but at the start it only writes the first `early` of them.
fn Machine.run(edit self, step: Step, early: Int) -> Bool {
  size = @layout.line_size
  match step {
    :load(range) => for at in range.start..range.end {
      @fetch(at / size)
      if @cache.get(at / size)?.values.get(at % size) != @newest[at] { return false }
    }
    :store(range) => for at in range.start..range.end {
      @fetch(at / size)
      @writes += 1
      @newest[at] = @writes
      edit cached = @cache.get(at / size) else panic("it was just fetched")
      cached.values[at % size] = @writes
      cached.is_dirty = true
    }
    :flush(range) => for line in @lines(range) { @write_back(line) }
    :invalidate(range) => for line in @lines(range) { _ = @cache.swap_remove(line) }
    :start(transfer) => {
      if not @read(transfer, transfer.range) { return false }
      written_to = transfer.range.start + early
      @write(transfer, Range { start: transfer.range.start, end: written_to })
      @transfers.push(transfer)
      @written_to.push(written_to)
    }
    :finish(_, _) | :finish_part(_, _, _) => {
      index = traces.ended_by(step, @transfers) else panic("the checker accepted it")
      transfer = @transfers.remove(index)
      _ = @written_to.remove(index)
      moved = if step is :finish_part(_, _, range) { range } else { transfer.range }
      if not @read(transfer, moved) { return false }
      @write(transfer, moved)
    }
    :remove(_) | :add(_) => {}
  }

  true
}

// Whether a step says that a device stopped short of bytes that it has already moved.
fn Machine.is_untrue(self, step: Step) -> Bool {
  step is :finish_part(_, _, moved)
    and traces.ended_by(step, @transfers) is some(index)
    and moved.end < @written_to[index]
}

test "a driver in no danger reads no old byte, even without its needless flushes" (seed: u64) {
  set_time_limit(120s)
  var rng = random.new(seed)
  layout = traces.random_layout(edit rng, each(traces.line_sizes))
  var driver = Driver.new(layout), machine = Machine.new(layout)
  for _ in 0..150 {
    // The driver is whichever random steps the checker finds no danger in.
    step = traces.random_step(edit rng, driver)
    if machine.is_untrue(step) { continue }
    var trial = copy driver
    reports = trial.run(step) catch _ { continue }
    if reports.any(report => report.problem.is_danger) { continue }
    if reports.any(report => report.problem is :needless_flush) { continue }
    driver = trial

    machine.meddle(edit rng)
    size = if step is :start(Transfer { range, .. }) { range.end - range.start } else { 0 }
    expect machine.run(step, [0, rng.below(size + 1), size][rng.below(3)])
  }
}
