// Random drivers, on machines small enough that buffers keep meeting in a line.
import bufcheck { Buffer, Checker, Direction, Report }
import random { Rng }

// Memory doesn't start at 0, so that an address can't pass for an offset.
pub const base = 0x4000

// Some bytes, by their offset in memory.
pub data Range { start: Int, end: Int }

pub data Layout { line_size: Int, size: Int, buffers: List<Range> }

pub type Device = nic | disk | gpu

// The range is all of the buffer, or a part.
pub data Transfer { buffer: Int, device: Device, direction: Direction, range: Range }

// A buffer is given by its position in the layout.
pub type Step =
  | load(Range)
  | store(Range)
  | flush(Range)
  | invalidate(Range)
  | start(Transfer)
  | finish(Int, Device)
  // The range is what the device moved.
  | finish_part(Int, Device, Range)
  | remove(Int)
  // Adds a buffer at the end of the layout's list. Its bytes may have been other buffers'.
  | add(Range)

pub const line_sizes = [1, 2, 4, 8, 16, 32, 64]

// Buffers of less than a line or of many, with and without gaps between them.
pub fn random_layout(edit rng: Rng, line_size: Int) -> Layout {
  var buffers = List<Range>(), at = 0
  for _ in 0..=rng.below(4) {
    if rng.below(2) == 0 { at += rng.below(2 * line_size) }
    longest = line_size * [1, 3, if line_size > 8 { 10 } else { 40 }][rng.below(3)]
    var range = Range { start: at, end: at + 1 + rng.below(longest) }
    if rng.below(3) == 0 {
      range = Range { start: range.start.round_up(line_size), end: 0 }
      range.end = range.start + (1 + rng.below(longest)).round_up(line_size)
    }

    buffers.push(range)
    at = range.end
  }

  Layout { line_size, size: (at + rng.below(2 * line_size)).round_up(line_size), buffers }
}

// Some of a range's bytes, or none. Its ends are often the range's own, or between lines.
pub fn random_part(edit rng: Rng, whole: Range, line_size: Int) -> Range {
  a = random_cut(edit rng, whole, line_size)
  b = random_cut(edit rng, whole, line_size)
  Range { start: min(a, b), end: max(a, b) }
}

fn random_cut(edit rng: Rng, whole: Range, line_size: Int) -> Int {
  at = whole.start + rng.below(whole.end - whole.start + 1)
  match rng.below(8) {
    0 => whole.start
    1 => whole.end
    2 | 3 => min(at.round_up(line_size), whole.end)
    else => at
  }
}

pub fn random_step(edit rng: Rng, driver: Driver) -> Step {
  layout = driver.layout
  device = Device.all[rng.below(Device.all.size)]

  // Now and then it's one that has been removed.
  var buffer = rng.below(layout.buffers.size)
  if rng.below(8) > 0 { buffer = rng.choice(driver.kept) else buffer }

  start = rng.below(layout.size)
  range = match rng.below(4) {
    0 => Range { start, end: start + rng.below(layout.size - start + 1) }
    1 => Range { start, end: min(start + 1 + rng.below(8), layout.size) }
    else => layout.buffers[buffer]
  }

  whole = layout.buffers[buffer]
  direction = Direction.all[rng.below(Direction.all.size)]
  match rng.below(25) {
    0 | 1 => :load(range)
    2 | 3 => :store(range)
    4 | 5 => :flush(range)
    6 | 7 => :invalidate(range)
    8..=10 => :start(Transfer { buffer, device, direction, range: whole })
    11..=14 => {
      part = random_part(edit rng, whole, layout.line_size)
      :start(Transfer { buffer, device, direction, range: part })
    }
    15 => :remove(buffer)
    16 | 17 => :add(random_place(edit rng, layout))
    18 => if rng.below(2) == 0 {
      :finish(buffer, device)
    } else {
      :finish_part(buffer, device, range)
    }
    // Transfers end in any order.
    else => {
      running = rng.choice(driver.running) else return :load(range)
      end = match rng.below(4) {
        0 | 1 => return :finish(running.buffer, running.device)
        2 => running.range.end
        else => random_cut(edit rng, running.range, layout.line_size)
      }

      :finish_part(running.buffer, running.device, Range { start: running.range.start, end })
    }
  }
}

// A load or a store, of a word at most or of any size.
pub fn random_access(edit rng: Rng, layout: Layout) -> Step {
  start = rng.below(layout.size)
  longest = min([8, layout.size][rng.below(2)], layout.size - start)
  range = Range { start, end: start + rng.below(longest + 1) }
  if rng.below(2) == 0 { :load(range) } else { :store(range) }
}

// Where a buffer is or was, some of that, or anywhere.
fn random_place(edit rng: Rng, layout: Layout) -> Range {
  earlier = layout.buffers[rng.below(layout.buffers.size)]
  start = match rng.below(3) {
    0 => return earlier
    1 => earlier.start + rng.below(earlier.end - earlier.start)
    else => rng.below(layout.size)
  }

  longest = min(layout.line_size * [1, 3, 10][rng.below(3)], layout.size - start)
  Range { start, end: start + 1 + rng.below(longest) }
}

// A checker that takes Steps. Each buffer's name is its position.
pub type Driver {
  pub readonly checker: Checker,
  pub readonly layout: Layout,
  handles: List<Buffer> = [],
  // The buffers that haven't been removed.
  pub readonly kept: List<Int> = [],
  pub readonly running: List<Transfer> = [],
}

pub fn Driver.new(layout: Layout) -> Driver {
  checker = Checker.new(base, layout.size, layout.line_size)
  var driver = Driver { checker, layout: Layout { ..layout, buffers: [] } }
  for range in layout.buffers { _ = driver.run(:add(range)) }
  driver
}

// Takes a step and then its reports, so that none is a repeat.
pub fn Driver.run(edit self, step: Step) -> List<Report> {
  @call(step)
  @take_reports()
}

pub fn Driver.take_reports(edit self) -> List<Report> { @checker.take_reports() }

pub fn Driver.call(edit self, step: Step) {
  match step {
    :load(range) => @checker.load(base + range.start, range.end - range.start)
    :store(range) => @checker.store(base + range.start, range.end - range.start)
    :flush(range) => @checker.flush(base + range.start, range.end - range.start)
    :invalidate(range) => @checker.invalidate(base + range.start, range.end - range.start)
    :start(transfer) => @start(transfer)
    :finish(buffer, device) => @checker.finish(device.name, @handles[buffer])
    :finish_part(buffer, device, Range { start, end }) => {
      offset = start - @layout.buffers[buffer].start
      @checker.finish_part(device.name, @handles[buffer], offset, end - start)
    }
    :remove(buffer) => {
      @checker.remove_buffer(@handles[buffer])
      @kept.retain(other => other != buffer)
    }
    :add(range) => {
      buffer = @handles.size
      @handles.push(@checker.add_buffer("{buffer}", base + range.start, range.end - range.start))
      @layout.buffers.push(range)
      @kept.push(buffer)
    }
  }

  if ended_by(step, @running) is some(index) { _ = @running.remove(index) }
}

fn Driver.start(edit self, transfer: Transfer) {
  whole = @layout.buffers[transfer.buffer]
  device = transfer.device.name
  buffer = @handles[transfer.buffer]
  offset = transfer.range.start - whole.start
  size = transfer.range.end - transfer.range.start
  match (transfer.direction, transfer.range == whole) {
    (:read, true) => @checker.start_read(device, buffer)
    (:write, true) => @checker.start_write(device, buffer)
    (:update, true) => @checker.start_update(device, buffer)
    (:read, false) => @checker.start_read_part(device, buffer, offset, size)
    (:write, false) => @checker.start_write_part(device, buffer, offset, size)
    (:update, false) => @checker.start_update_part(device, buffer, offset, size)
  }

  @running.push(transfer)
}

// Returns the position of the transfer that a step should end.
pub fn ended_by(step: Step, running: [Transfer]) -> Int? {
  running.find_where(transfer => match step {
    :finish(buffer, device) => transfer.buffer == buffer and transfer.device == device
    :finish_part(buffer, device, moved) => transfer.buffer == buffer
      and transfer.device == device
      and transfer.range.start == moved.start
    else => false
  })
}
