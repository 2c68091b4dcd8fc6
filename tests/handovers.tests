// Drivers that go by the book, which should get no report, and those that leave one thing out.
import bufcheck { Direction }
import random { Rng }
import ./helpers { new_checker, take_problems }
import ./traces { Device, Driver, Layout, Range, Step, Transfer }

test "a correct handover, either way, gets no report" {
  var checker = new_checker()
  packet = checker.add_buffer("packet", 0x1010, 300)
  for _ in 0..3 {
    for offset in 0..300 by 4 { checker.store(0x1010 + offset, 4) }
    checker.flush(0x1010, 300)
    checker.start_read("nic", packet)
    checker.load(0x1010, 300)
    checker.finish("nic", packet)

    checker.start_write("nic", packet)
    checker.finish("nic", packet)
    checker.invalidate(0x1010, 300)
    checker.load(0x1010, 300)
  }

  expect take_problems(edit checker) == []
}

test "an update in place needs a flush before it, and an invalidation after it" {
  var checker = new_checker()
  block = checker.add_buffer("block", 0x1000, 512)
  checker.store(0x1000, 512)
  match each("flush", "invalidate", "nothing") {
    "flush" => {
      checker.flush(0x1000, 512)
      checker.start_update("cipher", block)
      expect take_problems(edit checker) == []
    }
    "invalidate" => {
      checker.invalidate(0x1000, 512)
      checker.start_update("cipher", block)
      expect take_problems(edit checker) == [:discarded_read]
    }
    else => {
      checker.start_update("cipher", block)
      expect take_problems(edit checker) == [:unflushed_read]
    }
  }

  checker.load(0x1000, 1)
  checker.finish("cipher", block)
  checker.load(0x1000, 1)
  checker.invalidate(0x1000, 512)
  checker.load(0x1000, 512)
  expect take_problems(edit checker) == [:touched_while_written, :uninvalidated_load]
}

// Some stores of a few bytes each, anywhere in the buffer.
fn random_stores(edit rng: Rng, buffer: Range) -> List<Step> {
  var steps = List<Step>()
  for _ in 0..=rng.below(4) {
    start = buffer.start + rng.below(buffer.end - buffer.start)
    steps.push(:store(Range { start, end: min(start + 1 + rng.below(8), buffer.end) }))
  }

  steps
}

// Stores each of the buffer's bytes, a few at a time and in any order.
fn random_refill(edit rng: Rng, buffer: Range) -> List<Step> {
  var steps = List<Step>(), start = buffer.start
  while start < buffer.end {
    end = min(start + 1 + rng.below(8), buffer.end)
    steps.push(:store(Range { start, end }))
    start = end
  }

  rng.shuffle(edit steps)
  steps
}

// The steps of one handover, by the book.
fn random_handover(edit rng: Rng, buffer: Int, range: Range) -> List<Step> {
  var steps = random_stores(edit rng, range)
  direction = Direction.all[rng.below(3)]
  device = Device.all[rng.below(Device.all.size)]
  start = Step.start(Transfer { buffer, device, direction, range })
  if direction is :read {
    steps.extend([:flush(range), start, :load(range), :finish(buffer, device)])
  } else {
    steps.push(
      if direction is :write and rng.below(2) == 0 { :invalidate(range) } else { :flush(range) }
    )
    steps.extend([start, :finish(buffer, device), :invalidate(range), :load(range)])
  }

  steps
}

test "correct handovers get no report, in any layout" (seed: u64) {
  var rng = random.new(seed)
  layout = traces.random_layout(edit rng, each(traces.line_sizes))
  var driver = Driver.new(layout)
  for _ in 0..20 {
    buffer = rng.below(layout.buffers.size)
    for step in random_handover(edit rng, buffer, layout.buffers[buffer]) {
      expect driver.run(step) == []
    }
  }
}

test "take one operation out of a handover, and the first error names it" (seed: u64) {
  var rng = random.new(seed)
  layout = traces.random_layout(edit rng, each(traces.line_sizes))
  buffer = rng.below(layout.buffers.size)
  range = layout.buffers[buffer]
  steps = random_handover(edit rng, buffer, range) + [:store(range)]
  for left_out, removed in steps {
    missing = match removed {
      :flush(_) => "flush"
      // An invalidation before the transfer only stands in for a flush.
      :invalidate(_) => if steps[left_out - 1] is :finish(_, _) { "invalidate" } else { "flush" }
      :finish(_, _) => "wait"
      else => continue
    }

    var driver = Driver.new(layout), named = List<Text>()
    for index, step in steps {
      if index == left_out { continue }
      for report in driver.run(step) { named.push(report.problem.missing?.name else "nothing") }
    }

    expect named.first() == missing
  }
}

// A handover that's under way.
data Handover {
  steps: List<Step> = [],
  has_unflushed_stores: Bool = false,
  // From the start of a device's write to the invalidation after it.
  is_receiving: Bool = false,
}

fn Handover.next(edit self) -> Step {
  step = @steps.remove(0)
  match step {
    :store(_) => @has_unflushed_stores = true
    :flush(_) => @has_unflushed_stores = false
    :invalidate(_) => (@has_unflushed_stores, @is_receiving) = (false, false)
    :start(transfer) => @is_receiving = transfer.direction.writes
    else => {}
  }

  step
}

// Whether a step has to wait for a neighbor in one of its lines, on any machine with a cache.
fn has_to_wait(step: Step, neighbor: Handover) -> Bool {
  match step {
    :store(_) => neighbor.is_receiving
    :invalidate(_) => neighbor.has_unflushed_stores
    :start(transfer) => transfer.direction.writes and neighbor.has_unflushed_stores
    else => false
  }
}

fn share_a_line(a: Range, b: Range, line_size: Int) -> Bool {
  a.start / line_size <= (b.end - 1) / line_size and b.start / line_size <= (a.end - 1) / line_size
}

test "correct handovers that overlap in time get no report" (seed: u64) {
  var rng = random.new(seed)
  layout = traces.random_layout(edit rng, each(traces.line_sizes))
  var driver = Driver.new(layout), handovers = layout.buffers.map(_ => Handover {})
  for _ in 0..200 {
    buffer = rng.below(layout.buffers.size)
    range = layout.buffers[buffer]
    if handovers[buffer].steps.is_empty() {
      handovers[buffer].steps = random_handover(edit rng, buffer, range)
    }

    is_blocked = any other in 0..handovers.size {
      other != buffer
        and share_a_line(range, layout.buffers[other], layout.line_size)
        and has_to_wait(handovers[buffer].steps[0], handovers[other])
    }

    if not is_blocked {
      expect driver.run(handovers[buffer].next()) == []
    } else if handovers[buffer].has_unflushed_stores
        and handovers[buffer].steps[0] is :invalidate(_) {
      // Two neighbors that both meant to discard their stores would wait for each other for good.
      handovers[buffer].steps[0] = :flush(range)
    }
  }
}

data Slot { buffer: Int, range: Range, handover: Handover = Handover {} }

// Cuts each buffer into parts that don't overlap.
fn random_slots(edit rng: Rng, layout: Layout) -> List<Slot> {
  var slots = List<Slot>()
  for buffer, whole in layout.buffers {
    var cuts: List<Int> = [whole.start, whole.end]
    for _ in 0..rng.below(3) {
      part = traces.random_part(edit rng, whole, layout.line_size)
      cuts.extend([part.start, part.end])
    }

    cuts.sort()
    cuts.dedup()
    for index in 1..cuts.size {
      slots.push(Slot { buffer, range: Range { start: cuts[index - 1], end: cuts[index] } })
    }
  }

  slots
}

// The steps of a part's handover, which may stop short. Its stores are only discarded where that
// can't count for another part's bytes.
fn random_part_handover(edit rng: Rng, slot: Slot, may_discard: Bool) -> List<Step> {
  var steps = List<Step>(), range = slot.range, has_finished = false, has_discarded = false
  for step in random_handover(edit rng, slot.buffer, slot.range) {
    steps.push(match step {
      :finish(buffer, device) => {
        has_finished = true
        if not has_discarded and rng.below(2) == 0 {
          range.end -= rng.below(range.end - range.start + 1)
        }

        :finish_part(buffer, device, range)
      }
      :invalidate(_) if not has_finished => {
        has_discarded = may_discard
        if may_discard { step } else { :flush(range) }
      }
      // After a short write, just the bytes that came are invalidated, and all may be loaded.
      :invalidate(_) => :invalidate(range)
      else => step
    })
  }

  steps
}

test "correct handovers of parts get no error, within the limits of a line with no masks" (
  seed: u64,
) {
  set_time_limit(120s)
  var rng = random.new(seed)
  layout = traces.random_layout(edit rng, each(traces.line_sizes))
  var driver = Driver.new(layout), slots = random_slots(edit rng, layout)
  for _ in 0..300 {
    index = rng.below(slots.size)
    slot = copy slots[index]
    neighbors = slots.filter(
      other => other != slot and share_a_line(slot.range, other.range, layout.line_size)
    )
    siblings = neighbors.filter(other => other.buffer == slot.buffer)
    edit handover = slots[index].handover
    if handover.steps.is_empty() {
      handover.steps = random_part_handover(edit rng, slot, neighbors.is_empty())
    }

    step = handover.steps[0]
    if neighbors.any(other => has_to_wait(step, other.handover)) { continue }
    if step is :start(_) and siblings.any(other => other.handover.has_unflushed_stores) { continue }

    // Another part's flush may have counted for this one.
    for report in driver.run(handover.next()) {
      expect report.problem is :needless_flush and not siblings.is_empty()
    }
  }
}

// Takes random steps, mistakes included, and then lets every transfer finish.
fn driver_with_a_past(edit rng: Rng, line_size: Int) -> Driver {
  var driver = Driver.new(traces.random_layout(edit rng, line_size))
  for _ in 0..60 {
    _ = driver.run(traces.random_step(edit rng, driver)) catch _ { continue }
  }

  for transfer in copy driver.running { _ = driver.run(:finish(transfer.buffer, transfer.device)) }
  driver
}

test "whatever a buffer's past, it can be received into or refilled with no error" (seed: u64) {
  var rng = random.new(seed)
  var driver = driver_with_a_past(edit rng, each(traces.line_sizes))
  for buffer in copy driver.kept {
    range = driver.layout.buffers[buffer]
    receive = Step.start(Transfer { buffer, device: :nic, direction: :write, range })
    var steps: List<Step> = match rng.below(4) {
      0 => [:flush(range), receive, :finish(buffer, :nic), :invalidate(range), :load(range)]
      1 => [:invalidate(range), receive, :finish(buffer, :nic), :invalidate(range), :load(range)]
      2 => [:invalidate(range), :store(range), :load(range)]
      else => [Step.invalidate(range)] + random_refill(edit rng, range) + [:load(range)]
    }

    steps.append(random_handover(edit rng, buffer, range))
    if rng.below(2) == 0 { steps.extend([:remove(buffer), :load(range)]) }
    for step in steps {
      for report in driver.run(step) {
        expect not report.problem.is_error and report.problem is not :cleaned_by_neighbor
      }
    }
  }
}
