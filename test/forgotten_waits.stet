// Runs drivers that never wait for some of their transfers, and checks that they don't slow down
// as those pile up.
import bufcheck { Checker, Direction, Report, Span }
import random { Rng }

const batch_size = 100

// Runs the cycles, and panics if the last ones are far slower than early ones. It goes by the
// fastest batch of each, since a busy machine only ever makes a batch slower.
fn keep_pace(title: Str, count: Int, cycle: fn(Int) fails bufcheck.Refusal) {
  var times = List<Duration>()
  for first in 0..count by batch_size {
    start = Clock.monotonic()
    for index in first..first + batch_size { cycle(index) }
    times.push(Clock.monotonic() - start)
  }

  early = times[10..50].min() else panic("there are that many batches")
  late = times.last_items(100).min() else panic("there are that many batches")
  Console.print("{title}: {batch_size} cycles took {early} at first, and {late} in the end")
  if late > early * 4 { panic("{title} slows down") }
}

fn check_ring() {
  var checker = Checker.new(0, 65536), reports = List<Report>(), at = 0
  ring = checker.add_buffer("ring", 0, 65536)
  keep_pace("a ring", 100_000, packet => {
    size = 60 + 4 * (packet * packet % 100_003 % 361)
    if at + size > ring.size { at = 0 }
    for address in at..at + size by 4 { checker.store(address, 4) }
    checker.flush(at, size)
    checker.start_read_part("nic", ring, at, size)
    reports.append(checker.take_reports())
    at += size
  })

  is_right = reports.size == 99_905
    and reports.all(report => report.problem is :changed_while_read and report.device == "nic")
    and reports[0].step == 16_302
    and reports[0].bytes == Span { start: 0, end: 4 }
  if not is_right { panic("the ring got the wrong reports") }
}

fn check_whole_buffer() {
  var checker = Checker.new(0, 65536)
  block = checker.add_buffer("block", 0, 2048)
  keep_pace("a whole buffer", 100_000, cycle => {
    checker.start_write("disk", block)
    checker.finish("disk", block)
    checker.start_read("nic", block)
    reports = checker.take_reports()
    is_right = reports.size == min(cycle, 1) and reports.all(report => {
      report.step == 3 * cycle + 1
        and report.problem is :changed_while_read
        and report.bytes == Span { start: 0, end: 2048 }
        and report.device == "nic"
    })

    if not is_right { panic("cycle {cycle} got the wrong reports") }
  })
}

// A device leaves a read of the whole buffer running before each part that it finishes.
fn check_part_behind_wholes() {
  var checker = Checker.new(0, 65536)
  block = checker.add_buffer("block", 0, 2048)
  keep_pace("a part behind whole reads", 100_000, _ => {
    checker.start_read("nic", block)
    checker.start_read_part("nic", block, 64, 64)
    checker.finish_part("nic", block, 64, 64)
  })

  if not checker.reports().is_empty() { panic("reads got a report") }
}

const pool_size = 2048
const half = pool_size / 2

// Which bytes of the pool the unfinished transfers have. Only `whole` reaches its second half.
type Shape = whole | same | mixed | same_start | same_end | empty

fn random_span(edit rng: Rng, shape: Shape) -> Span {
  (a, b) = (rng.below(half), rng.below(half))
  match shape {
    :whole => Span { start: 0, end: pool_size }
    :same => Span { start: 0, end: half }
    :mixed => Span { start: min(a, b), end: max(a, b) }
    :same_start => Span { start: 0, end: a }
    :same_end => Span { start: a, end: half }
    :empty => Span { start: half, end: half }
  }
}

// Each cycle leaves a transfer unfinished, and makes every kind of call. No finish overlaps a part
// that's left running.
fn check_every_call(shape: Shape, direction: Direction, devices: Int) {
  var checker = Checker.new(0, pool_size), rng = random.new(1)
  pool = checker.add_buffer("pool", 0, pool_size)
  keep_pace("{shape}, {direction}, {devices.with_noun("device", "devices")}", 40_000, cycle => {
    span = random_span(edit rng, shape)
    device = "nic {cycle % devices}"
    match direction {
      :read => checker.start_read_part(device, pool, span.start, span.size())
      :write => checker.start_write_part(device, pool, span.start, span.size())
      :update => checker.start_update_part(device, pool, span.start, span.size())
    }

    checker.start_read_part("disk", pool, half, half)
    checker.start_write_part("disk", pool, half, half)
    for address in [rng.below(half), half] {
      checker.load(address, 1)
      checker.store(address, 1)
      checker.flush(address, 1)
      checker.invalidate(address, 1)
    }

    checker.finish_part("disk", pool, half, 60)
    checker.finish("disk", pool)

    // This device falls behind, so the read that it finishes is neither the oldest nor the newest.
    if shape is :whole | :empty {
      checker.start_read("gpu", pool)
      if cycle % 2 == 0 { checker.finish("gpu", pool) }
    }

    _ = checker.take_reports()
  })
}

fn main() {
  check_whole_buffer()
  check_ring()
  check_part_behind_wholes()
  for shape in Shape.all {
    for direction in Direction.all {
      for devices in [1, 10_000] { check_every_call(shape, direction, devices) }
    }
  }
}
