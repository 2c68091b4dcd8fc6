// Which device a report sends its reader to.
import bufcheck { Buffer, Checker }
import random
import ./helpers { findings, new_checker, take_problems }
import ./traces { Device, Driver, base }

test "a stale load names the device that wrote last" {
  var checker = new_checker()
  block = checker.add_buffer("block", 0x1000, 64)
  for device in ["disk", "cipher"] {
    checker.start_write(device, block)
    checker.finish(device, block)
  }

  checker.start_read("nic", block)
  checker.finish("nic", block)
  checker.load(0x1000, 1)
  expect checker.reports()[0].device == "cipher"
  expect take_problems(edit checker) == [:uninvalidated_load]
}

test "a store that may have been discarded isn't blamed on the device that wrote before it" {
  var checker = Checker.new(0, 4096)
  d = checker.add_buffer("d", 0, 64)
  checker.start_write("nic", d)
  checker.finish("nic", d)
  checker.invalidate(0, 64)
  checker.store(0, 8)
  checker.invalidate(0, 64)
  checker.store(8, 8)
  checker.load(0, 8)
  expect findings(checker) == [(7, :maybe_discarded_read, "d", 0, 8, "none")]
}

// Returns a checker and block, which was added over bytes that nic wrote and nobody invalidated.
fn with_reused_block() -> (Checker, Buffer) {
  var checker = Checker.new(0, 8192)
  packet = checker.add_buffer("packet", 0, 2048)
  checker.start_write("nic", packet)
  checker.finish("nic", packet)
  checker.remove_buffer(packet)
  block = checker.add_buffer("block", 0, 2048)
  (checker, block)
}

test "an invalidation that a buffer lacked when it was added isn't blamed on a later write" {
  var (checker, block) = with_reused_block()
  checker.start_write_part("disk", block, 0, each(512, 2048))
  checker.finish_part("disk", block, 0, 512)
  checker.invalidate(0, 512)
  checker.load(1024, 4)
  checker.store(1088, 4)
  expect findings(checker) == [
    (7, :uninvalidated_load, "block", 1024, 1028, "none"),
    (8, :uninvalidated_store, "block", 1092, 1152, "none"),
  ]
}

test "such a buffer names a device again once it's written whole" {
  var (checker, block) = with_reused_block()
  checker.start_write("disk", block)
  checker.finish("disk", block)
  checker.load(1024, 4)
  expect findings(checker) == [(6, :uninvalidated_load, "block", 1024, 1028, "disk")]
}

// This goes by who really wrote each byte, and not by the rule that picks a report's device.
test "a missing invalidation only names the last device to write its first byte" (seed: u64) {
  set_time_limit(120s)
  var rng = random.new(seed)
  layout = traces.random_layout(edit rng, each(traces.line_sizes))
  var driver = Driver.new(layout), last_writers = Map<Int, Device>()
  for _ in 0..400 {
    step = traces.random_step(edit rng, driver)
    ended = traces.ended_by(step, driver.running).map(index => driver.running[index])
    reports = driver.run(step) catch _ { continue }
    for report in reports {
      if report.problem.missing == :invalidate and report.device is some(device) {
        expect last_writers.get(report.bytes.start - base)?.name == device
      }
    }

    if ended is some(transfer) and transfer.direction is not :read {
      written = if step is :finish_part(_, _, moved) { moved } else { transfer.range }
      for at in written.start..written.end { last_writers[at] = transfer.device }
    }
  }
}

test "a buffer names no device if any of its lines lacked an invalidation when it was added" {
  var checker = Checker.new(0, 8192)
  packet = checker.add_buffer("packet", 1024, 64)
  checker.start_write("nic", packet)
  checker.finish("nic", packet)
  checker.remove_buffer(packet)
  block = checker.add_buffer("block", 0, 2048)
  checker.start_write_part("disk", block, 0, 512)
  checker.finish("disk", block)
  checker.load(1024, 4)
  expect findings(checker) == [(6, :uninvalidated_load, "block", 1024, 1028, "none")]
}

test "a missing wait names the oldest reader, however many devices read a buffer" {
  var checker = Checker.new(0, 8192)
  frame = checker.add_buffer("frame", 0, 128)
  for number in 1..=12 { checker.start_read("d{number}", frame) }
  for number in 1..=10 { checker.finish("d{number}", frame) }
  checker.start_read("d1", frame)
  for device in ["d11", "d12", "d1"] {
    checker.store(0, 4)
    checker.finish(device, frame)
  }

  checker.store(0, 4)
  expect findings(checker) == [
    (24, :changed_while_read, "frame", 0, 4, "d11"),
    (26, :changed_while_read, "frame", 0, 4, "d12"),
    (28, :changed_while_read, "frame", 0, 4, "d1"),
  ]
}
