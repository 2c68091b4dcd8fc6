// Which bytes a running transfer holds, and what a driver is told if it doesn't wait for it.
import bufcheck { Checker }
import random
import ./helpers { findings, new_checker, take_problems }
import ./traces { Driver }

test "every touch of every byte is reported while a device writes" {
  var checker = new_checker()
  rx = checker.add_buffer("rx", 0x1030, 100)
  checker.start_write("nic", rx)
  for address in 0x1030..0x1094 {
    checker.flush(0x1000, 0x1000)
    checker.invalidate(0x1000, 0x1000)
    expect checker.take_reports().all(each => each.problem is :needless_flush)
    checker.load(address, 1)
    checker.store(address, 1)
    expect checker.reports().all(each => each.buffer == "rx" and each.device == "nic")
    expect take_problems(edit checker) == [:touched_while_written, :touched_while_written]
  }
}

test "a buffer is held until its last reader finishes" {
  var checker = new_checker()
  frame = checker.add_buffer("frame", 0x1000, 64)
  checker.start_read("screen", frame)
  checker.start_read("encoder", frame)
  checker.finish("screen", frame)
  checker.store(0x1000, 1)
  expect checker.reports()[0].device == "encoder"
  expect take_problems(edit checker) == [:changed_while_read]
  checker.finish("encoder", frame)
  checker.store(0x1000, 1)
  expect take_problems(edit checker) == []
}

test "a finish ends that device's oldest transfer, and nobody else's" {
  var checker = new_checker()
  frame = checker.add_buffer("frame", 0x1000, 64)
  checker.start_write("camera", frame)
  checker.start_read("screen", frame)
  checker.start_write("screen", frame)
  expect checker.finish("disk", frame) fails :no_transfer
  _ = checker.take_reports()

  for _ in 0..2 {
    checker.finish("screen", frame)
    checker.store(0x1000, 1)
    expect checker.reports()[0].device == "camera"
    expect take_problems(edit checker) == [:touched_while_written]
  }

  expect checker.finish("screen", frame) fails :no_transfer
}

test "one device can pass a buffer to another, but only once it has finished" {
  var checker = new_checker()
  frame = checker.add_buffer("frame", 0x1000, 256)
  checker.start_write("camera", frame)
  checker.start_read("screen", frame)
  expect take_problems(edit checker) == [:touched_while_written]
  checker.finish("camera", frame)
  checker.start_read("encoder", frame)
  expect take_problems(edit checker) == []
  checker.start_write("camera", frame)
  expect take_problems(edit checker) == [:changed_while_read]
}

test "a store that touches one buffer's write is told of another's in its line" {
  var checker = Checker.new(0, 8192)
  a = checker.add_buffer("a", 0, 32)
  b = checker.add_buffer("b", 32, 32)
  checker.start_write("nic", a)
  checker.start_write("disk", b)
  checker.store(0, 4)
  checker.store(4, 4)
  expect findings(checker) == [
    (3, :touched_while_written, "a", 0, 4, "nic"),
    (3, :store_beside_write, "b", 32, 64, "disk"),
    (4, :touched_while_written, "a", 4, 8, "nic"),
  ]

  _ = checker.take_reports()
  checker.store(28, 8)
  expect findings(checker) == [
    (5, :touched_while_written, "a", 28, 32, "nic"),
    (5, :touched_while_written, "b", 32, 36, "disk"),
  ]
}

test "it isn't told of another part of the same buffer" {
  var checker = Checker.new(0, 8192)
  pool = checker.add_buffer("pool", 0, 128)
  checker.start_write_part("nic", pool, 0, 32)
  checker.start_write_part("disk", pool, 32, 32)
  checker.store(0, 4)
  expect findings(checker) == [(3, :touched_while_written, "pool", 0, 4, "nic")]
}

// This asks which waits are missing, and not which problem stands for each.
test "a store is told to wait for just the buffers that are being written in its lines" (
  seed: u64,
) {
  set_time_limit(120s)
  var rng = random.new(seed)
  layout = traces.random_layout(edit rng, each(traces.line_sizes))
  var driver = Driver.new(layout)
  for _ in 0..200 {
    step = traces.random_step(edit rng, driver)
    reports = driver.run(step) catch _ { continue }
    :store(range) = step else continue
    start = range.start / layout.line_size * layout.line_size
    end = if range.start == range.end { start } else { range.end.round_up(layout.line_size) }
    writes = driver.running.filter(
      each => each.direction.writes and max(each.range.start, start) < min(each.range.end, end)
    )
    told = reports.filter(each => each.problem is :touched_while_written | :store_beside_write)
    expect Set.of(told.map(each => "{each.buffer else "none"}"))
      == Set.of(writes.map(each => "{each.buffer}"))
  }
}
