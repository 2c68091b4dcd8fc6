import ./tests/helpers { findings, take_problems }

fn new_checker() -> Checker { Checker.new(0x1000, 0x1000) }

test "a correct handover, either way, gets no report" {
  var checker = new_checker()
  packet = checker.add_buffer("packet", 0x1010, 300)
  for _ in 0..3 {
    for offset in 0..300 by 4 { checker.store(0x1010 + offset, 4) }
    checker.flush(0x1010, 300)
    checker.start_read("nic", packet)
    checker.load(0x1010, 300)
    checker.finish("nic", packet)

    checker.start_write("nic", packet)
    checker.finish("nic", packet)
    checker.invalidate(0x1010, 300)
    checker.load(0x1010, 300)
  }

  expect take_problems(edit checker) == []
}

test "stores can be discarded before a device overwrites them" {
  var checker = new_checker()
  rx = checker.add_buffer("rx", 0x1000, 100)
  checker.store(0x1000, 100)
  checker.invalidate(0x1000, 100)
  checker.start_write("nic", rx)
  checker.finish("nic", rx)
  checker.invalidate(0x1000, 100)
  checker.load(0x1000, 128)
  expect take_problems(edit checker) == []
}

test "a buffer whose stores were discarded can be filled again a word at a time, and sent" {
  var checker = new_checker()
  tx = checker.add_buffer("tx", 0x1000, 100)
  checker.store(0x1000, 100)
  checker.invalidate(0x1000, 100)
  for offset in 0..100 by 4 {
    checker.store(0x1000 + offset, 4)
    checker.load(0x1000 + offset, 4)
  }

  checker.flush(0x1000, 100)
  checker.start_read("nic", tx)
  expect take_problems(edit checker).filter(problem => problem.is_error) == []
}

test "a discarded store is an error until part of its line is stored again, and then a warning" {
  var checker = new_checker()
  tx = checker.add_buffer("tx", 0x1000, 64)
  for _ in 0..2 {
    checker.store(0x1000, 8)
    checker.invalidate(0x1000, 64)
    checker.load(0x1000, 8)
    expect take_problems(edit checker) == [:discarded_read]
    checker.store(0x1000, 4)
    checker.flush(0x1000, 64)
    checker.start_read("nic", tx)
    checker.finish("nic", tx)
    expect take_problems(edit checker) == [:maybe_discarded_read]
  }

  checker.store(0x1000, 64)
  checker.load(0x1000, 64)
  expect take_problems(edit checker) == []
}

test "a device's read of a lost store is a danger, even where it's only a warning" {
  var checker = Checker.new(0, 4096)
  d = checker.add_buffer("d", 0, 64)
  checker.store(0, 8)
  checker.invalidate(0, 64)
  checker.store(8, 4)
  checker.flush(0, 64)
  checker.start_read("nic", d)
  problem = checker.reports()[0].problem
  expect problem.is_danger and not problem.is_error
  expect findings(checker) == [(5, :maybe_discarded_read, "d", 0, 64, "none")]
}

test "memory can be zeroed, made a buffer just to receive into, and then loaded" {
  var checker = new_checker()
  checker.store(0x1000, 100)
  rx = checker.add_buffer("rx", 0x1000, 100)
  checker.invalidate(0x1000, 100)
  checker.start_write("nic", rx)
  checker.finish("nic", rx)
  checker.invalidate(0x1000, 100)
  checker.remove_buffer(rx)
  checker.load(0x1000, 100)
  expect take_problems(edit checker).filter(problem => problem.is_error) == []
}

test "a store in a received buffer that's invalidated, and not flushed, is reported when it's read" {
  // The buffer has all of its line, or shares it.
  size = each(64, 60)
  var checker = new_checker()
  packet = checker.add_buffer("packet", 0x1000, size)
  checker.start_write("nic", packet)
  checker.finish("nic", packet)
  checker.store(0x1000, 4)
  expect take_problems(edit checker) == [:uninvalidated_store]
  checker.invalidate(0x1000, size)
  checker.start_read("nic", packet)
  expect take_problems(edit checker) == [:discarded_read]
}

test "a store that a device has overwritten is no loss, though it needed a flush" {
  size = each(64, 60)
  var checker = new_checker()
  rx = checker.add_buffer("rx", 0x1000, size)
  checker.store(0x1000, 4)
  for _ in 0..2 {
    checker.start_write("nic", rx)
    checker.finish("nic", rx)
    expect take_problems(edit checker) == [:write_under_dirty]
  }

  checker.invalidate(0x1000, size)
  checker.load(0x1000, size)
  expect take_problems(edit checker) == []
}

test "a flush that stops short gets one report, of the bytes that it missed" {
  var checker = new_checker()
  tx = checker.add_buffer("tx", 0x1000, 200)
  checker.store(0x1000, 200)
  checker.flush(0x1000, 64)
  checker.start_read("nic", tx)
  expect checker.take_reports() == [
    Report {
      step: 3,
      operation: :transfer(Start { device: "nic", direction: :read, buffer: "tx" }),
      problem: :unflushed_read,
      bytes: Span { start: 0x1040, end: 0x10c8 },
      buffer: "tx",
      device: none,
    },
  ]

  expect checker.reports().is_empty()
}

test "a report covers the line that was stored in, whatever a line's size" {
  line_size = each(1, 2, 4, 8, 16, 32, 64)
  var checker = Checker.new(0x1000, 16 * line_size, line_size)
  all = checker.add_buffer("all", 0x1000, 16 * line_size)
  start = 0x1000 + 9 * line_size
  checker.store(start + line_size - 1, 1)
  checker.start_read("nic", all)
  expect checker.reports().map(report => report.bytes) == [Span { start, end: start + line_size }]
}

test "every touch of every byte is reported while a device writes" {
  var checker = new_checker()
  rx = checker.add_buffer("rx", 0x1030, 100)
  checker.start_write("nic", rx)
  for address in 0x1030..0x1094 {
    checker.flush(0x1000, 0x1000)
    checker.invalidate(0x1000, 0x1000)
    expect checker.take_reports().all(each => each.problem is :needless_flush)
    checker.load(address, 1)
    checker.store(address, 1)
    expect checker.reports().all(each => each.buffer == "rx" and each.device == "nic")
    expect take_problems(edit checker) == [:touched_while_written, :touched_while_written]
  }
}

test "a buffer is held until its last reader finishes" {
  var checker = new_checker()
  frame = checker.add_buffer("frame", 0x1000, 64)
  checker.start_read("screen", frame)
  checker.start_read("encoder", frame)
  checker.finish("screen", frame)
  checker.store(0x1000, 1)
  expect checker.reports()[0].device == "encoder"
  expect take_problems(edit checker) == [:changed_while_read]
  checker.finish("encoder", frame)
  checker.store(0x1000, 1)
  expect take_problems(edit checker) == []
}

test "a finish ends that device's oldest transfer, and nobody else's" {
  var checker = new_checker()
  frame = checker.add_buffer("frame", 0x1000, 64)
  checker.start_write("camera", frame)
  checker.start_read("screen", frame)
  checker.start_write("screen", frame)
  expect checker.finish("disk", frame) fails :no_transfer
  _ = checker.take_reports()

  for _ in 0..2 {
    checker.finish("screen", frame)
    checker.store(0x1000, 1)
    expect checker.reports()[0].device == "camera"
    expect take_problems(edit checker) == [:touched_while_written]
  }

  expect checker.finish("screen", frame) fails :no_transfer
}

test "a stale load names the device that wrote last" {
  var checker = new_checker()
  block = checker.add_buffer("block", 0x1000, 64)
  for device in ["disk", "cipher"] {
    checker.start_write(device, block)
    checker.finish(device, block)
  }

  checker.start_read("nic", block)
  checker.finish("nic", block)
  checker.load(0x1000, 1)
  expect checker.reports()[0].device == "cipher"
  expect take_problems(edit checker) == [:uninvalidated_load]
}

test "a store that may have been discarded isn't blamed on the device that wrote before it" {
  var checker = Checker.new(0, 4096)
  d = checker.add_buffer("d", 0, 64)
  checker.start_write("nic", d)
  checker.finish("nic", d)
  checker.invalidate(0, 64)
  checker.store(0, 8)
  checker.invalidate(0, 64)
  checker.store(8, 8)
  checker.load(0, 8)
  expect findings(checker) == [(7, :maybe_discarded_read, "d", 0, 8, "none")]
}

test "every call but add_buffer is a step" {
  var checker = new_checker()
  tx = checker.add_buffer("tx", 0x1000, 64)
  checker.load(0x1000, 0)
  checker.store(0x1000, 1)
  checker.flush(0x1000, 1)
  checker.invalidate(0x1000, 1)
  checker.start_read("nic", tx)
  checker.finish("nic", tx)
  checker.remove_buffer(tx)
  checker.flush(0x1000, 1)
  expect checker.reports().map(each => each.step) == [8]
}

test "a needless flush names a buffer only if it stays inside it" {
  var checker = new_checker()
  _ = checker.add_buffer("tx", 0x1040, 64)
  for (address, size) in [(0x1040, 64), (0x1040, 65), (0x103f, 65)] { checker.flush(address, size) }
  expect checker.reports().map(each => each.buffer else "none") == ["tx", "none", "none"]
}

test "two devices can read neighbors in one line at once, or write them" {
  var checker = new_checker()
  left = checker.add_buffer("left", 0x1000, 24)
  right = checker.add_buffer("right", 0x1018, 40)
  checker.store(0x1000, 24)
  checker.flush(0x1000, 24)
  checker.start_read("nic", left)
  checker.store(0x1018, 40)
  checker.flush(0x1018, 40)
  checker.start_read("disk", right)
  checker.finish("nic", left)
  checker.start_write("nic", left)
  checker.finish("disk", right)
  checker.start_write("disk", right)
  checker.finish("nic", left)
  checker.invalidate(0x1000, 24)
  checker.load(0x1000, 24)
  expect take_problems(edit checker) == []

  // That load fetched the line while the disk was writing, so the invalidation didn't count for it.
  checker.finish("disk", right)
  checker.load(0x1018, 40)
  expect take_problems(edit checker) == [:uninvalidated_load]
}

test "one device can pass a buffer to another, but only once it has finished" {
  var checker = new_checker()
  frame = checker.add_buffer("frame", 0x1000, 256)
  checker.start_write("camera", frame)
  checker.start_read("screen", frame)
  expect take_problems(edit checker) == [:touched_while_written]
  checker.finish("camera", frame)
  checker.start_read("encoder", frame)
  expect take_problems(edit checker) == []
  checker.start_write("camera", frame)
  expect take_problems(edit checker) == [:changed_while_read]
}

test "a device that reads part of a buffer needs just that flushed, and holds just that" {
  var checker = new_checker()
  tx = checker.add_buffer("tx", 0x1000, 2048)
  checker.store(0x1000, 2048)
  checker.flush(0x1040, 60)
  checker.start_read_part("nic", tx, 0x40, 60)
  expect take_problems(edit checker) == []
  checker.store(0x1400, 4)
  expect take_problems(edit checker) == []
  checker.store(0x1078, 4)
  expect take_problems(edit checker) == [:changed_while_read]
  checker.flush(0x1040, 60)
  checker.start_read_part("nic", tx, 0x40, 65)
  expect take_problems(edit checker) == [:unflushed_read]

  (offset, size) = each((-1, 2), (2047, 2), (0, -1), (Int.max_value(), 1), (1, Int.max_value()))
  expect checker.start_read_part("nic", tx, offset, size) fails :outside_buffer
  expect checker.start_write_part("nic", tx, offset, size) fails :outside_buffer
  expect checker.start_update_part("nic", tx, offset, size) fails :outside_buffer
}

test "an update in place needs a flush before it, and an invalidation after it" {
  var checker = new_checker()
  block = checker.add_buffer("block", 0x1000, 512)
  checker.store(0x1000, 512)
  match each("flush", "invalidate", "nothing") {
    "flush" => {
      checker.flush(0x1000, 512)
      checker.start_update("cipher", block)
      expect take_problems(edit checker) == []
    }
    "invalidate" => {
      checker.invalidate(0x1000, 512)
      checker.start_update("cipher", block)
      expect take_problems(edit checker) == [:discarded_read]
    }
    else => {
      checker.start_update("cipher", block)
      expect take_problems(edit checker) == [:unflushed_read]
    }
  }

  checker.load(0x1000, 1)
  checker.finish("cipher", block)
  checker.load(0x1000, 1)
  checker.invalidate(0x1000, 512)
  checker.load(0x1000, 512)
  expect take_problems(edit checker) == [:touched_while_written, :uninvalidated_load]
}

test "a report names the neighbor whose bytes are at risk" {
  var checker = new_checker()
  _ = checker.add_buffer("count", 0x1000, 8)
  rx = checker.add_buffer("rx", 0x1008, 56)
  checker.store(0x1000, 8)
  checker.start_write("nic", rx)
  checker.store(0x1000, 8)
  found = checker.reports().map(each => (each.problem, each.buffer else "none"))
  expect found == [(:write_under_dirty, "count"), (:store_beside_write, "rx")]
}

test "a flush that's missing before a device's write is reported, wherever the neighbor is" {
  tx_address = each(64, 32)
  var checker = Checker.new(0, 4096)
  rx = checker.add_buffer("rx", 0, 32)
  _ = checker.add_buffer("tx", tx_address, 32)
  checker.store(0, 32)
  checker.store(tx_address, 32)
  checker.flush(tx_address, 32)
  checker.start_write("nic", rx)
  expect take_problems(edit checker).map(problem => problem.missing) == [Missing.flush]
}

// Returns a checker in which rx, 32 bytes at 0, shares its line with tx, and rx.
fn with_neighbors() -> (Checker, Buffer) {
  var checker = Checker.new(0, 4096)
  rx = checker.add_buffer("rx", 0, 32)
  _ = checker.add_buffer("tx", 32, 32)
  (checker, rx)
}

// The same, after stores in both buffers and a flush of just tx.
fn with_tx_flushed() -> (Checker, Buffer) {
  var (checker, rx) = with_neighbors()
  checker.store(0, 32)
  checker.store(32, 32)
  checker.flush(32, 32)
  (checker, rx)
}

test "a write that only a neighbor's flush saved gets a warning, once" {
  var (checker, rx) = with_tx_flushed()
  checker.start_write("nic", rx)
  checker.finish("nic", rx)
  checker.invalidate(0, 32)
  checker.load(0, 32)
  checker.start_write("nic", rx)
  problem = Problem.cleaned_by_neighbor
  expect checker.reports() == [
    Report {
      step: 4,
      operation: :transfer(Start { device: "nic", direction: :write, buffer: "rx" }),
      problem,
      bytes: Span { start: 0, end: 32 },
      buffer: "rx",
      device: none,
    },
  ]

  expect problem.kind is :early_reuse and problem.missing == :flush
  expect not problem.is_error and not problem.is_danger
}

test "a later flush or invalidation settles just the bytes that it names" {
  var (checker, rx) = with_tx_flushed()
  size = each(32, 8)
  if each(true, false) { checker.flush(0, size) } else { checker.invalidate(0, size) }
  checker.start_write("nic", rx)
  expect findings(checker)
    == if size < 32 { [(5, :cleaned_by_neighbor, "rx", size, 32, "none")] } else { [] }
}

test "a neighbor's invalidation settles nothing, and counts as its flush does" {
  var (checker, rx) = with_tx_flushed()
  checker.invalidate(32, 32)
  checker.start_write("nic", rx)
  expect findings(checker) == [(5, :cleaned_by_neighbor, "rx", 0, 32, "none")]

  (checker, rx) = with_neighbors()
  checker.store(0, 32)
  checker.invalidate(32, 32)
  checker.start_write("nic", rx)
  expect findings(checker) == [(3, :cleaned_by_neighbor, "rx", 0, 32, "none")]
}

test "an update or a read gets the warning for reads, which an invalidation doesn't excuse" {
  var (checker, rx) = with_tx_flushed()
  checker.start_update("nic", rx)
  checker.finish("nic", rx)
  checker.start_write("nic", rx)
  expect findings(checker) == [(4, :flushed_by_neighbor, "rx", 0, 32, "none")]

  (checker, rx) = with_tx_flushed()
  checker.invalidate(0, 32)
  checker.start_read("nic", rx)
  expect findings(checker) == [(5, :flushed_by_neighbor, "rx", 0, 32, "none")]
}

test "a write gets an error for a new store, and the warning for just the other bytes" {
  var (checker, rx) = with_neighbors()
  first = each(8, 4)
  checker.store(0, 8)
  checker.flush(32, 32)
  checker.store(first, 16 - first)
  checker.start_write("nic", rx)
  expect findings(checker) == [
    (4, :write_under_dirty, "rx", first, 16, "none"),
    (4, :cleaned_by_neighbor, "rx", 0, first, "none"),
  ]
}

test "a write gets no warning for a neighbor's stores" {
  var (checker, rx) = with_neighbors()
  checker.store(32, 32)
  checker.flush(0, 32)
  checker.start_write("nic", rx)
  expect findings(checker) == []
}

test "ordinary memory is a neighbor, and a buffer gets one warning for both of its ends" {
  var checker = Checker.new(0, 4096)
  big = checker.add_buffer("big", 16, 96)
  checker.store(16, 96)
  checker.flush(0, 16)
  checker.flush(112, 16)
  checker.start_write("nic", big)
  expect findings(checker) == [(4, :cleaned_by_neighbor, "big", 16, 112, "none")]
}

test "a forgotten flush is still reported after a write that got an error for it" {
  var (checker, rx) = with_neighbors()
  checker.store(0, 32)
  checker.start_write("nic", rx)
  checker.finish("nic", rx)
  checker.flush(32, 32)
  checker.start_read("disk", rx)
  checker.finish("disk", rx)
  checker.start_write("disk", rx)
  expect findings(checker) == [
    (2, :write_under_dirty, "rx", 0, 32, "none"),
    (5, :flushed_by_neighbor, "rx", 0, 32, "none"),
    (7, :cleaned_by_neighbor, "rx", 0, 32, "none"),
  ]
}

test "a flush that avoids the warning isn't needless, even if its stores were dropped" {
  var (checker, rx) = with_neighbors()
  checker.store(0, 32)
  checker.invalidate(32, 32)
  checker.flush(0, 32)
  checker.flush(0, 32)
  checker.start_write("nic", rx)
  expect findings(checker) == [(4, :needless_flush, "rx", 0, 32, "none")]
}

test "a flush is needless only if it has nothing at all to write back" {
  var checker = new_checker()
  checker.store(0x1100, 1)
  checker.flush(0x1000, 0x1000)
  checker.flush(0x1100, 0)
  expect take_problems(edit checker) == []
  checker.flush(0x1100, 1)
  expect take_problems(edit checker) == [:needless_flush]
}

test "a buffer's unflushed stores outlive it, and its masks and its handle don't" {
  var checker = new_checker()
  first = checker.add_buffer("first", 0x1010, 100)
  checker.store(0x1010, 4)
  checker.remove_buffer(first)
  expect checker.masked_lines() == 0

  second = checker.add_buffer("second", 0x1000, 128)
  expect checker.start_read("nic", first) fails :unknown_buffer
  expect checker.remove_buffer(first) fails :unknown_buffer
  checker.start_write("nic", second)
  expect take_problems(edit checker) == [:write_under_dirty]
}

test "a buffer that's removed during a transfer is watched until that ends" {
  var checker = new_checker()
  rx = checker.add_buffer("rx", 0x1000, 64)
  checker.start_write("nic", rx)
  checker.remove_buffer(rx)
  expect "{checker.reports()[0]}".contains(
    "the removal of rx touches rx (0x1000..0x1040) while nic"
  )
  checker.store(0x1000, 1)
  expect take_problems(edit checker) == [:touched_while_written, :touched_while_written]
  expect checker.add_buffer("next", 0x1000, 64) fails :overlaps("rx")
  checker.finish("nic", rx)
  expect checker.add_buffer("next", 0x1000, 64) succeeds
}

test "a machine that can't exist is refused" {
  expect Checker.new(0, 1024, each(-64, 0, 48, 128)) fails :bad_line_size
  expect Checker.new(each(-64, 32, 1 << 56, Int.max_value()), 1024) fails :bad_memory
  expect Checker.new(0, each(-64, 100, 1 << 57)) fails :bad_memory
}

test "a call that makes no sense is refused, and changes nothing" {
  var checker = new_checker()
  tx = checker.add_buffer("tx", 0x1000, 64)
  (address, size) = each((0xfff, 2), (0x1fff, 2), (0x1100, -1), (0x1100, Int.max_value()))
  expect checker.load(address, size) fails :outside_memory
  expect checker.store(address, size) fails :outside_memory
  expect checker.flush(address, size) fails :outside_memory
  expect checker.invalidate(address, size) fails :outside_memory
  expect checker.add_buffer("rx", address, size) fails :outside_memory
  expect checker.add_buffer("rx", 0x103f, 8) fails :overlaps("tx")
  expect checker.finish("nic", tx) fails :no_transfer
  expect checker.monitor.step == 0 and checker.masked_lines() == 0
}

test "another checker's buffer isn't mistaken for one of this checker's" {
  var checker = new_checker(), other = new_checker()
  _ = checker.add_buffer("ours", 0x1000, 64)
  theirs = other.add_buffer("theirs", 0x1100, 64)
  expect checker.start_write("nic", theirs) fails :unknown_buffer
  expect checker.remove_buffer(theirs) fails :unknown_buffer
}
