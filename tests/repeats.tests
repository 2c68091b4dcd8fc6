// Which reports a stretch of loads and stores leaves out.
import bufcheck { Buffer, Checker }
import ./helpers { findings }

// Returns a new checker, rx, which is 2,048 bytes at 0, and tx, which is the next 2,048.
fn with_buffers() -> (Checker, Buffer, Buffer) {
  var checker = Checker.new(0, 8192)
  rx = checker.add_buffer("rx", 0, 2048)
  tx = checker.add_buffer("tx", 2048, 2048)
  (checker, rx, tx)
}

fn receive(edit checker: Checker, buffer: Buffer) {
  checker.start_write("nic", buffer)
  checker.finish("nic", buffer)
}

test "a packet that's read word by word with no invalidation gets one report" {
  var (checker, rx, _) = with_buffers()
  receive(edit checker, rx)
  for address in 0..1500 by 4 { checker.load(address, 4) }
  checker.flush(2048, 64)
  expect findings(checker) == [
    (3, :uninvalidated_load, "rx", 0, 4, "nic"),
    (378, :needless_flush, "tx", 2048, 2112, "none"),
  ]
}

test "a stretch goes on through loads and stores that get other reports, or none" {
  var (checker, rx, tx) = with_buffers()
  receive(edit checker, rx)
  checker.start_read("disk", tx)
  checker.load(0, 4)
  checker.store(2048, 4)
  checker.store(6000, 4)
  checker.load(4, 4)
  checker.store(2052, 4)
  expect findings(checker) == [
    (4, :uninvalidated_load, "rx", 0, 4, "nic"),
    (5, :changed_while_read, "tx", 2048, 2052, "disk"),
  ]
}

// Returns a checker in which nic is reading the first line of tx, and disk the second.
fn with_two_readers() -> Checker {
  var (checker, _, tx) = with_buffers()
  checker.start_read_part("nic", tx, 0, 64)
  checker.start_read_part("disk", tx, 64, 64)
  checker
}

test "a report that names another device is no repeat" {
  var checker = with_two_readers()
  for address in [2048, 2112, 2052, 2116] { checker.store(address, 4) }
  expect findings(checker) == [
    (3, :changed_while_read, "tx", 2048, 2052, "nic"),
    (4, :changed_while_read, "tx", 2112, 2116, "disk"),
  ]
}

test "a report of two devices' bytes is kept or left out whole, by the one that it names" {
  var checker = with_two_readers()
  size = each(4, 128)
  checker.store(2048, size)
  checker.store(2048, 128)
  checker.store(2112, 4)
  expect findings(checker) == [
    (3, :changed_while_read, "tx", 2048, 2048 + size, "nic"),
    (5, :changed_while_read, "tx", 2112, 2116, "disk"),
  ]
}

test "taking the reports or an empty flush ends a stretch, and a look or a refusal doesn't" {
  var (checker, rx, _) = with_buffers()
  receive(edit checker, rx)
  checker.load(0, 4)
  expect findings(checker) == [(3, :uninvalidated_load, "rx", 0, 4, "nic")]
  expect checker.take_reports().size == 1
  checker.load(4, 4)
  checker.flush(0, 0)
  checker.load(8, 4)
  expect checker.flush(9000, 4) fails :outside_memory
  expect checker.reports().size == 2 and checker.masked_lines() == 0
  checker.load(12, 4)
  expect findings(checker)
    == [(4, :uninvalidated_load, "rx", 4, 8, "nic"), (6, :uninvalidated_load, "rx", 8, 12, "nic")]
}

test "adding a buffer ends a stretch, unless it's refused" {
  var (checker, rx, _) = with_buffers()
  receive(edit checker, rx)
  checker.load(0, 4)
  expect checker.add_buffer("log", 4000, 128) fails :overlaps("tx")
  checker.load(4, 4)
  _ = checker.add_buffer("log", 4096, 128)
  checker.load(8, 4)
  expect checker.reports().map(report => report.step) == [3, 5]
}

test "two buffers with one name get a report each" {
  var (checker, _, _) = with_buffers()
  slots = [4096, 4224].map(address => checker.add_buffer("slot", address, 128))
  for slot in slots { receive(edit checker, slot) }
  checker.load(4096, 4)
  checker.load(4096, 256)
  expect findings(checker) == [
    (5, :uninvalidated_load, "slot", 4096, 4100, "nic"),
    (6, :uninvalidated_load, "slot", 4224, 4352, "nic"),
  ]
}

test "a store whose report is left out still dirties its line" {
  var (checker, _, tx) = with_buffers()
  checker.start_read("disk", tx)
  checker.store(2048, 4)
  checker.store(2560, 4)
  checker.finish("disk", tx)
  checker.flush(2048, 4)
  checker.start_read("disk", tx)
  expect findings(checker) == [
    (2, :changed_while_read, "tx", 2048, 2052, "disk"),
    (6, :unflushed_read, "tx", 2560, 2624, "none"),
  ]
}

test "each gap between buffers gets a report of its own" {
  var (checker, _, _) = with_buffers()
  _ = checker.add_buffer("middle", 4160, 64)
  checker.store(4096, 192)
  checker.invalidate(4096, 192)
  for address in [4096, 4100, 4224] { checker.load(address, 4) }
  expect findings(checker) == [
    (3, :discarded_read, "none", 4096, 4100, "none"),
    (5, :discarded_read, "none", 4224, 4228, "none"),
  ]
}

test "a touch of bytes that are being written is never left out, though a store beside them is" {
  var (checker, rx, _) = with_buffers()
  checker.start_write_part("nic", rx, 0, 32)
  for address in [0, 4] {
    checker.load(address, 4)
    checker.store(address, 4)
    checker.store(32 + address, 4)
  }

  expect findings(checker) == [
    (2, :touched_while_written, "rx", 0, 4, "nic"),
    (3, :touched_while_written, "rx", 0, 4, "nic"),
    (4, :store_beside_write, "rx", 0, 32, "nic"),
    (5, :touched_while_written, "rx", 4, 8, "nic"),
    (6, :touched_while_written, "rx", 4, 8, "nic"),
  ]
}
