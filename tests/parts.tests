// Transfers of part of a buffer.
import bufcheck { Buffer, Checker, Problem }

// Returns a new checker and its one buffer, which is 4,096 bytes at 1024.
fn with_ring() -> (Checker, Buffer) {
  var checker = Checker.new(0, 8192)
  ring = checker.add_buffer("ring", 1024, 4096)
  (checker, ring)
}

// Each report's step, its problem, where its bytes start and end, and its device. All have to be of
// the ring.
fn findings(checker: Checker) -> List<(Int, Problem, Int, Int, Text)> {
  expect checker.reports().all(report => report.buffer == "ring")
  checker.reports().map(report => {
    bytes = report.bytes
    (report.step, report.problem, Int(bytes.start), Int(bytes.end), report.device else "none")
  })
}

test "one slot of a line can be filled while a device reads the next" {
  var (checker, ring) = with_ring()
  checker.store(1024, 16)
  checker.flush(1024, 16)
  checker.start_read_part("nic", ring, 0, 16)
  expect checker.masked_lines() == 1
  checker.store(1040, 16)
  checker.flush(1040, 16)
  checker.start_read_part("nic", ring, 16, 16)
  checker.finish("nic", ring)
  checker.store(1024, 16)
  checker.store(1036, 8)
  checker.finish("nic", ring)
  expect checker.masked_lines() == 0
  expect findings(checker) == [(9, :changed_while_read, 1040, 1044, "nic")]
}

test "a line that a write ended in has masks until it's invalidated" {
  var (checker, ring) = with_ring()
  checker.start_write_part("dma", ring, 0, 100)
  checker.start_write_part("dma", ring, 100, 100)
  checker.finish("dma", ring)
  checker.invalidate(1024, 100)
  checker.load(1024, 100)
  checker.finish("dma", ring)
  checker.load(1024, 100)
  checker.load(1124, 100)
  expect checker.masked_lines() == 2
  checker.invalidate(1124, 100)
  expect checker.masked_lines() == 0
  checker.load(1024, 200)
  expect findings(checker) == [(8, :uninvalidated_load, 1124, 1224, "dma")]
}

test "parts are neighbors as buffers are, and a removal reports the bytes that are held" {
  var (checker, ring) = with_ring()
  checker.start_write_part("nic", ring, 0, 100)
  checker.load(1124, 4)
  checker.store(1152, 4)
  checker.store(1124, 4)
  checker.load(1120, 8)
  checker.start_write_part("disk", ring, 192, 64)
  checker.start_write_part("disk", ring, 128, 64)
  checker.remove_buffer(ring)
  expect findings(checker) == [
    (4, :store_beside_write, 1088, 1124, "nic"),
    (5, :touched_while_written, 1120, 1124, "nic"),
    (7, :write_under_dirty, 1152, 1216, "none"),
    (8, :touched_while_written, 1024, 1280, "nic"),
  ]
}

test "reads may share bytes, which are held until the last of them finishes" {
  var (checker, ring) = with_ring()
  checker.start_read_part("nic", ring, 0, 128)
  checker.start_read_part("disk", ring, 64, 128)
  checker.store(1088, 4)
  checker.finish("nic", ring)
  checker.store(1024, 256)
  checker.start_update_part("gpu", ring, 128, 128)
  expect findings(checker) == [
    (3, :changed_while_read, 1088, 1092, "nic"),
    (5, :changed_while_read, 1088, 1216, "disk"),
    (6, :unflushed_read, 1152, 1280, "none"),
    (6, :changed_while_read, 1152, 1216, "disk"),
  ]
}

test "a part of 0 bytes holds nothing, but still has to be finished" {
  var (checker, ring) = with_ring()
  offset = each(0, 10, 4096)
  match each("read", "write", "update") {
    "read" => checker.start_read_part("nic", ring, offset, 0)
    "write" => checker.start_write_part("nic", ring, offset, 0)
    else => checker.start_update_part("nic", ring, offset, 0)
  }

  expect checker.masked_lines() == 0
  checker.store(1024, 4096)
  checker.remove_buffer(ring)
  expect checker.add_buffer("next", 1024, 4096) fails :overlaps("ring")
  checker.finish("nic", ring)
  expect checker.add_buffer("next", 1024, 4096) succeeds
  expect checker.masked_lines() == 0 and findings(checker) == []
}
