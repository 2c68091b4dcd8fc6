// Transfers of part of a buffer.
import bufcheck { Buffer, Checker }
import ./helpers { findings, new_checker, take_problems }

// Returns a new checker and its one buffer, which is 4,096 bytes at 1024.
fn with_ring() -> (Checker, Buffer) {
  var checker = Checker.new(0, 8192)
  ring = checker.add_buffer("ring", 1024, 4096)
  (checker, ring)
}

test "a device that reads part of a buffer needs just that flushed, and holds just that" {
  var checker = new_checker()
  tx = checker.add_buffer("tx", 0x1000, 2048)
  checker.store(0x1000, 2048)
  checker.flush(0x1040, 60)
  checker.start_read_part("nic", tx, 0x40, 60)
  expect take_problems(edit checker) == []
  checker.store(0x1400, 4)
  expect take_problems(edit checker) == []
  checker.store(0x1078, 4)
  expect take_problems(edit checker) == [:changed_while_read]
  checker.flush(0x1040, 60)
  checker.start_read_part("nic", tx, 0x40, 65)
  expect take_problems(edit checker) == [:unflushed_read]

  (offset, size) = each((-1, 2), (2047, 2), (0, -1), (Int.max_value(), 1), (1, Int.max_value()))
  expect checker.start_read_part("nic", tx, offset, size) fails :outside_buffer
  expect checker.start_write_part("nic", tx, offset, size) fails :outside_buffer
  expect checker.start_update_part("nic", tx, offset, size) fails :outside_buffer
}

test "one slot of a line can be filled while a device reads the next" {
  var (checker, ring) = with_ring()
  checker.store(1024, 16)
  checker.flush(1024, 16)
  checker.start_read_part("nic", ring, 0, 16)
  expect checker.masked_lines() == 1
  checker.store(1040, 16)
  checker.flush(1040, 16)
  checker.start_read_part("nic", ring, 16, 16)
  checker.finish("nic", ring)
  checker.store(1024, 16)
  checker.store(1036, 8)
  checker.finish("nic", ring)
  expect checker.masked_lines() == 0
  expect findings(checker) == [(9, :changed_while_read, "ring", 1040, 1044, "nic")]
}

test "a line that a write ended in has masks until it's invalidated" {
  var (checker, ring) = with_ring()
  checker.start_write_part("dma", ring, 0, 100)
  checker.start_write_part("dma", ring, 100, 100)
  checker.finish("dma", ring)
  checker.invalidate(1024, 100)
  checker.load(1024, 100)
  checker.finish("dma", ring)
  checker.load(1024, 100)
  checker.load(1124, 100)
  expect checker.masked_lines() == 2
  checker.invalidate(1124, 100)
  expect checker.masked_lines() == 0
  checker.load(1024, 200)
  expect findings(checker) == [(8, :uninvalidated_load, "ring", 1124, 1224, "dma")]
}

test "parts are neighbors as buffers are, and a removal reports the bytes that are held" {
  var (checker, ring) = with_ring()
  checker.start_write_part("nic", ring, 0, 100)
  checker.load(1124, 4)
  checker.store(1152, 4)
  checker.store(1124, 4)
  checker.load(1120, 8)
  checker.start_write_part("disk", ring, 192, 64)
  checker.start_write_part("disk", ring, 128, 64)
  checker.remove_buffer(ring)
  expect findings(checker) == [
    (4, :store_beside_write, "ring", 1088, 1124, "nic"),
    (5, :touched_while_written, "ring", 1120, 1124, "nic"),
    (7, :write_under_dirty, "ring", 1152, 1216, "none"),
    (8, :touched_while_written, "ring", 1024, 1280, "nic"),
  ]
}

test "reads may share bytes, which are held until the last of them finishes" {
  var (checker, ring) = with_ring()
  checker.start_read_part("nic", ring, 0, 128)
  checker.start_read_part("disk", ring, 64, 128)
  checker.store(1088, 4)
  checker.finish("nic", ring)
  checker.store(1024, 256)
  checker.start_update_part("gpu", ring, 128, 128)
  expect findings(checker) == [
    (3, :changed_while_read, "ring", 1088, 1092, "nic"),
    (5, :changed_while_read, "ring", 1088, 1216, "disk"),
    (6, :unflushed_read, "ring", 1152, 1280, "none"),
    (6, :changed_while_read, "ring", 1152, 1216, "disk"),
  ]
}

test "a part of 0 bytes holds nothing, but still has to be finished" {
  var (checker, ring) = with_ring()
  offset = each(0, 10, 4096)
  match each("read", "write", "update") {
    "read" => checker.start_read_part("nic", ring, offset, 0)
    "write" => checker.start_write_part("nic", ring, offset, 0)
    else => checker.start_update_part("nic", ring, offset, 0)
  }

  expect checker.masked_lines() == 0
  checker.store(1024, 4096)
  checker.remove_buffer(ring)
  expect checker.add_buffer("next", 1024, 4096) fails :overlaps("ring")
  checker.finish("nic", ring)
  expect checker.add_buffer("next", 1024, 4096) succeeds
  expect checker.masked_lines() == 0 and findings(checker) == []
}

test "a device's parts can finish in any order" {
  var (checker, ring) = with_ring()
  checker.start_write_part("disk", ring, 0, 512)
  checker.start_write_part("disk", ring, 512, 512)
  expect checker.finish_part("disk", ring, 256, 256) fails :no_transfer
  expect checker.finish_part("disk", ring, 512, 513) fails :outside_transfer
  expect checker.start_write_part("disk", ring, 4000, 97) fails :outside_buffer
  checker.finish_part("disk", ring, 512, 512)
  checker.invalidate(1536, 512)
  checker.load(1536, 512)
  checker.load(1024, 4)
  expect findings(checker) == [(6, :touched_while_written, "ring", 1024, 1028, "disk")]
}

test "a finish of a part is refused for any other device, offset or size" {
  var (checker, ring) = with_ring()
  checker.start_read_part("nic", ring, 0, 8)
  checker.start_read("nic", ring)
  expect checker.finish_part("disk", ring, 0, 8) fails :no_transfer
  expect checker.finish_part(
    "nic",
    ring,
    each(-1, 4097, Int.min_value(), Int.max_value()),
    0,
  ) fails :no_transfer
  expect checker.finish_part(
    "nic",
    ring,
    0,
    each(-1, 9, Int.min_value(), Int.max_value()),
  ) fails :outside_transfer

  checker.finish_part("nic", ring, 0, 8)
  checker.finish_part("nic", ring, 0, 9)
  checker.remove_buffer(ring)
  expect checker.finish_part("nic", ring, 0, 0) fails :unknown_buffer
  expect findings(checker) == []
}

test "a short receive only needs what came invalidated, and two writers get no name" {
  var (checker, ring) = with_ring()
  checker.start_write("nic", ring)
  checker.finish_part("nic", ring, 0, 60)
  checker.load(1024, 128)
  checker.invalidate(1024, 60)
  checker.load(1024, 4096)
  checker.store(3000, 8)
  checker.start_write_part("disk", ring, 512, 512)
  checker.finish("disk", ring)
  checker.load(1536, 4)
  expect findings(checker) == [
    (3, :uninvalidated_load, "ring", 1024, 1084, "nic"),
    (9, :uninvalidated_load, "ring", 1536, 1540, "none"),
  ]
}

test "a write only takes another's place in a report if it moved the whole buffer" {
  (size, named) = each((0, "nic"), (4095, "none"), (4096, "disk"))
  var (checker, ring) = with_ring()
  checker.start_write("nic", ring)
  checker.finish("nic", ring)
  checker.start_write_part("disk", ring, 0, 4096)
  checker.finish_part("disk", ring, 0, size)
  checker.load(1024, 4)
  expect findings(checker) == [(5, :uninvalidated_load, "ring", 1024, 1028, named)]
}

test "bytes that a write stops short of still lack their invalidation" {
  var (checker, ring) = with_ring()
  checker.start_write("nic", ring)
  checker.finish("nic", ring)
  checker.start_write("nic", ring)
  checker.finish_part("nic", ring, 0, 64)
  checker.invalidate(1024, 64)
  checker.load(1024, 128)
  expect findings(checker) == [(6, :uninvalidated_load, "ring", 1088, 1152, "nic")]
}

test "a discarded store is still lost if a write stops short of it" {
  is_short = each(true, false)
  var (checker, ring) = with_ring()
  checker.store(1152, 64)
  checker.invalidate(1024, 4096)
  checker.start_write("nic", ring)
  if is_short { checker.finish_part("nic", ring, 0, 64) } else { checker.finish("nic", ring) }
  checker.invalidate(1024, 4096)
  checker.load(1024, 256)
  expect findings(checker)
    == if is_short { [(6, :discarded_read, "ring", 1152, 1216, "none")] } else { [] }
}

test "a store that only a neighbor flushed still lacks its flush if a write stops short of it" {
  var checker = Checker.new(0, 8192)
  ring = checker.add_buffer("ring", 1024, 32)
  checker.store(1024, 32)
  checker.flush(1056, 32)
  checker.invalidate(1024, 32)
  checker.start_write("nic", ring)
  checker.finish_part("nic", ring, 0, 8)
  checker.invalidate(1024, 8)
  checker.start_read("disk", ring)
  expect findings(checker) == [(7, :flushed_by_neighbor, "ring", 1032, 1056, "none")]
}

test "a write that stops short doesn't undo what another wrote in its bytes" {
  var (checker, ring) = with_ring()
  checker.start_write_part("nic", ring, 0, 64)
  checker.start_write_part("disk", ring, 0, 64)
  checker.finish("nic", ring)
  checker.load(1024, 4)
  checker.finish_part("disk", ring, 0, 0)
  checker.load(1024, 4)
  expect findings(checker) == [
    (2, :touched_while_written, "ring", 1024, 1088, "nic"),
    (4, :touched_while_written, "ring", 1024, 1028, "disk"),
    (6, :uninvalidated_load, "ring", 1024, 1028, "nic"),
  ]
}

// These two are README.md's.
fn play(edit checker: Checker) {
  ring = checker.add_buffer("ring", 0x1000, 4096)
  for period in 0..100 {
    offset = period % 2 * 2048
    if period >= 2 { checker.finish("codec", ring) }  // It has played this half.
    checker.store(ring.address + offset, 2048)
    checker.flush(ring.address + offset, 2048)
    checker.start_read_part("codec", ring, offset, 2048)
  }

  for _ in 0..2 { checker.finish("codec", ring) }
}

fn receive(edit checker: Checker) {
  rx = checker.add_buffer("rx", 0x2000, 1500)
  checker.start_write("nic", rx)
  checker.finish_part("nic", rx, 0, 60)  // All of rx is released.
  checker.invalidate(rx.address, 60)     // Only what came needs this.
  checker.load(rx.address, 60)
}

test "a ring and a short receive get no report" {
  var checker = Checker.new(0, 1 << 20)
  play(edit checker)
  receive(edit checker)
  expect checker.reports().is_empty()
}

test "a finish at the wrong offset is refused in words that allow for that" {
  var checker = Checker.new(0, 8192)
  pool = checker.add_buffer("pool", 0, 4096)
  checker.start_write_part("disk", pool, 512, 512)
  words =
    "that device has no transfer of that buffer to finish, or none that starts at the given offset"
  offset = each(1536, 513, -1, 4097)
  expect checker.finish_part("disk", pool, offset, 512) fails refusal
    and refusal is :no_transfer
    and "{refusal}" == words
  expect checker.finish("nic", pool) fails refusal and "{refusal}" == words
  expect checker.finish_part("disk", pool, 512, 512) succeeds
  expect checker.reports().is_empty()
}
