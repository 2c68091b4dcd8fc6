// Which device a report sends its reader to.
import bufcheck { Buffer, Checker }
import ./helpers { findings }

// Returns a checker and block, which was added over bytes that nic wrote and nobody invalidated.
fn with_reused_block() -> (Checker, Buffer) {
  var checker = Checker.new(0, 8192)
  packet = checker.add_buffer("packet", 0, 2048)
  checker.start_write("nic", packet)
  checker.finish("nic", packet)
  checker.remove_buffer(packet)
  block = checker.add_buffer("block", 0, 2048)
  (checker, block)
}

test "an invalidation that a buffer lacked when it was added isn't blamed on a later write" {
  var (checker, block) = with_reused_block()
  checker.start_write_part("disk", block, 0, each(512, 2048))
  checker.finish_part("disk", block, 0, 512)
  checker.invalidate(0, 512)
  checker.load(1024, 4)
  checker.store(1088, 4)
  expect findings(checker) == [
    (7, :uninvalidated_load, "block", 1024, 1028, "none"),
    (8, :uninvalidated_store, "block", 1092, 1152, "none"),
  ]
}

test "such a buffer names a device again once it's written whole" {
  var (checker, block) = with_reused_block()
  checker.start_write("disk", block)
  checker.finish("disk", block)
  checker.load(1024, 4)
  expect findings(checker) == [(6, :uninvalidated_load, "block", 1024, 1028, "disk")]
}

test "a store that touches one buffer's write is told of another's in its line" {
  var checker = Checker.new(0, 8192)
  a = checker.add_buffer("a", 0, 32)
  b = checker.add_buffer("b", 32, 32)
  checker.start_write("nic", a)
  checker.start_write("disk", b)
  checker.store(0, 4)
  checker.store(4, 4)
  expect findings(checker) == [
    (3, :touched_while_written, "a", 0, 4, "nic"),
    (3, :store_beside_write, "b", 32, 64, "disk"),
    (4, :touched_while_written, "a", 4, 8, "nic"),
  ]

  _ = checker.take_reports()
  checker.store(28, 8)
  expect findings(checker) == [
    (5, :touched_while_written, "a", 28, 32, "nic"),
    (5, :touched_while_written, "b", 32, 36, "disk"),
  ]
}

test "it isn't told of another part of the same buffer" {
  var checker = Checker.new(0, 8192)
  pool = checker.add_buffer("pool", 0, 128)
  checker.start_write_part("nic", pool, 0, 32)
  checker.start_write_part("disk", pool, 32, 32)
  checker.store(0, 4)
  expect findings(checker) == [(3, :touched_while_written, "pool", 0, 4, "nic")]
}
