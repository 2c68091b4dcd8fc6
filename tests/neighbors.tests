// Buffers that share a line, and the two warnings about what a neighbor flushed or invalidated.
import bufcheck { Buffer, Checker, Missing, Problem, Report, Span, Start }
import ./helpers { findings, new_checker, take_problems }

test "two devices can read neighbors in one line at once, or write them" {
  var checker = new_checker()
  left = checker.add_buffer("left", 0x1000, 24)
  right = checker.add_buffer("right", 0x1018, 40)
  checker.store(0x1000, 24)
  checker.flush(0x1000, 24)
  checker.start_read("nic", left)
  checker.store(0x1018, 40)
  checker.flush(0x1018, 40)
  checker.start_read("disk", right)
  checker.finish("nic", left)
  checker.start_write("nic", left)
  checker.finish("disk", right)
  checker.start_write("disk", right)
  checker.finish("nic", left)
  checker.invalidate(0x1000, 24)
  checker.load(0x1000, 24)
  expect take_problems(edit checker) == []

  // That load fetched the line while the disk was writing, so the invalidation didn't count for it.
  checker.finish("disk", right)
  checker.load(0x1018, 40)
  expect take_problems(edit checker) == [:uninvalidated_load]
}

test "a report names the neighbor whose bytes are at risk" {
  var checker = new_checker()
  _ = checker.add_buffer("count", 0x1000, 8)
  rx = checker.add_buffer("rx", 0x1008, 56)
  checker.store(0x1000, 8)
  checker.start_write("nic", rx)
  checker.store(0x1000, 8)
  found = checker.reports().map(each => (each.problem, each.buffer else "none"))
  expect found == [(:write_under_dirty, "count"), (:store_beside_write, "rx")]
}

test "a flush that's missing before a device's write is reported, wherever the neighbor is" {
  tx_address = each(64, 32)
  var checker = Checker.new(0, 4096)
  rx = checker.add_buffer("rx", 0, 32)
  _ = checker.add_buffer("tx", tx_address, 32)
  checker.store(0, 32)
  checker.store(tx_address, 32)
  checker.flush(tx_address, 32)
  checker.start_write("nic", rx)
  expect take_problems(edit checker).map(problem => problem.missing) == [Missing.flush]
}

// Returns a checker in which rx, 32 bytes at 0, shares its line with tx, and rx.
fn with_neighbors() -> (Checker, Buffer) {
  var checker = Checker.new(0, 4096)
  rx = checker.add_buffer("rx", 0, 32)
  _ = checker.add_buffer("tx", 32, 32)
  (checker, rx)
}

// The same, after stores in both buffers and a flush of just tx.
fn with_tx_flushed() -> (Checker, Buffer) {
  var (checker, rx) = with_neighbors()
  checker.store(0, 32)
  checker.store(32, 32)
  checker.flush(32, 32)
  (checker, rx)
}

test "a write that only a neighbor's flush saved gets a warning, once" {
  var (checker, rx) = with_tx_flushed()
  checker.start_write("nic", rx)
  checker.finish("nic", rx)
  checker.invalidate(0, 32)
  checker.load(0, 32)
  checker.start_write("nic", rx)
  problem = Problem.cleaned_by_neighbor
  expect checker.reports() == [
    Report {
      step: 4,
      operation: :transfer(Start { device: "nic", direction: :write, buffer: "rx" }),
      problem,
      bytes: Span { start: 0, end: 32 },
      buffer: "rx",
      device: none,
    },
  ]

  expect problem.kind is :early_reuse and problem.missing == :flush
  expect not problem.is_error and not problem.is_danger
}

test "a later flush or invalidation settles just the bytes that it names" {
  var (checker, rx) = with_tx_flushed()
  size = each(32, 8)
  if each(true, false) { checker.flush(0, size) } else { checker.invalidate(0, size) }
  checker.start_write("nic", rx)
  expect findings(checker)
    == if size < 32 { [(5, :cleaned_by_neighbor, "rx", size, 32, "none")] } else { [] }
}

test "a neighbor's invalidation settles nothing, and counts as its flush does" {
  var (checker, rx) = with_tx_flushed()
  checker.invalidate(32, 32)
  checker.start_write("nic", rx)
  expect findings(checker) == [(5, :cleaned_by_neighbor, "rx", 0, 32, "none")]

  (checker, rx) = with_neighbors()
  checker.store(0, 32)
  checker.invalidate(32, 32)
  checker.start_write("nic", rx)
  expect findings(checker) == [(3, :cleaned_by_neighbor, "rx", 0, 32, "none")]
}

test "an update or a read gets the warning for reads, which an invalidation doesn't excuse" {
  var (checker, rx) = with_tx_flushed()
  checker.start_update("nic", rx)
  checker.finish("nic", rx)
  checker.start_write("nic", rx)
  expect findings(checker) == [(4, :flushed_by_neighbor, "rx", 0, 32, "none")]

  (checker, rx) = with_tx_flushed()
  checker.invalidate(0, 32)
  checker.start_read("nic", rx)
  expect findings(checker) == [(5, :flushed_by_neighbor, "rx", 0, 32, "none")]
}

test "a write gets an error for a new store, and the warning for just the other bytes" {
  var (checker, rx) = with_neighbors()
  first = each(8, 4)
  checker.store(0, 8)
  checker.flush(32, 32)
  checker.store(first, 16 - first)
  checker.start_write("nic", rx)
  expect findings(checker) == [
    (4, :write_under_dirty, "rx", first, 16, "none"),
    (4, :cleaned_by_neighbor, "rx", 0, first, "none"),
  ]
}

test "a write gets no warning for a neighbor's stores" {
  var (checker, rx) = with_neighbors()
  checker.store(32, 32)
  checker.flush(0, 32)
  checker.start_write("nic", rx)
  expect findings(checker) == []
}

test "ordinary memory is a neighbor, and a buffer gets one warning for both of its ends" {
  var checker = Checker.new(0, 4096)
  big = checker.add_buffer("big", 16, 96)
  checker.store(16, 96)
  checker.flush(0, 16)
  checker.flush(112, 16)
  checker.start_write("nic", big)
  expect findings(checker) == [(4, :cleaned_by_neighbor, "big", 16, 112, "none")]
}

test "a forgotten flush is still reported after a write that got an error for it" {
  var (checker, rx) = with_neighbors()
  checker.store(0, 32)
  checker.start_write("nic", rx)
  checker.finish("nic", rx)
  checker.flush(32, 32)
  checker.start_read("disk", rx)
  checker.finish("disk", rx)
  checker.start_write("disk", rx)
  expect findings(checker) == [
    (2, :write_under_dirty, "rx", 0, 32, "none"),
    (5, :flushed_by_neighbor, "rx", 0, 32, "none"),
    (7, :cleaned_by_neighbor, "rx", 0, 32, "none"),
  ]
}

test "a flush that avoids the warning isn't needless, even if its stores were dropped" {
  var (checker, rx) = with_neighbors()
  checker.store(0, 32)
  checker.invalidate(32, 32)
  checker.flush(0, 32)
  checker.flush(0, 32)
  checker.start_write("nic", rx)
  expect findings(checker) == [(4, :needless_flush, "rx", 0, 32, "none")]
}
