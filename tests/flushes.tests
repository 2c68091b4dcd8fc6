// Flushes that are missing or needless.
import bufcheck { Checker, Report, Span, Start }
import ./helpers { new_checker, take_problems }

test "a flush that stops short gets one report, of the bytes that it missed" {
  var checker = new_checker()
  tx = checker.add_buffer("tx", 0x1000, 200)
  checker.store(0x1000, 200)
  checker.flush(0x1000, 64)
  checker.start_read("nic", tx)
  expect checker.take_reports() == [
    Report {
      step: 3,
      operation: :transfer(Start { device: "nic", direction: :read, buffer: "tx" }),
      problem: :unflushed_read,
      bytes: Span { start: 0x1040, end: 0x10c8 },
      buffer: "tx",
      device: none,
    },
  ]

  expect checker.reports().is_empty()
}

test "a report covers the line that was stored in, whatever a line's size" {
  line_size = each(1, 2, 4, 8, 16, 32, 64)
  var checker = Checker.new(0x1000, 16 * line_size, line_size)
  all = checker.add_buffer("all", 0x1000, 16 * line_size)
  start = 0x1000 + 9 * line_size
  checker.store(start + line_size - 1, 1)
  checker.start_read("nic", all)
  expect checker.reports().map(report => report.bytes) == [Span { start, end: start + line_size }]
}

test "a flush is needless only if it has nothing at all to write back" {
  var checker = new_checker()
  checker.store(0x1100, 1)
  checker.flush(0x1000, 0x1000)
  checker.flush(0x1100, 0)
  expect take_problems(edit checker) == []
  checker.flush(0x1100, 1)
  expect take_problems(edit checker) == [:needless_flush]
}

test "a needless flush names a buffer only if it stays inside it" {
  var checker = new_checker()
  _ = checker.add_buffer("tx", 0x1040, 64)
  for (address, size) in [(0x1040, 64), (0x1040, 65), (0x103f, 65)] { checker.flush(address, size) }
  expect checker.reports().map(each => each.buffer else "none") == ["tx", "none", "none"]
}
