// The calls themselves: which are steps, which are refused, and how long a buffer lasts. The tests
// of what they report are in tests/, by subject.
import ./tests/helpers { new_checker, take_problems }

test "every call but add_buffer is a step" {
  var checker = new_checker()
  tx = checker.add_buffer("tx", 0x1000, 64)
  checker.load(0x1000, 0)
  checker.store(0x1000, 1)
  checker.flush(0x1000, 1)
  checker.invalidate(0x1000, 1)
  checker.start_read("nic", tx)
  checker.finish("nic", tx)
  checker.remove_buffer(tx)
  checker.flush(0x1000, 1)
  expect checker.reports().map(each => each.step) == [8]
}

test "a buffer's unflushed stores outlive it, and its masks and its handle don't" {
  var checker = new_checker()
  first = checker.add_buffer("first", 0x1010, 100)
  checker.store(0x1010, 4)
  checker.remove_buffer(first)
  expect checker.masked_lines() == 0

  second = checker.add_buffer("second", 0x1000, 128)
  expect checker.start_read("nic", first) fails :unknown_buffer
  expect checker.remove_buffer(first) fails :unknown_buffer
  checker.start_write("nic", second)
  expect take_problems(edit checker) == [:write_under_dirty]
}

test "a buffer that's removed during a transfer is watched until that ends" {
  var checker = new_checker()
  rx = checker.add_buffer("rx", 0x1000, 64)
  checker.start_write("nic", rx)
  checker.remove_buffer(rx)
  expect "{checker.reports()[0]}".contains(
    "the removal of rx touches rx (0x1000..0x1040) while nic"
  )
  checker.store(0x1000, 1)
  expect take_problems(edit checker) == [:touched_while_written, :touched_while_written]
  expect checker.add_buffer("next", 0x1000, 64) fails :overlaps("rx")
  checker.finish("nic", rx)
  expect checker.add_buffer("next", 0x1000, 64) succeeds
}

test "a machine that can't exist is refused" {
  expect Checker.new(0, 1024, each(-64, 0, 48, 128)) fails :bad_line_size
  expect Checker.new(each(-64, 32, 1 << 56, Int.max_value()), 1024) fails :bad_memory
  expect Checker.new(0, each(-64, 100, 1 << 57)) fails :bad_memory
}

test "a call that makes no sense is refused, and changes nothing" {
  var checker = new_checker()
  tx = checker.add_buffer("tx", 0x1000, 64)
  (address, size) = each((0xfff, 2), (0x1fff, 2), (0x1100, -1), (0x1100, Int.max_value()))
  expect checker.load(address, size) fails :outside_memory
  expect checker.store(address, size) fails :outside_memory
  expect checker.flush(address, size) fails :outside_memory
  expect checker.invalidate(address, size) fails :outside_memory
  expect checker.add_buffer("rx", address, size) fails :outside_memory
  expect checker.add_buffer("rx", 0x103f, 8) fails :overlaps("tx")
  expect checker.finish("nic", tx) fails :no_transfer
  expect checker.monitor.step == 0 and checker.masked_lines() == 0
}

test "another checker's buffer isn't mistaken for one of this checker's" {
  var checker = new_checker(), other = new_checker()
  _ = checker.add_buffer("ours", 0x1000, 64)
  theirs = other.add_buffer("theirs", 0x1100, 64)
  expect checker.start_write("nic", theirs) fails :unknown_buffer
  expect checker.remove_buffer(theirs) fails :unknown_buffer
}
