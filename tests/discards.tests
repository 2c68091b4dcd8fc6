// Stores that an invalidation throws away.
import bufcheck { Checker }
import ./helpers { findings, new_checker, take_problems }

test "stores can be discarded before a device overwrites them" {
  var checker = new_checker()
  rx = checker.add_buffer("rx", 0x1000, 100)
  checker.store(0x1000, 100)
  checker.invalidate(0x1000, 100)
  checker.start_write("nic", rx)
  checker.finish("nic", rx)
  checker.invalidate(0x1000, 100)
  checker.load(0x1000, 128)
  expect take_problems(edit checker) == []
}

test "a buffer whose stores were discarded can be filled again a word at a time, and sent" {
  var checker = new_checker()
  tx = checker.add_buffer("tx", 0x1000, 100)
  checker.store(0x1000, 100)
  checker.invalidate(0x1000, 100)
  for offset in 0..100 by 4 {
    checker.store(0x1000 + offset, 4)
    checker.load(0x1000 + offset, 4)
  }

  checker.flush(0x1000, 100)
  checker.start_read("nic", tx)
  expect take_problems(edit checker).filter(problem => problem.is_error) == []
}

test "a discarded store is an error until part of its line is stored again, and then a warning" {
  var checker = new_checker()
  tx = checker.add_buffer("tx", 0x1000, 64)
  for _ in 0..2 {
    checker.store(0x1000, 8)
    checker.invalidate(0x1000, 64)
    checker.load(0x1000, 8)
    expect take_problems(edit checker) == [:discarded_read]
    checker.store(0x1000, 4)
    checker.flush(0x1000, 64)
    checker.start_read("nic", tx)
    checker.finish("nic", tx)
    expect take_problems(edit checker) == [:maybe_discarded_read]
  }

  checker.store(0x1000, 64)
  checker.load(0x1000, 64)
  expect take_problems(edit checker) == []
}

test "a device's read of a lost store is a danger, even where it's only a warning" {
  var checker = Checker.new(0, 4096)
  d = checker.add_buffer("d", 0, 64)
  checker.store(0, 8)
  checker.invalidate(0, 64)
  checker.store(8, 4)
  checker.flush(0, 64)
  checker.start_read("nic", d)
  problem = checker.reports()[0].problem
  expect problem.is_danger and not problem.is_error
  expect findings(checker) == [(5, :maybe_discarded_read, "d", 0, 64, "none")]
}

test "memory can be zeroed, made a buffer just to receive into, and then loaded" {
  var checker = new_checker()
  checker.store(0x1000, 100)
  rx = checker.add_buffer("rx", 0x1000, 100)
  checker.invalidate(0x1000, 100)
  checker.start_write("nic", rx)
  checker.finish("nic", rx)
  checker.invalidate(0x1000, 100)
  checker.remove_buffer(rx)
  checker.load(0x1000, 100)
  expect take_problems(edit checker).filter(problem => problem.is_error) == []
}

test "a store in a received buffer that's invalidated, and not flushed, is reported when it's read" {
  // The buffer has all of its line, or shares it.
  size = each(64, 60)
  var checker = new_checker()
  packet = checker.add_buffer("packet", 0x1000, size)
  checker.start_write("nic", packet)
  checker.finish("nic", packet)
  checker.store(0x1000, 4)
  expect take_problems(edit checker) == [:uninvalidated_store]
  checker.invalidate(0x1000, size)
  checker.start_read("nic", packet)
  expect take_problems(edit checker) == [:discarded_read]
}

test "a store that a device has overwritten is no loss, though it needed a flush" {
  size = each(64, 60)
  var checker = new_checker()
  rx = checker.add_buffer("rx", 0x1000, size)
  checker.store(0x1000, 4)
  for _ in 0..2 {
    checker.start_write("nic", rx)
    checker.finish("nic", rx)
    expect take_problems(edit checker) == [:write_under_dirty]
  }

  checker.invalidate(0x1000, size)
  checker.load(0x1000, size)
  expect take_problems(edit checker) == []
}
