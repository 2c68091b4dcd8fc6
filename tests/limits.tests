// The limits that README.md gives, each with the ways to avoid it.
import bufcheck { Checker }
import ./helpers { findings, take_problems }

test "a part's read beside an unflushed store is an error, unless it's flushed, aligned or a buffer" {
  remedy = each("none", "flush", "align", "buffer")
  var checker = Checker.new(0, 4096)
  tx = checker.add_buffer("tx", 0, if remedy == "buffer" { 8 } else { 128 })
  checker.store(if remedy == "align" { 64 } else { 8 }, 4)
  if remedy == "flush" { checker.flush(0, 8) }
  checker.start_read_part("nic", tx, 0, 8)
  expect take_problems(edit checker) == if remedy == "none" { [:unflushed_read] } else { [] }
}

test "discarding a part's stores counts for its whole line, unless it's aligned or a buffer" {
  remedy = each("none", "flush", "align", "buffer")
  var checker = Checker.new(0, 4096)
  rx = checker.add_buffer("rx", 0, if remedy == "buffer" { 32 } else { 128 })
  checker.store(0, 32)
  if remedy == "flush" { checker.flush(0, 32) } else { checker.invalidate(0, 32) }
  checker.load(if remedy == "align" { 64 } else { 32 }, 8)
  checker.start_write_part("nic", rx, 0, if remedy == "align" { 64 } else { 32 })
  checker.finish("nic", rx)
  checker.invalidate(0, 32)
  checker.load(0, 32)
  expect take_problems(edit checker)
    == if remedy == "none" { [:discarded_read, :maybe_discarded_read] } else { [] }
}

test "another part's flush hides one that's missing, unless the part is aligned or a buffer" {
  remedy = each("none", "align", "buffer")
  var checker = Checker.new(0, 4096)
  tx = checker.add_buffer("tx", 0, if remedy == "buffer" { 32 } else { 128 })
  other = if remedy == "align" { 64 } else { 32 }
  checker.store(0, 32)
  checker.store(other, 32)
  checker.flush(other, 32)
  checker.start_read_part("nic", tx, 0, 32)
  expect take_problems(edit checker) == match remedy {
    "align" => [:unflushed_read]
    "buffer" => [:flushed_by_neighbor]
    else => []
  }
}

test "a read of a buffer added beside an earlier store is an error, unless it's flushed" {
  remedy = each("none", "flush", "add first")
  var checker = Checker.new(0, 4096)
  if remedy != "add first" { checker.store(32, 8) }
  tx = checker.add_buffer("tx", 0, 32)
  if remedy == "add first" { checker.store(32, 8) }
  if remedy == "flush" { checker.flush(0, 32) }
  checker.start_read("nic", tx)
  expect take_problems(edit checker) == if remedy == "none" { [:unflushed_read] } else { [] }
}

test "a load beside a removed buffer is an error, unless that was invalidated" {
  is_invalidated = each(false, true)
  var checker = Checker.new(0, 4096)
  rx = checker.add_buffer("rx", 0, 32)
  checker.start_write("nic", rx)
  checker.finish("nic", rx)
  if is_invalidated { checker.invalidate(0, 32) }
  checker.remove_buffer(rx)
  checker.load(32, 8)
  expect take_problems(edit checker) == if is_invalidated { [] } else { [:uninvalidated_load] }
}

test "a line that loses its masks forgets both warnings about a neighbor" {
  keeps_masks = each(false, true)
  var checker = Checker.new(0, 4096)
  if keeps_masks { _ = checker.add_buffer("neighbor", 32, 32) }
  first = checker.add_buffer("first", 0, 32)
  checker.store(0, 32)
  checker.flush(32, 32)
  checker.remove_buffer(first)

  second = checker.add_buffer("second", 0, 32)
  checker.start_read("nic", second)
  checker.finish("nic", second)
  checker.start_write("nic", second)
  expect take_problems(edit checker)
    == if keeps_masks { [:flushed_by_neighbor, :cleaned_by_neighbor] } else { [] }
}

test "discarding a store counts for its line's other bytes, unless it's flushed first" {
  is_flushed = each(false, true)
  var checker = Checker.new(0, 8192)
  _ = checker.add_buffer("tx", 0, 2048)
  checker.store(0, 8)
  if is_flushed { checker.flush(0, 2048) }
  checker.invalidate(0, 2048)
  checker.load(32, 8)
  expect findings(checker)
    == if is_flushed { [] } else { [(3, :discarded_read, "tx", 32, 40, "none")] }
}

test "a store in a buffer that was added again is an error, unless it was invalidated" {
  is_invalidated = each(false, true)
  var checker = Checker.new(0, 8192)
  rx = checker.add_buffer("rx", 0, 32)
  checker.start_write("nic", rx)
  checker.finish("nic", rx)
  if is_invalidated { checker.invalidate(0, 32) }
  checker.remove_buffer(rx)
  _ = checker.add_buffer("rx", 0, 32)
  checker.store(0, 32)
  expect findings(checker)
    == if is_invalidated { [] } else { [(4, :uninvalidated_store, "none", 32, 64, "none")] }
}

test "one missed finish is an error in every later cycle, until it's made up for" {
  var checker = Checker.new(0, 8192)
  tx = checker.add_buffer("tx", 0, 64)
  for cycle in 0..3 {
    checker.store(0, 64)
    checker.flush(0, 64)
    checker.start_read("nic", tx)
    if cycle > 0 { checker.finish("nic", tx) }
  }

  checker.finish("nic", tx)
  checker.store(0, 64)
  expect findings(checker)
    == [(4, :changed_while_read, "tx", 0, 64, "nic"), (8, :changed_while_read, "tx", 0, 64, "nic")]
}

test "a part's only flush is needless in a line with no masks, and wanted in one that has them" {
  var checker = Checker.new(0, 8192)
  ring = checker.add_buffer("ring", 0, 4096)
  for first in [0, 32] {
    checker.store(first, 16)
    checker.store(first + 16, 16)
    checker.flush(first, 16)
    if first == 0 { checker.flush(16, 16) }
    checker.start_read_part("nic", ring, first, 16)
    checker.start_read_part("nic", ring, first + 16, 16)
  }

  expect findings(checker) == [
    (4, :needless_flush, "ring", 16, 32, "none"),
    (11, :flushed_by_neighbor, "ring", 48, 64, "none"),
  ]
}

test "such parts get neither warning if one flush names both, or they're aligned or buffers" {
  remedy = each("one flush", "align", "buffer")
  size = if remedy == "align" { 64 } else { 16 }
  var checker = Checker.new(0, 8192)
  buffer_size = if remedy == "buffer" { size } else { 4 * size }
  buffers = List.filled_by(
    4 * size / buffer_size,
    index => checker.add_buffer("ring", index * buffer_size, buffer_size),
  )
  for first in [0, 2 * size] {
    slots = [first, first + size]
    for at in slots { checker.store(at, size) }
    if remedy == "one flush" {
      checker.flush(first, 2 * size)
    } else {
      for at in slots { checker.flush(at, size) }
    }

    for at in slots {
      checker.start_read_part("nic", buffers[at / buffer_size], at % buffer_size, size)
    }
  }

  expect findings(checker) == []
}

test "in a pool, one device's missing invalidation hides another's until the reports are taken" {
  var checker = Checker.new(0, 8192)
  pool = checker.add_buffer("pool", 0, 4096)
  checker.start_write_part("nic", pool, 0, 2048)
  checker.start_write_part("disk", pool, 2048, 2048)
  for device in ["nic", "disk"] { checker.finish(device, pool) }
  for address in [0, 2048] { checker.load(address, 4) }
  expect findings(checker) == [(5, :uninvalidated_load, "pool", 0, 4, "none")]
  _ = checker.take_reports()
  checker.load(2048, 4)
  expect findings(checker) == [(7, :uninvalidated_load, "pool", 2048, 2052, "none")]
}

test "it hides nothing if each device has a buffer of its own" {
  var checker = Checker.new(0, 8192)
  for (device, address) in [("nic", 0), ("disk", 2048)] {
    half = checker.add_buffer("pool", address, 2048)
    checker.start_write(device, half)
    checker.finish(device, half)
  }

  for address in [0, 2048] { checker.load(address, 4) }
  expect findings(checker) == [
    (5, :uninvalidated_load, "pool", 0, 4, "nic"),
    (6, :uninvalidated_load, "pool", 2048, 2052, "disk"),
  ]
}

test "a store that may be lost is warned of in every cycle, until one store covers its line" {
  is_flushed = each(false, true)
  var checker = Checker.new(0, 8192)
  tx = checker.add_buffer("tx", 0, 64)
  checker.store(0, 64)
  if is_flushed { checker.flush(0, 64) }
  checker.invalidate(0, 64)
  for size in [32, 32, 64] {
    for address in 0..64 by size { checker.store(address, size) }
    checker.flush(0, 64)
    checker.start_read("nic", tx)
    checker.finish("nic", tx)
  }

  expect findings(checker)
    == if is_flushed {
      []
    } else {
      [
        (6, :maybe_discarded_read, "tx", 0, 64, "none"),
        (11, :maybe_discarded_read, "tx", 0, 64, "none"),
      ]
    }
}
