// The limits that README.md gives, each with the ways to avoid it.
import bufcheck { Checker }
import ./helpers { take_problems }

test "a part's read beside an unflushed store is an error, unless it's flushed, aligned or a buffer" {
  remedy = each("none", "flush", "align", "buffer")
  var checker = Checker.new(0, 4096)
  tx = checker.add_buffer("tx", 0, if remedy == "buffer" { 8 } else { 128 })
  checker.store(if remedy == "align" { 64 } else { 8 }, 4)
  if remedy == "flush" { checker.flush(0, 8) }
  checker.start_read_part("nic", tx, 0, 8)
  expect take_problems(edit checker) == if remedy == "none" { [:unflushed_read] } else { [] }
}

test "discarding a part's stores counts for its whole line, unless it's aligned or a buffer" {
  remedy = each("none", "flush", "align", "buffer")
  var checker = Checker.new(0, 4096)
  rx = checker.add_buffer("rx", 0, if remedy == "buffer" { 32 } else { 128 })
  checker.store(0, 32)
  if remedy == "flush" { checker.flush(0, 32) } else { checker.invalidate(0, 32) }
  checker.load(if remedy == "align" { 64 } else { 32 }, 8)
  checker.start_write_part("nic", rx, 0, if remedy == "align" { 64 } else { 32 })
  checker.finish("nic", rx)
  checker.invalidate(0, 32)
  checker.load(0, 32)
  expect take_problems(edit checker)
    == if remedy == "none" { [:discarded_read, :maybe_discarded_read] } else { [] }
}

test "another part's flush hides one that's missing, unless the part is aligned or a buffer" {
  remedy = each("none", "align", "buffer")
  var checker = Checker.new(0, 4096)
  tx = checker.add_buffer("tx", 0, if remedy == "buffer" { 32 } else { 128 })
  other = if remedy == "align" { 64 } else { 32 }
  checker.store(0, 32)
  checker.store(other, 32)
  checker.flush(other, 32)
  checker.start_read_part("nic", tx, 0, 32)
  expect take_problems(edit checker) == match remedy {
    "align" => [:unflushed_read]
    "buffer" => [:flushed_by_neighbor]
    else => []
  }
}

test "a read of a buffer added beside an earlier store is an error, unless it's flushed" {
  remedy = each("none", "flush", "add first")
  var checker = Checker.new(0, 4096)
  if remedy != "add first" { checker.store(32, 8) }
  tx = checker.add_buffer("tx", 0, 32)
  if remedy == "add first" { checker.store(32, 8) }
  if remedy == "flush" { checker.flush(0, 32) }
  checker.start_read("nic", tx)
  expect take_problems(edit checker) == if remedy == "none" { [:unflushed_read] } else { [] }
}

test "a load beside a removed buffer is an error, unless that was invalidated" {
  is_invalidated = each(false, true)
  var checker = Checker.new(0, 4096)
  rx = checker.add_buffer("rx", 0, 32)
  checker.start_write("nic", rx)
  checker.finish("nic", rx)
  if is_invalidated { checker.invalidate(0, 32) }
  checker.remove_buffer(rx)
  checker.load(32, 8)
  expect take_problems(edit checker) == if is_invalidated { [] } else { [:uninvalidated_load] }
}

test "a line that loses its masks forgets both warnings about a neighbor" {
  keeps_masks = each(false, true)
  var checker = Checker.new(0, 4096)
  if keeps_masks { _ = checker.add_buffer("neighbor", 32, 32) }
  first = checker.add_buffer("first", 0, 32)
  checker.store(0, 32)
  checker.flush(32, 32)
  checker.remove_buffer(first)

  second = checker.add_buffer("second", 0, 32)
  checker.start_read("nic", second)
  checker.finish("nic", second)
  checker.start_write("nic", second)
  expect take_problems(edit checker)
    == if keeps_masks { [:flushed_by_neighbor, :cleaned_by_neighbor] } else { [] }
}
