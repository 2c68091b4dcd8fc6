// Runs the checker at a size that the other tests don't reach. Most of its time goes on a check
// that IdMap makes of all its slots at each change, and only in a development build.
import bufcheck { Buffer, Checker, Span }

const memory_start = 0xe000_0000  // Memory crosses 2^32.
const memory_size = 1 << 30

// One forgotten byte, at the far end of a buffer of 1 GiB, is found.
fn check_huge_buffer() {
  var checker = Checker.new(memory_start, memory_size)
  all = checker.add_buffer("all", memory_start, memory_size)
  end = memory_start + memory_size
  checker.store(memory_start, memory_size)
  checker.flush(memory_start, memory_size)
  checker.store(end - 1, 1)
  checker.start_read("disk", all)

  found = checker.reports().map(report => report.bytes)
  if found != [Span { start: end - 64, end }] { panic("the last line wasn't the one report") }
  if checker.masked_lines() != 0 { panic("an aligned buffer has masks") }
}

// One stretch makes a mistake in each buffer, and then repeats them all. If a store looked through
// its stretch's reports, this would take many minutes.
fn check_long_stretch(edit checker: Checker, buffers: [Buffer]) {
  for buffer in buffers { checker.start_read("disk", buffer) }
  for offset in 0..16 by 4 {
    for buffer in buffers { checker.store(buffer.address + offset, 4) }
  }

  for buffer in buffers { checker.finish("disk", buffer) }
  checker.flush(memory_start, memory_size)
  found = checker.take_reports().map(report => report.bytes)
  if found != buffers.map(buffer => Span { start: buffer.address, end: buffer.address + 4 }) {
    panic("the buffers didn't get just their first reports")
  }
}

// One load across many buffers, most of which share lines, gets a report for each.
fn check_many_buffers() {
  count = 200_000
  var checker = Checker.new(memory_start, memory_size)
  packets = List.filled_by(count, index => memory_start + 100 * index)
  buffers = packets.map(address => checker.add_buffer("{address}", address, 100))
  check_long_stretch(edit checker, buffers)  // It shares these, since they're slow to add.

  for buffer in buffers { checker.start_write("nic", buffer) }
  checker.load(memory_start, 100 * count)

  found = checker.take_reports().map(report => report.bytes)
  if found != packets.map(start => Span { start, end: start + 100 }) {
    panic("the buffers didn't get a report each")
  }

  // Every 16th edge falls between lines.
  if checker.masked_lines() != count / 16 * 15 { panic("the wrong lines have masks") }
  for buffer in buffers {
    checker.finish("nic", buffer)
    checker.remove_buffer(buffer)
  }

  if checker.masked_lines() != 0 { panic("masks outlived their buffers") }
}

fn main() {
  check_huge_buffer()
  check_many_buffers()
}
