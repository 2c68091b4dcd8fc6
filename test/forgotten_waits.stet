// Runs drivers that never wait for some of their transfers, and checks that they don't slow down
// as those pile up.
import bufcheck { Checker, Report, Span }

const batch_size = 100

// Runs the cycles, and panics if the last ones are far slower than early ones. It goes by the
// fastest batch of each, since a busy machine only ever makes a batch slower.
fn keep_pace(title: Str, count: Int, cycle: fn(Int) fails bufcheck.Refusal) {
  var times = List<Duration>()
  for first in 0..count by batch_size {
    start = Clock.monotonic()
    for index in first..first + batch_size { cycle(index) }
    times.push(Clock.monotonic() - start)
  }

  early = times[10..50].min() else panic("there are that many batches")
  late = times.last_items(100).min() else panic("there are that many batches")
  Console.print("{title}: {batch_size} cycles took {early} at first, and {late} in the end")
  if late > early * 4 { panic("{title} slows down") }
}

fn check_ring() {
  var checker = Checker.new(0, 65536), reports = List<Report>(), at = 0
  ring = checker.add_buffer("ring", 0, 65536)
  keep_pace("a ring", 100_000, packet => {
    size = 60 + 4 * (packet * packet % 100_003 % 361)
    if at + size > ring.size { at = 0 }
    for address in at..at + size by 4 { checker.store(address, 4) }
    checker.flush(at, size)
    checker.start_read_part("nic", ring, at, size)
    reports.append(checker.take_reports())
    at += size
  })

  is_right = reports.size == 99_905
    and reports.all(report => report.problem is :changed_while_read and report.device == "nic")
    and reports[0].step == 16_302
    and reports[0].bytes == Span { start: 0, end: 4 }
  if not is_right { panic("the ring got the wrong reports") }
}

fn check_whole_buffer() {
  var checker = Checker.new(0, 65536)
  block = checker.add_buffer("block", 0, 2048)
  keep_pace("a whole buffer", 100_000, cycle => {
    checker.start_write("disk", block)
    checker.finish("disk", block)
    checker.start_read("nic", block)
    reports = checker.take_reports()
    is_right = reports.size == min(cycle, 1) and reports.all(report => {
      report.step == 3 * cycle + 1
        and report.problem is :changed_while_read
        and report.bytes == Span { start: 0, end: 2048 }
        and report.device == "nic"
    })

    if not is_right { panic("cycle {cycle} got the wrong reports") }
  })
}

fn main() {
  check_whole_buffer()
  check_ring()
}
