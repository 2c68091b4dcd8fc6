// Runs 100,000 parts of one buffer at once. If a call took time for the rest of the buffer, or for
// its other parts, this would take hours.
import bufcheck { Checker, Span }
import random

const pool_size = 256 << 20
const count = 100_000
const slot_size = 1300

fn main() {
  var checker = Checker.new(0, pool_size)
  pool = checker.add_buffer("pool", 0, pool_size)

  // A long part runs beside the short ones throughout, and is the device's oldest.
  checker.start_read_part("nic", pool, pool_size / 2, pool_size / 2)
  for slot in 0..count {
    checker.start_write_part(
      if slot % 2 == 0 { "nic" } else { "disk" },
      pool,
      slot * slot_size,
      slot_size,
    )
  }

  // The nic's writes finish short, in any order, and each is touched just before and just after.
  var slots = List.filled_by(count / 2, index => 2 * index), rng = random.new(1)
  rng.shuffle(edit slots)
  for slot in slots {
    start = slot * slot_size
    checker.load(start, slot_size)
    checker.finish_part("nic", pool, start, 60)
    checker.load(start, slot_size)
    found = checker.take_reports().map(report => (report.bytes, report.device else "none"))
    if found != [
      (Span { start, end: start + slot_size }, "nic"),
      (Span { start, end: start + 60 }, "nic"),
    ] {
      panic("slot {slot} got the wrong reports")
    }
  }

  for _ in 0..count / 2 { checker.finish("disk", pool) }
  checker.finish("nic", pool)
  checker.invalidate(0, pool_size)
  checker.store(0, pool_size)
  if not checker.reports().is_empty() { panic("bytes are held after their parts finished") }
  if checker.masked_lines() != 0 { panic("masks outlived their parts") }
}
