// Times the checker on a machine with 4 GiB of memory, and panics if it miscounts the reports.
import bufcheck { Buffer, Checker }
import random

const memory_size = 4 << 30
const packet_size = 1500
const packet_count = 100_000

// Runs some work that has to give this many reports, and prints its time for each of `count` units.
fn measure(
  edit checker: Checker,
  title: Str,
  count: Int,
  reports: Int,
  work: fn(edit Checker) fails bufcheck.Refusal,
) {
  start = Clock.monotonic()
  work(edit checker)
  nanoseconds = F64((Clock.monotonic() - start).micros()) * 1000.0 / F64(count)
  found = checker.take_reports().size
  if found != reports { panic("{title}: {found} reports, and not {reports}") }
  Console.print("{nanoseconds.to_fixed(2).pad_start(8)} ns  {title}")
}

fn send_and_receive(edit checker: Checker, buffer: Buffer) {
  checker.store(buffer.address, buffer.size)
  checker.flush(buffer.address, buffer.size)
  checker.start_read("nic", buffer)
  checker.finish("nic", buffer)
  checker.start_write("nic", buffer)
  checker.finish("nic", buffer)
  checker.invalidate(buffer.address, buffer.size)
  checker.load(buffer.address, buffer.size)
}

fn time_words() {
  var checker = Checker.new(0, memory_size)
  count = 1 << 26
  measure(edit checker, "a store or a load of 8 bytes, in order", 2 * count, 0, (edit each) => {
    for word in 0..count {
      each.store(8 * word, 8)
      each.load(8 * word, 8)
    }
  })

  measure(edit checker, "the same, all over memory", 2 * count, 0, (edit each) => {
    for word in 0..count {
      address = word * 0x9e37_79b8 % memory_size
      each.store(address, 8)
      each.load(address, 8)
    }
  })
}

fn time_packets() {
  var checker = Checker.new(0, memory_size), packets = List<Buffer>()
  for index in 0..packet_count {
    packets.push(checker.add_buffer("packet {index}", index * packet_size, packet_size))
  }

  measure(edit checker, "sending and receiving 1,500 bytes", 10 * packet_count, 0, (edit each) => {
    for _ in 0..10 {
      for packet in packets { send_and_receive(edit each, packet) }
    }
  })

  measure(edit checker, "a store in a shared line", 100 * packet_count, 0, (edit each) => {
    for _ in 0..100 {
      for packet in packets { each.store(packet.address, 1) }
    }
  })

  measure(edit checker, "a transfer with a report", packet_count, packet_count, (edit each) => {
    for packet in packets { each.start_read("nic", packet) }
  })
}

// Starts a transfer of each slot of a pool of 256 MiB, and finishes them in a random order.
fn time_pool(are_parts: Bool) {
  slot_size = (256 << 20) / packet_count
  var checker = Checker.new(0, memory_size), order = List.filled_by(packet_count, index => index)
  var rng = random.new(1)
  rng.shuffle(edit order)
  if are_parts {
    pool = checker.add_buffer("pool", 0, 256 << 20)
    measure(edit checker, "a write of one of 100,000 parts", packet_count, 0, (edit each) => {
      for slot in 0..packet_count {
        each.start_write_part("nic", pool, slot * slot_size, slot_size)
      }

      for slot in order { each.finish_part("nic", pool, slot * slot_size, slot_size) }
    })
  } else {
    measure(
      edit checker,
      "adding and writing one of 100,000 buffers",
      packet_count,
      0,
      (edit each) => {
        slots =
          List.filled_by(packet_count, slot => each.add_buffer("slot", slot * slot_size, slot_size))
        for slot in slots { each.start_write("nic", slot) }
        for slot in order { each.finish("nic", slots[slot]) }
      },
    )
  }
}

fn time_ring() {
  var checker = Checker.new(0, memory_size)
  ring = checker.add_buffer("ring", 0, 64 << 20)
  count = 10 * packet_count
  measure(edit checker, "sending 1,500 bytes from a ring of 64 MiB", count, 0, (edit each) => {
    for packet in 0..count {
      offset = packet % (ring.size / packet_size) * packet_size
      each.store(offset, packet_size)
      each.flush(offset, packet_size)
      each.start_read_part("nic", ring, offset, packet_size)
      each.finish("nic", ring)
    }
  })
}

// Repeats one stale load, in a stretch that already has this many reports.
fn time_repeats(reports: Int) {
  var checker = Checker.new(0, memory_size)
  for index in 0..packet_count {
    packet = checker.add_buffer("packet", index * packet_size, packet_size)
    checker.start_write("nic", packet)
    checker.finish("nic", packet)
  }

  checker.load(0, reports * packet_size)
  count = 50 * packet_count
  title = "a load that repeats a mistake, after {reports.with_noun("report", "reports")}"
  measure(edit checker, title, count, reports, (edit each) => {
    for word in 0..count { each.load(4 * word % packet_size, 4) }
  })
}

// Repeats one early store, in a ring of 64 KiB whose reads were never waited for.
fn time_forgotten_waits() {
  var checker = Checker.new(0, memory_size), rng = random.new(1)
  ring = checker.add_buffer("ring", 0, 64 << 10)
  for _ in 0..packet_count {
    checker.start_read_part(
      "nic",
      ring,
      rng.below(ring.size - packet_size),
      60 + rng.below(packet_size - 60),
    )
  }

  count = 50 * packet_count
  measure(
    edit checker,
    "a store that does, with 100,000 parts unfinished",
    count,
    1,
    (edit each) => {
      for word in 0..count { each.store(4 * word % ring.size, 4) }
    },
  )
}

fn time_whole_memory() {
  var checker = Checker.new(0, memory_size)
  all = checker.add_buffer("all", 0, memory_size)
  lines = memory_size / 64
  measure(edit checker, "sending and receiving 4 GiB, for each line", lines, 0, (edit each) => {
    send_and_receive(edit each, all)
  })

  measure(edit checker, "a stale load of 4 GiB, for each line", lines, 1, (edit each) => {
    each.start_write("disk", all)
    each.finish("disk", all)
    each.load(0, memory_size)
  })
}

fn main() {
  time_words()
  time_packets()
  for are_parts in [false, true] { time_pool(are_parts) }
  time_ring()
  for reports in [1, packet_count] { time_repeats(reports) }
  time_forgotten_waits()
  time_whole_memory()
}
