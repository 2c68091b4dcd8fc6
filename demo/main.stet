// A network driver on a simulated machine: once by the book, and then with each of the usual bugs.
import bufcheck { Checker }

table Bug            | story: Str {
  nothing            | "A correct driver"
  short_flush        | "It flushes the header, and forgets the payload"
  extra_flush        | "It flushes twice, to be safe"
  eager_refill       | "It refills the buffer before the card is done"
  early_invalidation | "It invalidates before the card writes, and not after"
  counter_in_line    | "It keeps a counter in the receive buffer's last line"
}

const header_size = 14

fn send(edit checker: Checker, bug: Bug) {
  tx = checker.add_buffer("tx", 0x1000, 256)
  checker.store(tx.address, tx.size)
  checker.flush(tx.address, if bug is :short_flush { header_size } else { tx.size })
  if bug is :extra_flush { checker.flush(tx.address, tx.size) }

  checker.start_read("nic", tx)
  if bug is :eager_refill { checker.store(tx.address, header_size) }
  checker.finish("nic", tx)
}

fn receive(edit checker: Checker, bug: Bug) {
  rx = checker.add_buffer("rx", 0x2000, 1500)
  counter = checker.add_buffer("counter", if bug is :counter_in_line { 0x25e0 } else { 0x2600 }, 8)
  checker.invalidate(rx.address, rx.size)

  checker.start_write("nic", rx)
  checker.store(counter.address, counter.size)
  checker.finish("nic", rx)

  if bug is not :early_invalidation { checker.invalidate(rx.address, rx.size) }
  checker.load(rx.address, header_size)
}

fn main() {
  for bug in Bug.all {
    var checker = Checker.new(0, 1 << 20)
    send(edit checker, bug)
    receive(edit checker, bug)

    Console.print("{bug.story}:")
    if checker.reports().is_empty() { Console.print("  no reports") }
    for report in checker.reports() { Console.print("  {report}") }
  }
}
