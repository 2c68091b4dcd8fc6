// Any of a buffer's running transfers: its parts, and whole ones that Wholes has no room for. No
// call takes time for each of them, though a removal may for those that overlap it.
part of transfers

type Index {
  by_device: Map<Text, Backlog> = Map(),
  readers: Holders = Holders.new(),
  writers: Holders = Holders.new(),
}
  claim every device, backlog in @by_device {
    not backlog.is_empty()
      and every transfer: Transfer { not backlog.has(transfer) or transfer.device == device }
  }
  // The holders are just the transfers that have any bytes.
  claim every transfer: Transfer {
    is_holder = @has(transfer) and transfer.span.size() > 0
    @readers.has(transfer) == (is_holder and not transfer.direction.writes)
      and @writers.has(transfer) == (is_holder and transfer.direction.writes)
  }

fn Index.new() -> Index {
  claim every transfer: Transfer { not result.has(transfer) }

  Index {}
}

fn Index.is_empty(self) -> Bool {
  claim result == every transfer: Transfer { not @has(transfer) }

  @by_device.is_empty()
}

fn Index.add(edit self, take transfer: Transfer) {
  proved require every other: Transfer { not @has(other) or other.number < transfer.number }
  claim every other: Transfer {
    @has(other) == (other == old transfer or (old self).has(other))
  }

  if transfer.direction.writes { @writers.add(transfer) } else { @readers.add(transfer) }
  edit backlog = @by_device.get_or_insert(transfer.device, Backlog {})
  backlog.add(transfer)
}

// Removes the device's oldest transfer that starts at this address.
fn Index.remove(edit self, device: Str, start: Size) -> Transfer {
  proved require @oldest_at(device, start) is not none
  claim result == (old self).oldest_at(device, start)
  claim every other: Transfer { @has(other) == (other != result and (old self).has(other)) }

  edit backlog = @by_device.get(device) else panic("that transfer is running")
  transfer = backlog.remove(start)
  if backlog.is_empty() { _ = @by_device.swap_remove(device) }
  if transfer.direction.writes { @writers.remove(transfer) } else { @readers.remove(transfer) }
  transfer
}

fn Index.oldest(self, device: Str) -> read Transfer? {
  from self
  claim if result is some(oldest) { @has(oldest) and oldest.device == device }
  claim every other: Transfer {
    if @has(other) and other.device == device { is_as_old(result, other) }
  }

  (try @by_device.get(device)).oldest()
}

fn Index.oldest_at(self, device: Str, start: Size) -> read Transfer? {
  from self
  claim if result is some(oldest) {
    @has(oldest) and oldest.device == device and oldest.span.start == start
  }

  claim every other: Transfer {
    if @has(other) and other.device == device and other.span.start == start {
      is_as_old(result, other)
    }
  }

  (try @by_device.get(device)).oldest_at(start)
}

// Returns the oldest transfer that holds the byte at this address in this way.
fn Index.oldest_holding(self, loan: Loan, address: Size) -> read Transfer? {
  @holders(loan).oldest_holding(address)
}

// Returns runs of bytes that are held in this way and overlap these, and between them have all of
// these that are.
fn Index.held(self, loan: Loan, bytes: Span) -> List<Span> {
  claim every run in result {
    run.overlaps(bytes) and any first: Transfer {
      any last: Transfer {
        @lends(loan, first) and @lends(loan, last) and is_run(run, first.span, last.span)
      }
    }
  }

  claim every transfer: Transfer {
    if @has(transfer) and transfer.holds_any(loan, bytes) {
      any run in result { transfer.span.is_within(run) }
    }
  }

  @holders(loan).held(bytes)
}

fn Index.holders(self, loan: Loan) -> read Holders {
  if loan is :writing { @writers } else { @readers }
}

spec fn Index.has(self, transfer: Transfer) -> Bool {
  @by_device.get(transfer.device) is some(backlog) and backlog.has(transfer)
}

spec fn Index.lends(self, loan: Loan, transfer: Transfer) -> Bool {
  @has(transfer) and loan_for(transfer.direction) == loan
}

// One device's transfers.
type Backlog {
  by_start: Map<Size, Queue> = Map(),
  // Where each starts, by its number.
  starts: SortedMap<Int, Size> = SortedMap.new(),
}
  claim @starts.is_valid()
  claim every start, queue in @by_start {
    every transfer: Transfer {
      if queue.has(transfer) {
        transfer.span.start == start and @starts.get(transfer.number) == start
      }
    }
  }
  claim every number: Int {
    if @starts.has(number) {
      any transfer: Transfer { @has(transfer) and transfer.number == number }
    }
  }

fn Backlog.is_empty(self) -> Bool {
  claim result == every transfer: Transfer { not @has(transfer) }

  prove if @starts.first() is some(first) { @starts.has(first.key) }
  @starts.is_empty()
}

fn Backlog.add(edit self, take transfer: Transfer) {
  proved require every other: Transfer { not @has(other) or other.number < transfer.number }
  claim every other: Transfer {
    @has(other) == (other == old transfer or (old self).has(other))
  }

  start = transfer.span.start
  _ = @starts.put(transfer.number, start)
  @by_start.get_or_insert(start, Queue.new()).push(transfer)
}

fn Backlog.remove(edit self, start: Size) -> Transfer {
  proved require @oldest_at(start) is not none
  claim result == (old self).oldest_at(start)
  claim every other: Transfer { @has(other) == (other != result and (old self).has(other)) }

  edit queue = @by_start.get(start) else panic("that transfer is running")
  transfer = queue.pop()
  _ = @starts.remove(transfer.number)
  if queue.is_empty() { _ = @by_start.swap_remove(start) }
  transfer
}

fn Backlog.oldest(self) -> read Transfer? {
  claim if result is some(oldest) { @has(oldest) }
  claim every other: Transfer { not @has(other) or is_as_old(result, other) }

  first = try @starts.first()
  prove @starts.get(first.key) == first.value
  @oldest_at(first.value)
}

fn Backlog.oldest_at(self, start: Size) -> read Transfer? { (try @by_start.get(start)).oldest() }

spec fn Backlog.has(self, transfer: Transfer) -> Bool {
  @by_start.get(transfer.span.start) is some(queue) and queue.has(transfer)
}
