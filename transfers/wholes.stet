// Running transfers of all of one buffer, in a few queues. Each queue has one device and direction,
// so only its oldest transfer, its head, has to be looked at.
part of transfers

// Every call looks at each queue, so there's only room for this many besides the usual one.
const max_others = 8

// A queue is known by its position, which is 0 for `usual`. Most buffers never need another.
type Wholes { usual: Queue = Queue.new(), others: List<Queue> = [] }
  claim every position: Int {
    every transfer: Transfer {
      if @has_in(position, transfer) {
        @head(position) is some(head) and is_for(transfer, head.device, head.direction)
      }
    }
  }
  claim every queue in @others { not queue.is_empty() }
  // No transfer is in two places.
  claim every transfer: Transfer {
    every position: Int {
      every other: Int {
        other == position or not (@has_in(position, transfer) and @has_in(other, transfer))
      }
    }
  }

inline fn Wholes.new() -> Wholes {
  claim every transfer: Transfer { not result.has(transfer) }

  Wholes {}
}

inline fn Wholes.is_empty(self) -> Bool {
  claim result == every transfer: Transfer { not @has(transfer) }

  @usual.is_empty() and @others.is_empty()
}

inline fn Wholes.queue(self, position: Int) -> edit Queue {
  if position == 0 { @usual } else { @others[position - 1] }
}

// Returns the oldest transfer of the queue at this position.
inline fn Wholes.head(self, position: Int) -> read Transfer? {
  if 0 <= position <= @others.size { @queue(position).oldest() } else { none }
}

// Returns the position of a queue for this device and direction, or none if there's no room.
inline fn Wholes.position_for(self, device: Str, direction: Direction) -> Int? {
  claim if result is some(position) { @can_add(position, device, direction) }

  var position = 0
  while @head(position) is some(head) and not is_for(head, device, direction) { position += 1 }

  if position <= max_others { position } else { none }
}

inline fn is_for(transfer: Transfer, device: Str, direction: Direction) -> Bool {
  transfer.direction == direction and transfer.device == device
}

inline fn Wholes.add(edit self, position: Int, take transfer: Transfer) {
  proved require @can_add(position, transfer.device, transfer.direction)
  proved require every other: Transfer { not @has(other) or other.number < transfer.number }
  claim every other: Transfer {
    @has(other) == (other == old transfer or (old self).has(other))
  }

  if position > @others.size { @others.push(Queue.new()) }
  @queue(position).push(transfer)
}

// Removes the head of the queue at this position.
inline fn Wholes.remove(edit self, position: Int) -> Transfer {
  proved require @head(position) is not none
  claim result == (old self).head(position) and (old self).has(result)
  claim every other: Transfer { @has(other) == (other != result and (old self).has(other)) }

  transfer = @queue(position).pop()
  if position > 0 and @queue(position).is_empty() { _ = @others.swap_remove(position - 1) }
  transfer
}

// Returns the position of the queue whose head is the oldest of those that are wanted.
inline fn Wholes.find_oldest(self, is_wanted: pure fn(Transfer) -> Bool) -> Int? {
  claim if result is some(position) { @head(position) is some(oldest) and is_wanted(oldest) }
  claim every other: Int {
    if @head(other) is some(head) and is_wanted(head) {
      result is some(position) and is_as_old(@head(position), head)
    }
  }

  var found: Int? = none, number = 0
  for position in 0..@others.size + 1 {
    invariant if found is some(at) {
      @head(at) is some(oldest) and is_wanted(oldest) and oldest.number == number
    }

    invariant every other in 0..position {
      if @head(other) is some(done) and is_wanted(done) {
        found is not none and number <= done.number
      }
    }

    head = @queue(position).oldest() else continue
    if is_wanted(head) and (found is none or head.number < number) {
      (found, number) = (position, head.number)
    }
  }

  found
}

spec fn Wholes.can_add(self, position: Int, device: Str, direction: Direction) -> Bool {
  0 <= position <= @others.size + 1
    and if @head(position) is some(head) { is_for(head, device, direction) } else { true }
}

spec fn Wholes.has_in(self, position: Int, transfer: Transfer) -> Bool {
  0 <= position <= @others.size and @queue(position).has(transfer)
}

spec fn Wholes.has(self, transfer: Transfer) -> Bool {
  any position: Int { @has_in(position, transfer) }
}
