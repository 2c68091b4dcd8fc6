// A queue of transfers, from which only the oldest can be removed.
part of transfers

// Transfers, oldest first. There's seldom more than one, so `first` holds that with no allocation,
// and `rest` is boxed to keep a queue small.
type Queue { first: Transfer? = none, rest: Box<Deque<Transfer>>? = none }
  claim if @rest is some(rest) {
    is_oldest_first(rest.items())
      and every other in rest.items() { @first is some(first) and first.number < other.number }
  }

inline fn Queue.new() -> Queue {
  claim every transfer: Transfer { not result.has(transfer) }

  Queue {}
}

inline fn Queue.is_empty(self) -> Bool {
  claim result == every transfer: Transfer { not @has(transfer) }

  @oldest() is none
}

inline fn Queue.push(edit self, take transfer: Transfer) {
  proved require every other: Transfer { not @has(other) or other.number < transfer.number }
  claim every other: Transfer {
    @has(other) == (other == old transfer or (old self).has(other))
  }

  if @first is none {
    @first = transfer
  } else if edit @rest is some(rest) {
    rest.push_back(transfer)
  } else {
    @rest = Box.of(Deque.of([transfer]))
  }
}

// Removes the oldest transfer.
inline fn Queue.pop(edit self) -> Transfer {
  proved require @oldest() is not none
  claim result == (old self).oldest()
  claim every other: Transfer { @has(other) == (other != result and (old self).has(other)) }

  oldest = @first.take() else panic("it has an oldest")
  if edit @rest is some(rest) { @first = rest.pop_front() }
  oldest
}

inline fn Queue.oldest(self) -> read Transfer? {
  claim if result is some(oldest) { @has(oldest) }
  claim every other: Transfer { not @has(other) or is_as_old(result, other) }

  @first
}

spec fn Queue.has(self, transfer: Transfer) -> Bool {
  @first == transfer or (@rest is some(rest) and rest.items().has(transfer))
}

// Whether a transfer was found, and is no younger than the other.
spec fn is_as_old(found: Transfer?, other: Transfer) -> Bool {
  found is some(transfer) and transfer.number <= other.number
}

spec fn is_oldest_first(transfers: [Transfer]) -> Bool {
  every later in 0..transfers.size {
    every earlier in 0..later { transfers[earlier].number < transfers[later].number }
  }
}

proof fn removal_keeps_order(transfers: [Transfer], index: Int) {
  require is_oldest_first(transfers), 0 <= index < transfers.size
  claim is_oldest_first(transfers.without(index))
  claim every other: Transfer {
    transfers.without(index).has(other) == (other != transfers[index] and transfers.has(other))
  }
}
