// One running transfer, and a queue of those that start at the same byte.
import ./line { Action, Loan }
import ./span { Span }

// What a device does with a buffer's bytes. An update reads them and writes them.
pub table Direction | writes: Bool {
  read              | false
  write             | true
  update            | true
}

pub table loan_for(direction: Direction) -> Loan {
  :read             => :reading
  :write or :update => :writing
}

pub table start_of(direction: Direction) -> Action {
  :read   => :start_read
  :write  => :start_write
  :update => :start_update
}

pub table release_of(direction: Direction) -> Action {
  :read             => :end_read
  :write or :update => :release_write
}

// A transfer holds the bytes of its span. An older one has a lower number.
pub data Transfer { device: Text, direction: Direction, span: Span, number: Int }

pub spec fn Transfer.holds(self, loan: Loan, address: Int) -> Bool {
  loan_for(@direction) == loan and @span.has(address)
}

pub spec fn Transfer.holds_any(self, loan: Loan, bytes: Span) -> Bool {
  loan_for(@direction) == loan and @span.overlaps(bytes)
}

// Transfers, oldest first. There's seldom more than one, so `first` holds that with no allocation,
// and `rest` is boxed to keep a queue small.
pub type Queue { first: Transfer? = none, rest: Box<Deque<Transfer>>? = none }
  claim if @rest is some(rest) {
    is_oldest_first(rest.items())
      and every other in rest.items() { @first is some(first) and first.number < other.number }
  }

pub inline fn Queue.new() -> Queue {
  claim every transfer: Transfer { not result.has(transfer) }

  Queue {}
}

pub inline fn Queue.is_empty(self) -> Bool {
  claim result == every transfer: Transfer { not @has(transfer) }

  @oldest() is none
}

internal inline fn Queue.push(edit self, take transfer: Transfer) {
  proved require every other: Transfer { not @has(other) or other.number < transfer.number }
  claim every other: Transfer {
    @has(other) == (other == old transfer or (old self).has(other))
  }

  if @first is none {
    @first = transfer
  } else if edit @rest is some(rest) {
    rest.push_back(transfer)
  } else {
    @rest = Box.of(Deque.of([transfer]))
  }
}

// Removes the oldest transfer.
internal inline fn Queue.pop(edit self) -> Transfer {
  proved require @oldest() is not none
  claim result == (old self).oldest()
  claim every other: Transfer { @has(other) == (other != result and (old self).has(other)) }

  oldest = @first.take() else panic("it has an oldest")
  if edit @rest is some(rest) { @first = rest.pop_front() }
  oldest
}

pub inline fn Queue.oldest(self) -> read Transfer? {
  claim if result is some(oldest) { @has(oldest) }
  claim every other: Transfer { not @has(other) or is_as_old(result, other) }

  @first
}

pub spec fn Queue.has(self, transfer: Transfer) -> Bool {
  @first == transfer or (@rest is some(rest) and rest.items().has(transfer))
}

// Whether a transfer was found, and is no younger than the other.
pub spec fn is_as_old(found: Transfer?, other: Transfer) -> Bool {
  found is some(transfer) and transfer.number <= other.number
}

pub spec fn is_oldest_first(transfers: [Transfer]) -> Bool {
  every later in 0..transfers.size {
    every earlier in 0..later { transfers[earlier].number < transfers[later].number }
  }
}

pub proof fn removal_keeps_order(transfers: [Transfer], index: Int) {
  require is_oldest_first(transfers), 0 <= index < transfers.size
  claim is_oldest_first(transfers.without(index))
  claim every other: Transfer {
    transfers.without(index).has(other) == (other != transfers[index] and transfers.has(other))
  }
}
