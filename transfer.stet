// One running transfer, and a queue of those that start at the same byte.
import ./line { Action, Loan }
import ./span { Span }

// What a device does with a buffer's bytes. An update reads them and writes them.
pub table Direction | writes: Bool {
  read              | false
  write             | true
  update            | true
}

pub table loan_for(direction: Direction) -> Loan {
  :read             => :reading
  :write or :update => :writing
}

pub table start_of(direction: Direction) -> Action {
  :read   => :start_read
  :write  => :start_write
  :update => :start_update
}

pub table release_of(direction: Direction) -> Action {
  :read             => :end_read
  :write or :update => :release_write
}

// A transfer holds the bytes of its span. An older one has a lower number.
pub data Transfer { device: Text, direction: Direction, span: Span, number: Int }

pub spec fn Transfer.holds(self, loan: Loan, address: Int) -> Bool {
  loan_for(@direction) == loan and @span.has(address)
}

pub spec fn Transfer.holds_any(self, loan: Loan, bytes: Span) -> Bool {
  loan_for(@direction) == loan and @span.overlaps(bytes)
}

pub inline fn older(a: read Transfer?, b: read Transfer?) -> read Transfer? {
  first = a else return b
  second = b else return a
  if first.number < second.number { first } else { second }
}

// Transfers, oldest first. There's seldom more than one, and `first` holds that with no allocation.
pub type Queue { first: Transfer? = none, rest: Deque<Transfer> = Deque() }
  claim is_oldest_first(@rest.items())
  claim if @first is some(first) {
    every other in @rest.items() { first.number < other.number }
  }

pub fn Queue.new() -> Queue {
  claim every transfer: Transfer { not result.has(transfer) }

  Queue {}
}

pub inline fn Queue.is_empty(self) -> Bool {
  claim result == every transfer: Transfer { not @has(transfer) }

  @first is none and @rest.is_empty()
}

internal inline fn Queue.push(edit self, take transfer: Transfer) {
  proved require every other: Transfer { not @has(other) or other.number < transfer.number }
  claim every other: Transfer {
    @has(other) == (other == old transfer or (old self).has(other))
  }

  if @is_empty() { @first = transfer } else { @rest.push_back(transfer) }
}

// Removes the transfer that has this number, if it's there. That takes time for the older ones.
pub inline fn Queue.remove(edit self, number: Int) -> Transfer? {
  claim if result is some(removed) { (old self).has(removed) and removed.number == number }
  claim every other: Transfer { @has(other) == (result != other and (old self).has(other)) }

  if @first?.number == number { return @first.take() }
  for index in 0..@rest.size {
    if @rest[index].number > number { break }
    if @rest[index].number == number { return @rest.remove(index) }
  }

  none
}

pub inline fn Queue.oldest(self) -> read Transfer? {
  claim if result is some(oldest) { @has(oldest) }
  claim every other: Transfer { not @has(other) or is_as_old(result, other) }

  if @first is some(first) { return first }
  @rest.first()
}

pub spec fn Queue.has(self, transfer: Transfer) -> Bool {
  @first == transfer or @rest.items().has(transfer)
}

// Whether a transfer was found, and is no younger than the other.
pub spec fn is_as_old(found: Transfer?, other: Transfer) -> Bool {
  found is some(transfer) and transfer.number <= other.number
}

pub spec fn is_oldest_first(transfers: [Transfer]) -> Bool {
  every later in 0..transfers.size {
    every earlier in 0..later { transfers[earlier].number < transfers[later].number }
  }
}

pub proof fn removal_keeps_order(transfers: [Transfer], index: Int) {
  require is_oldest_first(transfers), 0 <= index < transfers.size
  claim is_oldest_first(transfers.without(index))
  claim every other: Transfer {
    transfers.without(index).has(other) == (other != transfers[index] and transfers.has(other))
  }
}
