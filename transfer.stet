// One running transfer, and a queue of those that have the same bytes.
import ./line { Action, Loan }
import ./span { Span }

// What a device does with a buffer's bytes. An update reads them and writes them.
pub table Direction | writes: Bool {
  read              | false
  write             | true
  update            | true
}

pub table loan_for(direction: Direction) -> Loan {
  :read             => :reading
  :write or :update => :writing
}

pub table start_of(direction: Direction) -> Action {
  :read   => :start_read
  :write  => :start_write
  :update => :start_update
}

// A transfer holds the bytes of its span. An older one has a lower number.
pub data Transfer { device: Text, direction: Direction, span: Span, number: Int }

pub spec fn Transfer.holds(self, loan: Loan, address: Int) -> Bool {
  loan_for(@direction) == loan and @span.has(address)
}

pub inline fn older(a: read Transfer?, b: read Transfer?) -> read Transfer? {
  first = a else return b
  second = b else return a
  if first.number < second.number { first } else { second }
}

// Transfers, oldest first.
pub type Queue { transfers: Deque<Transfer> = Deque() }

pub fn Queue.new() -> Queue { Queue {} }

pub inline fn Queue.is_empty(self) -> Bool { @transfers.is_empty() }

pub inline fn Queue.push(edit self, take transfer: Transfer) { @transfers.push_back(transfer) }

// Removes the transfer that has this number, which has to be there.
pub inline fn Queue.remove(edit self, number: Int) -> Transfer {
  for index in 0..@transfers.size {
    if @transfers[index].number == number { return @transfers.remove(index) }
  }

  panic("that transfer is running")
}

pub inline fn Queue.oldest_of(self, device: Str) -> read Transfer? {
  from self

  for transfer in @transfers {
    if transfer.device == device { return transfer }
  }

  none
}

pub inline fn Queue.oldest_with(self, loan: Loan) -> read Transfer? {
  for transfer in @transfers {
    if loan_for(transfer.direction) == loan { return transfer }
  }

  none
}
