// One running transfer. transfers.stet keeps all those of a buffer.
import ./line { Action, Loan }
import ./span { Span }

// What a device does with a buffer's bytes. An update reads them and writes them.
pub table Direction | writes: Bool {
  read              | false
  write             | true
  update            | true
}

pub table loan_for(direction: Direction) -> Loan {
  :read             => :reading
  :write or :update => :writing
}

pub table start_of(direction: Direction) -> Action {
  :read   => :start_read
  :write  => :start_write
  :update => :start_update
}

pub table release_of(direction: Direction) -> Action {
  :read             => :end_read
  :write or :update => :release_write
}

// A transfer holds the bytes of its span. An older one has a lower number.
pub data Transfer { device: Text, direction: Direction, span: Span, number: Int }

pub spec fn Transfer.holds(self, loan: Loan, address: Int) -> Bool {
  loan_for(@direction) == loan and @span.has(address)
}

pub spec fn Transfer.holds_any(self, loan: Loan, bytes: Span) -> Bool {
  loan_for(@direction) == loan and @span.overlaps(bytes)
}
