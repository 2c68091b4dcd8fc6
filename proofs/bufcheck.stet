// What a Checker's shadow and its buffers always agree on, and lemmas for the claims in
// bufcheck.stet.
part of bufcheck

spec fn counts_edges(shadow: Shadow, buffers: Buffers) -> Bool {
  every index: Int {
    shadow.edges_in(index) == buffers.edges_between(
      shadow.grid().start_of(index),
      shadow.grid().start_of(index) + shadow.line_size,
    )
  }
}

// A byte is marked as being read, or written, just while its buffer has such a transfer.
spec fn marks_loans(shadow: Shadow, buffers: Buffers) -> Bool {
  every loan: Loan {
    every address: Int {
      shadow.is_lent(loan, address) == buffers.is_lent(loan, address)
    }
  }
}

// A line has byte masks just while some buffer starts or ends inside it.
pub proof fn masks_are_for_shared_lines(checker: Checker, index: Int) {
  spec grid = checker.monitor.shadow.grid()
  claim checker.monitor.shadow.has_masks(index) == any id: Id<buffers.Entry> {
    checker.buffers.entry(id) is some(entry)
      and (grid.splits(entry.span.start, index) or grid.splits(entry.span.end, index))
  }

  buffers.edges_have_buffers(
    checker.buffers,
    grid.start_of(index),
    grid.start_of(index) + grid.line_size,
  )
}

// So a buffer can be lent and taken back without its neighbors.
internal proof fn can_lend(checker: Checker, buffer: Buffer, bytes: Span, action: Action) {
  require checker.buffers.entry(buffer.key())?.span == bytes
  claim every index: Int { checker.lines().can_apply(index, action, bytes) } by {
    masks_are_for_shared_lines(checker, index)
  }
}

// As buffers don't overlap, a byte's loans are those of the one buffer that it's in.
proof fn loans_follow(before: Buffers, now: Buffers, buffer: Buffer, bytes: Span) {
  require now.only_changed(before, buffer), now.entry(buffer.key())?.span == bytes
  claim every loan: Loan {
    every address: Int {
      if bytes.has(address) {
        now.entry(buffer.key())?.is_lent(loan) == now.is_lent(loan, address)
          and before.entry(buffer.key())?.is_lent(loan) == before.is_lent(loan, address)
      } else {
        now.is_lent(loan, address) == before.is_lent(loan, address)
      }
    }
  }
}

// A line only loses its masks with the last buffer in it, and no device has that one.
proof fn removal_keeps_loans(
  before: Checker,
  now: Shadow,
  rest: Buffers,
  buffer: Buffer,
  bytes: Span,
) {
  spec was = before.monitor.shadow
  spec grid = was.grid()

  require before.buffers.entry(buffer.key()) is some(entry)
    and entry.span == bytes
    and entry.transfers.all.is_empty()
  require rest.entry(buffer.key()) is none,
    every id: Id<buffers.Entry> {
      id == buffer.key() or rest.entry(id) == before.buffers.entry(id)
    }

  require now.grid() == grid, counts_edges(now, rest)
  require every index: Int {
    now.line_at(index) == was.line_at(index)
      or ((grid.splits(bytes.start, index) or grid.splits(bytes.end, index))
        and now.edges_in(index) == 0
        and now.line_at(index) == now.kept(index, was.line_at(index)))
  }

  claim marks_loans(now, rest)

  prove every index: Int {
    if (grid.splits(bytes.start, index) or grid.splits(bytes.end, index))
        and now.edges_in(index) == 0 {
      was.is_free(index)
    }
  } by {
    buffers.edges_have_buffers(rest, grid.start_of(index), grid.start_of(index) + grid.line_size)
    shadow.line_is_free(was, index)
  }

  shadow.loans_stay(was, now)
}

// While a buffer has a writer, the rules find a mistake in each access to any of its bytes.
internal proof fn touches_are_found(checker: Checker, buffer: Buffer) {
  require checker.entry(buffer) is some(entry) and entry.is_lent(:writing)
  claim buffer.size > 0
  claim every action: Action {
    every bytes: Span {
      if action is :load | :store | :start_read | :start_write | :start_update
          and max(bytes.start, buffer.address) < min(bytes.end, buffer.address + buffer.size) {
        checker.lines().finds(:touched_while_written, action, bytes)
      }
    }
  } by {
    if action is :load | :store | :start_read | :start_write | :start_update
        and max(bytes.start, buffer.address) < min(bytes.end, buffer.address + buffer.size) {
      prove checker.buffers.is_lent(:writing, max(bytes.start, buffer.address))
      shadow.touch_is_found(checker.lines(), action, bytes, max(bytes.start, buffer.address))
    }
  }
}

// So only a write that has started can end, as the laws for one line assume.
internal proof fn writes_are_marked(checker: Checker, buffer: Buffer, index: Int) {
  claim if checker.entry(buffer) is some(entry) and entry.is_lent(:writing) {
    checker.lines().grid().bytes_in(entry.span, index) & ~checker.lines().line_at(index).writing
      == 0
  }

  if checker.entry(buffer) is some(entry) and entry.is_lent(:writing) {
    prove every address in entry.span.start..entry.span.end {
      checker.buffers.is_lent(:writing, address)
    }

    shadow.span_is_lent(checker.lines(), :writing, entry.span, index)
  }
}

internal proof fn only_writes_are_marked(checker: Checker, buffer: Buffer, index: Int) {
  claim if checker.entry(buffer) is some(entry) and not entry.is_lent(:writing) {
    checker.lines().grid().bytes_in(entry.span, index) & checker.lines().line_at(index).writing == 0
  }

  if checker.entry(buffer) is some(entry) and not entry.is_lent(:writing) {
    loans_follow(checker.buffers, checker.buffers, buffer, entry.span)
    shadow.span_is_not_lent(checker.lines(), :writing, entry.span, index)
  }
}

internal proof fn buffers_are_apart(checker: Checker, buffer: Buffer, other: Buffer) {
  claim if buffer != other
      and checker.entry(buffer) is some(a)
      and checker.entry(other) is some(b) {
    not a.span.overlaps(b.span)
  }
}
