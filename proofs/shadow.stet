// Lemmas for the claims in shadow.stet.
part of shadow

proof fn only_splits(grid: Grid, address: Int, index: Int) {
  require grid.line_size >= 1, grid.memory.start % grid.line_size == 0
  require grid.has(index, address), address % grid.line_size != 0
  claim every other: Int { grid.splits(address, other) == (other == index) }

  // Without these steps, an importer's search for this proof reaches its limit.
  proof {
    prove grid.start_of(index) == (grid.memory.start / grid.line_size + index) * grid.line_size
    multiple_leaves_nothing(grid.memory.start / grid.line_size + index, grid.line_size)
    prove grid.splits(address, index)
    prove every other: Int {
      if grid.has(other, address) { other == index }
    } by {
      one_line(grid, address, index, other)
    }
  }
}

proof fn multiple_leaves_nothing(count: Int, size: Int) {
  require size >= 1
  claim count * size % size == 0
}

// Whether `apply`, which started from `before`, has dealt with this line.
spec fn Shadow.is_done(
  self,
  before: Shadow,
  index: Int,
  action: Action,
  span: Span,
  found: [Problem],
  was_needed: Bool,
) -> Bool {
  @follows_rules(before, index, action, span)
    and (was_needed or action is not :flush or not before.line_needs_flush(index, span))
    and every problem: Problem {
      found.has(problem) or not before.line_has(index, problem, action, span)
    }
}

spec fn is_marked(marks: state.Group, place: Int) -> Bool {
  0 <= place < 8 and byte_of(marks, place) != 0
}

proof fn first_mark(marks: state.Group, place: Int) {
  require marks != 0, place == marks.trailing_zeros()
  require every k in 0..8 { byte_of(marks, k) is 0 | 0xff }
  claim 0 <= place < 64 and is_marked(marks, place / 8)
  claim every k in 0..8 {
    byte_of(marks & ~(u64(0xff) <<% place), k) == if k == place / 8 { 0 } else { byte_of(marks, k) }
  } by bits
}

proof fn covered_lines(grid: Grid, span: Span, first: Int, last: Int) {
  require 1 <= grid.line_size <= 64, span.start < span.end
  require grid.has(first, span.start), grid.has(last, span.end - 1)
  claim first <= last
  claim every index: Int {
    (grid.bytes_in(span, index) != 0) == (first <= index <= last)
  }
}

// Whether the rules find nothing wrong in this line, which has no masks, and make these bits of it.
spec fn is_stepped(shadow: Shadow, index: Int, action: Action, span: Span, bits: u8) -> Bool {
  require 0 <= index < shadow.states.size

  bits < state.has_masks
    and not shadow.shared_lines.has(index)
    and (not shadow.can_apply(index, action, span)
      or shadow.kept(index, shadow.line_by_rules(index, action, span))
        == state.unpack(bits, byte_mask(0, shadow.line_size)))
    and shadow.line_needs_flush(index, span) == state.has_dirty(shadow.states[index])
    and every problem: Problem { not shadow.line_has(index, problem, action, span) }
}

proof fn calm_line(shadow: Shadow, index: Int, action: Action, span: Span) {
  require 0 <= index < shadow.states.size, shadow.states[index] & state.alarms(action) == 0
  require shadow.grid().bytes_in(span, index) != 0
  claim is_stepped(
    shadow,
    index,
    action,
    span,
    u8.wrap(state.after_calm(shadow.states[index], action)),
  )

  before = shadow.states[index]
  whole = byte_mask(0, shadow.line_size)
  bytes = shadow.grid().bytes_in(span, index)
  calm_bits(before, action, bytes, whole)
  if shadow.can_apply(index, action, span) {
    state.shortcuts_follow_the_rules(before, action, bytes, whole)
  }
}

proof fn calm_bits(before: u8, action: Action, bytes: Mask, whole: Mask) {
  require before < state.has_masks, before & state.alarms(action) == 0, whole != 0
  claim u8.wrap(state.after_calm(before, action)) < state.has_masks
  claim every problem: Problem {
    state.unpack(before, whole).at_risk(problem, action, bytes) == 0
  }

  claim state.has_dirty(before) == state.unpack(before, whole).needs_flush(bytes)
}

// What `step_calm` does to each byte of a group, where the action covers those in `first..end`.
proof fn stepped_group(group: state.Group, first: Int, end: Int, action: Action) {
  require 0 <= first < end <= 8

  spec covered = byte_mask(8 * first, 8 * end)
  spec alarmed = state.alarmed(group, action) & covered
  spec calm = covered & ~alarmed
  claim every k in 0..8 {
    byte_of(alarmed, k)
      == if first <= k < end and byte_of(group, k) & state.alarms(action) != 0 { 0xff } else { 0 }
  } by bits

  claim every k in 0..8 {
    byte_of((group & ~calm) | (state.after_calm(group, action) & calm), k)
      == if first <= k < end and byte_of(alarmed, k) == 0 {
        u8.wrap(state.after_calm(byte_of(group, k), action))
      } else {
        byte_of(group, k)
      }
  } by bits

  claim state.has_dirty(group & calm) == any k in 0..8 {
    first <= k < end and byte_of(alarmed, k) == 0 and state.has_dirty(byte_of(group, k))
  } by bits
}

// An action only changes the loans of its own bytes, even in a line that has no masks.
pub proof fn loans_after(before: Shadow, now: Shadow, action: Action, span: Span) {
  require now.is_after(before, action, span),
    every index: Int { before.can_apply(index, action, span) }
  require action is not :invalidate
    or every index: Int { before.edges_in(index) > 0 or before.is_even(index) }
  claim every loan: Loan {
    every address: Int {
      now.is_lent(loan, address)
        == if span.has(address) {
          is_lent_after(action, loan, before.is_lent(loan, address))
        } else {
          before.is_lent(loan, address)
        }
    }
  } by {
    loan_after(before, now, action, span, loan, address)
  }

  claim every index: Int {
    now.line_at(index) == now.kept(index, before.line_by_rules(index, action, span))
  }
}

proof fn loan_after(
  before: Shadow,
  now: Shadow,
  action: Action,
  span: Span,
  loan: Loan,
  address: Int,
) {
  require now.is_after(before, action, span),
    every index: Int { before.can_apply(index, action, span) }
  require action is not :invalidate
    or every index: Int { before.edges_in(index) > 0 or before.is_even(index) }
  claim now.is_lent(loan, address)
    == if span.has(address) {
      is_lent_after(action, loan, before.is_lent(loan, address))
    } else {
      before.is_lent(loan, address)
    }

  grid = before.grid()
  index = grid.index_of(address)
  offset = address - grid.start_of(index)
  line = before.line_at(index)
  bytes = grid.bytes_in(span, index)
  whole = byte_mask(0, before.line_size)
  bytes_in_has(grid, span, index, offset)
  prove now.line_at(index) == before.kept(index, before.line_by_rules(index, action, span))
  line_is_kept(before, index)
  prove now.line_at(index)
    == if bytes == 0 { line } else { before.kept(index, line.after(action, bytes)) }
  bit_after(line, action, bytes, loan, offset)
  if bytes != 0 and before.edges_in(index) == 0 and not line.after(action, bytes).is_pinned {
    whole_after(line, action, bytes, loan, whole)
  }
}

proof fn bytes_in_has(grid: Grid, span: Span, index: Int, offset: Int) {
  require 0 <= offset < grid.line_size <= max_line_size
  claim has_bit(grid.bytes_in(span, index), offset) == span.has(grid.start_of(index) + offset)
}

proof fn bit_after(line: Line, action: Action, bytes: Mask, loan: Loan, offset: Int) {
  require 0 <= offset < 64

  spec was_lent = has_bit(line.lent(loan), offset)
  claim has_bit(line.after(action, bytes).lent(loan), offset)
    == if has_bit(bytes, offset) { is_lent_after(action, loan, was_lent) } else { was_lent }
}

proof fn whole_after(line: Line, action: Action, bytes: Mask, loan: Loan, whole: Mask) {
  require line.lent(loan) == 0 or line.lent(loan) == whole
  require bytes == whole or action is :load | :store | :flush | :invalidate

  spec next = line.after(action, bytes)
  claim state.unpack(state.pack(next, whole), whole).lent(loan) == next.lent(loan)

  packs_evenly(next, loan, whole)
}

// Whether devices have all of a line or none of it, in each way, so that it needs no masks for
// that.
pub spec fn Shadow.is_even(self, index: Int) -> Bool {
  every loan: Loan {
    lent = @line_at(index).lent(loan)
    lent == 0 or lent == byte_mask(0, @line_size)
  }
}

// Such a line's loans are the same once it loses its masks.
pub proof fn loans_stay(before: Shadow, now: Shadow) {
  require now.grid() == before.grid()
  require every index: Int {
    now.line_at(index) == now.kept(index, before.line_at(index))
      and (now.edges_in(index) > 0 or before.is_even(index))
  }

  claim now.has_same_loans(before)

  prove every loan: Loan {
    every index: Int {
      now.line_at(index).lent(loan) == before.line_at(index).lent(loan)
    }
  } by {
    if now.edges_in(index) <= 0 {
      packs_evenly(before.line_at(index), loan, byte_mask(0, before.line_size))
    }
  }
}

proof fn packs_evenly(line: Line, loan: Loan, whole: Mask) {
  require line.lent(loan) == 0 or line.lent(loan) == whole
  claim state.unpack(state.pack(line, whole), whole).lent(loan) == line.lent(loan)
}

pub spec fn Shadow.has_same_loans(self, other: Shadow) -> Bool {
  @grid() == other.grid() and every loan: Loan {
    every index: Int {
      @line_at(index).lent(loan) == other.line_at(index).lent(loan)
    }
  }
}

pub proof fn same_loans(a: Shadow, b: Shadow) {
  require a.has_same_loans(b)
  claim every loan: Loan {
    every address: Int { a.is_lent(loan, address) == b.is_lent(loan, address) }
  }
}

pub proof fn line_is_even(shadow: Shadow, index: Int) {
  require every loan: Loan {
    every a: Int {
      every b: Int {
        if shadow.grid().has(index, a) and shadow.grid().has(index, b) {
          shadow.is_lent(loan, a) == shadow.is_lent(loan, b)
        }
      }
    }
  }

  spec whole = byte_mask(0, shadow.line_size)
  claim every loan: Loan {
    shadow.line_at(index).lent(loan) == 0 or shadow.line_at(index).lent(loan) == whole
  } by {
    lent = shadow.line_at(index).lent(loan)
    line_is_within(shadow, index)
    if lent != 0 and lent != whole {
      prove lent & ~whole == 0 and 0 <= index < shadow.states.size
      first_loan(shadow, index, loan, lent)
      first_loan(shadow, index, loan, whole & ~lent)
    }
  }
}

// The first of some of a line's bytes is lent just if its bit is set.
proof fn first_loan(shadow: Shadow, index: Int, loan: Loan, bytes: Mask) {
  spec address = shadow.grid().start_of(index) + bytes.trailing_zeros()
  spec lent = shadow.line_at(index).lent(loan)

  require 0 <= index < shadow.states.size, bytes != 0, bytes & ~byte_mask(0, shadow.line_size) == 0

  claim 0 <= address < 1 << 57 and shadow.grid().has(index, address)
  claim bytes & ~lent != 0 or shadow.is_lent(loan, address)
  claim bytes & lent != 0 or not shadow.is_lent(loan, address)

  one_line(shadow.grid(), address, index, shadow.grid().index_of(address))
}

// Taking bytes back loses nothing in a line that has no masks, since it's done to all of them.
pub proof fn ends_exactly(before: Shadow, now: Shadow, action: Action, span: Span) {
  require action is :end_read | :end_write | :mark_written | :release_write
  require now.is_after(before, action, span),
    every index: Int { before.can_apply(index, action, span) }
  claim every index: Int {
    now.line_at(index) == before.line_at(index).after(action, before.grid().bytes_in(span, index))
  } by {
    whole = byte_mask(0, before.line_size)
    bytes = before.grid().bytes_in(span, index)
    prove now.line_at(index) == before.kept(index, before.line_by_rules(index, action, span))
    line_is_kept(before, index)
    if bytes != 0 and before.edges_in(index) == 0 and not before.line_at(index).is_pinned {
      prove bytes == whole and not before.shared_lines.has(index)
      ends_whole(before.states.get(index) else 0, action, whole)
    }
  }
}

proof fn ends_whole(bits: u8, action: Action, whole: Mask) {
  require action is :end_read | :end_write | :mark_written | :release_write

  spec next = state.unpack(bits, whole).after(action, whole)
  claim state.unpack(state.pack(next, whole), whole) == next
}

proof fn one_line(grid: Grid, address: Int, index: Int, other: Int) {
  require grid.has(index, address), grid.has(other, address)
  claim index == other
}

// A line that has no masks loses nothing by being packed again.
pub proof fn lines_are_kept(shadow: Shadow) {
  claim every index: Int {
    shadow.kept(index, shadow.line_at(index)) == shadow.line_at(index)
  } by {
    line_is_kept(shadow, index)
  }
}

proof fn line_is_kept(shadow: Shadow, index: Int) {
  claim shadow.kept(index, shadow.line_at(index)) == shadow.line_at(index)

  repacks(shadow.states.get(index) else 0, byte_mask(0, shadow.line_size))
}

proof fn repacks(bits: u8, whole: Mask) {
  claim state.unpack(state.pack(state.unpack(bits, whole), whole), whole)
    == state.unpack(bits, whole)
}

pub proof fn touch_is_found(shadow: Shadow, action: Action, span: Span, address: Int) {
  require shadow.is_lent(:writing, address), span.has(address)
  require action is :load | :store | :start_read | :start_write | :start_update
  claim shadow.finds(:touched_while_written, action, span)
}

pub proof fn span_is_lent(shadow: Shadow, loan: Loan, span: Span, index: Int) {
  require every address in span.start..span.end { shadow.is_lent(loan, address) }
  claim shadow.grid().bytes_in(span, index) & ~shadow.line_at(index).lent(loan) == 0

  grid = shadow.grid()
  bytes = grid.bytes_in(span, index)
  lent = shadow.line_at(index).lent(loan)
  if bytes & ~lent != 0 {
    offset = (bytes & ~lent).trailing_zeros()
    address = grid.start_of(index) + offset
    prove has_bit(bytes, offset) and not has_bit(lent, offset)
    bytes_in_has(grid, span, index, offset)
    one_line(grid, address, index, grid.index_of(address))
    unfold shadow.is_lent(loan, address)
  }
}

pub proof fn span_is_not_lent(shadow: Shadow, loan: Loan, span: Span, index: Int) {
  require every address in span.start..span.end { not shadow.is_lent(loan, address) }
  claim shadow.grid().bytes_in(span, index) & shadow.line_at(index).lent(loan) == 0

  grid = shadow.grid()
  bytes = grid.bytes_in(span, index)
  lent = shadow.line_at(index).lent(loan)
  if bytes & lent != 0 {
    offset = (bytes & lent).trailing_zeros()
    address = grid.start_of(index) + offset
    prove has_bit(bytes, offset) and has_bit(lent, offset)
    bytes_in_has(grid, span, index, offset)
    one_line(grid, address, index, grid.index_of(address))
    unfold shadow.is_lent(loan, address)
  }
}

pub proof fn line_is_within(shadow: Shadow, index: Int) {
  claim shadow.line_at(index).is_within(byte_mask(0, shadow.line_size))
}

pub proof fn bytes_are_within(grid: Grid, part: Span, span: Span) {
  require 1 <= grid.line_size <= max_line_size, part.is_within(span)
  claim every index: Int {
    grid.bytes_in(part, index) & ~grid.bytes_in(span, index) == 0
  }
}

pub proof fn compare_bytes(grid: Grid, a: Span, b: Span, index: Int) {
  require 1 <= grid.line_size <= max_line_size
  claim a.overlaps(b) or grid.bytes_in(a, index) & grid.bytes_in(b, index) == 0
}

pub proof fn spans_meet(grid: Grid, a: Span, b: Span, index: Int, address: Int) {
  require 1 <= grid.line_size <= max_line_size
  require grid.has(index, address), a.has(address), b.has(address)
  claim grid.bytes_in(a, index) & grid.bytes_in(b, index) != 0

  // Both masks have that address's bit.
  bytes_in_has(grid, a, index, address - grid.start_of(index))
  bytes_in_has(grid, b, index, address - grid.start_of(index))  // The same goes for b.
}
