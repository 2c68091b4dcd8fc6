// Gives a finished transfer's bytes back to the processor, in the shadow. That's never a mistake,
// so nothing here reports.
part proofs/release

import ./line { Action, Line, Loan, Mask, is_lent_after }
import ./shadow { Grid, Shadow }
import ./span { Span }
import ./transfer { Direction, Transfer, loan_for, release_of }
import ./transfers { Transfers }

// Takes a finished transfer's bytes back, apart from those that one of the `others` still holds.
// `moved` are those that it got to.
internal inline fn release(edit lines: Shadow, ended: Transfer, moved: Span, others: Transfers) {
  proved require can_release(lines, ended, moved, others)
  claim lines.has_same_edges(old lines)
  claim is_released(lines, old lines, ended, moved, others.whole)
  claim every loan: Loan {
    every address: Int {
      lines.is_lent(loan, address)
        == ((old lines).is_lent(loan, address)
          and (others.is_lent(loan, address) or not ended.holds(loan, address)))
    }
  }

  Transfer { direction, span, .. } = ended
  if direction.writes and moved.size() > 0 {
    if moved.start != others.whole.start { lines.give_masks(moved.start, :pin) }
    if moved.end != others.whole.end { lines.give_masks(moved.end, :pin) }
  }

  spec pinned = lines
  prove every index: Int {
    pinned.line_at(index) == (old lines).line_at(index)
      .pinned_if(pins(pinned.grid(), index, ended, moved, others.whole))
  }

  proof shadow.same_loans(pinned, old lines)

  // The usual case takes one pass over the lines.
  if moved == span and others.is_empty() {
    if direction.writes {
      end(edit lines, :end_write, span)
    } else {
      end(edit lines, :end_read, span)
    }

    prove every index: Int {
      lines.line_at(index)
        == line_once_ended(old lines, index, ended, moved, others.whole, lines.line_at(index))
    } by {
      one_pass(pinned.line_at(index), direction, pinned.grid().bytes_in(span, index))
    }

    return
  }

  if direction.writes { end(edit lines, :mark_written, moved) }

  proof nothing_is_released(old lines, lines, ended, moved, others.whole)
  gaps = others.gaps(loan_for(direction), span)
  for done, gap in gaps {
    invariant lines.has_same_edges(old lines)
    invariant every loan: Loan {
      every address: Int {
        lines.is_lent(loan, address)
          == ((old lines).is_lent(loan, address)
            and not (loan == loan_for(direction) and gaps[..done].any(each => each.has(address))))
      }
    }

    spec before = lines

    // A gap ends where a transfer does, so a line that has only some of it has masks.
    prove gap.size() == 0 or (before.can_cut(gap.start) and before.can_cut(gap.end))
    end(edit lines, release_of(direction), gap)
    proof gap_is_released(old lines, before, lines, ended, moved, others.whole, gap)
  }
}

// Does an action that ends a transfer.
inline fn end(edit lines: Shadow, action: Action, bytes: Span) {
  proved require action is :end_read | :end_write | :mark_written | :release_write
  proved require every index: Int { lines.can_apply(index, action, bytes) }
  claim lines.has_same_edges(old lines)
  claim every index: Int {
    lines.line_at(index)
      == (old lines).line_at(index).after(action, lines.grid().bytes_in(bytes, index))
  }

  claim every loan: Loan {
    every address: Int {
      was_lent = (old lines).is_lent(loan, address)
      lines.is_lent(loan, address)
        == if bytes.has(address) { is_lent_after(action, loan, was_lent) } else { was_lent }
    }
  }

  lines.mark(action, bytes)
  proof shadow.ends_exactly(old lines, lines, action, bytes)
  proof shadow.loans_after(old lines, lines, action, bytes)
}

// The rest of this file defines the words that the claims use.

// The lines have masks wherever the transfer or one of the others starts or ends.
pub spec fn can_release(lines: Shadow, ended: Transfer, moved: Span, others: Transfers) -> Bool {
  ended.span.is_within(others.whole)
    and moved.start == ended.span.start
    and moved.end <= ended.span.end
    and (ended.span.size() == 0
      or (lines.can_cut(ended.span.start) and lines.can_cut(ended.span.end)))
    and every address: Int { not others.has_end_at(address) or lines.can_cut(address) }
}

// Whether a finished write's bytes start or end inside this line, other than at an end of their
// buffer.
pub spec fn pins(grid: Grid, index: Int, ended: Transfer, moved: Span, whole: Span) -> Bool {
  ended.direction.writes
    and moved.size() > 0
    and ((moved.start != whole.start and grid.splits(moved.start, index))
      or (moved.end != whole.end and grid.splits(moved.end, index)))
}

pub spec fn line_once_written(
  before: Shadow,
  index: Int,
  ended: Transfer,
  moved: Span,
  whole: Span,
) -> Line {
  grid = before.grid()
  pinned = before.line_at(index).pinned_if(pins(grid, index, ended, moved, whole))
  if ended.direction.writes {
    pinned.after(:mark_written, grid.bytes_in(moved, index))
  } else {
    pinned
  }
}

// What the rules make of a line when a transfer finishes. The bytes that it moved have been
// written, and its bytes are released, apart from those that are still lent in the line as it is
// `now`.
pub spec fn line_once_ended(
  before: Shadow,
  index: Int,
  ended: Transfer,
  moved: Span,
  whole: Span,
  now: Line,
) -> Line {
  freed = before.grid().bytes_in(ended.span, index) & ~now.lent(loan_for(ended.direction))
  line_once_written(before, index, ended, moved, whole).after(release_of(ended.direction), freed)
}

pub spec fn is_released(
  now: Shadow,
  before: Shadow,
  ended: Transfer,
  moved: Span,
  whole: Span,
) -> Bool {
  every index: Int {
    now.line_at(index) == line_once_ended(before, index, ended, moved, whole, now.line_at(index))
  }
}
