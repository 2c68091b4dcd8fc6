// Lemmas for the claims of `release`.
part of release

proof fn one_pass(line: Line, direction: Direction, bytes: Mask) {
  spec now = line.after(if direction.writes { :end_write } else { :end_read }, bytes)
  spec written = if direction.writes { line.after(:mark_written, bytes) } else { line }
  claim now == written.after(release_of(direction), bytes & ~now.lent(loan_for(direction)))
}

proof fn nothing_is_released(
  start: Shadow,
  now: Shadow,
  ended: Transfer,
  moved: Span,
  whole: Span,
) {
  require every index: Int {
    now.line_at(index) == line_once_written(start, index, ended, moved, whole)
  }

  claim every index: Int {
    now.line_at(index) == line_once_ended(start, index, ended, moved, whole, now.line_at(index))
  } by {
    only_loans_are_released(
      now.line_at(index),
      ended.direction,
      start.grid().bytes_in(ended.span, index),
    )
  }
}

proof fn only_loans_are_released(line: Line, direction: Direction, bytes: Mask) {
  claim line == line.after(release_of(direction), bytes & ~line.lent(loan_for(direction)))
}

proof fn gap_is_released(
  start: Shadow,
  before: Shadow,
  now: Shadow,
  ended: Transfer,
  moved: Span,
  whole: Span,
  gap: Span,
) {
  require is_released(before, start, ended, moved, whole), gap.is_within(ended.span)
  require every index: Int {
    now.line_at(index)
      == before.line_at(index).after(release_of(ended.direction), start.grid().bytes_in(gap, index))
  }

  claim every index: Int {
    now.line_at(index) == line_once_ended(start, index, ended, moved, whole, now.line_at(index))
  } by {
    grid = start.grid()
    shadow.bytes_are_within(grid, gap, ended.span)
    written = line_once_written(start, index, ended, moved, whole)
    releases_add_up(
      written,
      before.line_at(index),
      ended.direction,
      grid.bytes_in(ended.span, index),
      grid.bytes_in(gap, index),
    )
  }
}

proof fn releases_add_up(start: Line, before: Line, direction: Direction, bytes: Mask, gap: Mask) {
  spec release = release_of(direction)
  spec now = before.after(release, gap)

  require before == start.after(release, bytes & ~before.lent(loan_for(direction))),
    gap & ~bytes == 0

  claim now == start.after(release, bytes & ~now.lent(loan_for(direction)))

  if direction.writes { writes_add_up(start, bytes & ~before.writing, bytes, gap) }
}

proof fn writes_add_up(start: Line, freed: Mask, bytes: Mask, gap: Mask) {
  require freed == bytes & ~(start.writing & ~freed), gap & ~bytes == 0

  spec now = start.after(:release_write, freed).after(:release_write, gap)
  claim now == start.after(:release_write, bytes & ~now.writing) by bits
}
