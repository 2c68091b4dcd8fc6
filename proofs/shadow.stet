// Lemmas for the claims in shadow.stet.
part of shadow

proof fn only_splits(grid: Grid, address: Int, index: Int) {
  require grid.line_size >= 1, grid.memory.start % grid.line_size == 0
  require grid.has(index, address), address % grid.line_size != 0
  claim every other: Int { grid.splits(address, other) == (other == index) }
}

// Whether `apply`, which started from `before`, has dealt with this line.
spec fn Shadow.is_done(
  self,
  before: Shadow,
  index: Int,
  action: Action,
  span: Span,
  found: [Problem],
  was_needed: Bool,
) -> Bool {
  @follows_rules(before, index, action, span)
    and (was_needed or action is not :flush or not before.line_needs_flush(index, span))
    and every problem: Problem {
      found.has(problem) or not before.line_has(index, problem, action, span)
    }
}

spec fn is_marked(marks: state.Group, place: Int) -> Bool {
  0 <= place < 8 and byte_of(marks, place) != 0
}

proof fn first_mark(marks: state.Group, place: Int) {
  require marks != 0, place == marks.trailing_zeros()
  require every k in 0..8 { byte_of(marks, k) is 0 | 0xff }
  claim 0 <= place < 64 and is_marked(marks, place / 8)
  claim every k in 0..8 {
    byte_of(marks & ~(u64(0xff) <<% place), k) == if k == place / 8 { 0 } else { byte_of(marks, k) }
  } by bits
}

proof fn covered_lines(grid: Grid, span: Span, first: Int, last: Int) {
  require 1 <= grid.line_size <= 64, span.start < span.end
  require grid.has(first, span.start), grid.has(last, span.end - 1)
  claim first <= last
  claim every index: Int {
    (grid.bytes_in(span, index) != 0) == (first <= index <= last)
  }
}

// Whether the rules find nothing wrong in this line, which has no masks, and make these bits of it.
spec fn is_stepped(shadow: Shadow, index: Int, action: Action, span: Span, bits: u8) -> Bool {
  require 0 <= index < shadow.states.size

  bits < state.has_masks
    and not shadow.shared_lines.has(index)
    and (not shadow.can_apply(index, action, span)
      or shadow.line_after(index, action, span)
        == state.unpack(bits, byte_mask(0, shadow.line_size)))
    and shadow.line_needs_flush(index, span) == state.has_dirty(shadow.states[index])
    and every problem: Problem { not shadow.line_has(index, problem, action, span) }
}

proof fn calm_line(shadow: Shadow, index: Int, action: Action, span: Span) {
  require 0 <= index < shadow.states.size, shadow.states[index] & state.alarms(action) == 0
  require shadow.grid().bytes_in(span, index) != 0
  claim is_stepped(
    shadow,
    index,
    action,
    span,
    u8.wrap(state.after_calm(shadow.states[index], action)),
  )

  before = shadow.states[index]
  whole = byte_mask(0, shadow.line_size)
  bytes = shadow.grid().bytes_in(span, index)
  prove before < state.has_masks and not shadow.shared_lines.has(index)
  prove shadow.line_at(index) == state.unpack(before, whole)
  calm_bits(before, action, bytes, whole)
  if shadow.can_apply(index, action, span) {
    state.shortcuts_follow_the_rules(before, action, bytes, whole)
  }
}

proof fn calm_bits(before: u8, action: Action, bytes: Mask, whole: Mask) {
  require before < state.has_masks, before & state.alarms(action) == 0, whole != 0
  claim u8.wrap(state.after_calm(before, action)) < state.has_masks by { cases action }
  claim every problem: Problem {
    state.unpack(before, whole).at_risk(problem, action, bytes) == 0
  } by {
    cases action
  }

  claim state.has_dirty(before) == state.unpack(before, whole).needs_flush(bytes)
}

// What `step_calm` does to each byte of a group, where the action covers those in `first..end`.
proof fn stepped_group(group: state.Group, first: Int, end: Int, action: Action) {
  require 0 <= first < end <= 8

  spec covered = byte_mask(8 * first, 8 * end)
  spec alarmed = state.alarmed(group, action) & covered
  spec calm = covered & ~alarmed
  claim every k in 0..8 {
    byte_of(alarmed, k)
      == if first <= k < end and byte_of(group, k) & state.alarms(action) != 0 { 0xff } else { 0 }
  } by bits

  claim every k in 0..8 {
    byte_of((group & ~calm) | (state.after_calm(group, action) & calm), k)
      == if first <= k < end and byte_of(alarmed, k) == 0 {
        u8.wrap(state.after_calm(byte_of(group, k), action))
      } else {
        byte_of(group, k)
      }
  } by bits

  claim state.has_dirty(group & calm) == any k in 0..8 {
    first <= k < end and byte_of(alarmed, k) == 0 and state.has_dirty(byte_of(group, k))
  } by bits
}
