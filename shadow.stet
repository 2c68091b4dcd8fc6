// The state of every line of memory: a byte each, and masks for the lines that buffers or parts
// share.
part proofs/shadow

import ./line { Action, Line, Loan, Mask, is_lent_after, line_stays_within }
import ./problem { Problem }
import ./span { Span, Window }
import ./state

// A mask has a bit for each byte of a line.
pub const max_line_size = 64

pub type Shadow {
  pub readonly memory: Span,
  pub readonly line_size: Int,
  // The line size's logarithm.
  shift: Int,
  // Padded to whole groups of eight.
  states: List<u8>,
  // The lines whose state is `has_masks`, by their index in `states`.
  shared_lines: Map<Int, SharedLine> = Map(),
} where 1 <= line_size <= max_line_size and 0 <= shift <= 6
  claim @line_size == 1 << @shift
  // There's a byte for each line, and no more than the padding besides.
  claim (@states.size - 8) * @line_size < @memory.size() <= @states.size * @line_size
  claim @memory.start % @line_size == 0 and @memory.end % @line_size == 0
  claim every index, bits in @states {
    bits <= state.has_masks and (bits == state.has_masks) == @shared_lines.has(index)
  }
  claim every index, entry in @shared_lines {
    0 <= index < @states.size
      and (entry.edges > 0 or entry.line.is_pinned)
      and entry.line.is_within(byte_mask(0, @line_size))
  }

// `edges` counts the starts and ends of buffers and running parts that fall inside the line.
data SharedLine { line: Line, edges: Size }

// Where a line is, how it was before an action, and the bytes of it that the action was done to.
pub data Touch { span: Span, line: Line, bytes: Mask }

// The problems of the lines that `apply` has passed to its callback so far. Only proofs see it.
pub type Found = ProofOnly<List<Problem>>

pub fn Shadow.new(memory: Span, line_size: Int) -> Shadow {
  require 1 <= line_size <= max_line_size, line_size.is_power_of_two()
  require memory.start % line_size == 0, memory.end % line_size == 0
  claim result.memory == memory and result.line_size == line_size
  claim every index: Int {
    result.line_at(index) == Line {} and result.edges_in(index) == 0
  }

  claim every loan: Loan {
    every address: Int { not result.is_lent(loan, address) }
  }

  states = List.filled((memory.size() / line_size).round_up(8), u8(0))
  Shadow { memory, line_size, shift: line_size.trailing_zeros(), states }
}

pub fn Shadow.masked_lines(self) -> Size { @shared_lines.size }

// Whether a load of these bytes would get `uninvalidated_load`.
pub fn Shadow.lacks_invalidation(self, span: Span) -> Bool {
  claim result == @finds(:uninvalidated_load, :load, span)

  if span.size() == 0 { return false }
  first = @index_of(span.start)
  last = @index_of(span.end - 1)
  proof covered_lines(@grid(), span, first, last)
  for index in first..last + 1 {
    invariant every done in first..index { not @line_has(done, :uninvalidated_load, :load, span) }

    if @states[index] & state.alarms(:load) == 0 {
      proof calm_line(self, index, :load, span)
      continue
    }

    line = @shared_lines.get(index)?.line else state.unpack(@states[index], @whole())
    address = @memory.start + (index << @shift)
    bytes = @mask_of(span, address)
    prove address == @grid().start_of(index)
    prove line == @line_at(index) and bytes == @grid().bytes_in(span, index)
    if line.at_risk(:uninvalidated_load, :load, bytes) != 0 {
      prove @line_has(index, :uninvalidated_load, :load, span)
      return true
    }
  }

  false
}

// Records the two ends of a buffer or a running part.
pub fn Shadow.add_edges(edit self, span: Span) {
  claim @has_more_edges(old self, span, 1)
  claim every index: Int { @line_at(index) == (old self).line_at(index) }

  @give_masks(span.start, :edge)
  @give_masks(span.end, :edge)
}

// Undoes `add_edges`.
pub fn Shadow.remove_edges(edit self, span: Span) {
  claim @has_more_edges(old self, span, -1)
  claim every index: Int { @line_at(index) == @kept(index, (old self).line_at(index)) }

  proof lines_are_kept(self)
  @remove_edge(span.start)
  @remove_edge(span.end)
}

// Why a line has masks. An edge keeps them until it's removed, and a pin until the line is next
// invalidated.
pub type Reason = edge | pin

// If this address is inside a line, that has masks for one more reason.
pub inline fn Shadow.give_masks(edit self, address: Int, reason: Reason) {
  claim @grid() == (old self).grid()
  claim every index: Int {
    @edges_in(index)
      == (old self).edges_in(index) + Int(reason is :edge and @grid().splits(address, index))
  }

  claim every index: Int {
    @line_at(index)
      == (old self).line_at(index).pinned_if(reason is :pin and @grid().splits(address, index))
  }

  if address % @line_size == 0 { return }
  index = @index_of(address)
  proof only_splits(@grid(), address, index)
  if edit @shared_lines.get(index) is some(entry) {
    if reason is :edge { entry.edges += 1 } else { entry.line.is_pinned = true }
    return
  }

  line = Line { ..state.unpack(@states[index], @whole()), is_pinned: reason is :pin }
  @shared_lines[index] = SharedLine { line, edges: Int(reason is :edge) }
  @states[index] = state.has_masks
}

// Takes a line's masks away, and keeps what its few bits can say of `line`.
inline fn Shadow.take_masks(edit self, index: Int, line: Line) {
  @states[index] = state.pack(line, @whole())
  _ = @shared_lines.swap_remove(index)
}

// A line's masks go with its last edge, unless it's pinned.
fn Shadow.remove_edge(edit self, address: Int) {
  claim @grid() == (old self).grid()
  claim every index: Int {
    @edges_in(index) == (old self).edges_in(index) - Int(@grid().splits(address, index))
  }

  claim every index: Int {
    @line_at(index)
      == if @grid().splits(address, index) {
        @kept(index, (old self).line_at(index))
      } else {
        (old self).line_at(index)
      }
  }

  if address % @line_size == 0 { return }
  index = @index_of(address)
  proof only_splits(@grid(), address, index)
  edit entry = @shared_lines.get(index) else panic("the edge was added")
  if entry.edges > 1 or entry.line.is_pinned {
    entry.edges -= 1
  } else {
    @take_masks(index, entry.line)
  }
}

// Does an action to a span of memory, and calls `on_problem` for each line where that's a mistake,
// in order of address. Returns true if the action is a flush, and some line needed it.
pub inline fn Shadow.apply(
  edit self,
  action: Action,
  span: Span,
  edit found: Found,
  on_problem: fn(Touch),
) -> Bool {
  claim @is_after(old self, action, span)

  claim every problem: Problem {
    found.has(problem) == (old self).finds(problem, action, span)
  }

  claim result == (action is :flush and (old self).needs_flush(span))

  proof lines_are_kept(self)
  found = proof_only([])
  if span.size() == 0 { return false }
  first = @index_of(span.start)
  last = @index_of(span.end - 1)
  proof covered_lines(@grid(), span, first, last)

  // Most calls are a load or a store in one calm line.
  before = @states[first]
  if first == last and before & state.alarms(action) == 0 {
    proof calm_line(old self, first, action, span)
    after = u8.wrap(state.after_calm(before, action))
    if after != before { @states[first] = after }
    return action is :flush and state.has_dirty(before)
  }

  var was_needed = false
  for at in (first & ~7)..last + 1 by 8 {
    invariant @has_same_edges(old self)
    invariant every index: Int {
      if index < at {
        @is_done(old self, index, action, span, found, was_needed)
      } else {
        @line_at(index) == (old self).line_at(index)
      }
    }

    invariant every problem in found { (old self).finds(problem, action, span) }
    invariant not was_needed or (action is :flush and (old self).needs_flush(span))

    (to_visit, had_dirty) = @step_calm(at, first, last, action, span)
    if action is :flush and had_dirty { was_needed = true }

    var alarmed = to_visit
    while alarmed != 0 {
      invariant @has_same_edges(old self)
      invariant every k in 0..8 {
        byte_of(alarmed, k) == 0 or (byte_of(alarmed, k) == 0xff and first <= at + k <= last)
      }

      invariant every index: Int {
        if index < at + 8 and not is_marked(alarmed, index - at) {
          @is_done(old self, index, action, span, found, was_needed)
        } else {
          @line_at(index) == (old self).line_at(index)
        }
      }

      invariant every problem in found { (old self).finds(problem, action, span) }
      invariant not was_needed or (action is :flush and (old self).needs_flush(span))
      decreases alarmed

      place = alarmed.trailing_zeros()
      proof first_mark(alarmed, place)
      alarmed &= ~(u64(0xff) <<% place)
      index = at + place / 8
      address = @memory.start + (index << @shift)
      bytes = @mask_of(span, address)
      prove address == @grid().start_of(index)
      prove bytes == (old self).grid().bytes_in(span, index) and bytes != 0
      prove @line_at(index) == (old self).line_at(index)
      line = @step(index, action, bytes)
      if action is :flush and line.needs_flush(bytes) { was_needed = true }
      if line.has_problem(action, bytes) {
        on_problem(Touch { span: Span { start: address, end: address + @line_size }, line, bytes })
        found = proof_only(found + line.problems(action, bytes))
      }

      prove @is_done(old self, index, action, span, found, was_needed)
    }
  }

  was_needed
}

// Does an action that's never a mistake.
pub inline fn Shadow.mark(edit self, action: Action, span: Span) {
  claim @is_after(old self, action, span)

  var found: Found = proof_only([])
  _ = @apply(action, span, edit found, _ => panic("{action} has no problems"))
}

// Does an action to the calm lines, from `first` to `last`, of the group that starts at `at`.
// Returns a mark for each of those lines that isn't calm, and whether a calm one was dirty.
inline fn Shadow.step_calm(
  edit self,
  at: Int,
  first: Int,
  last: Int,
  action: Action,
  _span: Span,
) -> (state.Group, Bool) {
  proved require first - 8 < at <= last, first <= last
  proved require every index: Int {
    (@grid().bytes_in(_span, index) != 0) == (first <= index <= last)
  }

  claim @has_same_edges(old self)
  claim every k in 0..8 {
    byte_of(result.0, k) == 0 or (byte_of(result.0, k) == 0xff and first <= at + k <= last)
  }

  claim every index: Int {
    if at <= index < at + 8 and not is_marked(result.0, index - at) {
      @follows_rules(old self, index, action, _span)
        and (not (old self).line_needs_flush(index, _span) or result.1)
        and every problem: Problem { not (old self).line_has(index, problem, action, _span) }
    } else {
      @line_at(index) == (old self).line_at(index)
    }
  }

  claim not result.1 or any index in at..at + 8 { (old self).line_needs_flush(index, _span) }

  group = @states.load_le64(at)
  covered = byte_mask(8 * max(first - at, 0), 8 * min(last + 1 - at, 8))
  alarmed = state.alarmed(group, action) & covered
  calm = covered & ~alarmed
  @states.store_le64(at, (group & ~calm) | (state.after_calm(group, action) & calm))
  proof {
    lines_are_kept(old self)
    loaded_word_has_bytes((old self).states, at)
    stepped_group(group, max(first - at, 0), min(last + 1 - at, 8), action)
    prove every index in at..at + 8 {
      is_marked(alarmed, index - at)
        == (first <= index <= last and (old @states)[index] & state.alarms(action) != 0)
    }

    prove every index in 0..@states.size {
      @states[index]
        == if at <= index < at + 8
            and first <= index <= last
            and not is_marked(alarmed, index - at) {
              u8.wrap(state.after_calm((old @states)[index], action))
            } else {
              (old @states)[index]
            }
    }

    prove every index in at..at + 8 {
      if first <= index <= last and not is_marked(alarmed, index - at) {
        is_stepped(old self, index, action, _span, @states[index])
      }
    } by {
      calm_line(old self, index, action, _span)
    }

    prove state.has_dirty(group & calm) == any index in at..at + 8 {
      first <= index <= last
        and not is_marked(alarmed, index - at)
        and state.has_dirty((old @states)[index])
    }
  }

  (alarmed, state.has_dirty(group & calm))
}

// Does an action to one line by the full rules, and returns the line as it was before.
inline fn Shadow.step(edit self, index: Int, action: Action, bytes: Mask) -> Line {
  proved require bytes & ~byte_mask(0, @line_size) == 0
  claim @has_same_edges(old self)
  claim result == (old self).line_at(index) and result.is_within(byte_mask(0, @line_size))
  claim @line_at(index) == (old self).kept(index, result.after(action, bytes))
  claim every other: Int {
    other == index or @line_at(other) == (old self).line_at(other)
  }

  if @states[index] == state.has_masks {
    proof line_stays_within(@line_at(index), action, bytes, @whole())
    edit entry = @shared_lines.get(index) else panic("a line that has masks is listed")
    line = entry.line
    next = line.after(action, bytes)
    if action is :invalidate and entry.edges == 0 {
      @take_masks(index, next)
    } else {
      entry.line = next
    }

    return line
  }

  line = state.unpack(@states[index], @whole())
  @states[index] = state.pack(line.after(action, bytes), @whole())
  line
}

inline fn Shadow.index_of(self, address: Int) -> Int {
  claim @grid().has(result, address)

  (address - @memory.start) >> @shift
}

inline fn Shadow.whole(self) -> Mask { byte_mask(0, @line_size) }

// Returns the bytes of the line at `address` that are in the span. There has to be at least one.
inline fn Shadow.mask_of(self, span: Span, address: Int) -> Mask {
  byte_mask(max(span.start - address, 0), min(span.end - address, @line_size))
}

// Returns the bytes at the offsets from `first` up to, but not including, `end`.
pub inline fn byte_mask(first: Int, end: Int) -> Mask {
  require 0 <= first < end <= max_line_size
  claim every i in 0..64 { ((result >> i) & 1 == 1) == (first <= i < end) } by bits

  (u64.max_value() >> (64 - (end - first))) <<% first
}

// The rest of this file defines the words that the claims use.

// Where the lines are.
pub spec data Grid { memory: Span, line_size: Int }

pub spec fn Shadow.grid(self) -> Grid { Grid { memory: @memory, line_size: @line_size } }

pub spec fn Grid.start_of(self, index: Int) -> Int { @memory.start + index * @line_size }

// Whether this line has the byte at this address.
pub spec fn Grid.has(self, index: Int, address: Int) -> Bool {
  @start_of(index) <= address < @start_of(index) + @line_size
}

pub spec fn Grid.window(self, index: Int) -> Window {
  Window { low: @start_of(index), high: @start_of(index) + @line_size }
}

// Whether a buffer that starts or ends at this address would have only part of this line.
pub spec fn Grid.splits(self, address: Int, index: Int) -> Bool {
  @start_of(index) < address < @start_of(index) + @line_size
}

pub spec fn Shadow.has_masks(self, index: Int) -> Bool { @shared_lines.has(index) }

pub spec fn Shadow.edges_in(self, index: Int) -> Int { @shared_lines.get(index)?.edges else 0 }

// A line as the rules see it, however it's stored.
pub spec fn Shadow.line_at(self, index: Int) -> Line {
  if @shared_lines.get(index) is some(entry) { return entry.line }
  state.unpack(@states.get(index) else 0, byte_mask(0, @line_size))
}

// What's left of a line once it's stored at this index.
pub spec fn Shadow.kept(self, index: Int, line: Line) -> Line {
  whole = byte_mask(0, @line_size)
  if @edges_in(index) > 0 or line.is_pinned {
    line
  } else {
    state.unpack(state.pack(line, whole), whole)
  }
}

pub spec fn Shadow.has_same_edges(self, other: Shadow) -> Bool {
  @grid() == other.grid() and every index: Int { @edges_in(index) == other.edges_in(index) }
}

// Whether this is `before`, with the span's two ends added `more` times.
pub spec fn Shadow.has_more_edges(self, before: Shadow, span: Span, more: Int) -> Bool {
  @grid() == before.grid() and every index: Int {
    @edges_in(index) == before.edges_in(index) + more * span.edges_in(@grid().window(index))
  }
}

// Whether this address is between lines, or is inside one that has an edge.
pub spec fn Shadow.can_cut(self, address: Int) -> Bool {
  every index: Int { not @grid().splits(address, index) or @edges_in(index) > 0 }
}

// The bytes of this line that are in the span.
pub spec fn Grid.bytes_in(self, span: Span, index: Int) -> Mask {
  opaque

  require 1 <= @line_size <= max_line_size

  spec start = @start_of(index)
  spec whole = byte_mask(0, @line_size)
  claim result & ~whole == 0
  claim (result != 0) == (max(span.start, start) < min(span.end, start + @line_size))
  claim result == 0 or result == whole or @splits(span.start, index) or @splits(span.end, index)

  first = max(span.start - @start_of(index), 0)
  end = min(span.end - @start_of(index), @line_size)
  if first < end { byte_mask(first, end) } else { 0 }
}

// An action that lends bytes or takes them back can only have part of a line that has masks.
pub spec fn Shadow.can_apply(self, index: Int, action: Action, span: Span) -> Bool {
  action is :load | :store | :flush | :invalidate
    or @edges_in(index) > 0
    or @line_at(index).is_pinned
    or span.size() == 0
    or not (@grid().splits(span.start, index) or @grid().splits(span.end, index))
}

// What the rules make of a line, when an action is done to a span that may or may not reach it.
// That's before it's stored, which `kept` stands for.
pub spec fn Shadow.line_by_rules(self, index: Int, action: Action, span: Span) -> Line {
  bytes = @grid().bytes_in(span, index)
  if bytes == 0 { @line_at(index) } else { @line_at(index).after(action, bytes) }
}

pub spec fn Shadow.follows_rules(
  self,
  before: Shadow,
  index: Int,
  action: Action,
  span: Span,
) -> Bool {
  not before.can_apply(index, action, span)
    or @line_at(index) == before.kept(index, before.line_by_rules(index, action, span))
}

pub spec fn Shadow.line_has(
  self,
  index: Int,
  problem: Problem,
  action: Action,
  span: Span,
) -> Bool {
  bytes = @grid().bytes_in(span, index)
  bytes != 0 and @line_at(index).at_risk(problem, action, bytes) != 0
}

pub spec fn Shadow.line_needs_flush(self, index: Int, span: Span) -> Bool {
  bytes = @grid().bytes_in(span, index)
  bytes != 0 and @line_at(index).needs_flush(bytes)
}

// Whether the rules find this problem in any line that the span reaches.
pub spec fn Shadow.finds(self, problem: Problem, action: Action, span: Span) -> Bool {
  any index: Int { @line_has(index, problem, action, span) }
}

pub spec fn Shadow.needs_flush(self, span: Span) -> Bool {
  any index: Int { @line_needs_flush(index, span) }
}

// Whether this is `before`, with an action done to a span by the rules.
pub spec fn Shadow.is_after(self, before: Shadow, action: Action, span: Span) -> Bool {
  @has_same_edges(before) and every index: Int { @follows_rules(before, index, action, span) }
}

pub spec fn Grid.index_of(self, address: Int) -> Int {
  opaque

  require @line_size >= 1
  claim @has(result, address)

  (address - @memory.start).floor_div(@line_size)
}

// Whether the byte at this address is marked as one that a device has.
pub spec fn Shadow.is_lent(self, loan: Loan, address: Int) -> Bool {
  opaque
  index = @grid().index_of(address)
  has_bit(@line_at(index).lent(loan), address - @grid().start_of(index))
}
