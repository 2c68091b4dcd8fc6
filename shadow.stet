// The state of every line of memory: a byte each, and masks for the lines that buffers share.
import ./line { Action, Line, Mask }
import ./span { Span }
import ./state

// A mask has a bit for each byte of a line.
pub const max_line_size = 64

pub type Shadow {
  pub readonly memory: Span,
  pub readonly line_size: Int,
  // The line size's logarithm.
  shift: Int,
  // Padded to whole groups of eight.
  states: List<u8>,
  // The lines whose state is `has_masks`, by their index in `states`.
  shared_lines: Map<Int, SharedLine> = Map(),
} where 1 <= line_size <= max_line_size and 0 <= shift <= 6

// `edges` counts the starts and ends of buffers that fall inside the line.
data SharedLine { line: Line, edges: Int }

// Where a line is, how it was before an action, and the bytes of it that the action was done to.
pub data Touch { span: Span, line: Line, bytes: Mask }

pub fn Shadow.new(memory: Span, line_size: Int) -> Shadow {
  require 1 <= line_size <= max_line_size, line_size.is_power_of_two()
  require memory.start % line_size == 0, memory.end % line_size == 0

  states = List.filled((memory.size() / line_size).round_up(8), u8(0))
  Shadow { memory, line_size, shift: line_size.trailing_zeros(), states }
}

pub fn Shadow.masked_lines(self) -> Size { @shared_lines.size }

// Records that a buffer starts or ends at this address. If that's inside a line, it gets masks.
pub fn Shadow.add_edge(edit self, address: Int) {
  if address % @line_size == 0 { return }
  index = @index_of(address)
  if edit @shared_lines.get(index) is some(entry) {
    entry.edges += 1
    return
  }

  @shared_lines[index] = SharedLine { line: state.unpack(@states[index], @whole()), edges: 1 }
  @states[index] = state.has_masks
}

// Undoes `add_edge`. A line's masks go with its last edge.
pub fn Shadow.remove_edge(edit self, address: Int) {
  if address % @line_size == 0 { return }
  index = @index_of(address)
  edit entry = @shared_lines.get(index) else panic("the edge was added")
  entry.edges -= 1
  if entry.edges > 0 { return }
  @states[index] = state.pack(entry.line)
  _ = @shared_lines.swap_remove(index)
}

// Does an action to a span of memory, and calls `on_problem` for each line where that's a mistake,
// in order of address. Returns true if the action is a flush, and some line needed it.
pub inline fn Shadow.apply(edit self, action: Action, span: Span, on_problem: fn(Touch)) -> Bool {
  if span.size() == 0 { return false }
  first = @index_of(span.start)
  last = @index_of(span.end - 1)

  // Most calls are a load or a store in one calm line.
  before = @states[first]
  if first == last and before & state.alarms(action) == 0 {
    after = u8.wrap(state.after_calm(before, action))
    if after != before { @states[first] = after }
    return action is :flush and state.has_dirty(before)
  }

  var was_needed = false
  for at in (first & ~7)..=last by 8 {
    group = @states.load_le64(at)
    covered = byte_mask(8 * max(first - at, 0), 8 * min(last + 1 - at, 8))
    var alarmed = state.alarmed(group, action) & covered
    calm = covered & ~alarmed
    @states.store_le64(at, (group & ~calm) | (state.after_calm(group, action) & calm))
    if action is :flush and state.has_dirty(group & calm) { was_needed = true }

    while alarmed != 0 {
      decreases alarmed

      place = alarmed.trailing_zeros()
      alarmed &= ~(u64(0xff) <<% place)
      index = at + place / 8
      address = @memory.start + (index << @shift)
      bytes = @mask_of(span, address)
      line = @step(index, action, bytes)
      if action is :flush and line.needs_flush(bytes) { was_needed = true }
      if line.has_problem(action, bytes) {
        on_problem(Touch { span: Span { start: address, end: address + @line_size }, line, bytes })
      }
    }
  }

  was_needed
}

// Does an action to one line by the full rules, and returns the line as it was before.
inline fn Shadow.step(edit self, index: Int, action: Action, bytes: Mask) -> Line {
  if @states[index] == state.has_masks {
    edit entry = @shared_lines.get(index) else panic("add_edge stores a line's masks")
    return replace(edit entry.line, entry.line.after(action, bytes))
  }

  line = state.unpack(@states[index], @whole())
  @states[index] = state.pack(line.after(action, bytes))
  line
}

inline fn Shadow.index_of(self, address: Int) -> Int { (address - @memory.start) >> @shift }

inline fn Shadow.whole(self) -> Mask { byte_mask(0, @line_size) }

// Returns the bytes of the line at `address` that are in the span. There has to be at least one.
inline fn Shadow.mask_of(self, span: Span, address: Int) -> Mask {
  byte_mask(max(span.start - address, 0), min(span.end - address, @line_size))
}

// Returns the bytes at the offsets from `first` up to, but not including, `end`.
pub inline fn byte_mask(first: Int, end: Int) -> Mask {
  require 0 <= first < end <= max_line_size
  claim every i in 0..64 { ((result >> i) & 1 == 1) == (first <= i < end) } by bits

  (u64.max_value() >> (64 - (end - first))) <<% first
}
