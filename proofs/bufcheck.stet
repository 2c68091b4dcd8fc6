// What a Checker's shadow and its buffers always agree on, and lemmas for the claims in
// bufcheck.stet.
part of bufcheck

import idmap { Id }

spec fn counts_edges(shadow: Shadow, buffers: Buffers) -> Bool {
  every index: Int {
    shadow.edges_in(index) == buffers.edges_between(
      shadow.grid().start_of(index),
      shadow.grid().start_of(index) + shadow.line_size,
    )
  }
}

// A line has byte masks just while some buffer starts or ends inside it.
pub proof fn masks_are_for_shared_lines(checker: Checker, index: Int) {
  spec grid = checker.monitor.shadow.grid()
  claim checker.monitor.shadow.has_masks(index) == any id: Id<buffers.Entry> {
    checker.buffers.entry(id) is some(entry)
      and (grid.splits(entry.span.start, index) or grid.splits(entry.span.end, index))
  }

  buffers.edges_have_buffers(
    checker.buffers,
    grid.start_of(index),
    grid.start_of(index) + grid.line_size,
  )
}
