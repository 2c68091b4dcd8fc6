// The mistakes that a driver can make, and the operation that each one lacks.

pub table Kind   | title: Str {
  stale_read     | "stale read"
  early_reuse    | "early reuse"
  needless_flush | "needless flush"
}

// `wait` stands for waiting until a transfer has finished.
pub type Missing = flush | invalidate | wait

// A problem that isn't an error is a warning. A danger may stand for wrong bytes, and until the
// first one, nobody has read an old byte.
pub table Problem       | kind: Kind      | missing: Missing? | is_error: Bool | is_danger: Bool {
  // A device reads bytes that were stored and not flushed.
  unflushed_read        | :stale_read     | :flush            | true           | true
  // Someone reads bytes whose last store was thrown away by an invalidation.
  discarded_read        | :stale_read     | :flush            | true           | true
  // The same, unless those bytes were all stored again or never lost, which the line can't tell.
  maybe_discarded_read  | :stale_read     | :flush            | false          | true
  // A device reads bytes that only reached memory because others in their line were flushed.
  flushed_by_neighbor   | :stale_read     | :flush            | false          | false
  // The processor loads what a device wrote, from a line that may have been cached before that.
  uninvalidated_load    | :stale_read     | :invalidate       | true           | true
  touched_while_written | :early_reuse    | :wait             | true           | true
  changed_while_read    | :early_reuse    | :wait             | true           | true
  // In the next three, writing back a dirty line would overwrite a device's bytes with old ones.
  store_beside_write    | :early_reuse    | :wait             | true           | true
  uninvalidated_store   | :early_reuse    | :invalidate       | true           | true
  write_under_dirty     | :early_reuse    | :flush            | true           | true
  // A device writes stored bytes whose line is only clean because others in it were flushed or
  // invalidated.
  cleaned_by_neighbor   | :early_reuse    | :flush            | false          | false
  needless_flush        | :needless_flush | none              | false          | false
}

claim every problem: Problem {
  problem.is_danger == (problem.is_error or problem is :maybe_discarded_read)
}
