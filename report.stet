// What the checker tells its user.
import ./problem { Problem }
import ./span { Span }
import ./transfer { Direction }

// One of the driver's calls that can get a report.
pub type Operation = load(Span) | store(Span) | flush(Span) | transfer(Start) | removal(Text)

pub data Start { device: Text, direction: Direction, buffer: Text }

// One problem that one operation has with one buffer, or with one gap between buffers.
pub data Report {
  // Counts the operations that the checker has watched, from 1.
  step: Int,
  operation: Operation,
  problem: Problem,
  // From the first byte at risk to the last.
  bytes: Span,
  // The buffer that those bytes are in. It may be a neighbor of the one that was touched.
  buffer: Text?,
  // The device that holds the first of those bytes, or whose bytes the cache may hide.
  device: Text?,
}

pub Operation is Shown {
  fn text(self) -> Text {
    match self {
      :load(bytes) => "the load of {bytes}"
      :store(bytes) => "the store to {bytes}"
      :flush(bytes) => "the flush of {bytes}"
      :transfer(start) => "{start.device}'s {start.direction.name} of {start.buffer}"
      :removal(buffer) => "the removal of {buffer}"
    }
  }
}

pub Report is Shown {
  fn text(self) -> Text {
    severity = if @problem.is_error { "error" } else { "warning" }
    "step {@step}: {severity}: {@problem.kind.title}: {@operation} {@explanation()}"
  }
}

// Says what the operation did wrong, and what was missing and when.
fn Report.explanation(self) -> Text {
  place = if @buffer is some(name) { "{name} ({@bytes})" } else { "{@bytes}" }
  device = @device else "a device"
  flush = "Missing: a flush before the transfer."
  wait = "Missing: a wait for {device} to finish."
  invalidation = "Missing: an invalidation after {device} finished."
  match @problem {
    :unflushed_read => "may miss unflushed stores to {place}. {flush}"
    :discarded_read =>
      "may miss stores to {place} that an invalidation discarded. Missing: a flush before that."
    :maybe_discarded_read => {
      unless = "unless those bytes were all replaced. Missing: a flush before that."
      "may miss stores in or beside {place} that an invalidation discarded, {unless}"
    }
    :flushed_by_neighbor =>
      "only sees stores to {place} because they share a flushed line. Missing: their own flush."
    :uninvalidated_load => "may get {place} as it was before {device} wrote it. {invalidation}"
    :touched_while_written => "touches {place} while {device} is writing it. {wait}"
    :changed_while_read => "changes {place} while {device} is reading it. {wait}"
    :store_beside_write => "dirties a line of {place} while {device} is writing it. {wait}"
    :uninvalidated_store => "may write old bytes back over {place}. {invalidation}"
    :write_under_dirty => "may be overwritten when {place} is written back. {flush}"
    :cleaned_by_neighbor => {
      rescue = "only by a flush or an invalidation of other bytes"
      "was saved from stores to {place} {rescue}. {flush}"
    }
    :needless_flush => "has nothing to write back."
  }
}
