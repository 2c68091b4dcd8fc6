// What the checker tells its user.
import ./buffers { Direction }
import ./problem { Problem }
import ./span { Span }

// One of the driver's calls.
pub type Operation = load(Span) | store(Span) | flush(Span) | invalidate(Span) | transfer(Start)

pub data Start { device: Text, direction: Direction, buffer: Text }

// One problem that one operation has with one buffer, or with one gap between buffers.
pub data Report {
  // Counts the operations that the checker has watched, from 1.
  step: Int,
  operation: Operation,
  problem: Problem,
  // From the first byte at risk to the last.
  bytes: Span,
  // The buffer that those bytes are in. It may be a neighbor of the one that was touched.
  buffer: Text?,
  // The device that has that buffer, or whose bytes the cache may hide.
  device: Text?,
}
