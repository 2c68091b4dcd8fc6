// A call that makes no sense on the machine. It's refused, and changes nothing. A driver's mistake
// with the cache or with ownership is a report instead.
pub type Refusal =
  | bad_line_size
  | bad_memory
  | outside_memory
  | outside_buffer
  | empty_buffer
  // Holds the name of the buffer that's in the way.
  | overlaps(Text)
  | unknown_buffer
  | no_transfer
  | outside_transfer

pub Refusal is Shown {
  fn text(self) -> Text {
    match self {
      :bad_line_size => "a line's size has to be a power of two, from 1 to 64"
      :bad_memory => "memory has to be a run of whole lines, between the addresses 0 and 2^56"
      :outside_memory => "those bytes aren't all in the machine's memory"
      :outside_buffer => "those bytes aren't all in the buffer"
      :empty_buffer => "a buffer needs at least one byte"
      :overlaps(name) => "those bytes overlap the buffer {name}"
      :unknown_buffer => "that buffer has been removed, or isn't this checker's"
      :no_transfer => "that device has no transfer of that buffer to finish, or none that starts at the given offset"
      :outside_transfer =>
        "a transfer can't move fewer than 0 bytes, or more than it was started with"
    }
  }
}
