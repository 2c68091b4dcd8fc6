// The five bits that stand for a line when all of its bytes have the same owner.
import ./line { Line, Mask }

const dirty: u8 = 1
const stale: u8 = 2
const discarded: u8 = 4
const reading: u8 = 8
const writing: u8 = 16

// The state of a line whose masks are kept elsewhere. No other bit is set with it.
pub const has_masks: u8 = 32

// Sets a bit if any of the line's bytes has it. That can add a report, but never hides an error.
pub inline fn pack(line: Line) -> u8 {
  bit(line.dirty, dirty)
    | bit(line.stale, stale)
    | bit(line.discarded, discarded)
    | bit(line.reading, reading)
    | bit(line.writing, writing)
}

// `whole` is the mask of all of a line's bytes.
pub inline fn unpack(state: u8, whole: Mask) -> Line {
  Line {
    dirty: mask(state, dirty, whole),
    stale: mask(state, stale, whole),
    discarded: mask(state, discarded, whole),
    reading: mask(state, reading, whole),
    writing: mask(state, writing, whole),
  }
}

inline fn bit(bytes: Mask, flag: u8) -> u8 {
  if bytes != 0 { flag } else { 0 }
}

inline fn mask(state: u8, flag: u8, whole: Mask) -> Mask {
  if state & flag != 0 { whole } else { 0 }
}
