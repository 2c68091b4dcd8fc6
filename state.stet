// The seven bits that stand for a line when no buffer or part ends inside it, and shortcuts
// that apply the rules of line.stet to those bits directly, for eight lines at once.
import ./line { Action, Line, Mask }

const dirty: u8 = 1
const stale: u8 = 2
const discarded: u8 = 4
const reading: u8 = 8
const writing: u8 = 16
const overtaken: u8 = 32
const maybe_discarded: u8 = 64

const unflushed: u8 = dirty | overtaken
const discarded_or_maybe: u8 = discarded | maybe_discarded

// The state of a line whose masks are kept elsewhere. No other bit is set with it.
pub const has_masks: u8 = 128

// Sets a bit if any of the line's bytes has it, so that no report is lost. But a correct driver may
// leave just some bytes discarded, as it does while it refills the line, and that mustn't become an
// error for the others. `whole` is the mask of all of a line's bytes.
pub inline fn pack(line: Line, whole: Mask) -> u8 {
  surely_discarded = if line.discarded == whole { whole } else { 0 }
  bit(line.dirty, dirty)
    | bit(line.stale, stale)
    | bit(surely_discarded, discarded)
    | bit(line.maybe_discarded | (line.discarded & ~surely_discarded), maybe_discarded)
    | bit(line.reading, reading)
    | bit(line.writing, writing)
    | bit(line.overtaken, overtaken)
}

pub inline fn unpack(state: u8, whole: Mask) -> Line {
  Line {
    dirty: mask(state, dirty, whole),
    stale: mask(state, stale, whole),
    discarded: mask(state, discarded, whole),
    maybe_discarded: mask(state, maybe_discarded, whole),
    reading: mask(state, reading, whole),
    writing: mask(state, writing, whole),
    overtaken: mask(state, overtaken, whole),
  }
}

// A line that has none of these bits is calm: the action is no mistake there, and `after_calm`
// gives its next state. Any other line has to go through the full rules.
pub table alarms(action: Action) -> u8 {
  :load                                         => has_masks | stale | discarded_or_maybe | writing
  :store                                        => has_masks | stale | discarded_or_maybe | reading | writing
  :start_read                                   => has_masks | unflushed | discarded_or_maybe | writing
  :start_write                                  => has_masks | unflushed | reading | writing
  :start_update                                 => has_masks | unflushed | discarded_or_maybe | reading | writing
  :flush or :invalidate or :end_read            => has_masks
  :end_write or :mark_written or :release_write => has_masks
}

// Eight lines' states, with the first in the lowest byte.
pub type Group = u64

// Returns the next state of each calm line. An action that lends bytes or takes them back has to
// cover the whole line, which it does, since one that a buffer or a part ends in has masks.
pub inline fn after_calm(group: Group, action: Action) -> Group {
  match action {
    :load => group
    :store => group | in_each(dirty)
    :flush => group & ~in_each(unflushed)
    // The shift lines up dirty with discarded.
    :invalidate => (group & ~in_each(unflushed | stale)) | ((group & in_each(dirty)) <<% 2)
    :start_read => group | in_each(reading)
    :end_read => group & ~in_each(reading)
    :start_write | :start_update => group | in_each(writing)
    :end_write => written(group) & ~in_each(writing)
    :mark_written => written(group)
    :release_write => group & ~in_each(writing)
  }
}

inline fn written(group: Group) -> Group {
  // The shift lines up dirty with overtaken.
  replaced = (group & in_each(dirty)) <<% 5
  (group & ~in_each(dirty | discarded_or_maybe)) | replaced | in_each(stale)
}

// Returns 0xff in the place of each line that isn't calm, and 0 in the others.
pub inline fn alarmed(group: Group, action: Action) -> Group {
  // The sum carries any of a byte's other bits into its top one, and no further.
  raised = group & in_each(alarms(action))
  tops = (((raised & in_each(0x7f)) +% in_each(0x7f)) | raised) & in_each(0x80)
  (tops >> 7) *% 0xff
}

// Whether any of these lines, none of which has masks, is dirty.
pub inline fn has_dirty(group: Group) -> Bool { group & in_each(unflushed) != 0 }

inline fn in_each(flags: u8) -> Group { u64(flags) * 0x0101_0101_0101_0101 }

inline fn bit(bytes: Mask, flag: u8) -> u8 {
  if bytes != 0 { flag } else { 0 }
}

inline fn mask(state: u8, flag: u8, whole: Mask) -> Mask {
  if state & flag != 0 { whole } else { 0 }
}

// For one calm line, the shortcuts give just what the full rules do.
pub proof fn shortcuts_follow_the_rules(before: u8, action: Action, bytes: Mask, whole: Mask) {
  require before <= has_masks, before & alarms(action) == 0
  require bytes != 0, bytes & ~whole == 0
  require bytes == whole or action is :load | :store | :flush | :invalidate

  claim not unpack(before, whole).has_problem(action, bytes)
  claim u8.wrap(after_calm(before, action))
    == pack(unpack(before, whole).after(action, bytes), whole)
  claim has_dirty(before) == unpack(before, whole).needs_flush(bytes)
}

// Each line of a group is treated as it would be alone.
pub proof fn lines_of_a_group_are_apart(group: Group, action: Action) {
  claim every i in 0..8 {
    u8.wrap(after_calm(group, action) >> (8 * i))
      == u8.wrap(after_calm(u8.wrap(group >> (8 * i)), action))
  } by bits

  claim every i in 0..8 {
    u8.wrap(alarmed(group, action) >> (8 * i))
      == if u8.wrap(group >> (8 * i)) & alarms(action) == 0 { 0 } else { 0xff }
  } by bits
}
