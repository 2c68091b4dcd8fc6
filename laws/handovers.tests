// The proof skips a move that isn't by the book, so it would say little if the book were too
// strict.
test "the book allows each handover in the README, one after another" {
  send: List<Action> = [:store, :flush, :start_read, :load, :end_read]
  rest: List<Action> = [:end_write, :invalidate, :load]
  handovers: List<List<Action>> = [
    send,
    [Action.flush, :start_write] + rest,
    [Action.store, :invalidate, :start_write] + rest,
    [Action.store, :flush, :start_update] + rest,
  ]

  var phase = Phase.unknown
  for action in each(handovers) + each(handovers) {
    phase = next_phase(phase, action, true) else panic("{action} isn't allowed")
  }

  expect phase is :ready
}

test "the book allows a buffer with any past to be refilled a piece at a time" {
  var progress = Progress { phase: :unknown }
  moves: List<(Action, Mask)> = [
    (:invalidate, 0xff),
    (:store, 0xf0),
    (:store, 0x03),
    (:store, 0x0c),
  ]
  for (action, bytes) in moves {
    expect progress.phase is not :filled
    progress = progress.after(action, bytes, 0xff) else panic("{action} isn't allowed")
  }

  expect progress.phase is :filled
}

test "the book allows a write once a neighbor has cleaned the line" {
  progress = Progress { phase: each(Phase.unknown, :refilling, :filled) }
  expect progress.after(:start_write, 0xff, 0xff) is none
  cleaned = progress.after_neighbor(each(Action.flush, :invalidate))
  expect cleaned.after(:start_write, 0xff, 0xff)?.phase == :being_written
}

test "neighbors that are only being read hold nothing up" {
  var neighbors = Neighbors { has_unflushed_stores: false, being_written: 0, has_received: false }
  for action in [Action.store, :flush, :start_read] { neighbors = neighbors.after(action, 0xf0) }

  expect not neighbors.hold_up(each(Action.all))
}

test "a flush takes a line that lost its masks back within the limits" {
  clean = Neighbors { has_unflushed_stores: false, being_written: 0, has_received: false }
  expect clean.after_losing_masks(Line {}) == clean
  blurred = clean.after_losing_masks(Line { dirty: 0x0f })
  expect blurred.is_past_limits(:start_read)
    and not blurred.is_past_limits(each(Action.store, :flush))
  expect blurred.after(:flush, 0) == clean
}
