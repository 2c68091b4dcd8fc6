// Two buffers that share a line.
const left: Mask = 0x0f
const right: Mask = 0xf0

// Runs the steps on a clean line, and lists the problems in the order that they came up.
fn problems(steps: [(Action, Mask)]) -> List<Problem> {
  var line = Line {}, found = List<Problem>()
  for (action, bytes) in steps {
    found.append(Problem.all.filter(problem => line.at_risk(problem, action, bytes) != 0))
    line = line.after(action, bytes)
  }

  found
}

test "a device may read a store only after a flush" {
  expect problems([(:store, left), (:flush, left), (:start_read, left)]) == []
  expect problems([(:store, left), (:start_read, left)]) == [:unflushed_read]
  expect problems([(:store, left), (:invalidate, left), (:start_read, left)]) == [:discarded_read]
  expect problems([(:store, left), (:flush, right), (:start_read, left)]) == [:flushed_by_neighbor]
  expect problems([(:store, right), (:start_read, left)]) == []
}

test "only an invalidation after a device's write makes it safe to load" {
  start = (Action.start_write, left)
  end = (Action.end_write, left)
  expect problems([start, end, (:invalidate, left), (:load, left)]) == []
  expect problems([start, (:invalidate, left), end, (:load, left)]) == [:uninvalidated_load]
  expect problems([start, (:load, left)]) == [:touched_while_written]
}

test "a buffer that's being read can be loaded, but not changed" {
  expect problems([(:start_read, left), (:load, left), (:store, right)]) == []
  expect problems([(:start_read, left), (:store, left)]) == [:changed_while_read]
  expect problems([(:start_read, left), (:end_read, left), (:store, left)]) == []
}

test "a line can't be dirty around a device's write, even in another buffer" {
  start = (Action.start_write, left)
  expect problems([(:store, right), start]) == [:write_under_dirty]
  expect problems([start, (:store, right)]) == [:store_beside_write]
  expect problems([start, (:end_write, left), (:store, right)]) == [:uninvalidated_store]
  expect problems([start, (:load, right)]) == []
}

test "a store that touches one buffer's write is only beside the other's" {
  line = Line {}.after(:start_write, left | right)
  expect line.at_risk(:touched_while_written, :store, 0x01, own: left) == 0x01
  expect line.at_risk(:store_beside_write, :store, 0x01, own: left) == 0
  expect line.at_risk(:touched_while_written, :store, 0x01, own: right) == 0
  expect line.at_risk(:store_beside_write, :store, 0x01, own: right) == right
}

test "an invalidation discards the stores of both buffers" {
  expect problems([(:store, right), (:invalidate, left), (:load, right)]) == [:discarded_read]
  expect problems([(:store, right), (:invalidate, left), (:store, right), (:load, right)]) == []
}

test "each of two buffers in a line needs its own flush, once" {
  line = Line {}.after(:store, left | right).after(:flush, left)
  expect not line.needs_flush(left) and line.needs_flush(right)
  expect not line.after(:flush, right).needs_flush(left | right)
}

test "a write hides what its bytes lacked, and only ends that for those that it moves" {
  (past, touch, problem): (List<(Action, Mask)>, Action, Problem) = each(
    ([(:start_write, left), (:end_write, left)], :load, :uninvalidated_load),
    ([(:store, left), (:invalidate, left)], :start_read, :discarded_read),
    ([(:store, left), (:flush, right), (:invalidate, left)], :start_read, :flushed_by_neighbor),
  )

  started = past + [(:start_write, left)]
  expect problems(started + [(touch, left)]) == [:touched_while_written]
  stopped = started + [(:mark_written, 0x03), (:release_write, left)]
  expect problems(stopped + [(touch, 0x0c)]) == [problem]
  expect problems(stopped + [(:invalidate, left), (touch, 0x03)]) == []
}

test "a store that's discarded during a write is lost if the write stops short of it" {
  steps: List<(Action, Mask)> = [(:store, left), (:start_write, left), (:invalidate, left)]
  expect problems(steps + [(:release_write, left), (:load, left)])
    == [:write_under_dirty, :discarded_read]
  expect problems(steps + [(:end_write, left), (:invalidate, left), (:load, left)])
    == [:write_under_dirty]
}
