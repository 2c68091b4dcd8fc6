// The words that the claims in bufcheck.stet use. Together they say which action each call does
// to each line, with which bytes, and what it reports.
part of bufcheck

internal spec fn Checker.lines(self) -> Shadow { @monitor.shadow }

internal spec fn Checker.entry(self, buffer: Buffer) -> buffers.Entry? { @buffers.get(buffer) }

// The buffer's running transfers, oldest first.
internal spec fn Checker.transfers(self, buffer: Buffer) -> [Transfer] {
  if @entry(buffer) is some(entry) { entry.transfers.all } else { [] }
}

// Whether the latest step has a report of this problem.
internal spec fn Checker.has_reported(self, problem: Problem) -> Bool {
  has_report(@reports(), @monitor.step, problem)
}

// Whether the current stretch would leave out some reports of this problem, as repeats.
internal spec fn Checker.was_told(self, problem: Problem) -> Bool {
  any mistake in @monitor.stretch.told { mistake.problem == problem }
}

spec fn can_exist(address: Int, size: Int, line_size: Int) -> Bool {
  line_size is 1 | 2 | 4 | 8 | 16 | 32 | 64
    and 0 <= address <= address + size <= 1 << 56
    and address % line_size == 0
    and size % line_size == 0
}

internal spec fn Checker.has_bytes(self, address: Int, size: Int) -> Bool {
  size >= 0 and @lines().memory.start <= address and address + size <= @lines().memory.end
}

internal spec fn Checker.can_start(self, buffer: Buffer, offset: Int, size: Int) -> Bool {
  @entry(buffer) is some(entry)
    and not entry.is_removed
    and offset >= 0
    and size >= 0
    and offset + size <= buffer.size
}

spec fn Checker.can_add(self, address: Int, size: Int) -> Bool {
  size > 0 and @has_bytes(address, size) and not any id: Id<buffers.Entry> {
    @buffers.entry(id) is some(entry)
      and entry.span.overlaps(Span { start: address, end: address + size })
  }
}

spec fn Checker.is_next_step(self, before: Checker) -> Bool {
  @monitor.step == before.monitor.step + 1 and @lines().grid() == before.lines().grid()
}

spec fn Checker.only_changed(self, before: Checker, buffer: Buffer) -> Bool {
  @lines().grid() == before.lines().grid() and every id: Id<buffers.Entry> {
    id == buffer.key() or identical(@buffers.entry(id), before.buffers.entry(id))
  }
}

internal spec fn Checker.has_applied(self, before: Checker, action: Action, bytes: Span) -> Bool {
  every index: Int {
    @lines().line_at(index)
      == @lines().kept(index, before.lines().line_by_rules(index, action, bytes))
  }
}

internal spec fn Checker.has_found(self, before: Checker, action: Action, bytes: Span) -> Bool {
  every problem: Problem {
    @has_reported(problem) == before.lines().finds(problem, action, bytes)
  }
}

// After a load, a store, a flush or an invalidation.
spec fn Checker.has_watched(self, before: Checker, action: Action, bytes: Span) -> Bool {
  is_needless = action is :flush and bytes.size() > 0 and not before.lines().needs_flush(bytes)
  @is_next_step(before)
    and identical(@buffers, before.buffers)
    and @has_applied(before, action, bytes)
    and every problem: Problem {
      is_found =
        before.lines().finds(problem, action, bytes) or (problem is :needless_flush and is_needless)
      may_repeat = action is :load | :store and before.was_told(problem)
      is_touch = before.lines().finds(:touched_while_written, action, bytes)
      (may_repeat and not @has_reported(problem))
        or agrees(@has_reported(problem), is_found, problem, action, is_touch)
    }
}

// The earlier reports are as they were. No new one is a repeat, and any later one like it will be.
spec fn Checker.has_continued_stretch(self, before: Checker) -> Bool {
  if not before.reports().is_prefix_of(@reports()) { return false }
  added = @reports()[before.reports().size..]
  every report in added {
    not repeats.is_repeat(report, before.monitor.stretch.told, @buffers)
  }
    and every mistake: Mistake {
      @monitor.stretch.told.has(mistake)
        == (before.monitor.stretch.told.has(mistake) or tells_of(added, mistake, @buffers))
    }
}

internal spec fn Checker.has_started(
  self,
  before: Checker,
  device: Str,
  direction: Direction,
  buffer: Buffer,
  offset: Int,
  size: Int,
) -> Bool {
  require before.can_start(buffer, offset, size)

  entry = before.entry(buffer) else return false
  moved = entry.span.part(entry.span.start + offset, size) else return false
  @is_next_step(before)
    and @only_changed(before, buffer)
    and @entry(buffer) is some(now)
    and now.transfers.has_started(entry.transfers, device, direction, moved)
    and @can_start(buffer, 0, 0)
    and @has_applied(before, start_of(direction), moved)
    and @has_found(before, start_of(direction), moved)
}

internal spec fn Checker.oldest(self, device: Str, buffer: Buffer) -> Transfer? {
  @transfers(buffer).first_where(transfer => transfer.device == device)
}

internal spec fn Checker.oldest_at(self, device: Str, buffer: Buffer, offset: Int) -> Transfer? {
  @transfers(buffer).first_where(
    transfer => transfer.device == device and transfer.span.start == buffer.address + offset
  )
}

// Just that transfer ends, having moved these of its bytes.
internal spec fn Checker.has_finished(
  self,
  before: Checker,
  buffer: Buffer,
  ended: Transfer,
  moved: Span,
) -> Bool {
  @is_next_step(before)
    and @only_changed(before, buffer)
    and every other: Transfer {
      @transfers(buffer).has(other) == (other != ended and before.transfers(buffer).has(other))
    }
    and @can_start(buffer, 0, 0) == before.can_start(buffer, 0, 0)
    and @has_released(before, buffer, ended, moved)
    and every problem: Problem { not @has_reported(problem) }
}

internal spec fn Checker.has_released(
  self,
  before: Checker,
  buffer: Buffer,
  ended: Transfer,
  moved: Span,
) -> Bool {
  whole = before.entry(buffer)?.span else return false
  every index: Int {
    now = @lines().line_at(index)
    now == @lines().kept(index, line_once_ended(before.lines(), index, ended, moved, whole, now))
  }
}

// A line may get masks, but the rules see it as it was.
spec fn Checker.has_added(self, before: Checker, buffer: Buffer) -> Bool {
  @monitor.step == before.monitor.step
    and @reports() == before.reports()
    and @only_changed(before, buffer)
    and before.buffers.entry(buffer.key()) is none
    and @can_start(buffer, 0, 0)
    and @transfers(buffer).is_empty()
    and every index: Int { @lines().line_at(index) == before.lines().line_at(index) }
}

// The buffer's transfers go on, and a line may lose its masks.
spec fn Checker.has_removed(self, before: Checker, buffer: Buffer) -> Bool {
  entry = before.entry(buffer) else return false
  @is_next_step(before)
    and @only_changed(before, buffer)
    and @transfers(buffer) == entry.transfers.all
    and not @can_start(buffer, 0, 0)
    and every index: Int {
      @lines().line_at(index) == @lines().kept(index, before.lines().line_at(index))
    }
    and every problem: Problem {
      @has_reported(problem)
        == ((problem is :touched_while_written and entry.transfers.has_lent(:writing))
          or (problem is :changed_while_read and entry.transfers.has_lent(:reading)))
    }
}
