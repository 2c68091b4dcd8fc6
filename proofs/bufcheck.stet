// What a Checker's shadow and its buffers always agree on, and lemmas for the claims in
// bufcheck.stet.
part of bufcheck

spec fn counts_edges(shadow: Shadow, buffers: Buffers) -> Bool {
  every index: Int {
    shadow.edges_in(index) == buffers.edges_in(shadow.grid().window(index))
  }
}

// A byte is marked as being read, or written, just while such a transfer holds it.
spec fn marks_loans(shadow: Shadow, buffers: Buffers) -> Bool {
  every loan: Loan {
    every address: Int {
      shadow.is_lent(loan, address) == buffers.is_lent(loan, address)
    }
  }
}

// A line has byte masks just while it's pinned, or a buffer or a running part starts or ends inside
// it.
pub proof fn masks_are_for_shared_lines(checker: Checker, index: Int) {
  spec lines = checker.monitor.shadow
  spec grid = lines.grid()
  claim lines.has_masks(index)
    == (lines.line_at(index).is_pinned or any address: Int {
      grid.splits(address, index) and checker.buffers.has_edge_at(address)
    })

  buffers.edges_have_buffers(checker.buffers, grid.window(index))
}

// So a buffer or a part can be lent and taken back without its neighbors.
proof fn edges_can_cut(shadow: Shadow, buffers: Buffers) {
  require counts_edges(shadow, buffers)
  claim every address: Int { not buffers.has_edge_at(address) or shadow.can_cut(address) }

  grid = shadow.grid()
  prove every index: Int {
    every address: Int {
      not (buffers.has_edge_at(address) and grid.splits(address, index))
        or shadow.edges_in(index) > 0
    }
  } by {
    edges_have_buffers(buffers, grid.window(index))
  }
}

internal proof fn buffer_can_cut(checker: Checker, buffer: Buffer) {
  claim if checker.entry(buffer) is some(entry) {
    checker.lines().can_cut(entry.span.start) and checker.lines().can_cut(entry.span.end)
  }

  edges_can_cut(checker.lines(), checker.buffers)
}

proof fn transfer_has_edges(buffers: Buffers, id: Id<Entry>, transfer: Transfer) {
  require buffers.entry(id) is some(entry) and entry.transfers.has(transfer)
  claim transfer.span.size() == 0
    or (buffers.has_edge_at(transfer.span.start) and buffers.has_edge_at(transfer.span.end))
}

// Two bytes that have no edge between them have the same loans.
proof fn loans_need_edges(buffers: Buffers, window: span.Window) {
  require every address: Int {
    not (window.splits(address) and buffers.has_edge_at(address))
  }

  claim every loan: Loan {
    every a: Int {
      every b: Int {
        if window.low <= a < window.high
            and window.low <= b < window.high
            and buffers.is_lent(loan, a) {
          buffers.is_lent(loan, b)
        }
      }
    }
  }

  prove every id: Id<Entry> {
    every transfer: Transfer {
      if buffers.entry(id) is some(entry)
          and entry.transfers.has(transfer)
          and transfer.span.size() > 0 {
        not (window.splits(transfer.span.start)) and not (window.splits(transfer.span.end))
      }
    }
  }
}

// A line that has no edges `now` is lent as a whole.
proof fn lines_are_even(was: Shadow, now: Shadow, buffers: Buffers) {
  require now.grid() == was.grid(), marks_loans(was, buffers), counts_edges(now, buffers)
  claim every index: Int { now.edges_in(index) > 0 or was.is_even(index) } by {
    edges_have_buffers(buffers, was.grid().window(index))
    if now.edges_in(index) <= 0 {
      loans_need_edges(buffers, was.grid().window(index))
      shadow.line_is_even(was, index)
    }
  }
}

proof fn packing_keeps_loans(was: Shadow, now: Shadow, buffers: Buffers) {
  require now.grid() == was.grid(), marks_loans(was, buffers), counts_edges(now, buffers)
  require every index: Int { now.line_at(index) == now.kept(index, was.line_at(index)) }
  claim marks_loans(now, buffers) and now.has_same_loans(was)

  lines_are_even(was, now, buffers)
  shadow.loans_stay(was, now)
  shadow.same_loans(now, was)
}

proof fn start_keeps_loans(
  before: Checker,
  edged: Shadow,
  now: Shadow,
  buffers: Buffers,
  buffer: Buffer,
  device: Str,
  direction: Direction,
  bytes: Span,
) {
  spec action = start_of(direction)
  spec lines = before.lines()

  require buffers.only_changed(before.buffers, buffer, bytes, 1), counts_edges(edged, buffers)
  require edged.grid() == lines.grid(),
    every index: Int { edged.line_at(index) == lines.line_at(index) }
  require now.is_after(edged, action, bytes)
  require before.buffers.entry(buffer.key()) is some(was)
    and buffers.entry(buffer.key()) is some(entry)
    and entry.transfers.has_started(was.transfers, device, direction, bytes)

  claim marks_loans(now, buffers)
  claim every index: Int {
    now.line_at(index) == now.kept(index, lines.line_by_rules(index, action, bytes))
  }

  claim every problem: Problem {
    edged.finds(problem, action, bytes) == lines.finds(problem, action, bytes)
  }

  if before.buffers.entry(buffer.key()) is some(was)
      and buffers.entry(buffer.key()) is some(entry) {
    started = entry.transfers.all[was.transfers.all.size]

    transfer_has_edges(buffers, buffer.key(), started)
    loans_follow(before.buffers, buffers, buffer, started)
  }

  edges_can_cut(edged, buffers)
  shadow.same_loans(edged, lines)
  shadow.loans_after(edged, now, action, bytes)
}

// Proving `has_started` a part at a time keeps the search short.
proof fn start_is_complete(
  before: Checker,
  now: Checker,
  device: Str,
  direction: Direction,
  buffer: Buffer,
  offset: Int,
  size: Int,
  bytes: Span,
) {
  require before.can_start(buffer, offset, size), now.can_start(buffer, 0, 0)
  require now.is_next_step(before), now.only_changed(before, buffer)
  require now.has_applied(before, start_of(direction), bytes)
  require now.has_found(before, start_of(direction), bytes)
  require before.entry(buffer) is some(was)
    and now.entry(buffer) is some(entry)
    and was.span.part(was.span.start + offset, size) == bytes
    and entry.transfers.has_started(was.transfers, device, direction, bytes)

  claim now.has_started(before, device, direction, buffer, offset, size)
}

// The loans of `more` are those of `fewer`, and of the one transfer that only it has.
proof fn loans_follow(fewer: Buffers, more: Buffers, buffer: Buffer, extra: Transfer) {
  require every id: Id<Entry> {
    id == buffer.key() or identical(more.entry(id), fewer.entry(id))
  }

  require fewer.entry(buffer.key()) is some(without)
    and more.entry(buffer.key()) is some(entry)
    and every other: Transfer {
      entry.transfers.has(other) == (other == extra or without.transfers.has(other))
    }

  claim every loan: Loan {
    every address: Int {
      more.is_lent(loan, address) == (extra.holds(loan, address) or fewer.is_lent(loan, address))
    }
  }
}

// As buffers don't overlap, a byte's loans are those of the one buffer that it's in.
proof fn loans_are_its_own(buffers: Buffers, buffer: Buffer) {
  claim if buffers.entry(buffer.key()) is some(entry) {
    every loan: Loan {
      every address: Int {
        if entry.span.has(address) {
          buffers.is_lent(loan, address) == entry.transfers.is_lent(loan, address)
        }
      }
    }
  }
}

proof fn end_can_release(
  before: Checker,
  buffer: Buffer,
  others: Transfers,
  ended: Transfer,
  moved: Span,
) {
  require before.buffers.entry(buffer.key()) is some(was) and others.has_ended(was.transfers, ended)
  require moved.start == ended.span.start, moved.end <= ended.span.end
  claim release.can_release(before.lines(), ended, moved, others)

  edges_can_cut(before.lines(), before.buffers)
  transfer_has_edges(before.buffers, buffer.key(), ended)
  prove every address: Int {
    not others.has_end_at(address) or before.buffers.has_edge_at(address)
  }
}

proof fn end_keeps_loans(
  before: Checker,
  now: Shadow,
  buffers: Buffers,
  buffer: Buffer,
  ended: Transfer,
) {
  require buffers.only_changed(before.buffers, buffer, ended.span, -1)
  require before.buffers.entry(buffer.key()) is some(was)
    and buffers.entry(buffer.key()) is some(entry)
    and entry.transfers.has_ended(was.transfers, ended)
    and every loan: Loan {
      every address: Int {
        now.is_lent(loan, address)
          == (before.lines().is_lent(loan, address)
            and (entry.transfers.is_lent(loan, address) or not ended.holds(loan, address)))
      }
    }

  claim marks_loans(now, buffers)

  loans_follow(buffers, before.buffers, buffer, ended)
  loans_are_its_own(buffers, buffer)
}

// Packing a line twice is the same as packing it once.
proof fn forgetting_keeps_release(
  before: Checker,
  kept: Checker,
  now: Checker,
  buffer: Buffer,
  ended: Transfer,
  moved: Span,
) {
  require kept.has_released(before, buffer, ended, moved), now.lines().has_same_loans(kept.lines())
  require every index: Int {
    now.lines().line_at(index) == now.lines().kept(index, kept.lines().line_at(index))
      and now.lines().edges_in(index) <= kept.lines().edges_in(index)
  }

  claim now.has_released(before, buffer, ended, moved)

  shadow.lines_are_kept(kept.lines())
}

// Whether a running write or update holds the byte at this address.
internal spec fn Checker.is_being_written(self, address: Int) -> Bool {
  @buffers.is_lent(:writing, address)
}

// The rules find a mistake in each access to a byte that a write holds.
internal proof fn touches_are_found(checker: Checker, buffer: Buffer, write: Transfer) {
  require checker.transfers(buffer).has(write), write.direction.writes
  claim write.span.size() == 0
    or (checker.entry(buffer) is some(entry) and entry.transfers.has_lent(:writing))
  claim every action: Action {
    every bytes: Span {
      if action is :load | :store | :start_read | :start_write | :start_update
          and bytes.overlaps(write.span) {
        checker.lines().finds(:touched_while_written, action, bytes)
      }
    }
  } by {
    if action is :load | :store | :start_read | :start_write | :start_update
        and bytes.overlaps(write.span) {
      prove checker.buffers.is_lent(:writing, max(bytes.start, write.span.start))
      shadow.touch_is_found(checker.lines(), action, bytes, max(bytes.start, write.span.start))
    }
  }
}

// So only a write that has started can end, as the laws for one line assume.
internal proof fn writes_are_marked(checker: Checker, buffer: Buffer, write: Transfer, index: Int) {
  require checker.transfers(buffer).has(write), write.direction.writes
  claim checker.lines().grid().bytes_in(write.span, index) & ~checker.lines().line_at(index).writing
    == 0

  prove every address in write.span.start..write.span.end {
    checker.buffers.is_lent(:writing, address)
  }

  shadow.span_is_lent(checker.lines(), :writing, write.span, index)
}

internal proof fn only_writes_are_marked(checker: Checker, bytes: Span, index: Int) {
  require every address in bytes.start..bytes.end { not checker.is_being_written(address) }
  claim checker.lines().grid().bytes_in(bytes, index) & checker.lines().line_at(index).writing == 0

  shadow.span_is_not_lent(checker.lines(), :writing, bytes, index)
}

// `applied` has a load's or a store's reports, repeats included.
proof fn earlier_reports_stay(before: Checker, applied: [Report]) {
  spec was = before.monitor

  require monitor.only_adds(applied, was.reports, was.step + 1)

  claim was.reports.is_prefix_of(applied) and applied[..was.reports.size] == was.reports

  prove every report in was.reports {
    has_report(was.reports, report.step, report.problem) and report.step <= was.step
  }
}

// What a load or a store does to the reports. `applied` still has its repeats, and `now` doesn't.
proof fn stretch_goes_on(before: Checker, applied: [Report], now: [Report], stretch: Stretch) {
  spec was = before.monitor
  spec first = was.reports.size
  spec latest = was.step + 1

  require monitor.only_adds(applied, was.reports, latest)
  require if applied.size > first {
    stretch.has_dropped_repeats(before.monitor.stretch, now, applied, first, before.buffers)
  } else {
    now == applied and identical(stretch, before.monitor.stretch)
  }

  claim was.reports.is_prefix_of(now)
  claim every mistake in stretch.told { tells_of(now, mistake, before.buffers) }
  claim every step: Int {
    every problem: Problem {
      if has_report(now, step, problem) {
        has_report(applied, step, problem)
      } else {
        not has_report(applied, step, problem) or (step == latest and before.was_told(problem))
      }
    }
  }

  found = applied[first..]
  kept = now[first..]
  earlier_reports_stay(before, applied)
  prove repeats.has_sifted(kept, stretch.told, found, before.monitor.stretch.told, before.buffers)
  prove every report in kept { report.step == latest }
  prove every report in found {
    has_report(kept, latest, report.problem) or before.was_told(report.problem)
  }
}

internal proof fn repeats_have_reports(checker: Checker) {
  claim every problem: Problem {
    if checker.was_told(problem) {
      problem is not :touched_while_written
        and any step: Int { has_report(checker.reports(), step, problem) }
    }
  }

  prove every report in checker.reports() {
    has_report(checker.reports(), report.step, report.problem)
  }
}
