// Leaves out the reports that repeat an earlier one of their stretch, which is a series of loads
// and stores.
import idmap { Id }
import ./buffers { Buffers, Entry }
import ./problem { Problem }
import ./report { Report }

// What the current stretch has been told of, and won't be again.
pub data Stretch { told: Set<Mistake> = Set() }

// What a report has in common with its repeats. No buffer comes or goes during a stretch, so each
// buffer and each gap is known by where it starts.
pub data Mistake { problem: Problem, region_start: Size?, device: Text? }

pub inline fn Stretch.end(edit self) {
  claim @told.is_empty()

  if not @told.is_empty() { @told.clear() }
}

// Drops those of a load's or a store's reports, which start at `first`, that the stretch has had.
internal fn Stretch.drop_repeats(
  edit self,
  edit reports: List<Report>,
  first: Size,
  buffers: Buffers,
) {
  proved require first <= reports.size
  proved require every mistake in @told { tells_of(reports[..first], mistake, buffers) }

  // No buffer loses a problem. Each report is kept, or one that hasn't been taken stands for it.
  claim every report in old reports {
    any other in reports {
      other.problem == report.problem
        and other.device == report.device
        and has_same_buffer(other, report, buffers)
    }
  }

  claim @has_dropped_repeats(old self, reports, old reports, first, buffers)

  found = reports.split_off(first)
  kept = without_repeats(found, edit @told, buffers)
  reports.append(kept)
  prove every report in old reports {
    any other in reports { mistake_of(other, buffers) == mistake_of(report, buffers) }
  }
}

fn without_repeats(
  take found: List<Report>,
  edit told: Set<Mistake>,
  buffers: Buffers,
) -> List<Report> {
  claim has_sifted(result, told, old found, old told, buffers)

  var kept = List<Report>()
  for done, report in take found {
    invariant has_sifted(kept, told, (old found)[..done], old told, buffers)

    region_start = buffers.region_start(report.bytes.start)
    mistake = Mistake { problem: report.problem, region_start, device: report.device }

    // A touch of bytes that a device is writing is reported every time.
    if report.problem is :touched_while_written or told.put(mistake) { kept.push(report) }
  }

  kept
}

// The rest of this file defines the words that the claims use.

// Whether two reports start in the same buffer, or both in none.
spec fn has_same_buffer(a: Report, b: Report, buffers: Buffers) -> Bool {
  every id: Id<Entry> {
    if buffers.entry(id) is some(entry) {
      entry.span.has(a.bytes.start) == entry.span.has(b.bytes.start)
    }
  }
}

pub spec fn mistake_of(report: Report, buffers: Buffers) -> Mistake {
  region_start = buffers.region_start(report.bytes.start)
  Mistake { problem: report.problem, region_start, device: report.device }
}

// Whether one of these reports would make a later one of this mistake a repeat.
pub spec fn tells_of(reports: [Report], mistake: Mistake, buffers: Buffers) -> Bool {
  mistake.problem is not :touched_while_written
    and any report in reports { mistake_of(report, buffers) == mistake }
}

pub spec fn is_repeat(report: Report, told: Set<Mistake>, buffers: Buffers) -> Bool {
  report.problem is not :touched_while_written and told.has(mistake_of(report, buffers))
}

// Whether just the repeats are missing from the reports that were `found`, and the stretch has now
// been told of the rest.
pub spec fn has_sifted(
  kept: [Report],
  told: Set<Mistake>,
  found: [Report],
  told_before: Set<Mistake>,
  buffers: Buffers,
) -> Bool {
  every report in kept {
    found.has(report) and not is_repeat(report, told_before, buffers)
  }
    and every report in found { kept.has(report) or is_repeat(report, told, buffers) }
    and every mistake: Mistake {
      told.has(mistake) == (told_before.has(mistake) or tells_of(kept, mistake, buffers))
    }
}

pub spec fn Stretch.has_dropped_repeats(
  self,
  before: Stretch,
  reports: [Report],
  with_repeats: [Report],
  first: Size,
  buffers: Buffers,
) -> Bool {
  first <= with_repeats.size
    and with_repeats[..first].is_prefix_of(reports)
    and has_sifted(reports[first..], @told, with_repeats[first..], before.told, buffers)
}
