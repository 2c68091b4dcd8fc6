// A checker to start from, and short forms of its reports for tests to compare.
import bufcheck { Checker, Problem }

// Watches 4 KiB at 0x1000.
pub fn new_checker() -> Checker { Checker.new(0x1000, 0x1000) }

// Each report's step, its problem, its buffer, where its bytes start and end, and its device. The
// reports stay where they are, so this doesn't end a stretch.
pub fn findings(checker: Checker) -> List<(Int, Problem, Text, Int, Int, Text)> {
  checker.reports().map(report => {
    (start, end) = (Int(report.bytes.start), Int(report.bytes.end))
    (report.step, report.problem, report.buffer else "none", start, end, report.device else "none")
  })
}

// Takes the reports, which ends a stretch, and returns their problems.
pub fn take_problems(edit checker: Checker) -> List<Problem> {
  checker.take_reports().map(report => report.problem)
}
