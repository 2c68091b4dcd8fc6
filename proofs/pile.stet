// What a Pile's steps say of its transfers, and lemmas for the claims in pile.stet.
part of pile

spec fn span_of(transfers: ByNumber, number: Int) -> Span? {
  if Int.min_value() <= number <= Int.max_value() { transfers.get(number)?.span } else { none }
}

// Whether the step's reach runs from the first byte to the last that it and the older ones hold.
spec fn is_step(step: Step, transfers: ByNumber) -> Bool {
  span_of(transfers, step.number) is not none
    and every number: Int {
      if number <= step.number and span_of(transfers, number) is some(span) {
        span.is_within(step.reach)
      }
    }
    and any first: Int {
      first <= step.number and span_of(transfers, first)?.start == step.reach.start
    }
    and any last: Int {
      last <= step.number and span_of(transfers, last)?.end == step.reach.end
    }
}

spec fn are_steps(steps: [Step], transfers: ByNumber) -> Bool {
  is_in_order(steps) and every step in steps { is_step(step, transfers) }
}

spec fn is_in_order(steps: [Step]) -> Bool {
  every later in 0..steps.size {
    every earlier in 0..later { steps[earlier].number < steps[later].number }
  }
}

// Whether any transfer of this number has a step, or needs none.
spec fn is_reached(steps: [Step], transfers: ByNumber, number: Int) -> Bool {
  span = span_of(transfers, number) else return true
  any step in steps { step.number <= number and span.is_within(step.reach) }
}

// Whether these are all the steps of the transfers up to this number.
spec fn are_steps_to(steps: [Step], transfers: ByNumber, done: Int) -> Bool {
  are_steps(steps, transfers)
    and every step in steps { step.number <= done }
    and every number: Int { number > done or is_reached(steps, transfers, number) }
}

spec fn has_lost(now: ByNumber, before: ByNumber, number: Int) -> Bool {
  span_of(now, number) is none and every other: Int {
    other == number or span_of(now, other) == span_of(before, other)
  }
}

proof fn last_step_has_all(steps: [Step], transfers: ByNumber, done: Int) {
  require are_steps_to(steps, transfers, done)
  claim every number: Int {
    if number <= done and span_of(transfers, number) is some(span) {
      steps.last() is some(last) and span.is_within(last.reach)
    }
  }
}

proof fn addition_keeps_steps(steps: [Step], before: ByNumber, now: ByNumber, added: Int) {
  require has_lost(before, now, added), are_steps(steps, before)
  require every number: Int { is_reached(steps, before, number) }
  require every number: Int { number < added or span_of(before, number) is none }
  claim are_steps_to(steps, now, added - 1)
}

// Older transfers hold all the bytes of one that has no step.
proof fn other_removal_keeps_steps(steps: [Step], before: ByNumber, now: ByNumber, removed: Int) {
  require has_lost(now, before, removed), are_steps(steps, before)
  require every number: Int { is_reached(steps, before, number) }
  require every step in steps { step.number != removed }
  claim are_steps(steps, now) and every number: Int { is_reached(steps, now, number) }
}

proof fn earlier_steps_stay(
  steps: [Step],
  before: ByNumber,
  now: ByNumber,
  removed: Int,
  index: Int,
) {
  require has_lost(now, before, removed), are_steps(steps, before)
  require every number: Int { is_reached(steps, before, number) }
  require 0 <= index < steps.size and steps[index].number == removed
  claim are_steps_to(steps[..index], now, removed)
}

// `rebuilt` are the steps before the transfer `next`, and `steps[first..]` are the old ones from it
// on.
proof fn later_steps_stay(
  steps: [Step],
  rebuilt: [Step],
  before: ByNumber,
  now: ByNumber,
  removed: Int,
  next: Int,
  first: Int,
) {
  require has_lost(now, before, removed), are_steps(steps, before)
  require every number: Int { is_reached(steps, before, number) }
  require removed < next, are_steps_to(rebuilt, now, next - 1)
  require span_of(before, removed) is some(span)
    and rebuilt.last() is some(last)
    and span.is_within(last.reach)
  require 0 <= first <= steps.size
    and every index, step in steps { (step.number < next) == (index < first) }
  claim are_steps(rebuilt + steps[first..], now)
  claim every number: Int { is_reached(rebuilt + steps[first..], now, number) }

  cover = rebuilt[rebuilt.size - 1]
  joined = rebuilt + steps[first..]
  last_step_has_all(rebuilt, now, next - 1)

  prove every step in steps {
    if step.number < next { step.reach.is_within(cover.reach) } else { joined.has(step) }
  }
}
