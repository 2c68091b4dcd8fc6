import random { Rng }

const whole = Span { start: 100, end: 140 }

// It's often the whole buffer, or has the start or all of the span of a running transfer.
fn random_span(edit rng: Rng, running: [Transfer]) -> Span {
  other = rng.choice(running)?.span else whole
  start = match rng.below(6) {
    0 => return whole
    1 => return other
    2 => other.start
    else => whole.start + rng.below(whole.size() + 1)
  }

  Span { start, end: start + rng.below(whole.end - start + 1) }
}

fn holds(transfer: Transfer, loan: Loan, address: Int) -> Bool {
  transfer.direction.writes == (loan is :writing)
    and transfer.span.start <= address < transfer.span.end
}

fn addresses(span: Span) -> List<Size> { List.filled_by(span.size(), at => span.start + at) }

fn Transfers.look_up(self, device: Str, found: Located?) -> Transfer? {
  Located { place, span } = try found
  transfer: Transfer? = match place {
    :in_wholes(position) => @wholes.head(position)
    :in_index(start) => @index?.oldest_at(device, start)
  }

  expect transfer?.span == span
  transfer
}

fn compare(transfers: Transfers, plain: [Transfer], device: Str, loan: Loan, bytes: Span) {
  expect transfers.is_empty() == plain.is_empty()
  expect transfers.look_up(device, transfers.oldest(device))
    == plain.first_where(each => each.device == device)
  expect transfers.look_up(device, transfers.oldest_at(device, bytes.start))
    == plain.first_where(each => each.device == device and each.span.start == bytes.start)
  if bytes.start < whole.end {
    expect transfers.holder(loan, bytes.start)
      == plain.first_where(each => holds(each, loan, bytes.start))?.device
  }

  held = addresses(whole).filter(address => plain.any(each => holds(each, loan, address)))
  expect transfers.held(loan)?.start == held.first()
  expect transfers.held(loan).map(span => span.end - 1) == held.last()
  expect transfers.gaps(loan, bytes).flat_map(gap => addresses(gap))
    == addresses(bytes).filter(address => not held.has(address))
}

test "the indexes give the answers that one list of the transfers does" (seed: u64) {
  var rng = random.new(seed), transfers = Transfers.new(whole), plain = List<Transfer>()
  var started = 0

  // In a crowd, some transfers of the whole buffer have to be kept in the index.
  (devices, most) = each((2, 10), (12, 100))
  for _ in 0..50 + most {
    if rng.below(most) < plain.size {
      Transfer { device, span, .. } = copy plain[rng.below(plain.size)]
      oldest = plain.find_where(each => each.device == device and each.span.start == span.start)
      ended = plain.remove(oldest else panic("that one is running"))
      found = transfers.oldest_at(device, span.start) else panic("that one is running")
      expect transfers.remove(device, found.place) == ended
    } else {
      device = "device {rng.below(devices)}"
      direction = Direction.all[rng.below(3)]
      span = random_span(edit rng, plain)
      transfers.add(device, direction, span)
      plain.push(Transfer { device, direction, span, number: started })
      started += 1
    }

    bytes = random_span(edit rng, plain)
    compare(transfers, plain, "device {rng.below(devices)}", Loan.all[rng.below(2)], bytes)
  }
}
