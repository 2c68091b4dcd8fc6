import ./span { Span }

fn read_by(device: Int, number: Int) -> Transfer {
  Transfer { device: "{device}", direction: :read, span: Span { start: 0, end: 64 }, number }
}

test "a transfer is only given back if it needs a new queue, and there's no room for one" {
  var wholes = Wholes.new()
  for number in 0..100 {
    expect wholes.add(read_by(number % max_queues, number)) is none
  }

  late = read_by(max_queues, 100)
  expect wholes.add(late) == late
  expect wholes.remove(late.device, 100) is none

  for number in 0..100 by max_queues { expect wholes.remove("0", number) == read_by(0, number) }
  expect wholes.add(late) is none
  expect wholes.oldest_of(late.device) == late and wholes.oldest_with(:reading) == read_by(1, 1)
}
