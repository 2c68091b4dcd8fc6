fn read_by(device: Int, number: Int) -> Transfer {
  Transfer { device: "{device}", direction: :read, span: Span { start: 0, end: 64 }, number }
}

fn Wholes.add_read(edit self, device: Int, number: Int) {
  position = @position_for("{device}", :read) else panic("there's no room")
  @add(position, read_by(device, number))
}

fn Wholes.oldest_of(self, device: Int) -> Int? { @find_oldest(each => each.device == "{device}") }

test "a transfer only has no room if it needs a new queue, and they're all in use" {
  queues = 1 + max_others
  var wholes = Wholes.new()
  for number in 0..100 { wholes.add_read(number % queues, number) }
  expect wholes.position_for("{queues}", :read) is none and wholes.oldest_of(queues) is none

  device = each(0, 1)
  for number in device..100 by queues {
    position = wholes.oldest_of(device) else panic("it has more")
    expect wholes.remove(position) == read_by(device, number)
  }

  wholes.add_read(queues, 100)
  expect wholes.head(wholes.oldest_of(queues) else -1) == read_by(queues, 100)
  oldest = wholes.find_oldest(each => each.direction is :read) else -1
  expect wholes.head(oldest) == read_by(1 - device, 1 - device)
}
