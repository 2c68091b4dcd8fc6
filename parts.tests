test "nothing is kept of a part that has finished" {
  var parts = Parts.new()
  span = Span { start: 110, end: 120 }
  for number, device in ["nic", "disk"] {
    parts.add(Transfer { device, direction: :read, span, number })
  }

  for number in 0..2 { _ = parts.remove(span, number) }
  expect parts.queues.is_empty() and parts.by_device.devices.is_empty()
  expect parts.spans.search(span.end, span.start) == []
}
