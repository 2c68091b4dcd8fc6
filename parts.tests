test "nothing is kept of a part that has finished" {
  var parts = Parts.new()
  span = Span { start: 110, end: 120 }
  for number, device in ["nic", "disk"] {
    parts.add(Transfer { device, direction: :read, span, number })
  }

  parts.add(Transfer {
    device: "nic",
    direction: :read,
    span: Span { start: 0, end: 8 },
    number: 2,
  })

  for device in ["nic", "disk"] { _ = parts.remove(device, span.start) }
  expect parts.by_device.keys() == ["nic"] and parts.by_device["nic"].by_start.keys() == [0]
  expect parts.held(:reading, span) == []
  _ = parts.remove("nic", 0)
  expect parts.by_device.is_empty()
}
