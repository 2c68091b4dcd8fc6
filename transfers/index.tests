test "nothing is kept of a part that has finished" {
  var index = Index.new()
  span = Span { start: 110, end: 120 }
  for number, device in ["nic", "disk"] {
    index.add(Transfer { device, direction: :read, span, number })
  }

  index.add(Transfer {
    device: "nic",
    direction: :read,
    span: Span { start: 0, end: 8 },
    number: 2,
  })

  for device in ["nic", "disk"] { _ = index.remove(device, span.start) }
  expect index.by_device.keys() == ["nic"] and index.by_device["nic"].by_start.keys() == [0]
  expect index.held(:reading, span) == []
  _ = index.remove("nic", 0)
  expect index.by_device.is_empty()
}
