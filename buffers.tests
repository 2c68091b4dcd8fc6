fn two_buffers() -> Buffers {
  var buffers = Buffers.new()
  _ = buffers.add("b", Span { start: 40, end: 50 })
  _ = buffers.add("a", Span { start: 20, end: 30 })
  buffers
}

test "a buffer may touch another, but not overlap it" {
  var buffers = two_buffers()
  expect buffers.add("c", Span { start: 10, end: 21 }) fails :overlaps("a")
  expect buffers.add("c", Span { start: 29, end: 35 }) fails :overlaps("a")
  expect buffers.add("c", Span { start: 42, end: 43 }) fails :overlaps("b")
  expect buffers.add("c", Span { start: 35, end: 60 }) fails :overlaps("b")
  expect buffers.add("c", Span { start: 35, end: 35 }) fails :empty_buffer
  between = buffers.add("c", Span { start: 30, end: 40 })
  expect between.address == 30 and between.size == 10 and buffers.get(between)?.name == "c"
}

fn region_text(address: Int) -> Text {
  buffers = two_buffers()
  region = buffers.region_at(address, Span { start: 8, end: 64 })
  "{region.owner?.name else "gap"} {region.span.start}..{region.span.end}"
}

test region_text {
  8  => "gap 8..20"
  19 => "gap 8..20"
  20 => "a 20..30"
  29 => "a 20..30"
  30 => "gap 30..40"
  40 => "b 40..50"
  63 => "gap 50..64"
}
