fn small_shadow() -> Shadow { Shadow.new(Span { start: 0x100, end: 0x200 }, 16) }

// Returns the address and the touched bytes of each line where the action is a mistake.
fn Shadow.run(edit self, action: Action, start: Size, end: Size) -> List<(Int, Mask)> {
  var found = List<(Int, Mask)>()
  var problems: Found = proof_only([])
  _ = @apply(
    action,
    Span { start, end },
    edit problems,
    touch => found.push((touch.span.start, touch.bytes)),
  )
  found
}

test "an action reaches each line that its span overlaps, and no other" {
  var shadow = small_shadow()
  expect shadow.run(:store, 0x11f, 0x130) == []
  expect shadow.run(:store, 0x145, 0x145) == []
  expect shadow.run(:start_read, 0x100, 0x200) == [(0x110, 0xffff), (0x120, 0xffff)]
  expect shadow.run(:start_read, 0x11c, 0x121) == [(0x110, 0xf000), (0x120, 0x0001)]
}

test "only an edge inside a line gives it masks" {
  var shadow = small_shadow()
  for address in [0x100, 0x110, 0x200] { shadow.give_masks(address, :edge) }
  expect shadow.masked_lines() == 0
  for address in [0x114, 0x118] { shadow.give_masks(address, :edge) }
  expect shadow.masked_lines() == 1
}

test "a line with masks tells its bytes apart" {
  var shadow = small_shadow()
  shadow.give_masks(0x118, :edge)
  _ = shadow.run(:store, 0x118, 0x120)
  expect shadow.run(:start_read, 0x110, 0x118) == []
  expect shadow.run(:start_read, 0x110, 0x119) == [(0x110, 0x01ff)]
}

test "a store from before a line had masks may have been to any of its bytes" {
  var shadow = small_shadow()
  _ = shadow.run(:store, 0x118, 0x120)
  shadow.give_masks(0x118, :edge)
  expect shadow.run(:start_read, 0x110, 0x118) == [(0x110, 0x00ff)]
}

test "a flush is needed if any of its lines is dirty" {
  var shadow = small_shadow()
  _ = shadow.run(:store, 0x150, 0x151)
  var found: Found = proof_only([])
  expect not shadow.apply(:flush, Span { start: 0x100, end: 0x150 }, edit found, _ => {})
  expect shadow.apply(:flush, shadow.memory, edit found, _ => {})
  expect not shadow.apply(:flush, shadow.memory, edit found, _ => {})
}
