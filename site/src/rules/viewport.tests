fn showing(from: Size, to: Size) -> Viewport { Viewport(Span { from, to }, 1000) }

test "zooming keeps the second that's under the pointer where it is" {
  expect showing(100, 500).moved(0.25, 0.25, 2.0) == showing(150, 350)
  expect showing(150, 350).moved(0.25, 0.25, 0.5) == showing(100, 500)
}

test "zooming in at the limit doesn't creep sideways" {
  expect showing(100, 130).moved(0.9, 0.9, 2.0) == showing(100, 130)
  expect not showing(100, 130).can_zoom_in() and showing(100, 131).can_zoom_in()
}

test "a drag stops at each end of the shift" {
  expect showing(100, 500).moved(0.5, 0.4, 1.0) == showing(140, 540)
  expect showing(100, 500).moved(0.0, 1.0, 1.0) == showing(0, 400)
  expect showing(500, 900).moved(1.0, 0.0, 1.0) == showing(600, 1000)
}

test "any gesture at all leaves some of the shift in view" (from: F64, to: F64, scale: F64) {
  shown = showing(100, 500).moved(from, to, scale).span()
  expect shown.seconds() >= 29 and shown.to <= 1000
}

test "positions and seconds convert both ways" {
  expect showing(100, 500).position_of(200) == 0.25
  expect [-1.0, 0.25, 2.0].map(it => showing(100, 500).cursor_at(it)) == [100, 200, 500]
  expect [-1.0, 0.25, 2.0].map(it => showing(100, 500).second_at(it)) == [100, 200, 499]
}

test "whatever is in view, the second at a position is the one that's drawn there" (
  from: u16,
  extra_width: u16,
  pixel: u8,
) {
  viewport = fitted(from, narrowest + extra_width, 1_000_000)
  position = (F64(pixel) + 0.5) / 256.0
  second = viewport.second_at(position)
  expect viewport.position_of(second) - 1e-9 <= position < viewport.position_of(second + 1) + 1e-9
}

test "ticks fall on round times" {
  expect showing(100, 500).ticks(5) == [120, 240, 360, 480]
  expect showing(100, 130).ticks(5) == [100, 110, 120, 130]
}
