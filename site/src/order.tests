import ./helpers { order_of, usual }

test "an order needs line art and flats, and no layer twice" {
  expect Order.of([:flats, :lines]) is not none
  expect Order.of([]) is none
  expect Order.of([:shadows, :flats]) is none
  expect Order.of([:lines, :shadows]) is none
  expect Order.of([:lines, :flats, :lines]) is none
}

test "a layer moves up, down or to the top" {
  order = order_of(usual)
  expect order.moved(:background, :lines).roles == [:lines, :background, :shadows, :flats]
  expect order.moved(:lines, :flats).roles == [:shadows, :flats, :lines, :background]
  expect order.moved(:flats, none).roles == [:flats, :lines, :shadows, :background]
}

test "a move that names a missing layer, or the same one twice, does nothing" {
  order = order_of(usual)
  expect order.moved(:highlights, none) == order
  expect order.moved(:flats, :highlights) == order
  expect order.moved(:flats, :flats) == order
}
