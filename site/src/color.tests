test "each blend mode gives the color worked out by hand" {
  below = rgb(0xff8000)
  above = Paint { color: rgb(0x408040) }
  expect below.under(above, :normal) == rgb(0x408040)
  expect below.under(above, :multiply) == rgb(0x404000)
  expect below.under(above, :screen) == rgb(0xffc040)
}

test "paint that's a fifth opaque goes a fifth of the way" {
  expect white.under(Paint { color: rgb(0x000000), alpha: 51 }, :normal) == rgb(0xcccccc)
}

test "white on Multiply changes nothing" (below: Color, alpha: u8) {
  expect below.under(Paint { color: white, alpha }, :multiply) == below
}

test "a color is written as six hex digits, and read in either case" {
  expect rgb(0x0a7800).hex() == "0a7800"
  expect Color.from_hex(each("0a7800", "0A7800")) == rgb(0x0a7800)
}

test "a color stands out once one channel is a tenth of its range away" {
  gray = rgb(0x808080)
  expect not gray.stands_out_from(rgb(each(0x999999, 0x676767)))
  expect gray.stands_out_from(rgb(each(0x9a8080, 0x806680, 0x80809a)))
}

test "a color is only close to black or white if all three channels are" {
  expect rgb(each(0x000000, 0x3f3f3f, 0xe1e1e1, 0xffffff)).is_close_to_black_or_white()
  for hex in [0x403f3f, 0x3f403f, 0x3f3f40, 0xe0e1e1, 0xe1e0e1, 0xe1e1e0, 0xff0000, 0x00ffff] {
    expect not rgb(u32(hex)).is_close_to_black_or_white()
  }
}
