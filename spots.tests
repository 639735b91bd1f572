test "a spot's parts, worked by hand" {
  spot = spot_at(7, 0xf06)
  expect spot == 0x7f06 and spot_block(spot) == 7 and spot_bit(spot) == 0xf06
  expect spot_slab(spot) == 60 and spot_flag(spot) == 6 and spot_mask_number(spot) == 7 * 64 + 60
  expect halved_spot(spot, spot_at(2, 0x080)) == spot_at(2, 0x783)
}

test "a spot has room for the last cell of the longest segment" {
  expect spot_at(u32(max_segment_size - 1), 4095) == u32.max_value()
}
