test "codes are packed as the format says, and come back the same" (numbers: Block, width: Width) {
  var codes = numbers
  for edit code in codes { code = u16(Int(code) % (1 << width)) }

  var expected = List.filled(8 * width, u8(0))
  for bit in 0..width {
    for k, code in codes {
      if (code >> bit) & 1 == 1 { expected[8 * bit + k / 8] |= u8(1) << (k % 8) }
    }
  }

  var packed = List<u8>()
  pack(codes, width, edit packed)
  expect packed == expected

  low = unpack<8>(bit => packed.le64(8 * bit) else 0)
  high = unpack<8>(bit => packed.le64(64 + 8 * bit) else 0)
  for k, code in codes { expect 256 * u16(high[k]) + low[k] == code }
}
