type Width = Int where 0 <= it <= 16

test "codes are packed as the format says, and come back the same" (
  numbers: [u16; block_volume],
  width: Width,
) {
  var codes = numbers
  for edit code in codes { code = u16(Int(code) % (1 << width)) }

  var expected = List.filled(8 * width, u8(0))
  for bit in 0..width {
    for k, code in codes {
      if (code >> bit) & 1 == 1 { expected[8 * bit + k / 8] |= u8(1) << (k % 8) }
    }
  }

  var packed = List.filled(128, u8(0))
  for byte in 0..2 {
    var bytes: CodeBytes = [0; block_volume]
    for k, code in codes { bytes[k] = u8((code >> (8 * byte)) % 256) }
    pack<8>(bytes, edit packed[64 * byte..])
  }

  expect packed == expected + List.filled(128 - 8 * width, u8(0))

  low = unpack<8>(bit => packed.load_le64(8 * bit))
  high = unpack<8>(bit => packed.load_le64(64 + 8 * bit))
  for k, code in codes { expect 256 * u16(high[k]) + low[k] == code }
}
