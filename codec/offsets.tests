// Each tag is given with the size of its body, when the number after it is 65,535.
const kinds: [(u8, Int); 6] = [(0, 0), (32, 0), (1, 68), (35, 196), (48, 1028), (128, 65535)]

type Count = Int where 0 <= it <= 100

test "each body starts where the one before it ends" (count: Count, picks: [u8; 100]) {
  var entries = List<u8>(), expected = [30].list()
  for n, pick in picks[..count] {
    (tag, size) = kinds[pick % 6]
    entries.extend([tag, 255, 255])
    expected.push(expected[n] + size)
  }

  end = expected[count]
  found = Offsets.find(entries, 30, end) else panic("they're valid")
  for number, offset in expected { expect found.of_body(number, entries) == offset }
  expect Offsets.find(entries, 30, end + 1) is none and Offsets.find(entries, 31, end) is none
}

test "an entry that isn't valid is found in any place" {
  for tag in 0..256 {
    var entries = List.filled(70 * entry_size, u8(0))
    entries[tag % 70 * entry_size] = u8(tag)
    end = if tag % 32 == 0 { 0 } else { tag % 32 * 64 + 4 }
    expect (Offsets.find(entries, 0, end) is not none) == (tag is 0..=16 | 32..=48 | 128)
  }
}
