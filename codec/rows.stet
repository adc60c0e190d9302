// A row is a vector of densities or codes. It's one register with AVX-512, and two with AVX2.

pub const lanes = 32
pub type Row = [u16; lanes]

pub inline fn row_at(items: [u16], at: Int) -> Row {
  claim 0 <= at <= items.size - lanes and every k in 0..lanes { result[k] == items[at + k] }

  part = items[at..at + lanes]
  var row: Row = [0; lanes]
  for k in 0..lanes { row[k] = part[k] }
  row
}

pub inline fn put_row(row: Row, at: Int, edit items: [u16]) {
  claim 0 <= at <= items.size - lanes
  claim every i, item in items {
    item == if at <= i < at + lanes { row[i - at] } else { (old items)[i] }
  }

  edit part = items[at..at + lanes]
  for k in 0..lanes { part[k] = row[k] }
}

pub inline fn four<T>(item: fn(Int) -> T) -> [T; 4] { [item(0), item(1), item(2), item(3)] }

// The same for claims.
pub spec fn eight(item: fn(Int) -> u16) -> [u16; 8] {
  [item(0), item(1), item(2), item(3), item(4), item(5), item(6), item(7)]
}
