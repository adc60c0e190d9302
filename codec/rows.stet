// A row is a vector of densities or codes. It's one register with AVX-512, and two with AVX2.

pub const lanes = 32
pub type Row = [u16; lanes]

pub inline fn row_at(items: [u16], at: Int) -> Row {
  part = items[at..at + lanes]
  var row: Row = [0; lanes]
  for k in 0..lanes { row[k] = part[k] }
  row
}

pub inline fn put_row(row: Row, at: Int, edit items: [u16]) {
  edit part = items[at..at + lanes]
  for k in 0..lanes { part[k] = row[k] }
}

pub inline fn four<T>(item: fn(Int) -> T) -> [T; 4] { [item(0), item(1), item(2), item(3)] }
