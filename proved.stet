// Claims that take several of the package's calls, or a caller's function, to state.

import ./fossil { Axis, Damaged, Index, OutsideScan, Point, Shape, Viewer }

// Stands for any `fetch`. Each call may return any bytes, of any size, or none.
pub port AnyFile {
  fetch(at: Size, size: Size) -> List<u8>?
}

// Whatever a file holds, and however it changes between reads, reading it doesn't panic.
pub fn read_index(file_size: Size) fails Damaged {
  claim never panics

  _ = Index.read(file_size, (at, size) => AnyFile.fetch(at, size))
}

pub fn read_region(index: Index, corner: Point, shape: Shape) fails Damaged | OutsideScan {
  claim never panics

  _ = index.region(corner, shape, (at, size) => AnyFile.fetch(at, size))
}

pub fn read_slice(index: Index, axis: Axis, position: Int) fails Damaged | OutsideScan {
  claim never panics

  _ = index.slice(axis, position, (at, size) => AnyFile.fetch(at, size))
}

pub fn view_slice(edit viewer: Viewer, axis: Axis, position: Int) fails Damaged | OutsideScan {
  claim never panics

  _ = viewer.slice(axis, position, (at, size) => AnyFile.fetch(at, size))
}
