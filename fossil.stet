// Compresses scanned density volumes in small bricks, and keeps every voxel on its original side of
// each threshold.

pub module

import ./codec/encoder
import ./codec/format
import ./codec/grey
import ./codec/index
import ./codec/materials
import ./codec/space
import ./codec/writer

// What describes a scan, or a part of one.
pub type Settings = materials.Settings
pub type Side = space.Side
pub type Shape = space.Shape
pub type Point = space.Point
pub type Axis = space.Axis
pub type Image = index.Image
pub type Window = grey.Window
pub type GreyLevels = grey.GreyLevels

// For scans that are too large for memory, an Encoder writes one and an Index reads one.
pub type Encoder = encoder.Encoder
pub type Index = index.Index

// Steps through neighboring slices of an Index's scan without fetching their bricks again.
pub type Viewer = index.Viewer

// The ways that a call can fail.
pub type BadSettings = materials.BadSettings
pub type BadSize = writer.BadSize
pub type WrongCount = writer.WrongCount
pub type Damaged = format.Damaged
pub type OutsideScan = index.OutsideScan
pub type BadWindow = grey.BadWindow
pub type TooManyThresholds = grey.TooManyThresholds

// Compresses a scan that's all in memory. In `voxels`, x varies fastest and z slowest.
pub fn compress(shape: Shape, voxels: [u16], settings: Settings) -> List<u8>
    fails BadSettings | BadSize {
  claim succeeds == (settings.are_valid() and voxels.size == shape.volume())
  claim if succeeds { writer.is_compressed(result, shape, voxels, settings) }

  writer.compress(shape, voxels, settings)
}

// A compressed scan that's in memory. It borrows its bytes.
pub type Scan { pub readonly index: Index, bytes: [u8] }
  claim index.is_within(@index, @bytes.size)

spec fn Scan.gives_box(self, corner: Point, box: Shape, voxels: [u16]) -> Bool {
  index.gives_box(@index, @bytes, corner, box, voxels)
}

pub fn Scan.open(bytes: [u8]) -> Scan fails Damaged {
  claim never panics
  claim if succeeds {
    result.bytes == bytes and index.is_index_of(result.index, bytes)
  }

  Scan { index: index.read_in_memory(bytes), bytes }
}

// Decodes the slice whose voxels all have the given position on the axis.
pub fn Scan.slice(self, axis: Axis, position: Int) -> Image fails Damaged | OutsideScan {
  spec box = index.slice_box(@index.shape, axis, position)
  claim never panics
  claim (fails OutsideScan) == not index.is_inside(box.0, box.1, @index.shape)
  claim if succeeds { @gives_box(box.0, box.1, result.voxels) }
  claim if succeeds { result.is_across(axis, @index.shape) }

  index.slice_by(@index.shape, axis, position, (corner, shape) => @region(corner, shape))
}

// Decodes a box of voxels, given its lowest corner.
pub fn Scan.region(self, corner: Point, shape: Shape) -> List<u16> fails Damaged | OutsideScan {
  claim never panics
  claim (fails OutsideScan) == not index.is_inside(corner, shape, @index.shape)
  claim if succeeds { @gives_box(corner, shape, result) }

  index.region_in_memory(@index, corner, shape, @bytes)
}

// Decodes the whole scan.
pub fn Scan.voxels(self) -> List<u16> fails Damaged {
  claim never panics
  claim if succeeds { @gives_box(Point { x: 0, y: 0, z: 0 }, @index.shape, result) }

  @region(Point { x: 0, y: 0, z: 0 }, @index.shape) catch OutsideScan(_) {
    panic("a scan is inside itself")
  }
}

// Returns a box's voxels and the scan's thresholds as 8-bit grey levels, given the box's lowest
// corner. Every voxel is on the same side of each threshold's level as it is of the threshold.
pub fn Scan.grey_levels(self, corner: Point, shape: Shape, window: Window) -> GreyLevels
    fails BadWindow | Damaged | OutsideScan | TooManyThresholds {
  spec is_window = window.low < window.high
  spec is_box = index.is_inside(corner, shape, @index.shape)
  spec thresholds = @index.settings.thresholds
  claim never panics
  claim (fails BadWindow) == not is_window
  claim (fails OutsideScan) == (is_window and not is_box)
  claim (fails TooManyThresholds) == (is_window and is_box and not grey.fit_in_a_byte(thresholds))
  claim if succeeds {
    grey.can_scale(window, thresholds) and any densities: List<u16> {
      @gives_box(corner, shape, densities) and result.are_of(densities, window, thresholds)
    }
  }

  scale = index.grey_scale(@index, corner, shape, window)
  scale.convert(@region(corner, shape))
}

// Returns a new file that has just a box of the scan, given the box's lowest corner. Its voxels
// have exactly the densities that they have here.
pub fn Scan.cut(self, corner: Point, shape: Shape) -> List<u8> fails Damaged | OutsideScan {
  claim (fails OutsideScan) == not index.is_inside(corner, shape, @index.shape)
  claim if succeeds { index.is_cut_from(result, @index, @bytes, corner, shape) }

  index.cut_in_memory(@index, corner, shape, @bytes)
}

// Returns how many voxels of a box are in each material, given the box's lowest corner.
pub fn Scan.count_materials(self, corner: Point, shape: Shape) -> List<Int>
    fails Damaged | OutsideScan {
  claim (fails OutsideScan) == not index.is_inside(corner, shape, @index.shape)

  @index.count_materials(corner, shape, (at, size) => copy try @bytes.slice(at, at + size))
}

// Returns how many of the voxels are in each material.
pub fn count_materials(voxels: [u16], settings: Settings) -> List<Int> fails BadSettings {
  claim succeeds == settings.are_valid()
  claim if succeeds {
    result.size == settings.thresholds.size + 1 and every material, count in result {
      count == materials.count_of(material, voxels, settings.thresholds)
    }
  }

  settings.check()
  var counts = List.filled(settings.thresholds.size + 1, 0)
  materials.tally(voxels, settings.thresholds, edit counts)
  counts
}
