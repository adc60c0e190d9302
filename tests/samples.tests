// Scans, boxes, damage and failing fetches that several files of tests share.

import fossil { Axis, Damaged, Point, Scan, Settings, Shape }
import random
import ./model { Volume }
import ./plain { Body }

pub const zero = Point { x: 0, y: 0, z: 0 }

// These suit `patchwork` and `model.speckled_rock`.
pub const settings = Settings { thresholds: [900, 2000], fine_tolerance: 1, coarse_tolerance: 150 }

// Air, rock and bone, as in README.md.
pub const ct_settings = Settings {
  thresholds: [12_000, 30_000],
  fine_tolerance: 16,
  coarse_tolerance: 600,
}

// It has 27 bricks, and none has a body.
pub fn uniform_rock(chosen: Settings = ct_settings) -> List<u8> {
  fossil.compress(Shape { x: 20, y: 20, z: 20 }, List.filled(8000, u16(20_000)), chosen)
}

pub const ramp_settings = Settings {
  thresholds: [5000, 12_000],
  fine_tolerance: 10,
  coarse_tolerance: 400,
}

pub fn ramp() -> Volume {
  model.volume_of(Shape { x: 20, y: 20, z: 20 }, p => 1000 * p.x + 100 * p.y + p.z)
}

// Two bricks of rock under a plate of bone. The voxel at `pit` is rock too.
pub fn bone_with_pit(pit: Point) -> Volume {
  model.volume_of(Shape { x: 16, y: 8, z: 8 }, p => if p.y < 2 and p != pit {
    40_000
  } else {
    20_000
  })
}

// It has a uniform brick, one with a shared grid, and a split one.
pub fn three_bricks() -> List<u8> {
  volume = model.volume_of(Shape { x: 24, y: 8, z: 8 }, p => {
    if p.x < 8 { 1000 } else if p.x < 23 { 1000 + p.x % 2 * 400 } else { 2000 }
  })

  fossil.compress(volume.shape, volume.voxels, settings)
}

// This is large enough for four bricks.
pub type Side = Int where 1 <= it <= 30

// Out of four, how many bricks aren't uniform.
pub type Share = Int where 0 <= it <= 4

// Some bricks are uniform, so the bodies of a strip may or may not touch those of the next.
pub fn patchwork_volume(shape: Shape, share: Share, seed: u64) -> Volume {
  var rng = random.new(seed)
  spreads = List.filled_by(64, _ => if rng.below(4) < share { 400 << rng.below(3) } else { 1 })
  model.volume_of(shape, p => {
    1000 + rng.below(spreads[p.x / 8 + 4 * (p.y / 8) + 16 * (p.z / 8)])
  })
}

pub fn patchwork(shape: Shape, share: Share, seed: u64) -> List<u8> {
  fossil.compress(shape, patchwork_volume(shape, share, seed).voxels, settings)
}

pub fn decode_all(file: [u8]) -> List<u16> fails Damaged { Scan.open(file).voxels() }

pub fn cut_all(file: [u8]) -> List<u8> {
  scan = Scan.open(file)
  scan.cut(zero, scan.index.shape)
}

pub data Box { corner: Point, shape: Shape }

// Along each axis, it's as likely to be thin or whole as in between.
pub fn any_box(scan: Shape, edit rng: random.Rng) -> Box {
  sides = [scan.x, scan.y, scan.z].map(side => [1, side, 1 + rng.below(side)][rng.below(3)])
  shape = Shape { x: sides[0], y: sides[1], z: sides[2] }
  corner = Point {
    x: rng.below(scan.x - shape.x + 1),
    y: rng.below(scan.y - shape.y + 1),
    z: rng.below(scan.z - shape.z + 1),
  }

  Box { corner, shape }
}

pub fn slice_box(scan: Shape, axis: Axis, position: Int) -> Box {
  match axis {
    :x => Box { corner: Point { ..zero, x: position }, shape: Shape { ..scan, x: 1 } }
    :y => Box { corner: Point { ..zero, y: position }, shape: Shape { ..scan, y: 1 } }
    :z => Box { corner: Point { ..zero, z: position }, shape: Shape { ..scan, z: 1 } }
  }
}

pub fn Box.touched(self, bodies: [Body]) -> List<Body> {
  bodies.filter(body => {
    @corner.x - 8 < body.corner.x < @corner.x + @shape.x
      and @corner.y - 8 < body.corner.y < @corner.y + @shape.y
      and @corner.z - 8 < body.corner.z < @corner.z + @shape.z
  })
}

pub fn Box.voxels_in(self, whole: Volume) -> List<u16> {
  model.points(@corner, @shape).map(p => whole.at(p))
}
