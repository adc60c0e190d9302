// The spec's words, written slowly and plainly. It calls none of the package's code.

import random
import ../codec/grey { GreyLevels, Window }
import ../codec/materials { Settings }
import ../codec/space { Point, Shape }

pub data Volume { shape: Shape, voxels: List<u16> }

// Returns the points of a box, in the order that voxels are listed.
pub fn points(corner: Point, shape: Shape) -> List<Point> {
  var found = List<Point>()
  for z in corner.z..corner.z + shape.z {
    for y in corner.y..corner.y + shape.y {
      for x in corner.x..corner.x + shape.x { found.push(Point { x, y, z }) }
    }
  }

  found
}

pub fn volume_of(shape: Shape, density: fn(Point) -> Int) -> Volume {
  Volume { shape, voxels: points(Point { x: 0, y: 0, z: 0 }, shape).map(p => u16(density(p))) }
}

pub fn Volume.points(self) -> List<Point> { points(Point { x: 0, y: 0, z: 0 }, @shape) }

pub fn Volume.at(self, p: Point) -> u16 { @voxels[(p.z * @shape.y + p.y) * @shape.x + p.x] }

pub fn Volume.part(self, corner: Point, shape: Shape) -> Volume {
  Volume { shape, voxels: points(corner, shape).map(p => @at(p)) }
}

pub fn Volume.counts(self, settings: Settings) -> List<Int> {
  var counts = List.filled(settings.thresholds.size + 1, 0)
  for density in @voxels {
    counts[settings.thresholds.count(threshold => density >= threshold)] += 1
  }

  counts
}

pub fn Volume.is_near_boundary(self, p: Point, settings: Settings) -> Bool {
  own = @at(p)
  margin = Int(settings.margin)
  for z in max(p.z - margin, 0)..min(p.z + margin + 1, @shape.z) {
    for y in max(p.y - margin, 0)..min(p.y + margin + 1, @shape.y) {
      for x in max(p.x - margin, 0)..min(p.x + margin + 1, @shape.x) {
        other = @at(Point { x, y, z })
        for threshold in settings.thresholds {
          if (own < threshold) != (other < threshold) { return true }
        }
      }
    }
  }

  false
}

// README.md's formula. Floats are exact enough, since only a half is within a millionth of one.
pub fn formula_level(density: u16, window: Window) -> Int {
  exact = (F64(density) - F64(window.low)) * 255.0 / (F64(window.high) - F64(window.low))
  (exact + 0.5).floor().to_int_clamped(0, 255)
}

// Starts from the formula, and moves a level one step at a time until no voxel changes sides.
pub fn grey_levels(densities: [u16], thresholds: [u16], window: Window) -> GreyLevels {
  var marks = thresholds.map(threshold => formula_level(threshold, window))
  for n in 0..marks.size {
    while thresholds[n] > 0 and marks[n] <= (marks.get(n - 1) else 0) { marks[n] += 1 }
  }

  for n in reverse 0..marks.size {
    while marks[n] >= (marks.get(n + 1) else 256) { marks[n] -= 1 }
  }

  voxels = densities.map(density => {
    var level = formula_level(density, window)
    for n, threshold in thresholds {
      while density < threshold and level >= marks[n] { level -= 1 }
      while density >= threshold and level < marks[n] { level += 1 }
    }

    u8(level)
  })

  GreyLevels { voxels, thresholds: marks.map(mark => u8(mark)) }
}

// These are large enough for three bricks, the last of which may be partial.
pub type SmallSide = Int where 1 <= it <= 20
pub type SmallMargin = u16 where 1 <= it <= 10

// Noisy rock, from 1,000 up to 1,000 + noise, with a few specks of any density. So most voxels are
// far from a boundary, and the rest are near just one.
pub fn speckled_rock(shape: Shape, noise: Int, seed: u64) -> Volume {
  var rng = random.new(seed)
  var rock = volume_of(shape, _ => 1000 + rng.below(noise + 1))
  for _ in 0..rng.below(4) {
    at = rng.below(rock.voxels.size)
    rock.voxels[at] = u16(rng.below(1 << (1 + rng.below(16))))
  }

  rock
}
