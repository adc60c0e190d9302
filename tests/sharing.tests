// What a cut-out's bytes can show of the scan around it.

import fossil { Point, Scan, Settings, Shape }
import random
import ./model { Volume }
import ./samples { Side, any_box, ct_settings }

fn cut(volume: Volume, chosen: Settings, corner: Point, shape: Shape) -> List<u8> {
  Scan.open(fossil.compress(volume.shape, volume.voxels, chosen)).cut(corner, shape)
}

fn noisy_rock(shape: Shape, edit rng: random.Rng) -> Volume {
  model.volume_of(shape, _ => 18_000 + rng.below(4000))
}

test "a ring of bone shows in a cut-out only if it's within the margin of the bricks" {
  var rng = random.new(1)
  rock = noisy_rock(Shape { x: 64, y: 64, z: 16 }, edit rng)
  (from_z, is_hidden) = each((8, false), (9, false), (10, true))
  with_ring = model.volume_of(rock.shape, p => {
    is_bone = p.z >= from_z and 400 <= (p.x - 32).pow(2) + (p.y - 32).pow(2) <= 520
    if is_bone { 40_000 } else { rock.at(p) }
  })

  (corner, box) = (Point { x: 0, y: 0, z: 0 }, Shape { ..rock.shape, z: 8 })
  expect (cut(with_ring, ct_settings, corner, box) == cut(rock, ct_settings, corner, box))
    == is_hidden
}

// Whether a position is within the margin of the bricks that a box touches, along one axis.
fn is_in_reach(position: Int, from: Int, size: Int, margin: Int) -> Bool {
  from.round_down(8) - margin <= position < (from + size).round_up(8) + margin
}

test "a cut-out's bytes depend on no voxel that's beyond the margin of its bricks" (
  x: Side,
  y: Side,
  z: Side,
  margin: model.SmallMargin,
  seed: u64,
) {
  var rng = random.new(seed)
  rock = noisy_rock(Shape { x, y, z }, edit rng)
  box = any_box(rock.shape, edit rng)
  changed = model.volume_of(rock.shape, p => {
    is_kept = is_in_reach(p.x, box.corner.x, box.shape.x, margin)
      and is_in_reach(p.y, box.corner.y, box.shape.y, margin)
      and is_in_reach(p.z, box.corner.z, box.shape.z, margin)
    if is_kept { rock.at(p) } else { rng.below(65_536) }
  })

  chosen = Settings { ..ct_settings, margin }
  expect cut(changed, chosen, box.corner, box.shape) == cut(rock, chosen, box.corner, box.shape)
}
