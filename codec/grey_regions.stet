// Reads a box as 8-bit grey levels, by decoding it and converting its densities.

part of index

// Returns a box's voxels and the scan's thresholds as grey levels, given the box's lowest corner.
// `fetch` is as for `Index.read`, and is asked for just what `region` would ask it for.
pub fn Index.grey_levels<E>(
  self,
  corner: Point,
  shape: Shape,
  window: Window,
  fetch: fn(Size, Size) -> List<u8>? fails E,
) -> GreyLevels fails BadWindow | Damaged | OutsideScan | TooManyThresholds | E {
  scale = grey_scale(self, corner, shape, window)
  scale.convert(@region(corner, shape, fetch))
}

// Returns the scale to read a box on, after all the checks that need no brick.
pub fn grey_scale(index: Index, corner: Point, shape: Shape, window: Window) -> Scale
    fails BadWindow | OutsideScan | TooManyThresholds {
  spec is_window = window.low < window.high
  spec is_box = is_inside(corner, shape, index.shape)
  claim never panics
  claim (fails BadWindow) == not is_window
  claim (fails OutsideScan) == (is_window and not is_box)
  claim succeeds == (is_window and is_box and grey.fit_in_a_byte(index.settings.thresholds))
  claim if succeeds { result.is_for(window, index.settings.thresholds) }

  window.check()
  _ = index.stack(corner, shape)
  Scale(window, index.quantizer.thresholds)
}
