// Why a group can be planned against only the thresholds that its densities cross.

part of plans

// Whether both lanes of each brick have the same value.
spec fn are_paired(row: Row) -> Bool {
  every n in 0..group_size { row[2 * n + 1] == row[2 * n] }
}

// `kept` is the thresholds from the material of `low` to that of `high`. So it has all that are
// between any two densities in that range, and counting them finds a density's material.
proof fn others_are_outside(all: [u16], first: Int, kept: [u16], low: Int, high: Int) {
  require is_rising(all), is_material(first, low, all), is_material(first + kept.size, high, all)
  require kept == all[first..first + kept.size]
  claim has_each_between(kept, all, low, high)
}

// Whether each lane's grid holds all the densities between its extremes.
spec fn are_fitted(tags: Row, bases: Row, extremes: Extremes, quantizer: Quantizer) -> Bool {
  opaque
  every k in 0..lanes {
    (low, high) = (extremes.lows[k], extremes.highs[k])
    is_grid_tag(tags[k])
      and if low <= high {
        brick.grid_of(tags[k], bases[k], quantizer).holds_all(low, high) and low <= bases[k]
      }
  }
}

spec fn are_fine_if_crossed(tags: Row, reaches: Extremes, thresholds: [u16]) -> Bool {
  opaque
  every k in 0..lanes {
    if is_crossed(reaches, k, thresholds) { tags[k] >= fine_flag }
  }
}

// The two ways to store each brick, with the extremes that its shared grid was fitted to.
spec data Choices {
  tags: [Row; 4],
  bases: [Row; 4],
  whole_tags: Row,
  whole_bases: Row,
  bricks: Extremes,
}

proof fn either_choice_suits(
  plan: GroupPlan,
  choices: Choices,
  group: Group,
  n: Int,
  quantizer: Quantizer,
) {
  spec (tags, bases, bricks) = (choices.tags, choices.bases, choices.bricks)
  spec (whole_tags, whole_bases) = (choices.whole_tags, choices.whole_bases)
  spec thresholds = quantizer.thresholds

  require 0 <= n < group_size, plan.is_consistent(n)
  require are_paired(bricks.lows),
    are_paired(bricks.highs),
    are_fitted(whole_tags, whole_bases, bricks, quantizer)
  require is_material(plan.first_material + plan.lowest[2 * n], bricks.lows[2 * n], thresholds)
  require is_material(plan.first_material + plan.highest[2 * n], bricks.highs[2 * n], thresholds)
  require every quarter, blocks in group.blocks {
    bricks.covers(blocks)
      and are_fitted(tags[quarter], bases[quarter], blocks, quantizer)
      and are_fine_if_crossed(tags[quarter], group.reaches[quarter], thresholds)
  }

  require every quarter in 0..4 {
    every k in 2 * n..2 * n + 2 {
      (tag, base) = (plan.tags[quarter][k], plan.bases[quarter][k])
      (tag == tags[quarter][k] and base == bases[quarter][k])
        or (tag == whole_tags[k]
          and base == whole_bases[k]
          and (tags[quarter][k] < fine_flag or tag >= fine_flag))
    }
  }

  require plan.entry_tags[2 * n] == split_tag
    or (plan.tags[0][2 * n] == whole_tags[2 * n] and plan.bases[0][2 * n] == whole_bases[2 * n])

  claim plan.suits(group, n, quantizer)

  prove every quarter, blocks in group.blocks {
    every k in 2 * n..2 * n + 2 {
      every density in blocks.lows[k]..blocks.highs[k] + 1 {
        plan.allows(quarter, k, density, quantizer)
      }
    }
  } by {
    prove k / 2 * 2 == 2 * n
      and bricks.lows[k] == bricks.lows[2 * n]
      and bricks.highs[k] == bricks.highs[2 * n]
    prove bricks.lows[2 * n] <= density <= bricks.highs[2 * n]
    highest = plan.first_material + plan.highest[2 * n]
    prove highest == thresholds.size or thresholds[highest] > bricks.highs[2 * n]
    if plan.sizes[2 * n] == 0 {
      whole = brick.grid_of(whole_tags[2 * n], whole_bases[2 * n], quantizer)
      prove whole.width == 0 and whole.holds(density) and whole.holds(bricks.lows[2 * n])
    }

    prove bricks.lows[2 * n] <= plan.bases[quarter][k]
    prove brick.grid_of(plan.tags[quarter][k], plan.bases[quarter][k], quantizer).holds(density)
  }
}
