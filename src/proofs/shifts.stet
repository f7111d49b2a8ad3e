// The proof that the nearest step in reach is the best shift.

part of folded

// What a shift adds to the error of `count` values that add up to `excess` more than the entry's.
pub spec fn shift_cost(count: Int, excess: Int, shift: Int) -> Int {
  shift * (count * shift - 2 * excess)
}

pub spec fn best_steps(count: Int, excess: Int, step: Int, reach: Reach) -> Int {
  unit = max(count * step, 1)
  min(max((excess + unit / 2).floor_div(unit), Int(reach.lowest)), Int(reach.highest))
}

// Whether these are just the steps that are available for the entry.
pub spec fn is_reach(reach: Reach, style: Style, entry: [u8]) -> Bool {
  is_in_range(reach, style.shift_step) and every steps in -128..128 {
    meaning.is_available(style, entry, 0, steps) == (reach.lowest <= steps <= reach.highest)
  }
}

pub spec fn is_in_range(reach: Reach, step: Int) -> Bool {
  1 <= step <= 255
    and -128 <= reach.lowest <= 0 <= reach.highest < 128
    and -255 <= reach.lowest * step
    and reach.highest * step <= 255
}

pub proof fn nearest_step_is_best(count: Int, excess: Int, step: Int, reach: Reach, steps: Int) {
  require count >= 1, step >= 1, reach.lowest <= steps <= reach.highest
  claim shift_cost(count, excess, best_steps(count, excess, step, reach) * step)
    <= shift_cost(count, excess, steps * step)

  unit = count * step
  best = best_steps(count, excess, step, reach)
  nearest = (excess + unit / 2).floor_div(unit)
  prove -unit <= 2 * (excess - nearest * unit) <= unit
  slope = unit * (steps + best) - 2 * excess
  prove shift_cost(count, excess, steps * step) - shift_cost(count, excess, best * step)
    == step * ((steps - best) * slope)
  if steps > best {
    mul_monotonic(2 * nearest + 1, steps + best, unit)
    mul_nonnegative(steps - best, slope)
  }

  if steps < best {
    mul_monotonic(steps + best, 2 * nearest - 1, unit)
    mul_nonnegative(best - steps, -slope)
  }

  mul_nonnegative(step, (steps - best) * slope)
}

pub proof fn reach_is_right(style: Style, entry: [u8], darkest: u8, brightest: u8) {
  require blocks.are_extremes(entry, darkest, brightest)
  claim is_reach(reach(style, darkest, brightest), style, entry)
}

// Counting from the lowest step needs only an unsigned division.
proof fn nearest_from_lowest(n: Int, unit: Int, lowest: Int) {
  require unit >= 1
  claim lowest + max(n - lowest * unit, 0) / unit == max(n.floor_div(unit), lowest)
}
