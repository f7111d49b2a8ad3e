// Finds a block's closest entry, flip and shift. The answer is exact, though most entries are
// skipped.
//
// Entries are kept in tiles of 16, which are compared with a block all at once, and the tiles are
// the leaves of a k-d tree on their traits. A branch is skipped when its traits alone are further
// away than the best entry that's been found.

part proofs/edges

import ./blocks { Block }
import ./closeness { Patch, source, square }
import ./folded { Fit, Folded, Reach }
import ./format { Code, Flip, Side, Style }
import ./meaning { byte_at }
import ./proofs/sums
import ./traits { Bounds }

const tile_size = 16

type Node { bounds: Bounds, below: Below }
type Below = tile(u32) | branches(u32, u32)

// Each array has a lane for each entry. `pairs` has two neighboring values for each, to suit the
// instruction that multiplies and adds pairs.
type Tile<rows> {
  pairs: [[[i16; 32]; 8]; rows],
  numbers: [u32; 16],
  energies: [i32; 16],
  sums: [i32; 16],
  whole_steps: [i32; 16],  // The sum, divided by what one step of shift adds to it.
  remainders: [i32; 16],
  lowest: [i32; 16],
  highest: [i32; 16],
}

pub data Match { entry: u32, fit: Fit }

pub fn Match.code(self) -> Code { Code { entry: @entry, flip: @fit.flip, steps: @fit.steps } }

// Whether a match can be drawn, and has the error that it says.
spec fn is_true_match(found: Match, wanted: Patch, entries: [List<u8>], style: Style) -> Bool {
  found.entry < entries.size and folded.is_true_fit(found.fit, wanted, entries[found.entry], style)
}

pub type Index<rows> {
  style: Style,
  entries: List<Folded<rows>>,
  nodes: List<Node> = [],  // The root is the last.
  tiles: List<Tile<rows>> = [],
}

type Member { number: u32, bounds: Bounds }

pub fn index<rows>(take entries: List<Folded<rows>>, style: Style) -> Index<rows> {
  require not entries.is_empty(), style.entry_size() == 16 * rows

  var members = List.filled_by(entries.size, i => Member {
    number: u32(i),
    bounds: traits.bounds_of(entries[i], style),
  })

  var built = Index { style, entries }
  _ = built.add_node(edit members)
  built
}

fn Index.add_node<rows>(edit self, edit members: [Member]) -> u32 {
  var bounds = members[0].bounds, shared = copy members[0].bounds
  for member in members {
    for k in 0..8 {
      bounds.low[k] = min(bounds.low[k], member.bounds.low[k])
      bounds.high[k] = max(bounds.high[k], member.bounds.high[k])
      shared.low[k] = max(shared.low[k], member.bounds.low[k])
      shared.high[k] = min(shared.high[k], member.bounds.high[k])
    }
  }

  var below = Below.tile(u32(@tiles.size))
  if members.size <= tile_size {
    @tiles.push(@tile_of(members))
  } else {
    // Split on the trait with the widest gap between two members, and keep the tiles full.
    var widest = 0
    for k in 1..7 {
      if shared.low[k] - shared.high[k] > shared.low[widest] - shared.high[widest] { widest = k }
    }

    members.sort_by(member => member.bounds.low[widest] + member.bounds.high[widest])
    middle = (members.size / 2).round_up(tile_size)
    below = :branches(@add_node(edit members[..middle]), @add_node(edit members[middle..]))
  }

  @nodes.push(Node { bounds, below })
  u32(@nodes.size - 1)
}

fn Index.tile_of<rows>(self, members: [Member]) -> Tile<rows> {
  zeros = [i32(0); 16]
  var tile = Tile {
    pairs: [[[i16(0); 32]; 8]; rows],
    numbers: [u32(0); 16],
    energies: zeros,
    sums: zeros,
    whole_steps: zeros,
    remainders: zeros,
    lowest: zeros,
    highest: zeros,
  }

  unit = i32(16 * rows * @style.shift_step)
  for lane in 0..tile_size {
    number = members[min(lane, members.size - 1)].number  // Spare lanes repeat the last entry.
    entry = @entries[number]
    for row in 0..rows {
      for k in 0..16 {
        tile.pairs[row][k / 2][2 * lane + k % 2] = entry.values[row][k]
      }
    }

    reach = folded.reach(@style, entry.darkest, entry.brightest)
    tile.numbers[lane] = number
    tile.energies[lane] = entry.energy
    tile.sums[lane] = entry.sum
    tile.whole_steps[lane] = entry.sum / unit
    tile.remainders[lane] = entry.sum % unit
    tile.lowest[lane] = reach.lowest
    tile.highest[lane] = reach.highest
  }

  tile
}

// This is for a block that's wholly inside its picture.
pub simd fn Index.closest<rows>(self, block: Folded<rows>) -> Match {
  own = traits.of(block)
  var best = u32(0), best_error = i32.max_value()

  // The tree is balanced, so it has fewer than 32 levels, and each leaves one branch waiting.
  var waiting = [(u32(@nodes.size - 1), u32(0)); 32], count = 1
  while count > 0 {
    count -= 1
    (node, distance) = waiting[count]
    if Int(distance) > traits.error_scale * (Int(best_error) - 1) { continue }
    match @nodes[node].below {
      :branches(left, right) => {
        first = (left, @nodes[left].bounds.distance(own))
        second = (right, @nodes[right].bounds.distance(own))
        waiting[count + Int(first.1 <= second.1)] = first  // The nearer one goes on top.
        waiting[count + Int(first.1 > second.1)] = second
        count += 2
      }
      :tile(number) => {
        errors = @tiles[number].errors(block, @style)
        var least = i32.max_value()
        for lane in 0..16 { least = min(least, errors[lane]) }
        if least < best_error {
          best_error = least
          best = @tiles[number].numbers[errors.find(least) else panic("it's one of them")]
        }
      }
    }
  }

  entry = @entries[best]
  reach = folded.reach(@style, entry.darkest, entry.brightest)
  Match { entry: best, fit: folded.fit(block, entry, reach, @style) }
}

// Returns the error that `folded.fit` would give for each entry. As there, nothing can overflow.
inline fn Tile.errors<rows>(self, block: Folded<rows>, style: Style) -> [i32; 16] {
  var dots = [[i32(0); 16]; 4]
  for row in 0..rows {
    for pair in 0..8 {
      var repeated = [i16(0); 32]
      for k in 0..32 { repeated[k] = block.values[row][2 * pair + k % 2] }
      for lane in 0..16 {
        dots[pair / 2][lane] +%= i32(@pairs[row][pair][2 * lane]) *% i32(repeated[2 * lane])
          +% i32(@pairs[row][pair][2 * lane + 1]) *% i32(repeated[2 * lane + 1])
      }
    }
  }

  // Dividing the two sums separately gives the nearest step with no division in the lanes.
  count = i32(16 * rows)
  step = i32(style.shift_step)
  whole_steps = (block.sum + count * step / 2) / (count * step)
  remainder = (block.sum + count * step / 2) % (count * step)

  var errors = [i32(0); 16]
  for lane in 0..16 {
    (upper, lower) = (dots[0][lane] +% dots[2][lane], dots[0][lane] -% dots[2][lane])
    (upper_side, lower_side) = (dots[1][lane] +% dots[3][lane], dots[1][lane] -% dots[3][lane])
    unflipped = upper +% upper_side
    flipped = max(upper -% upper_side, max(lower +% lower_side, lower -% lower_side))
    dot = if style.has_flips { max(unflipped, flipped) } else { unflipped }

    nearest = whole_steps -% @whole_steps[lane] -% i32(remainder < @remainders[lane])
    shift = min(max(nearest, @lowest[lane]), @highest[lane]) *% step
    excess = block.sum -% @sums[lane]
    errors[lane] =
      block.energy +% @energies[lane] -% (dot >> 1) +% shift *% (count *% shift -% 2 *% excess)
  }

  errors
}

// This is for a block that hangs over its picture's edge, where only the pixels that show count.
// There are few such blocks, so it tries every entry.
pub simd fn closest_at_edge(block: Block, entries: [List<u8>], style: Style) -> Match {
  require not entries.is_empty(), block.has_side(style.side)
  spec wanted = block.patch()
  claim closeness.is_closest(wanted, entries, style, result.code())

  // A flip undoes itself, so the block can be flipped once in place of every entry.
  shown = List.filled_by(
    block.pixels.size,
    i => u8(i / 3 % style.side < block.width and i / 3 / style.side < block.height),
  )
  views = List.filled_by(
    style.flip_count(),
    flip => (
      blocks.flipped(block.pixels, style.side, flip),
      blocks.flipped(shown, style.side, flip),
    ),
  )

  prove every flip, view in views { is_view(view.0, view.1, wanted, style.side, flip) } by {
    prove every i in 0..shown.size { 0 <= source(style.side, flip, i) < shown.size } by {
      sums.flip_undoes_itself(style.side, flip, i)
    }
  }

  count = i32(3 * block.width * block.height)
  proof shown_count_is_area(wanted, style.side)
  var best = Match { entry: 0, fit: Fit { flip: 0, steps: 0, error: i32.max_value() } }
  for number, entry in entries {
    invariant if number == 0 {
      best.fit.error == i32.max_value()
    } else {
      is_true_match(best, wanted, entries, style)
    }

    invariant every other in 0..number {
      closeness.cannot_beat(wanted, entries[other], style, best.fit.error)
    }

    (darkest, brightest) = blocks.extremes(entry)
    reach = folded.reach(style, darkest, brightest)
    for flip, (pixels, mask) in views {
      invariant if number == 0 and flip == 0 {
        best.fit.error == i32.max_value()
      } else {
        is_true_match(best, wanted, entries, style)
      }

      invariant every other in 0..number {
        closeness.cannot_beat(wanted, entries[other], style, best.fit.error)
      }

      invariant every tried in 0..flip {
        flip_cannot_beat(wanted, entry, style, tried, best.fit.error)
      }

      proof if entry.size > 0 { folded.reach_is_right(style, entry, darkest, brightest) }
      fit = masked_fit(pixels, mask, count, entry, flip, reach, style, proof_only(wanted))
      if fit.error < best.fit.error { best = Match { entry: u32(number), fit } }
    }
  }

  best
}

// Returns the best shift of an entry for one flipped view of the wanted block.
inline fn masked_fit(
  pixels: [u8],
  mask: [u8],
  count: i32,
  entry: [u8],
  flip: Flip,
  reach: Reach,
  style: Style,
  wanted: ProofOnly<Patch>,
) -> Fit {
  require entry.size == pixels.size
  proved require flip < style.flip_count(), is_view(pixels, mask, wanted, style.side, flip)
  proved require count == shown_count(wanted, style.side), 1 <= count <= 192
  proved require entry.size == 0 or folded.is_reach(reach, style, entry)
  claim result.flip == flip and folded.is_true_fit(result, wanted, entry, style)
  claim result.error < i32.max_value()
  claim flip_cannot_beat(wanted, entry, style, flip, result.error)

  (error, excess) = masked_difference(pixels, entry, mask)
  fit = folded.with_shift(flip, error, excess, count, i32(style.shift_step), reach)
  prove every steps in Int(reach.lowest)..Int(reach.highest) + 1 {
    fit.error <= closeness.error(wanted, entry, style, flip, steps)
  } by {
    error_by_view(pixels, mask, wanted, entry, style, flip, steps)
    folded.nearest_step_is_best(count, excess, style.shift_step, reach, steps)
  }

  proof error_by_view(pixels, mask, wanted, entry, style, flip, fit.steps)
  proof error_by_view(pixels, mask, wanted, entry, style, flip, 0)
  prove fit.error <= closeness.error(wanted, entry, style, flip, 0)
  prove meaning.is_available(style, entry, 0, fit.steps)
  fit
}

// Returns the sum of the squared differences, and of the differences, where the mask is 1.
inline fn masked_difference(pixels: [u8], entry: [u8], mask: [u8]) -> (i32, i32) {
  require entry.size == pixels.size, mask.size == pixels.size
  proved require pixels.size <= 192, every bit in mask { bit <= 1 }
  claim result.0 == masked_squares(pixels, entry, mask, 0, pixels.size), 0 <= result.0 <= 1 << 24
  claim result.1 == masked_sum(pixels, entry, mask, pixels.size), -49_000 <= result.1 <= 49_000

  var squares = i32(0), sum = i32(0)
  for i in 0..pixels.size {
    invariant squares == masked_squares(pixels, entry, mask, 0, i), 0 <= squares <= 255 * 255 * i
    invariant sum == masked_sum(pixels, entry, mask, i), -255 * i <= sum <= 255 * i

    difference = (i32(pixels[i]) - i32(entry[i])) * i32(mask[i])
    prove difference == masked(pixels, entry, mask, 0, i) and -255 <= difference <= 255
    squares +%= difference *% difference
    sum +%= difference
  }

  (squares, sum)
}
