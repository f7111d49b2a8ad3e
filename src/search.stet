// Finds a block's closest entry, flip and shift. The answer is exact, though most entries are
// skipped.
//
// Entries are kept in tiles of 16, which are compared with a block all at once, and the tiles are
// the leaves of a k-d tree on their traits. A branch is skipped when its traits alone are further
// away than the best entry that's been found.

part proofs/edges, proofs/tree

import ./blocks { Block }
import ./closeness { Patch, source, square }
import ./folded { Fit, Folded, Reach }
import ./format { Code, Flip, Side, Style }
import ./meaning { byte_at }
import ./proofs/parts
import ./proofs/sums
import ./traits { Bounds }

const tile_size = 16

// `numbers` has all the entries that are below the node.
type Node { bounds: Bounds, below: Below, numbers: ProofOnly<List<u32>> }
type Below = tile(u32) | branches(u32, u32)

// Each array has a lane for each entry. `pairs` has two neighboring values for each, to suit the
// instruction that multiplies and adds pairs.
type Tile<rows> {
  pairs: [[[i16; 32]; 8]; rows],
  numbers: [u32; 16],
  energies: [i32; 16],
  sums: [i32; 16],
  whole_steps: [i32; 16],  // The sum, divided by what one step of shift adds to it.
  remainders: [i32; 16],
  lowest: [i32; 16],
  highest: [i32; 16],
}

pub data Match { entry: u32, fit: Fit }

pub fn Match.code(self) -> Code { Code { entry: @entry, flip: @fit.flip, steps: @fit.steps } }

// Whether a match can be drawn, and has the error that it says.
pub spec fn is_true_match(found: Match, wanted: Patch, entries: [List<u8>], style: Style) -> Bool {
  found.entry < entries.size and folded.is_true_fit(found.fit, wanted, entries[found.entry], style)
}

type Tree<rows> {
  nodes: List<Node> = [],  // The root is the last.
  tiles: List<Tile<rows>> = [],
}

pub type Index<rows> {
  pub readonly style: Style,
  pub readonly entries: List<Folded<rows>>,
  tree: Tree<rows>,
}
  claim @style.side == folded.side_of(rows) and not @entries.is_empty()
  claim is_sound(@tree, @entries, @style)
  claim @tree.nodes.last() is some(root)
    and root.numbers.size == @entries.size
    and every i, number in root.numbers { number == i }

pub spec fn Index.codebook<rows>(self) -> [List<u8>] { @entries.map(entry => entry.pixels) }

type Member { number: u32, bounds: Bounds }

pub fn index<rows>(take entries: List<Folded<rows>>, style: Style) -> Index<rows> {
  require not entries.is_empty(), style.entry_size() == 16 * rows
  claim result.style == style and identical(result.entries, entries)

  var members = List.filled_by(entries.size, i => Member {
    number: u32(i),
    bounds: traits.bounds_of(entries[i], style),
  })

  var tree = Tree<rows> {}
  _ = tree.add_node(edit members, entries, style)
  Index { style, entries, tree }
}

fn Tree.add_node<rows>(
  edit self,
  edit members: [Member],
  entries: [Folded<rows>],
  style: Style,
) -> u32 {
  spec numbers = (old members).map(member => member.number)
  proved require is_sound(self, entries, style)
  proved require every member in members {
    is_bounded(member.number, member.bounds, entries, style)
  }

  claim is_sound(self, entries, style) and @extends(old self)
  claim result == @nodes.size - 1 and @nodes[result].numbers == numbers

  var bounds = members[0].bounds, shared = copy members[0].bounds
  for member in members {
    bounds = bounds.joined(member.bounds)
    for k in 0..8 {
      shared.low[k] = max(shared.low[k], member.bounds.low[k])
      shared.high[k] = min(shared.high[k], member.bounds.high[k])
    }
  }

  prove every number in numbers { is_bounded(number, bounds, entries, style) }
  if members.size <= tile_size {
    tile = tile_of(members, entries, style)
    below = Below.tile(u32(@tiles.size))
    @tiles.push(tile)
    return @push_node(
      Node { bounds, below, numbers: proof_only(numbers) },
      proof_only(entries),
      proof_only(style),
    )
  }

  // Split on the trait with the widest gap between two members, and keep the tiles full.
  var widest = 0
  for k in 1..7 {
    if shared.low[k] - shared.high[k] > shared.low[widest] - shared.high[widest] { widest = k }
  }

  members.sort_by(member => member.bounds.low[widest] + member.bounds.high[widest])
  spec sorted = members
  middle = (members.size / 2).round_up(tile_size)
  left = @add_node(edit members[..middle], entries, style)
  right = @add_node(edit members[middle..], entries, style)
  prove every i, member in sorted {
    @nodes[left].numbers.has(member.number) or @nodes[right].numbers.has(member.number)
  } by {
    prove if i < middle {
      @nodes[left].numbers[i] == member.number
    } else {
      @nodes[right].numbers[i - middle] == member.number
    }
  }

  @push_node(
    Node { bounds, below: :branches(left, right), numbers: proof_only(numbers) },
    proof_only(entries),
    proof_only(style),
  )
}

fn Tree.push_node<rows>(
  edit self,
  take node: Node,
  entries: ProofOnly<List<Folded<rows>>>,
  style: ProofOnly<Style>,
) -> u32 {
  proved require is_sound(self, entries, style), is_node(node, self, entries, style)
  claim is_sound(self, entries, style) and @extends(old self)
  claim result == @nodes.size - 1 and @nodes[result].numbers == node.numbers

  @nodes.push(node)

  u32(@nodes.size - 1)
}

fn tile_of<rows>(members: [Member], entries: [Folded<rows>], style: Style) -> Tile<rows> {
  require members.size <= tile_size
  claim is_tile(result, entries, style)
  claim every lane, member in members { result.numbers[lane] == member.number }

  zeros = [i32(0); 16]
  var tile = Tile {
    pairs: [[[i16(0); 32]; 8]; rows],
    numbers: [u32(0); 16],
    energies: zeros,
    sums: zeros,
    whole_steps: zeros,
    remainders: zeros,
    lowest: zeros,
    highest: zeros,
  }

  for lane in 0..tile_size {
    invariant every done in 0..lane {
      tile.numbers[done] == members[min(done, members.size - 1)].number
        and tile.numbers[done] < entries.size
        and has_lane(tile, done, entries[tile.numbers[done]], style)
    }

    number = members[min(lane, members.size - 1)].number  // Spare lanes repeat the last entry.
    tile.set_lane(lane, entries[number], style)
    tile.numbers[lane] = number
  }

  tile
}

inline fn Tile.set_lane<rows>(edit self, lane: Int, entry: Folded<rows>, style: Style) {
  require 0 <= lane < tile_size
  claim has_lane(self, lane, entry, style) and @numbers == old @numbers
  claim every other in 0..tile_size { other == lane or is_same_lane(self, old self, other) }

  for row in 0..rows {
    for k in 0..16 {
      invariant has_values_before(@pairs, old @pairs, lane, entry, row, k)

      @pairs[row][k / 2][2 * lane + k % 2] = entry.values[row][k]
    }
  }

  unit = i32(16 * rows * style.shift_step)
  reach = entry.reach(style)
  @energies[lane] = entry.energy
  @sums[lane] = entry.sum
  @whole_steps[lane] = entry.sum / unit
  @remainders[lane] = entry.sum % unit
  @lowest[lane] = reach.lowest
  @highest[lane] = reach.highest
}

// This is for a block that's wholly inside its picture.
pub simd fn Index.closest<rows>(self, block: Folded<rows>) -> Match {
  claim closeness.is_closest(block.patch(), @codebook(), @style, result.code())
  claim is_true_match(result, block.patch(), @codebook(), @style)

  (best, _) = @closest_entry(block)
  entry = @entries[best]
  fit = folded.fit(block, entry, entry.reach(@style), @style)
  prove every i, other in @entries {
    closeness.cannot_beat(block.patch(), @codebook()[i], @style, fit.error)
  } by {
    folded.least_error_is_least(block, other, @style)
  }

  Match { entry: best, fit }
}

// Returns how many entries `closest` compares the block with. That's usually few, but may be all.
pub simd fn Index.comparisons<rows>(self, block: Folded<rows>) -> Int {
  tile_size * @closest_entry(block).1
}

// Also returns the number of tiles that weren't skipped.
inline fn Index.closest_entry<rows>(self, block: Folded<rows>) -> (u32, Int) {
  claim result.0 < @entries.size
  claim every number in 0..@entries.size { @error_of(block, result.0) <= @error_of(block, number) }

  own = traits.of(block)
  var best = u32(0), best_error = i32.max_value(), tiles = 0
  proof folded.least_error_is_small(block, @entries[0], @style)

  // The tree is balanced, so it has fewer than 32 levels, and each leaves one branch waiting.
  var waiting = [(u32(@tree.nodes.size - 1), u32(0)); 32], count = 1

  while count > 0 {
    invariant 0 <= count <= 32 and best < @entries.size and @error_of(block, best) <= best_error
    invariant every k in 0..count { @is_floor(block, waiting[k].0, waiting[k].1) }

    // Any entry that's better than the best so far is below a node that's waiting.
    invariant every number in 0..@entries.size {
      best_error <= @error_of(block, number)
        or any k in 0..count { @is_below(waiting[k].0, number) }
    }

    count -= 1
    (node, distance) = waiting[count]
    if Int(distance) > traits.error_scale * (Int(best_error) - 1) { continue }
    prove is_node(@tree.nodes[node], @tree, @entries, @style)
    match @tree.nodes[node].below {
      :branches(left, right) => {
        first = (left, @tree.nodes[left].bounds.distance(own))
        second = (right, @tree.nodes[right].bounds.distance(own))

        // Nothing in either branch is nearer than its bounds are.
        proof {
          distance_is_floor(self, block, own, left, first.1)
          distance_is_floor(self, block, own, right, second.1)
        }

        waiting[count + Int(first.1 <= second.1)] = first  // The nearer one goes on top.
        waiting[count + Int(first.1 > second.1)] = second
        prove every number in 0..@entries.size {
          if @is_below(node, number) {
            @is_below(waiting[count].0, number) or @is_below(waiting[count + 1].0, number)
          }
        }

        count += 2
      }
      :tile(at) => {
        tiles += 1
        errors = @tree.tiles[at].errors(block, proof_only(@entries), @style)
        var least = i32.max_value()
        for lane in 0..16 {
          invariant every done in 0..lane { least <= errors[done] }

          least = min(least, errors[lane])
        }

        prove every number in 0..@entries.size {
          if @is_below(node, number) { least <= @error_of(block, number) }
        }

        if least < best_error {
          best_error = least
          best = @tree.tiles[at].numbers[errors.find(least) else panic("it's one of them")]
        }
      }
    }
  }

  (best, tiles)
}

// Returns the error that `folded.fit` would give for each entry.
inline fn Tile.errors<rows>(
  self,
  block: Folded<rows>,
  entries: ProofOnly<List<Folded<rows>>>,
  style: Style,
) -> [i32; 16] {
  proved require is_tile(self, entries, style)
  claim every lane in 0..16 {
    result[lane] == folded.least_error(block, entries[@numbers[lane]], style)
  }

  dots = @dots(block, entries, proof_only(style))

  // Dividing the two sums separately gives the nearest step with no division in the lanes.
  count = i32(16 * rows)
  step = i32(style.shift_step)
  whole_steps = (block.sum + count * step / 2) / (count * step)
  remainder = (block.sum + count * step / 2) % (count * step)

  var errors = [i32(0); 16]
  for lane in 0..16 {
    invariant every done in 0..lane {
      errors[done] == folded.least_error(block, entries[@numbers[done]], style)
    }

    spec entry = entries[@numbers[lane]]
    prove has_lane(self, lane, entry, style)
    proof folded.dots_are_overlaps(block, entry)
    dot = best_dot(dots[0][lane], dots[1][lane], dots[2][lane], dots[3][lane], style.has_flips)
    prove dot == 4 * folded.best_overlap(block, entry, style)

    proof quotients_subtract(block.sum + count * step / 2, entry.sum, count * step)
    nearest = whole_steps -% @whole_steps[lane] -% i32(remainder < @remainders[lane])
    steps = min(max(nearest, @lowest[lane]), @highest[lane])
    excess = block.sum -% @sums[lane]
    proof folded.reach_is_right(style, entry.pixels, entry.darkest, entry.brightest)
    cost = folded.cost_of_steps(count, excess, steps, step, proof_only(entry.reach(style)))
    proof unfold folded.least_error(block, entry, style)
    errors[lane] = block.energy +% @energies[lane] -% (dot >> 1) +% cost
  }

  errors
}

// Returns the dot product of each of the block's parts with each entry's.
inline fn Tile.dots<rows>(
  self,
  block: Folded<rows>,
  entries: ProofOnly<List<Folded<rows>>>,
  style: ProofOnly<Style>,
) -> [[i32; 16]; 4] {
  proved require is_tile(self, entries, style)
  claim every part in 0..4 {
    every lane in 0..16 {
      result[part][lane] == block.dot(entries[@numbers[lane]], part)
    }
  }

  var dots = [[i32(0); 16]; 4]
  for row in 0..rows {
    for pair in 0..8 {
      invariant has_dots_before(dots, self, block, entries, row, pair, 0)

      var repeated = [i16(0); 32]
      for k in 0..32 { repeated[k] = block.values[row][2 * pair + k % 2] }

      for lane in 0..16 {
        invariant has_dots_before(dots, self, block, entries, row, pair, lane)

        spec entry = entries[@numbers[lane]]
        prove has_lane(self, lane, entry, style)
        proof pair_is_added(block, entry, row, pair)
        dots[pair / 2][lane] = with_pair(
          dots[pair / 2][lane],
          @pairs[row][pair][2 * lane],
          repeated[2 * lane],
          @pairs[row][pair][2 * lane + 1],
          repeated[2 * lane + 1],
        )
      }
    }
  }

  dots
}

inline fn with_pair(total: i32, a: i16, b: i16, c: i16, d: i16) -> i32 {
  claim if -(1 << 30) <= total + a * b + c * d <= 1 << 30 { result == total + a * b + c * d }

  total +% (i32(a) *% i32(b) +% i32(c) *% i32(d))
}

// Returns the largest dot product that a flip gives, from those of the four parts.
inline fn best_dot(a: i32, b: i32, c: i32, d: i32, has_flips: Bool) -> i32 {
  proved require [a, b, c, d].all(n => -(1 << 26) <= n <= 1 << 26)
  claim result
    == if has_flips {
      max(max(a + b + c + d, a - b + c - d), max(a + b - c - d, a - b - c + d))
    } else {
      a + b + c + d
    }

  (upper, lower) = (a +% c, a -% c)
  (upper_side, lower_side) = (b +% d, b -% d)
  unflipped = upper +% upper_side
  flipped = max(upper -% upper_side, max(lower +% lower_side, lower -% lower_side))
  if has_flips { max(unflipped, flipped) } else { unflipped }
}

// This is for a block that hangs over its picture's edge, where only the pixels that show count.
// It tries every entry, so it's far slower than the tree.
pub simd fn closest_at_edge(block: Block, entries: [List<u8>], style: Style) -> Match {
  require not entries.is_empty(), block.has_side(style.side)
  spec wanted = block.patch()
  claim closeness.is_closest(wanted, entries, style, result.code())
  claim is_true_match(result, wanted, entries, style)

  // A flip undoes itself, so the block can be flipped once in place of every entry.
  shown = List.filled_by(
    block.pixels.size,
    i => u8(i / 3 % style.side < block.width and i / 3 / style.side < block.height),
  )
  views = List.filled_by(
    style.flip_count(),
    flip => (
      blocks.flipped(block.pixels, style.side, flip),
      blocks.flipped(shown, style.side, flip),
    ),
  )

  prove every flip, view in views { is_view(view.0, view.1, wanted, style.side, flip) }

  count = i32(3 * block.width * block.height)
  proof shown_count_is_area(wanted, style.side)
  var best = Match { entry: 0, fit: Fit { flip: 0, steps: 0, error: i32.max_value() } }
  for number, entry in entries {
    (darkest, brightest) = blocks.extremes(entry)
    reach = folded.reach(style, darkest, brightest)
    for flip, (pixels, mask) in views {
      invariant if number == 0 and flip == 0 {
        best.fit.error == i32.max_value()
      } else {
        is_true_match(best, wanted, entries, style)
      }

      invariant every other in 0..number {
        closeness.cannot_beat(wanted, entries[other], style, best.fit.error)
      }

      invariant every tried in 0..flip {
        flip_cannot_beat(wanted, entry, style, tried, best.fit.error)
      }

      proof if entry.size > 0 { folded.reach_is_right(style, entry, darkest, brightest) }
      fit = masked_fit(pixels, mask, count, entry, flip, reach, style, proof_only(wanted))
      if fit.error < best.fit.error { best = Match { entry: u32(number), fit } }
    }
  }

  best
}

// Returns the best shift of an entry for one flipped view of the wanted block.
inline fn masked_fit(
  pixels: [u8],
  mask: [u8],
  count: i32,
  entry: [u8],
  flip: Flip,
  reach: Reach,
  style: Style,
  wanted: ProofOnly<Patch>,
) -> Fit {
  require entry.size == pixels.size
  proved require flip < style.flip_count(), is_view(pixels, mask, wanted, style.side, flip)
  proved require count == shown_count(wanted, style.side), 1 <= count <= 192
  proved require entry.size == 0 or folded.is_reach(reach, style, entry)
  claim result.flip == flip and folded.is_true_fit(result, wanted, entry, style)
  claim result.error < i32.max_value()
  claim flip_cannot_beat(wanted, entry, style, flip, result.error)

  (error, excess) = masked_difference(pixels, entry, mask)
  fit = folded.with_shift(flip, error, excess, count, i32(style.shift_step), reach)
  prove every steps in Int(reach.lowest)..Int(reach.highest) + 1 {
    fit.error <= closeness.error(wanted, entry, style, flip, steps)
  } by {
    error_by_view(pixels, mask, wanted, entry, style, flip, steps)
    folded.nearest_step_is_best(count, excess, style.shift_step, reach, steps)
  }

  proof error_by_view(pixels, mask, wanted, entry, style, flip, fit.steps)
  proof error_by_view(pixels, mask, wanted, entry, style, flip, 0)
  prove meaning.is_available(style, entry, 0, fit.steps)
  fit
}

// Returns the sum of the squared differences, and of the differences, where the mask is 1.
inline fn masked_difference(pixels: [u8], entry: [u8], mask: [u8]) -> (i32, i32) {
  require entry.size == pixels.size, mask.size == pixels.size
  proved require pixels.size <= 192, every bit in mask { bit <= 1 }
  claim result.0 == masked_squares(pixels, entry, mask, 0, pixels.size), 0 <= result.0 <= 1 << 24
  claim result.1 == masked_sum(pixels, entry, mask, pixels.size), -49_000 <= result.1 <= 49_000

  var squares = i32(0), sum = i32(0)
  for i in 0..pixels.size {
    invariant squares == masked_squares(pixels, entry, mask, 0, i), 0 <= squares <= 255 * 255 * i
    invariant sum == masked_sum(pixels, entry, mask, i), -255 * i <= sum <= 255 * i

    difference = (i32(pixels[i]) - i32(entry[i])) * i32(mask[i])
    prove difference == masked(pixels, entry, mask, 0, i) and -255 <= difference <= 255
    squares +%= difference *% difference
    sum +%= difference
  }

  (squares, sum)
}
