// What the tree and its tiles hold, for the proof that the search misses nothing.

part of search

spec fn is_sound<rows>(tree: Tree<rows>, entries: [Folded<rows>], style: Style) -> Bool {
  (every tile in tree.tiles { is_tile(tile, entries, style) })
    and every node in tree.nodes { is_node(node, tree, entries, style) }
}

// Whether each of a node's entries is within its bounds, and is in its tile or one of its branches.
spec fn is_node<rows>(node: Node, tree: Tree<rows>, entries: [Folded<rows>], style: Style) -> Bool {
  (every number in node.numbers { is_bounded(number, node.bounds, entries, style) })
    and match node.below {
      :tile(at) => at < tree.tiles.size and every number in node.numbers {
        any lane in 0..16 { tree.tiles[at].numbers[lane] == number }
      }
      :branches(left, right) => left < tree.nodes.size
        and right < tree.nodes.size
        and every number in node.numbers {
          tree.nodes[left].numbers.has(number) or tree.nodes[right].numbers.has(number)
        }
    }
}

spec fn is_bounded<rows>(
  number: Int,
  bounds: Bounds,
  entries: [Folded<rows>],
  style: Style,
) -> Bool {
  0 <= number < entries.size and bounds.hold(entries[number], style)
}

spec fn Tree.extends<rows>(self, smaller: Tree<rows>) -> Bool {
  smaller.nodes.size <= @nodes.size
    and smaller.tiles.size <= @tiles.size
    and (every i, node in smaller.nodes { @nodes[i].numbers == node.numbers })
    and every i, tile in smaller.tiles { @tiles[i].numbers == tile.numbers }
}

spec fn is_tile<rows>(tile: Tile<rows>, entries: [Folded<rows>], style: Style) -> Bool {
  every lane in 0..16 {
    tile.numbers[lane] < entries.size and has_lane(tile, lane, entries[tile.numbers[lane]], style)
  }
}

spec fn has_lane<rows>(tile: Tile<rows>, lane: Int, entry: Folded<rows>, style: Style) -> Bool {
  require 0 <= lane < 16

  unit = 16 * rows * style.shift_step
  tile.energies[lane] == entry.energy
    and tile.sums[lane] == entry.sum
    and tile.whole_steps[lane] == entry.sum / unit
    and tile.remainders[lane] == entry.sum % unit
    and tile.lowest[lane] == entry.reach(style).lowest
    and tile.highest[lane] == entry.reach(style).highest
    and every row in 0..rows {
      every pair in 0..8 {
        tile.pairs[row][pair][2 * lane] == entry.values[row][2 * pair]
          and tile.pairs[row][pair][2 * lane + 1] == entry.values[row][2 * pair + 1]
      }
    }
}

spec fn is_same_lane<rows>(a: Tile<rows>, b: Tile<rows>, lane: Int) -> Bool {
  require 0 <= lane < 16

  a.energies[lane] == b.energies[lane]
    and a.sums[lane] == b.sums[lane]
    and a.whole_steps[lane] == b.whole_steps[lane]
    and a.remainders[lane] == b.remainders[lane]
    and a.lowest[lane] == b.lowest[lane]
    and a.highest[lane] == b.highest[lane]
    and every row in 0..rows {
      every pair in 0..8 {
        a.pairs[row][pair][2 * lane] == b.pairs[row][pair][2 * lane]
          and a.pairs[row][pair][2 * lane + 1] == b.pairs[row][pair][2 * lane + 1]
      }
    }
}

// Whether a lane has an entry's values up to the `k`th of a row, and nothing else has changed.
spec fn has_values_before<rows>(
  pairs: [[[i16; 32]; 8]; rows],
  before: [[[i16; 32]; 8]; rows],
  lane: Int,
  entry: Folded<rows>,
  row: Int,
  k: Int,
) -> Bool {
  every r in 0..rows {
    every pair in 0..8 {
      every slot in 0..32 {
        is_set = slot / 2 == lane and (r < row or (r == row and 2 * pair + slot % 2 < k))
        pairs[r][pair][slot]
          == if is_set { entry.values[r][2 * pair + slot % 2] } else { before[r][pair][slot] }
      }
    }
  }
}

// A part's dot product, as far as this pair of this row.
spec fn dot_before<rows>(
  block: Folded<rows>,
  entry: Folded<rows>,
  part: Int,
  row: Int,
  pair: Int,
) -> Int {
  n = 4 * row + min(max(2 * pair - 4 * part, 0), 4)
  parts.dot(block.pixels, entry.pixels, folded.side_of(rows), part, n)
}

spec fn has_dots_before<rows>(
  dots: [[i32; 16]; 4],
  tile: Tile<rows>,
  block: Folded<rows>,
  entries: [Folded<rows>],
  row: Int,
  pair: Int,
  lane: Int,
) -> Bool {
  every part in 0..4 {
    every each in 0..16 {
      tile.numbers[each] < entries.size
        and dots[part][each]
          == dot_before(block, entries[tile.numbers[each]], part, row, pair + Int(each < lane))
    }
  }
}

proof fn pair_is_added<rows>(block: Folded<rows>, entry: Folded<rows>, row: Int, pair: Int) {
  require 0 <= row < rows, 0 <= pair < 8
  claim dot_before(block, entry, pair / 2, row, pair + 1)
    == dot_before(block, entry, pair / 2, row, pair)
      + entry.values[row][2 * pair] * block.values[row][2 * pair]
      + entry.values[row][2 * pair + 1] * block.values[row][2 * pair + 1]

  folded.pair_is_product(block, entry, row, pair)
}

proof fn quotients_subtract(a: Int, b: Int, unit: Int) {
  require a >= 0, b >= 0, unit >= 1
  claim (a - b).floor_div(unit) == a / unit - b / unit - Int(a % unit < b % unit)
}

spec fn Index.error_of<rows>(self, block: Folded<rows>, number: Int) -> Int {
  if 0 <= number < @entries.size { folded.least_error(block, @entries[number], @style) } else { 0 }
}

spec fn Index.is_below<rows>(self, node: u32, number: Int) -> Bool {
  node < @tree.nodes.size and any each in @tree.nodes[node].numbers { each == number }
}

// Whether no entry below a node is nearer to the block than this distance.
spec fn Index.is_floor<rows>(self, block: Folded<rows>, node: u32, distance: Int) -> Bool {
  node < @tree.nodes.size and every number in 0..@entries.size {
    if @is_below(node, number) { distance <= traits.error_scale * @error_of(block, number) }
  }
}

proof fn distance_is_floor<rows>(
  index: Index<rows>,
  block: Folded<rows>,
  own: traits.Traits,
  node: u32,
  distance: Int,
) {
  require node < index.tree.nodes.size, traits.are_traits(own, block)
  require distance <= traits.squared_gaps(index.tree.nodes[node].bounds, own)
  claim index.is_floor(block, node, distance)

  prove every number in 0..index.entries.size {
    if index.is_below(node, number) {
      distance <= traits.error_scale * index.error_of(block, number)
    }
  } by {
    traits.distance_is_a_floor(
      block,
      own,
      index.entries[number],
      index.tree.nodes[node].bounds,
      index.style,
    )
  }
}
