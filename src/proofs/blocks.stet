// The steps of the proof that the blocks are the artwork's.

part of blocks

spec fn is_key_of(key: [u8], patch: Patch) -> Bool {
  key.size >= 2 and key[0] == patch.width and key[1] == patch.height and key[2..] == patch.values
}

spec fn are_numbers(numbers: Map<List<u8>, u32>, distinct: [Block]) -> Bool {
  every key, number in numbers {
    number < distinct.size and is_key_of(key, distinct[number].patch())
  }
}

// Whether blocks have only been added, each at a new place, or marked.
spec fn Blocks.extends(self, fewer: Blocks) -> Bool {
  fewer.order.is_prefix_of(@order)
    and 0 <= @distinct.size - fewer.distinct.size <= @order.size - fewer.order.size
    and every i, block in fewer.distinct {
      @distinct[i].patch() == block.patch() and (@distinct[i].is_logo or not block.is_logo)
    }
}

spec fn Blocks.is_marked_before(
  self,
  first: Int,
  columns: Int,
  side: Side,
  area: Rectangle,
  column: Int,
  row: Int,
) -> Bool {
  columns >= 1 and every place in 0..@order.size - first {
    is_before = place / columns < row or (place / columns == row and place % columns < column)
    if is_before and promises.touches(area, side, place % columns, place / columns) {
      @is_marked(first + place)
    }
  }
}
