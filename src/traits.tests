import ./model

// These are the brightest, the most colored and the most detailed blocks that there are.
fn extreme_blocks(side: Side) -> List<List<u8>> {
  var all = List<List<u8>>()
  for colors in 0..8 {
    for pattern in 0..4 {
      all.push(List.filled_by(3 * side * side, i => {
        (is_left, is_top) = (i / 3 % side < side / 2, i / 3 / side < side / 2)
        is_lit = [true, is_left, is_top, is_left == is_top][pattern]
        if is_lit and (colors >> (i % 3)) & 1 == 1 { u8(255) } else { 0 }
      }))
    }
  }

  all
}

fn check_extremes<rows>(style: Style) {
  all = extreme_blocks(style.side)
  for entry in all {
    bounds = bounds_of(folded.fold<rows>(entry), style)
    choices = model.drawable([entry], style)
    for block in all {
      least = model.least_error(model.whole_block(block, style.side), choices, style.side)
      expect bounds.distance(of(folded.fold<rows>(block))) <= error_scale * least
    }
  }
}

test "the most extreme blocks have traits in range, which don't overstate their errors" {
  style = Style { side: 4, has_flips: true, shift_bits: each(0, 2), shift_step: 255 }
  check_extremes<3>(style)
  check_extremes<12>(Style { ..style, side: 8 })
}

// A distance of 0 would meet every claim, and only make the search slow.
test "between flat blocks, the distance is within a percent of the error" {
  gray = folded.fold<12>(List.filled(192, u8(100)))
  block = List.filled_by(192, i => [u8(200), 30, 90][i % 3])
  distance = bounds_of(gray, Style { side: 8 }).distance(of(folded.fold<12>(block)))
  expect Int(distance) >= error_scale * 64 * (100 * 100 + 70 * 70 + 10 * 10) * 99 / 100
}
