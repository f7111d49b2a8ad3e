// Gives every block its code, once the codebook is settled.

import parallel
import ./blocks { Blocks }
import ./folded
import ./format { Code, Style }
import ./search

// A codebook, and a code for each place in each picture.
pub data Coding { entries: List<List<u8>>, codes: List<Code> }

// Returns the coding, and its sum of squared differences over all the pictures. The logo needs no
// special care here. The codebook can draw it exactly, so its closest entries do.
pub fn assign<rows>(all: Blocks, entries: [List<u8>], style: Style) -> (Coding, Int) {
  index = search.index(entries.map(entry => folded.fold<rows>(entry)), style)
  matches = parallel.map(all.distinct, block => {
    if block.width == style.side and block.height == style.side {
      index.closest(folded.fold<rows>(block.pixels))
    } else {
      search.closest_at_edge(block, entries, style)
    }
  })

  codes = all.order.map(number => {
    found = matches[number]
    Code { entry: found.entry, flip: found.fit.flip, steps: found.fit.steps }
  })

  (without_unused(entries, codes), all.order.sum(number => Int(matches[number].fit.error)))
}

// Keeps the entries that some code names, and numbers them in the order of their first use.
fn without_unused(entries: [List<u8>], codes: [Code]) -> Coding {
  // No unused entry is kept, and every block is still drawn as it was.
  claim every number in 0..result.entries.size {
    any code in result.codes { code.entry == number }
  }

  claim result.codes.size == codes.size
  claim every i in 0..codes.size {
    result.codes[i] == Code { ..codes[i], entry: result.codes[i].entry }
      and result.codes[i].entry < result.entries.size
      and result.entries[result.codes[i].entry] == entries[codes[i].entry]
  }

  var kept = List<List<u8>>(), renumbered = List<Code>()
  var new_numbers: List<u32?> = List.filled(entries.size, none)
  for code in codes {
    invariant every old_number, new_number in new_numbers {
      if new_number is some(at) { at < kept.size and kept[at] == entries[old_number] }
    }

    number = new_numbers[code.entry] else u32(kept.size)
    if number == kept.size {
      new_numbers[code.entry] = number
      kept.push(entries[code.entry])
    }

    renumbered.push(Code { ..code, entry: number })
  }

  Coding { entries: kept, codes: renumbered }
}
