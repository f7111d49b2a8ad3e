// Gives every block its code, once the codebook is settled.

import parallel
import ./blocks { Block, Blocks }
import ./closeness { Patch }
import ./either_side { Index }
import ./format { Code, Style }
import ./search { Match }

// A codebook, and a code for each place in each picture.
pub data Coding { entries: List<List<u8>>, codes: List<Code> }

pub spec fn Coding.uses_every_entry(self) -> Bool {
  every number in 0..@entries.size {
    any code in @codes { code.entry == number }
  }
}

// Whether each place has its block's closest code, and that's exact if the block is the logo's.
pub spec fn Coding.suits(self, all: Blocks, style: Style) -> Bool {
  @codes.size == all.order.size and every i, number in all.order {
    number < all.distinct.size and @suits_block(@codes[i], all.distinct[number], style)
  }
}

pub spec fn Coding.suits_block(self, code: Code, block: Block, style: Style) -> Bool {
  closeness.is_closest(block.patch(), @entries, style, code)
    and if block.is_logo {
      closeness.error(block.patch(), @entries[code.entry], style, code.flip, code.steps) == 0
    }
}

// The sum of squared differences over the first places.
pub spec fn Coding.error_before(self, all: Blocks, style: Style, end: Int) -> Int {
  decreases end

  if end <= 0 {
    0
  } else {
    @error_before(all, style, end - 1) + @error_at(all, style, end - 1)
  }
}

pub spec fn Coding.error_at(self, all: Blocks, style: Style, at: Int) -> Int {
  code = @codes.get(at) else return 0
  entry = @entries.get(code.entry) else return 0
  number = all.order.get(at) else return 0
  block = all.distinct.get(number) else return 0
  closeness.error(block.patch(), entry, style, code.flip, code.steps)
}

pub spec fn can_draw_logo(entries: [List<u8>], style: Style, distinct: [Block]) -> Bool {
  every block in distinct {
    if block.is_logo { closeness.can_show(entries, style, block.patch()) }
  }
}

// Returns the coding, and its sum of squared differences over all the pictures. The logo needs no
// special care here. The codebook can draw it exactly, so its closest entries do.
pub fn assign(all: Blocks, entries: [List<u8>], style: Style) -> (Coding, Int) {
  claim result.0.entries.size <= entries.size and result.0.uses_every_entry()
  claim if can_draw_logo(entries, style, all.distinct) { result.0.suits(all, style) }
  claim result.1 == result.0.error_before(all, style, all.order.size)

  index = Index(entries, style)
  matches = parallel.map(all.distinct, block => closest(block, index, entries))

  codes = all.order.map(number => matches[number].code())
  coding = without_unused(entries, codes)
  prove every i, number in all.order {
    if can_draw_logo(entries, style, all.distinct) {
      number < all.distinct.size
        and coding.suits_block(coding.codes[i], all.distinct[number], style)
    }
  } by {
    if all.distinct[number].is_logo {
      closest_is_exact(all.distinct[number].patch(), entries, style, codes[i])
    }
  }

  var error = 0
  for i, number in all.order {
    invariant error == coding.error_before(all, style, i)

    error += Int(matches[number].fit.error)
  }

  (coding, error)
}

// As `assign`, but a block at an edge only tries the entry that's closest with its hidden pixels
// counted. That may not be its closest, so this is only for comparing codebooks.
pub fn assign_roughly(all: Blocks, entries: [List<u8>], style: Style) -> (Coding, Int) {
  index = Index(entries, style)
  matches = parallel.map(all.distinct, block => {
    found = index.closest(block)
    if block.is_whole(style.side) { return found }
    Match { ..found, fit: search.closest_at_edge(block, [entries[found.entry]], style).fit }
  })

  coding = without_unused(entries, all.order.map(number => matches[number].code()))
  (coding, all.order.sum(number => Int(matches[number].fit.error)))
}

fn closest(block: Block, index: Index, entries: [List<u8>]) -> Match {
  claim if index.codebook() == entries {
    closeness.is_closest(block.patch(), entries, index.style(), result.code())
      and search.is_true_match(result, block.patch(), entries, index.style())
  }

  if block.is_whole(index.style().side) {
    index.closest(block)
  } else {
    search.closest_at_edge(block, entries, index.style())
  }
}

proof fn closest_is_exact(wanted: Patch, entries: [List<u8>], style: Style, code: Code) {
  require closeness.is_closest(wanted, entries, style, code),
    closeness.can_show(entries, style, wanted)
  claim closeness.error(wanted, entries[code.entry], style, code.flip, code.steps) == 0

  prove every entry in entries {
    every flip in 0..4 {
      every steps in -128..128 {
        if closeness.shows(entry, style, flip, steps, wanted) {
          closeness.error(wanted, entry, style, flip, steps) == 0
        }
      }
    }
  }
}

// Keeps the entries that some code names, and numbers them in the order of their first use.
fn without_unused(entries: [List<u8>], codes: [Code]) -> Coding {
  // No unused entry is kept, and every block is still drawn as it was.
  claim result.uses_every_entry() and result.entries.size <= entries.size
  claim every entry in result.entries { entries.has(entry) }
  claim result.codes.size == codes.size
  claim every i in 0..codes.size {
    result.codes[i] == Code { ..codes[i], entry: result.codes[i].entry }
      and result.codes[i].entry < result.entries.size
      and result.entries[result.codes[i].entry] == entries[codes[i].entry]
  }

  var kept = List<List<u8>>(), renumbered = List<Code>()
  var new_numbers: List<u32?> = List.filled(entries.size, none)
  for code in codes {
    invariant kept.size == new_numbers.count(number => number is not none)
    invariant every old_number, new_number in new_numbers {
      if new_number is some(at) { at < kept.size and kept[at] == entries[old_number] }
    }

    number = new_numbers[code.entry] else u32(kept.size)
    if number == kept.size {
      new_numbers[code.entry] = number
      kept.push(entries[code.entry])
    }

    renumbered.push(Code { ..code, entry: number })
  }

  Coding { entries: kept, codes: renumbered }
}
