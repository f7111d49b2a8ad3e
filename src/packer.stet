// Fits artwork into a given space: chooses a style, trains a codebook for it, and checks the
// result.

part end_to_end, padding, plain, runs, proofs/packer

import parallel
import ./audit
import ./blocks { Artwork, Rectangle }
import ./decoder
import ./drafts { Candidate, Draft }
import ./effort
import ./encoder
import ./format { EntryCount, EraseSize, Side, Style }
import ./meaning
import ./promises
import ./race
import ./sheets { Codebook, Sheet }
import ./styles { Choices }

pub data TooSmall { needed: Int }

pub data Packed {
  file: List<u8>,
  // This has each picture's sum of squared differences, as the decoder draws it.
  errors: List<Int>,
}

// The file is padded to a multiple of `erase_size`, and its filler has to fit in the space too.
pub fn pack(
  artwork: [Artwork],
  space: Size,
  choices: Choices = Choices {},
  erase_size: EraseSize = 1,
) -> Packed fails TooSmall uses nothing {
  require 1 <= artwork.size <= 65_535
  claim if succeeds { promises.are_kept(result.file, artwork, space) }
  claim if succeeds { promises.is_padded(result.file, erase_size) }

  // The filler changes no picture.
  claim if succeeds
      and file_to_pad(artwork, space, usable_space(space, erase_size), choices) returns bare {
    result.file.size == bare.file.size.round_up(erase_size)
      and promises.total_error(result.file, artwork) == bare.error
  }

  // A refusal asks for more space than was given, but no more than storing every block would take,
  // with its filler.
  claim if fails too_small {
    space < too_small.needed
      and too_small.needed % erase_size == 0
      and is_modest(too_small.needed - (erase_size - 1), artwork, choices)
  }

  best = file_to_pad(artwork, space, usable_space(space, erase_size), choices) catch too_small {
    fail TooSmall { needed: too_small.needed.round_up(erase_size) }
  }

  spec unpadded = best.file
  file = padded(best.file, erase_size)
  proof filler_keeps_promises(unpadded, file, artwork)

  audit.check(file, artwork, space)
  errors = audit.errors(file, artwork)
  Packed { file, errors }
}

fn best_unpadded(artwork: [Artwork], space: Size, choices: Choices) -> Candidate fails TooSmall {
  claim if succeeds { result.is_sound(artwork) and result.file.size <= space }
  claim if fails too_small {
    space < too_small.needed and is_modest(too_small.needed, artwork, choices)
  }

  if choices.may_use_runs { return best_with_runs(artwork, space, choices) }
  best_without_runs(artwork, space, choices)
}

// Whether a refusal asks for no more than storing every block would take, at each allowed side.
spec fn is_modest(needed: Int, artwork: [Artwork], choices: Choices) -> Bool {
  (choices.side == 8 or is_within_raw_size(needed, artwork, 4))
    and (choices.side == 4 or is_within_raw_size(needed, artwork, 8))
}

// Whether a file with an entry for every block has at least so many bytes.
spec fn is_within_raw_size(bytes: Int, artwork: [Artwork], side: Side) -> Bool {
  pictures = artwork.map(art => art.dimensions())
  count = meaning.first_place(pictures, side, pictures.size)
  if not 1 <= count <= 0xffff_ffff { return true }
  bytes <= encoder.planned_size(Style { side }, count, pictures)
}
