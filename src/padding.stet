// Chooses a file whose filler fits in the space too, and adds that filler. Without --pad an erase
// block is one byte, so these steps change nothing.

part of packer

// A file has room for its filler if it ends within the space's whole erase blocks.
fn usable_space(space: Size, erase_size: EraseSize) -> Size {
  claim result % erase_size == 0 and 0 <= space - result < erase_size

  space - space % erase_size
}

// Making room for the filler may cost the file with runs more than it costs the one without. Runs
// must never be worse, so in that case this makes both, and returns the better.
fn file_to_pad(artwork: [Artwork], space: Size, usable: Size, choices: Choices) -> Candidate
    fails TooSmall {
  var best = with_room_for_filler(artwork, space, usable, choices)
  if usable == space or not choices.may_use_runs { return best }

  without = Choices { ..choices, may_use_runs: false }
  plain = with_room_for_filler(artwork, space, usable, without) catch _ { return best }
  best.improve(plain, usable)
  best
}

// Returns the file that the whole space would get, or else one that's made for the usable part.
fn with_room_for_filler(
  artwork: [Artwork],
  space: Size,
  usable: Size,
  choices: Choices,
) -> Candidate fails TooSmall {
  claim if succeeds { result.is_sound(artwork) and result.file.size <= usable }

  // This alone decides whether the space is accepted, so that a refusal's figure is the least.
  smaller = best_unpadded(artwork, usable, choices)
  if usable == space { return smaller }
  usual = best_unpadded(artwork, space, choices) catch _ { panic("a larger space was refused") }
  if usual.file.size <= usable { usual } else { smaller }
}

fn padded(take file: List<u8>, erase_size: EraseSize) -> List<u8> {
  file.grow_to(file.size.round_up(erase_size), format.filler)
  file
}
