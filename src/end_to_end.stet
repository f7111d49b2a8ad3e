// The promises that span several calls: packing and then drawing, or packing in two ways. Those
// about one packed file's bytes are in src/promises.stet. None of this is compiled.

part of packer

// Whatever is packed, the real decoder opens it and draws each picture, and every pixel of a logo's
// rectangle is the original's.
pub proof fn logo_comes_back(
  artwork: [Artwork],
  space: Size,
  choices: Choices,
  erase_size: EraseSize,
  number: u16,
  area: Rectangle,
  x: Int,
  y: Int,
) {
  require number < artwork.size <= 65_535, artwork[number].logo.has(area)
  require area.left <= x < area.left + area.width, area.top <= y < area.top + area.height

  spec original = artwork[number].picture
  claim if pack(artwork, space, choices, erase_size) returns packed {
    decoder.open(packed.file).screen(number) is some(screen)
      and decoder.picture_of(screen).pixels.get(y * original.width + x) is some(pixel)
      and pixel == promises.pixel_of(original, x, y)
  }

  prove promises.is_logo_block(artwork[number], 4, x / 4, y / 4)
  prove promises.is_logo_block(artwork[number], 8, x / 8, y / 8)

  // This step makes the proof quicker: the pixel lies inside the picture.
  prove x < original.width
    and y < original.height
    and 0 <= y * original.width + x < original.width * original.height
}

// If the real decoder opens a file, it opens it with any bytes after it too, and finds the same
// pictures. It can draw just the same ones, and their pixels are the same.
pub proof fn filler_is_ignored(file: [u8], longer: [u8], number: u16) {
  require file.is_prefix_of(longer), meaning.is_packed(file)

  claim decoder.open(longer) returns archive
    and archive.picture_count == decoder.open(file).picture_count
  claim if decoder.open(file).screen(number) is some(bare) {
    decoder.open(longer).screen(number) is some(screen)
      and if decoder.picture_of(bare) returns drawn {
        decoder.picture_of(screen) returns same and same == drawn
      } else {
        decoder.picture_of(screen) fails _
      }
  }

  encoder.meaning_is_kept(file, longer)
}

// Any space that's accepted without runs is accepted with them. The pictures are then no further
// from the originals, and if they're just as far, the file is no larger.
pub proof fn runs_are_never_worse(
  artwork: [Artwork],
  space: Size,
  choices: Choices,
  erase_size: EraseSize,
) {
  spec with_runs = Choices { ..choices, may_use_runs: true }
  spec usable = usable_space(space, erase_size)

  require 1 <= artwork.size <= 65_535, not choices.may_use_runs

  claim if pack(artwork, space, with_runs, erase_size) fails _ {
    not (pack(artwork, space, choices, erase_size) returns _)
  }

  claim if pack(artwork, space, choices, erase_size) returns plain
      and pack(artwork, space, with_runs, erase_size) returns packed {
    promises.is_no_worse(packed.file, plain.file, artwork)
  }

  prove if file_to_pad(artwork, space, usable, choices) returns plain {
    file_to_pad(artwork, space, usable, with_runs) returns found
      and found.is_as_good_as(plain.error, plain.file.size)
  }
}
