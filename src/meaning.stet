// What the bytes of a packed file mean, in the words that claims use. This follows the description
// in src/format.stet, and none of it is compiled. The decoder is proved to read a file in this way,
// and the encoder to write one.

import crc
import cursor/low_bits { number_at }
import ./format { Dimensions, EntryCount, Style }

pub spec fn byte_at(bytes: [u8], at: Int) -> Int {
  if 0 <= at < bytes.size { bytes[at] } else { 0 }
}

pub spec fn part_of(bytes: [u8], start: Int, size: Int) -> [u8] {
  if 0 <= start <= start + size <= bytes.size { bytes[start..start + size] } else { [] }
}

pub spec fn u16_at(bytes: [u8], at: Int) -> Int { bytes.le16(at) else 0 }

pub spec fn u32_at(bytes: [u8], at: Int) -> Int { bytes.le32(at) else 0 }

// Whether the headers and the checksum are in order. The functions below only matter if they are.
pub spec fn is_packed(file: [u8]) -> Bool {
  count = picture_count_of(file)
  end = picture_start(file, count)
  has_header(file)
    and (every number in 0..count { has_picture_at(file, picture_start(file, number)) })
    and 0 <= end <= file.size - 4
    and u32_at(file, end) == crc.crc32_of(0, file[..end])
}

pub spec fn has_header(file: [u8]) -> Bool {
  file.size >= 14
    and file[..4] == "BSCB"
    and (file[4] == 4 or file[4] == 8)
    and (file[5] == 0 or file[5] == 2)
    and file[6] <= 8
    and file[7] >= 1
    and u32_at(file, 8) >= 1
}

pub spec fn style_of(file: [u8]) -> Style {
  Style {
    side: if byte_at(file, 4) == 4 { 4 } else { 8 },
    has_flips: byte_at(file, 5) == 2,
    shift_bits: min(byte_at(file, 6), 8),
    shift_step: max(byte_at(file, 7), 1),
  }
}

pub spec fn entry_count_of(file: [u8]) -> EntryCount { max(u32_at(file, 8), 1) }

pub spec fn picture_count_of(file: [u8]) -> Int { u16_at(file, 12) }

pub spec fn codebook_size(file: [u8]) -> Int { entry_count_of(file) * style_of(file).entry_size() }

// Where a picture's header is. After the last picture, that's where the checksum is.
pub spec fn picture_start(file: [u8], number: Int) -> Int {
  claim result >= 14 + codebook_size(file)

  if number <= 0 { return 14 + codebook_size(file) }
  start = picture_start(file, number - 1)
  start + 4 + codes_size_at(file, start)
}

pub spec fn has_picture_at(file: [u8], start: Int) -> Bool {
  u16_at(file, start) >= 1
    and u16_at(file, start + 2) >= 1
    and start + 4 + codes_size_at(file, start) <= file.size
}

pub spec fn dimensions_at(file: [u8], start: Int) -> Dimensions {
  Dimensions { width: max(u16_at(file, start), 1), height: max(u16_at(file, start + 2), 1) }
}

pub spec fn codes_size_at(file: [u8], start: Int) -> Int {
  style = style_of(file)
  dimensions_at(file, start).codes_size(style.side, style.code_bits(entry_count_of(file)))
}

// All that a file holds for one picture.
pub spec data Stored {
  style: Style,
  entry_count: EntryCount,
  codebook: List<u8>,
  dimensions: Dimensions,
  codes: List<u8>,
}

pub spec fn stored(file: [u8], number: Int) -> Stored {
  stored_at(file, picture_start(file, number))
}

pub spec fn stored_at(file: [u8], start: Int) -> Stored {
  Stored {
    style: style_of(file),
    entry_count: entry_count_of(file),
    codebook: part_of(file, 14, codebook_size(file)),
    dimensions: dimensions_at(file, start),
    codes: part_of(file, start + 4, codes_size_at(file, start)),
  }
}

// The three fields of a block's code. Places are numbered row by row from the top left.
pub spec fn Stored.index(self, place: Int) -> Int {
  number_at(@codes, place * @style.code_bits(@entry_count), format.index_bits(@entry_count))
}

pub spec fn Stored.flip(self, place: Int) -> Int {
  first_bit = place * @style.code_bits(@entry_count) + format.index_bits(@entry_count)
  number_at(@codes, first_bit, @style.flip_bits())
}

pub spec fn Stored.steps(self, place: Int) -> Int {
  first_bit =
    place * @style.code_bits(@entry_count) + format.index_bits(@entry_count) + @style.flip_bits()
  number_at(@codes, first_bit, @style.shift_bits) - (1 << @style.shift_bits) / 2
}
