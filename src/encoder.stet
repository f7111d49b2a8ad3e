// Writes a packed file, and says beforehand how large it will be.

import crc
import ./format { Code, CodeBits, Dimensions, EntryCount, Side, Style }

// Returns the size of the whole file, with its headers and checksum.
pub fn file_size(style: Style, entry_count: EntryCount, pictures: [Dimensions]) -> Int {
  code_bits = style.code_bits(entry_count)
  format.header_size
    + entry_count * style.entry_size()
    + format.checksum_size
    + pictures.sum(dimensions => picture_size(dimensions, style.side, code_bits))
}

fn picture_size(dimensions: Dimensions, side: Side, code_bits: CodeBits) -> Size {
  format.picture_header_size + dimensions.codes_size(side, code_bits)
}

// Returns the most entries that leave room for their indices, or none if not even one fits.
//
// Each bit of index doubles the entries that can be named, but takes a bit from every block, which
// leaves less room to store them. So this tries each width, and keeps the one that allows most.
pub fn most_entries(style: Style, pictures: [Dimensions], space: Size) -> EntryCount? {
  claim if result is some(count) { file_size(style, count, pictures) <= space }

  var most: EntryCount? = none
  for width in 0..33 {
    fewest = EntryCount((1 << width) / 2 + 1)
    spare = space - file_size(style, fewest, pictures)
    if spare < 0 { break }
    most = EntryCount(min(fewest + spare / style.entry_size(), min(1 << width, 0xffff_ffff)))
  }

  most
}

// `codes` has the codes of all the pictures, one picture after another.
pub fn encode(
  style: Style,
  entries: [List<u8>],
  pictures: [Dimensions],
  codes: [Code],
) -> List<u8> {
  require 1 <= entries.size <= 0xffff_ffff, pictures.size <= 65_535
  require entries.all(entry => entry.size == style.entry_size())
  require codes.size == pictures.sum(dimensions => dimensions.block_count(style.side))
  claim result.size == file_size(style, entries.size, pictures)

  var file = copy format.magic.bytes
  file.extend([u8(style.side), u8(style.flip_bits()), u8(style.shift_bits), u8(style.shift_step)])
  file.put_le32(u32(entries.size))
  file.put_le16(u16(pictures.size))
  for i, entry in entries {
    invariant file.size == format.header_size + i * style.entry_size()

    file.extend(entry)
  }

  spec code_bits = style.code_bits(entries.size)
  var first = 0
  for i, dimensions in pictures {
    invariant file.size
      == format.header_size
        + entries.size * style.entry_size()
        + pictures[..i].sum(each => picture_size(each, style.side, code_bits))

    file.put_le16(u16(dimensions.width))
    file.put_le16(u16(dimensions.height))
    end = first + dimensions.block_count(style.side)
    put_codes(edit file, style, entries.size, codes[first..end])
    first = end
  }

  file.put_le32(crc.crc32(0, file))
  file
}

fn put_codes(edit file: List<u8>, style: Style, entry_count: EntryCount, codes: [Code]) {
  require codes.all(code => code.entry < entry_count and code.flip < style.flip_count())
  require codes.all(code => style.lowest_steps() <= code.steps <= style.highest_steps())
  claim file.size == (old file).size + (codes.size * style.code_bits(entry_count)).ceil_div(8)

  index_bits = format.index_bits(entry_count)
  var pending = 0, pending_bits = 0
  for i, code in codes {
    invariant 0 <= pending_bits < 8
    invariant 8 * (file.size - (old file).size) + pending_bits == i * style.code_bits(entry_count)

    shift = Int(code.steps) - style.lowest_steps()
    bits = Int(code.entry) | (code.flip << index_bits) | (shift << (index_bits + style.flip_bits()))
    pending |= bits << pending_bits
    pending_bits += style.code_bits(entry_count)
    while pending_bits >= 8 {
      file.push(u8.wrap(pending))
      pending >>= 8
      pending_bits -= 8
    }
  }

  if pending_bits > 0 { file.push(u8(pending)) }
}
