// Writes a packed file, and says beforehand how large it will be without runs.

part proofs/encoder

import crc
import cursor/low_bits
import ./format { Code, CodeBits, Dimensions, EntryCount, IndexBits, Side, Style }
import ./meaning { Stored }

type RunLength = Int where 1 <= it <= 1 << 28  // No picture has more blocks.

// The size of a whole file that has no runs, with its headers and checksum.
pub spec fn planned_size(style: Style, entry_count: EntryCount, pictures: [Dimensions]) -> Int {
  format.header_size
    + entry_count * style.entry_size()
    + format.checksum_size
    + pictures.sum(dimensions => picture_size(dimensions, style.side, style.code_bits(entry_count)))
}

pub proof fn fewer_entries_are_smaller(
  style: Style,
  fewer: EntryCount,
  more: EntryCount,
  pictures: [Dimensions],
) {
  require fewer <= more
  claim planned_size(style, fewer, pictures) + (more - fewer) * style.entry_size()
    <= planned_size(style, more, pictures)
  claim planned_size(style, fewer, pictures) <= planned_size(style, more, pictures)
}

pub fn file_size(style: Style, entry_count: EntryCount, pictures: [Dimensions]) -> Int {
  claim result == planned_size(style, entry_count, pictures)

  code_bits = style.code_bits(entry_count)
  format.header_size
    + entry_count * style.entry_size()
    + format.checksum_size
    + pictures.sum(dimensions => picture_size(dimensions, style.side, code_bits))
}

fn picture_size(dimensions: Dimensions, side: Side, code_bits: CodeBits) -> Size {
  format.picture_header_size + dimensions.codes_size(side, code_bits)
}

// Returns the most entries that leave room for their indices, or none if not even one fits.
//
// Each bit of index doubles the entries that can be named, but takes a bit from every block, which
// leaves less room to store them. So this tries each width, and keeps the one that allows most.
pub fn most_entries(style: Style, pictures: [Dimensions], space: Size) -> EntryCount? {
  claim if result is some(count) { planned_size(style, count, pictures) <= space }
  claim every count: EntryCount {
    if planned_size(style, count, pictures) <= space { count <= (result else 0) }
  }

  var most: EntryCount? = none
  for width in 0..33 {
    invariant every count: EntryCount {
      if count <= (1 << width) / 2 and planned_size(style, count, pictures) <= space {
        count <= (most else 0)
      }
    }

    fewest = EntryCount((1 << width) / 2 + 1)
    spare = space - file_size(style, fewest, pictures)
    prove every count: EntryCount {
      if count >= fewest {
        planned_size(style, count, pictures)
          >= space - spare + (count - fewest) * style.entry_size()
      }
    } by {
      fewer_entries_are_smaller(style, fewest, count, pictures)
    }

    if spare < 0 { break }
    most = EntryCount(min(fewest + spare / style.entry_size(), min(1 << width, 0xffff_ffff)))
  }

  most
}

// Whether a reader of the file finds just these entries, pictures and codes.
pub spec fn holds(
  file: [u8],
  style: Style,
  entries: [List<u8>],
  pictures: [Dimensions],
  codes: [Code],
) -> Bool {
  meaning.is_packed(file)
    and meaning.end_of(file) == file.size
    and has_codebook(file, style, entries)
    and meaning.picture_count_of(file) == pictures.size
    and every number in 0..pictures.size { has_picture(file, number, style.side, pictures, codes) }
}

pub spec fn has_codebook(file: [u8], style: Style, entries: [List<u8>]) -> Bool {
  meaning.style_of(file) == style
    and meaning.entry_count_of(file) == entries.size
    and every index, entry in entries { meaning.entry_of(file, index) == entry }
}

pub spec fn has_picture(
  file: [u8],
  number: Int,
  side: Side,
  pictures: [Dimensions],
  codes: [Code],
) -> Bool {
  require 0 <= number < pictures.size

  stored = meaning.stored(file, number)
  stored.dimensions == pictures[number]
    and has_codes(stored, codes, meaning.first_place(pictures, side, number))
}

pub spec fn has_codes(stored: Stored, codes: [Code], first: Int) -> Bool {
  count = stored.dimensions.block_count(stored.style.side)
  0 <= first <= codes.size - count
    and (not stored.has_runs or stored.runs_cover_picture())
    and every place in 0..count { stored.has_code(place, codes[first + place]) }
}

// `codes` has the codes of all the pictures, one picture after another. If runs are allowed, each
// picture is stored in whichever way is smaller.
pub fn encode(
  style: Style,
  entries: [List<u8>],
  pictures: [Dimensions],
  codes: [Code],
  may_use_runs: Bool = false,
) -> List<u8> {
  require 1 <= entries.size <= 0xffff_ffff, pictures.size <= 65_535
  require entries.all(entry => entry.size == style.entry_size())
  require codes.size == pictures.sum(dimensions => dimensions.block_count(style.side))
  claim result.size <= planned_size(style, entries.size, pictures)
  claim may_use_runs or result.size == planned_size(style, entries.size, pictures)
  claim holds(result, style, entries, pictures, codes)

  var file = header_and_codebook(style, entries, u16(pictures.size))
  spec code_bits = style.code_bits(entries.size)
  spec var saved = 0
  var first = 0
  for i, dimensions in pictures {
    invariant saved >= 0 and (may_use_runs or saved == 0)
    invariant file.size + saved
      == format.header_size
        + entries.size * style.entry_size()
        + pictures[..i].sum(each => picture_size(each, style.side, code_bits))
    invariant first == meaning.first_place(pictures, style.side, i)
    invariant meaning.picture_start(file, i) == file.size

    spec before = file
    end = first + dimensions.block_count(style.side)
    put_picture(edit file, style, entries.size, dimensions, codes[first..end], may_use_runs)
    spec saved += before.size + picture_size(dimensions, style.side, code_bits) - file.size
    proof start_is_kept(before, file, style, entries, pictures, codes, i)
    first = end
  }

  spec body = file
  file.put_le32(crc.crc32(0, file))
  proof start_is_kept(body, file, style, entries, pictures, codes, pictures.size)
  file
}

fn header_and_codebook(style: Style, entries: [List<u8>], picture_count: u16) -> List<u8> {
  require 1 <= entries.size <= 0xffff_ffff
  require entries.all(entry => entry.size == style.entry_size())
  claim result.size == format.header_size + entries.size * style.entry_size()
  claim meaning.has_header(result) and meaning.picture_count_of(result) == picture_count
  claim has_codebook(result, style, entries)

  var header = copy format.magic.bytes
  header.extend([u8(style.side), u8(style.flip_bits()), u8(style.shift_bits), u8(style.shift_step)])
  header.put_le32(u32(entries.size))
  header.put_le16(picture_count)

  spec size = style.entry_size()
  var codebook = List<u8>()
  for i, entry in entries {
    invariant codebook.size == i * size
    invariant every index in 0..i {
      meaning.part_of(codebook, index * size, size) == entries[index]
    }

    codebook.extend(entry)
  }

  header + codebook
}

fn put_picture(
  edit file: List<u8>,
  style: Style,
  entry_count: EntryCount,
  dimensions: Dimensions,
  codes: [Code],
  may_use_runs: Bool,
) {
  spec start = (old file).size
  proved require meaning.has_header(file), codes.size == dimensions.block_count(style.side)
  proved require meaning.style_of(file) == style, meaning.entry_count_of(file) == entry_count
  claim (old file).is_prefix_of(file)
  spec plain_end = start + picture_size(dimensions, style.side, style.code_bits(entry_count))
  claim if meaning.has_runs_at(file, start) {
    may_use_runs and file.size < plain_end
  } else {
    file.size == plain_end
  }

  claim file.size == meaning.codes_start(file, start) + meaning.codes_size_at(file, start)
  claim meaning.has_picture_at(file, start) and meaning.dimensions_at(file, start) == dimensions
  claim has_codes(meaning.stored_at(file, start), codes, 0)

  runs = if may_use_runs { packed_runs(style, entry_count, codes) } else { List<u8>() }
  plain_size = dimensions.codes_size(style.side, style.code_bits(entry_count))
  has_runs = may_use_runs and format.runs_header_size + runs.size < plain_size
  if has_runs {
    file.put_le32(0)
    file.put_le32(u32(runs.size))
  }

  bytes = if has_runs { runs } else { packed_codes(style, entry_count, codes) }
  file.put_le16(u16(dimensions.width))
  file.put_le16(u16(dimensions.height))
  file.extend(bytes)
  proof header_is_kept(old file, file)
  prove meaning.has_runs_at(file, start) == has_runs
  prove meaning.dimensions_at(file, start) == dimensions
  prove meaning.stored_at(file, start).codes == bytes
}

fn packed_codes(style: Style, entry_count: EntryCount, codes: [Code]) -> List<u8> {
  require codes.all(code => code.entry < entry_count and code.flip < style.flip_count())
  require codes.all(code => style.lowest_steps() <= code.steps <= style.highest_steps())
  spec code_bits = style.code_bits(entry_count)
  claim result.size == (codes.size * code_bits).ceil_div(8)
  claim every place, code in codes {
    meaning.is_code_at(result, place * code_bits, style, format.index_bits(entry_count), code)
  }

  index_bits = format.index_bits(entry_count)
  var writer = low_bits.Writer.new()
  for i, code in codes {
    invariant writer.position() == i * code_bits
    invariant every place in 0..i {
      has_written(writer, place * code_bits, style, index_bits, codes[place])
    }

    spec before = writer
    put_code(edit writer, style, index_bits, code)
    prove every place in 0..i {
      has_written(writer, place * code_bits, style, index_bits, codes[place])
    } by {
      code_is_kept(before, writer, place * code_bits, style, index_bits, codes[place])
    }
  }

  spec written = writer
  writer.align()
  prove every place, code in codes {
    meaning.is_code_at(writer.out, place * code_bits, style, index_bits, code)
  } by {
    code_reads_back(written, writer, place * code_bits, style, index_bits, code)
  }

  writer.finish()
}

fn packed_runs(style: Style, entry_count: EntryCount, codes: [Code]) -> List<u8> {
  require codes.size <= 1 << 28
  require codes.all(code => code.entry < entry_count and code.flip < style.flip_count())
  require codes.all(code => style.lowest_steps() <= code.steps <= style.highest_steps())
  claim every stored: Stored {
    if is_runs_of(stored, style, entry_count)
        and stored.codes == result
        and stored.dimensions.block_count(style.side) == codes.size {
      has_codes(stored, codes, 0)
    }
  }

  index_bits = format.index_bits(entry_count)
  var writer = low_bits.Writer.new(), first = 0
  while first < codes.size {
    invariant 0 <= first <= codes.size
    invariant every stored: Stored {
      if is_runs_of(stored, style, entry_count) and has_bits(stored.codes, writer) {
        has_first_runs(stored, codes, first, writer.position())
      }
    }

    var end = first + 1
    while end < codes.size and codes[end] == codes[first] { end += 1 }

    spec before = writer
    put_run(edit writer, style, index_bits, codes[first], end - first)
    prove every stored: Stored {
      if is_runs_of(stored, style, entry_count) and has_bits(stored.codes, writer) {
        has_first_runs(stored, codes, end, writer.position())
      }
    } by {
      run_is_added(stored, writer, codes, first, end, before.position())
    }

    first = end
  }

  spec written = writer
  writer.align()
  proof padding_is_zero(written, writer, written.position())
  writer.finish()
}

fn put_run(
  edit writer: low_bits.Writer,
  style: Style,
  index_bits: IndexBits,
  code: Code,
  length: RunLength,
) {
  proved require code.entry < 1 << index_bits, code.flip < style.flip_count()
  proved require style.lowest_steps() <= code.steps <= style.highest_steps()
  spec start = (old writer).position()
  claim writer.extends(old writer) and has_written(writer, start, style, index_bits, code)
  claim ends_with_length(writer, start + index_bits + style.flip_bits() + style.shift_bits, length)

  put_code(edit writer, style, index_bits, code)
  spec with_code = writer
  zeros = zeros_for(length)
  writer.put(0, zeros)
  spec with_zeros = writer
  writer.put(1, 1)
  spec with_one = writer
  writer.put(length - (1 << zeros), zeros)
  proof code_is_kept(with_code, writer, start, style, index_bits, code)
  proof number_is_kept(with_zeros, writer, with_code.position(), zeros)
  proof number_is_kept(with_one, writer, with_zeros.position(), 1)
}

fn zeros_for(length: RunLength) -> Size {
  claim result < format.too_many_zeros, 1 << result <= length < 2 * (1 << result)

  u32(length).bit_width() - 1
}

fn put_code(edit writer: low_bits.Writer, style: Style, index_bits: IndexBits, code: Code) {
  proved require code.entry < 1 << index_bits, code.flip < style.flip_count()
  proved require style.lowest_steps() <= code.steps <= style.highest_steps()
  spec start = (old writer).position()
  claim writer.extends(old writer)
  claim writer.position() == start + index_bits + style.flip_bits() + style.shift_bits
  claim has_written(writer, start, style, index_bits, code)

  writer.put(Int(code.entry), index_bits)
  spec with_index = writer
  writer.put(code.flip, style.flip_bits())
  spec with_flip = writer
  writer.put(Int(code.steps) - style.lowest_steps(), style.shift_bits)
  proof number_is_kept(with_index, writer, start, index_bits)
  proof number_is_kept(with_flip, writer, start + index_bits, style.flip_bits())
}
