// The steps of the proof that a file holds what was written to it.

part of encoder

// Whether a file that's being written has its header, its codebook and its first pictures.
spec fn has_start(
  file: [u8],
  style: Style,
  entries: [List<u8>],
  pictures: [Dimensions],
  codes: [Code],
  count: Int,
) -> Bool {
  meaning.has_header(file)
    and has_codebook(file, style, entries)
    and meaning.picture_count_of(file) == pictures.size
    and count <= pictures.size
    and every number in 0..count {
      meaning.has_picture_at(file, meaning.picture_start(file, number))
        and has_picture(file, number, style.side, pictures, codes)
    }
}

proof fn start_is_kept(
  file: [u8],
  longer: [u8],
  style: Style,
  entries: [List<u8>],
  pictures: [Dimensions],
  codes: [Code],
  count: Int,
) {
  require file.is_prefix_of(longer), meaning.picture_start(file, count) <= file.size
  require has_start(file, style, entries, pictures, codes, count)
  claim has_start(longer, style, entries, pictures, codes, count)
  claim meaning.picture_start(longer, count) == meaning.picture_start(file, count)

  pictures_are_kept(file, longer, count)
}

proof fn header_is_kept(file: [u8], longer: [u8]) {
  require file.is_prefix_of(longer), meaning.has_header(file)
  claim meaning.has_header(longer), meaning.style_of(longer) == meaning.style_of(file)
  claim meaning.entry_count_of(longer) == meaning.entry_count_of(file)
  claim meaning.picture_count_of(longer) == meaning.picture_count_of(file)
}

proof fn pictures_are_kept(file: [u8], longer: [u8], count: Int) {
  require file.is_prefix_of(longer), meaning.has_header(file)
  require meaning.picture_start(file, count) <= file.size
  decreases count
  claim meaning.picture_start(longer, count) == meaning.picture_start(file, count)
  claim every number in 0..count {
    meaning.stored(longer, number) == meaning.stored(file, number)
      and meaning.has_picture_at(longer, meaning.picture_start(longer, number))
        == meaning.has_picture_at(file, meaning.picture_start(file, number))
  }

  header_is_kept(file, longer)
  if count > 0 {
    start = meaning.picture_start(file, count - 1)
    pictures_are_kept(file, longer, count - 1)
    prove meaning.dimensions_at(longer, start) == meaning.dimensions_at(file, start)
  }
}

spec fn has_written(
  writer: low_bits.Writer,
  at: Int,
  style: Style,
  index_bits: Int,
  code: Code,
) -> Bool {
  0 <= at
    and 0 <= index_bits
    and at + index_bits + style.flip_bits() + style.shift_bits <= writer.position()
    and writer.number_at(at, index_bits) == code.entry
    and writer.number_at(at + index_bits, style.flip_bits()) == code.flip
    and writer.number_at(at + index_bits + style.flip_bits(), style.shift_bits)
      == code.steps - style.lowest_steps()
}

proof fn number_is_kept(before: low_bits.Writer, after: low_bits.Writer, at: Int, bits: Int) {
  require after.extends(before), 0 <= at, at + bits <= before.position()
  claim after.number_at(at, bits) == before.number_at(at, bits)
}

proof fn code_is_kept(
  before: low_bits.Writer,
  after: low_bits.Writer,
  at: Int,
  style: Style,
  index_bits: Int,
  code: Code,
) {
  require after.extends(before), has_written(before, at, style, index_bits, code)
  claim has_written(after, at, style, index_bits, code)

  number_is_kept(before, after, at, index_bits)
}

proof fn number_reads_back(writer: low_bits.Writer, padded: low_bits.Writer, at: Int, bits: Int) {
  require padded.is_padding_of(writer), writer.position() <= 8 * padded.out.size
  require 0 <= at, at + bits <= writer.position()
  claim low_bits.number_at(padded.out, at, bits) == writer.number_at(at, bits)
}

proof fn code_reads_back(
  writer: low_bits.Writer,
  padded: low_bits.Writer,
  at: Int,
  style: Style,
  index_bits: Int,
  code: Code,
) {
  require padded.is_padding_of(writer), writer.position() <= 8 * padded.out.size
  require has_written(writer, at, style, index_bits, code)
  claim meaning.is_code_at(padded.out, at, style, index_bits, code)

  number_reads_back(writer, padded, at, index_bits)
}
