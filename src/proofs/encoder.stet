// The steps of the proof that a file holds what was written to it.

part of encoder

// Whether a file that's being written has its header, its codebook and its first pictures.
spec fn has_start(
  file: [u8],
  style: Style,
  entries: [List<u8>],
  pictures: [Dimensions],
  codes: [Code],
  count: Int,
) -> Bool {
  meaning.has_header(file)
    and has_codebook(file, style, entries)
    and meaning.picture_count_of(file) == pictures.size
    and count <= pictures.size
    and every number in 0..count {
      meaning.has_picture_at(file, meaning.picture_start(file, number))
        and has_picture(file, number, style.side, pictures, codes)
    }
}

proof fn start_is_kept(
  file: [u8],
  longer: [u8],
  style: Style,
  entries: [List<u8>],
  pictures: [Dimensions],
  codes: [Code],
  count: Int,
) {
  require file.is_prefix_of(longer), meaning.picture_start(file, count) <= file.size
  require has_start(file, style, entries, pictures, codes, count)
  claim has_start(longer, style, entries, pictures, codes, count)
  claim meaning.picture_start(longer, count) == meaning.picture_start(file, count)

  pictures_are_kept(file, longer, count)
}

pub proof fn meaning_is_kept(file: [u8], longer: [u8]) {
  require file.is_prefix_of(longer), meaning.is_packed(file)
  claim meaning.reads_as(longer, file)

  pictures_are_kept(file, longer, meaning.picture_count_of(file))
}

proof fn header_is_kept(file: [u8], longer: [u8]) {
  require file.is_prefix_of(longer), meaning.has_header(file)
  claim meaning.has_header(longer), meaning.style_of(longer) == meaning.style_of(file)
  claim meaning.entry_count_of(longer) == meaning.entry_count_of(file)
  claim meaning.picture_count_of(longer) == meaning.picture_count_of(file)
}

proof fn pictures_are_kept(file: [u8], longer: [u8], count: Int) {
  require file.is_prefix_of(longer), meaning.has_header(file)
  require meaning.picture_start(file, count) <= file.size
  decreases count
  claim meaning.picture_start(longer, count) == meaning.picture_start(file, count)
  claim every number in 0..count {
    meaning.stored(longer, number) == meaning.stored(file, number)
      and meaning.has_picture_at(longer, meaning.picture_start(longer, number))
        == meaning.has_picture_at(file, meaning.picture_start(file, number))
  }

  header_is_kept(file, longer)
  if count > 0 {
    start = meaning.picture_start(file, count - 1)
    pictures_are_kept(file, longer, count - 1)
    prove meaning.has_runs_at(longer, start) == meaning.has_runs_at(file, start)
    prove meaning.dimensions_at(longer, start) == meaning.dimensions_at(file, start)
  }
}

spec fn has_written(
  writer: low_bits.Writer,
  at: Int,
  style: Style,
  index_bits: Int,
  code: Code,
) -> Bool {
  0 <= at
    and 0 <= index_bits
    and at + index_bits + style.flip_bits() + style.shift_bits <= writer.position()
    and writer.number_at(at, index_bits) == code.entry
    and writer.number_at(at + index_bits, style.flip_bits()) == code.flip
    and writer.number_at(at + index_bits + style.flip_bits(), style.shift_bits)
      == code.steps - style.lowest_steps()
}

proof fn number_is_kept(before: low_bits.Writer, after: low_bits.Writer, at: Int, bits: Int) {
  require after.extends(before), 0 <= at, at + bits <= before.position()
  claim after.number_at(at, bits) == before.number_at(at, bits)
}

proof fn code_is_kept(
  before: low_bits.Writer,
  after: low_bits.Writer,
  at: Int,
  style: Style,
  index_bits: Int,
  code: Code,
) {
  require after.extends(before), has_written(before, at, style, index_bits, code)
  claim has_written(after, at, style, index_bits, code)

  number_is_kept(before, after, at, index_bits)
}

proof fn number_reads_back(writer: low_bits.Writer, padded: low_bits.Writer, at: Int, bits: Int) {
  require padded.is_padding_of(writer), writer.position() <= 8 * padded.out.size
  require 0 <= at, at + bits <= writer.position()
  claim low_bits.number_at(padded.out, at, bits) == writer.number_at(at, bits)
}

proof fn code_reads_back(
  writer: low_bits.Writer,
  padded: low_bits.Writer,
  at: Int,
  style: Style,
  index_bits: Int,
  code: Code,
) {
  require padded.is_padding_of(writer), writer.position() <= 8 * padded.out.size
  require has_written(writer, at, style, index_bits, code)
  claim meaning.is_code_at(padded.out, at, style, index_bits, code)

  number_reads_back(writer, padded, at, index_bits)
}

spec fn is_runs_of(stored: Stored, style: Style, entry_count: EntryCount) -> Bool {
  stored.has_runs and stored.style == style and stored.entry_count == entry_count
}

// Whether these bytes start with all that's been written so far.
spec fn has_bits(bytes: [u8], writer: low_bits.Writer) -> Bool {
  every i in 0..writer.position() {
    low_bits.bit_at(bytes, i) == low_bits.written_bit(writer.out, writer.out.size, writer.buffer, i)
  }
}

// Whether the runs before `next_bit` give just the first `count` codes.
spec fn has_first_runs(stored: Stored, codes: [Code], count: Int, next_bit: Int) -> Bool {
  0 <= count <= codes.size
    and stored.run_of(count - 1).end == count
    and stored.run_of(count - 1).next_bit == next_bit
    and every place in 0..count { stored.has_code(place, codes[place]) }
}

spec fn ends_with_length(writer: low_bits.Writer, at: Int, length: RunLength) -> Bool {
  zeros = zeros_for(length)
  writer.position() == at + 2 * zeros + 1
    and writer.number_at(at, zeros) == 0
    and writer.number_at(at + zeros, 1) == 1
    and writer.number_at(at + zeros + 1, zeros) == length - pow2(zeros)
}

proof fn run_is_added(
  stored: Stored,
  writer: low_bits.Writer,
  codes: [Code],
  first: Int,
  end: Int,
  at: Int,
) {
  spec style = stored.style
  spec index_bits = format.index_bits(stored.entry_count)
  spec length_at = at + style.code_bits(stored.entry_count)

  require stored.has_runs, has_bits(stored.codes, writer), 0 <= first < end <= codes.size <= 1 << 28
  require has_first_runs(stored, codes, first, at)
  require every place in first..end { codes[place] == codes[first] }
  require has_written(writer, at, style, index_bits, codes[first])
  require ends_with_length(writer, length_at, end - first)

  claim has_first_runs(stored, codes, end, writer.position())

  // A reader finds each of the run's fields as it was written.
  zeros = zeros_for(end - first)
  number_is_read(stored.codes, writer, at, index_bits)
  number_is_read(stored.codes, writer, at + index_bits, style.flip_bits())
  number_is_read(stored.codes, writer, at + index_bits + style.flip_bits(), style.shift_bits)
  number_is_read(stored.codes, writer, length_at, zeros)
  number_is_read(stored.codes, writer, length_at + zeros, 1)
  number_is_read(stored.codes, writer, length_at + zeros + 1, zeros)
  zeros_are_counted(stored.codes, length_at, zeros, 29)
  prove every place in first..end { stored.has_code(place, codes[place]) } by {
    stored.run_goes_on(first, place)
  }

  stored.run_goes_on(first, end - 1)
}

proof fn number_is_read(bytes: [u8], writer: low_bits.Writer, at: Int, bits: Int) {
  require has_bits(bytes, writer), 0 <= at, at + bits <= writer.position()
  claim low_bits.number_at(bytes, at, bits) == writer.number_at(at, bits)
}

proof fn zeros_are_counted(bytes: [u8], at: Int, zeros: Int, most: Int) {
  require 0 <= zeros <= most
  require low_bits.number_at(bytes, at, zeros) == 0, low_bits.number_at(bytes, at + zeros, 1) == 1
  decreases zeros
  claim meaning.zeros_at(bytes, at, most) == zeros

  if zeros > 0 { zeros_are_counted(bytes, at + 1, zeros - 1, most - 1) }
}

proof fn padding_is_zero(writer: low_bits.Writer, padded: low_bits.Writer, at: Int) {
  require padded.is_padding_of(writer),
    writer.position() <= at <= 8 * padded.out.size < writer.position() + 8
  decreases 8 * padded.out.size - at
  claim low_bits.number_at(padded.out, at, 8 * padded.out.size - at) == 0

  if at < 8 * padded.out.size { padding_is_zero(writer, padded, at + 1) }
}
