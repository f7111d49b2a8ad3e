// Builds files by hand for tests, valid or not. It shares no code with the program's writers.

import crc

// Returns a BMP. `extra` is what comes between the 40-byte header and the rows, such as a palette.
pub fn bmp_file(
  width: Int,
  height: Int,
  depth: u16,
  rows: [u8],
  extra: [u8] = [],
  compression: u32 = 0,
  info_size: u32 = 40,
  lists_palette_size: Bool = true,
) -> List<u8> {
  var file = copy "BM".bytes
  start = 54 + extra.size
  for field in [start + rows.size, 0, start, Int(info_size), width, height] {
    file.put_le32(u32.wrap(field))
  }

  file.put_le16(1)
  file.put_le16(depth)
  palette_size = if depth <= 8 and lists_palette_size { u32(extra.size / 4) } else { 0 }
  for field in [compression, 0, 0, 0, palette_size, 0] { file.put_le32(field) }
  concat([file, extra, rows])
}

// Returns all that comes before a packed file's codebook.
pub fn packed_header(
  entries: u32,
  pictures: u16,
  side: u8 = 4,
  flip_bits: u8 = 0,
  shift_bits: u8 = 0,
  shift_step: u8 = 1,
) -> List<u8> {
  style = [side, flip_bits, shift_bits, shift_step]
  concat(["BSCB", style, entries.le_bytes(), pictures.le_bytes()])
}

// Ends a packed file with a good checksum, so that a reader goes on to whatever else is wrong.
pub fn sealed(body: [u8]) -> List<u8> { concat([body, crc.crc32(0, body).le_bytes()]) }

pub fn unsealed(file: [u8]) -> List<u8> { copy file[..file.size - 4] }
