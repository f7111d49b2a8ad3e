// Reads and writes uncompressed BMP, the format that firmware artwork is delivered in.

must not panic

import ./picture { Length, Picture }

pub const magic = "BM"
const file_header_size = 14
const info_header_size = 40  // Later versions of the header add fields after these 40 bytes.
const headers_size = file_header_size + info_header_size

// The values of the header's compression field that mean "not compressed".
const plain_colors = 0
const masked_colors = 3

pub table Problem    | message: LogLine {
  not_bmp            | "it isn't a BMP picture"
  truncated          | "the picture is cut short"
  overlapping        | "its pixels begin inside its header or palette, so it's damaged"
  unsupported        | "this kind of BMP can't be read, so save it uncompressed, with 24 bits a pixel"
  bad_size           | "the width and height must be from 1 to 65,535"
  bad_color          | "a pixel's color isn't in the palette"
  transparent        | "it has transparent pixels, so flatten it onto its background first"
  may_be_transparent | "it may have transparent pixels that its header doesn't declare, so flatten it onto its background, and save it with 24 bits a pixel"
  too_large          | "the picture is too large for a BMP file"
}

type Depth = Int where it == 1 or it == 4 or it == 8 or it == 24 or it == 32

// How a row's bytes stand for colors. The palette has four bytes for each color.
type Colors { depth: Depth, palette: [u8] = [], has_alpha: Bool = false }

pub fn read(file: [u8]) -> Picture fails Problem {
  // The rows begin after the headers, whatever size those say that they are.
  claim if succeeds { file.load_le32(10) >= file_header_size + file.load_le32(14) }

  // Nothing that may be partly transparent is read, whatever its header declares.
  claim if succeeds and file.load_le16(28) == 32 {
    has_fourth_bytes(file, result.pixels.size, 255) or has_fourth_bytes(file, result.pixels.size, 0)
  }

  if not file.starts_with(magic) { fail :not_bmp }
  if file.size < headers_size { fail :truncated }
  start = Int(file.load_le32(10))
  if start < headers_size { fail :overlapping }
  colors = read_colors(file.slice(0, start) else fail :truncated)

  // A negative height means that the top row comes first.
  signed_height = Int(i32.wrap(file.load_le32(22)))
  width = Length.of(file.load_le32(18)) else fail :bad_size
  height = Length.of(signed_height.abs()) else fail :bad_size
  row_size = padded_row_size(width, colors.depth)
  rows = file.slice(start, start + row_size * height) else fail :truncated
  if colors.depth == 32 { refuse_transparency(rows, colors.has_alpha) }

  var pixels = List.filled(width * height, u32(0))
  for y in 0..height {
    stored_y = if signed_height < 0 { y } else { height - 1 - y }
    row = rows[stored_y * row_size..(stored_y + 1) * row_size]
    for x in 0..width { pixels[y * width + x] = colors.pixel_at(row, x) }
  }

  Picture { width, height, pixels }
}

// Whether the fourth byte of each of so many pixels has this value.
spec fn has_fourth_bytes(file: [u8], count: Int, value: u8) -> Bool {
  start = Int(file.le32(10) else 0)
  every i in 0..count { file.get(start + 4 * i + 3) == value }
}

// `headers` is all that comes before the rows, so no pixel can be taken for a mask or a color.
fn read_colors(headers: [u8]) -> Colors fails Problem {
  require headers.size >= headers_size

  info_size = Int(headers.load_le32(14))
  depth = Depth.of(headers.load_le16(28)) else fail :unsupported
  compression = headers.load_le32(30)
  if info_size < info_header_size { fail :unsupported }
  rest = headers.slice(file_header_size + info_size, headers.size) else fail :overlapping

  if compression == masked_colors and depth == 32 {
    masks = headers.slice(headers_size, headers_size + 12) else fail :overlapping
    if masks.load_le32(0) != 0xff0000
        or masks.load_le32(4) != 0xff00
        or masks.load_le32(8) != 0xff {
      fail :unsupported
    }
  } else if compression != plain_colors {
    fail :unsupported
  }

  // Unlike the masks of the colors, the alpha mask counts whatever the compression field says.
  if depth == 32 and info_size >= 56 {
    return Colors { depth, has_alpha: headers.load_le32(headers_size + 12) != 0 }
  }

  if depth > 8 { return Colors { depth } }

  // Some programs write a short palette without listing its size.
  listed = Int(headers.load_le32(46))
  count = if listed == 0 { rest.size / 4 } else { listed }
  Colors { depth, palette: rest.slice(0, 4 * count) else fail :overlapping }
}

// Without an alpha channel, the fourth bytes may be unused, or junk, or transparency all the same.
// Only if they're all 0 or all 255 is there no need to guess.
fn refuse_transparency(rows: [u8], has_alpha: Bool) fails Problem {
  solid: u8 = if not has_alpha and rows.get(3) == 0 { 0 } else { 255 }
  for i in 0..rows.size / 4 {
    if rows[4 * i + 3] != solid {
      fail if has_alpha { :transparent } else { :may_be_transparent }
    }
  }
}

inline fn Colors.pixel_at(self, row: [u8], x: Int) -> u32 fails Problem {
  require 0 <= x < 65_535, (x + 1) * @depth <= row.size * 8

  first_bit = x * @depth
  at = first_bit / 8
  if @depth > 8 { return picture.pixel(row[at + 2], row[at + 1], row[at]) }

  index = (Int(row[at]) >> (8 - @depth - first_bit % 8)) % (1 << @depth)
  [blue, green, red] = @palette.slice(4 * index, 4 * index + 3) else fail :bad_color
  picture.pixel(red, green, blue)
}

fn padded_row_size(width: Length, depth: Depth) -> Size { (width * depth + 31) / 32 * 4 }

// Returns the size of the file that `write` would make.
pub fn written_size(width: Length, height: Length) -> u32 fails Problem {
  u32.of(headers_size + padded_row_size(width, 24) * height) else fail :too_large
}

// Writes 24 bits a pixel, bottom row first, which is the form that every reader accepts.
pub fn write(image: Picture) -> List<u8> fails Problem {
  row_size = padded_row_size(image.width, 24)
  file_size = written_size(image.width, image.height)

  var file = List.filled(file_size, u8(0))
  file[..2].copy_from(magic)
  file.store_le32(2, file_size)
  file.store_le32(10, headers_size)
  file.store_le32(14, info_header_size)
  file.store_le32(18, u32(image.width))
  file.store_le32(22, u32(image.height))
  file.store_le16(26, 1)  // There's always one plane.
  file.store_le16(28, 24)
  for y in 0..image.height {
    start = headers_size + (image.height - 1 - y) * row_size
    for x in 0..image.width {
      color = image.pixels[y * image.width + x].le_bytes()
      file[start + 3 * x..start + 3 * x + 3].copy_from(color[..3])
    }
  }

  file
}
