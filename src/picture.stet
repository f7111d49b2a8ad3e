// A picture in memory, laid out as a firmware's frame buffer is.

must not panic

// A width or a height. The packed file has 16 bits for each.
pub type Length = Int where 1 <= it <= 65_535

// Each pixel is 0x00RRGGBB, and the rows go from top to bottom.
pub data Picture { width: Length, height: Length, pixels: List<u32> }
  where pixels.size == width * height

pub fn pixel(red: u8, green: u8, blue: u8) -> u32 {
  claim result == 0x1_00_00 * red + 0x1_00 * green + blue

  (u32(red) << 16) | (u32(green) << 8) | u32(blue)
}
