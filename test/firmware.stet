// The decoder as a firmware would link it. test/decoder_stack.sh builds this as a C library.

import /src/decoder

// Draws a picture with its top left pixel at frame[0], and returns whether that worked.
export fn show(flash: [u8], number: u16, edit frame: [u32], stride: u32) -> Bool {
  found = decoder.open(flash).screen(number) catch _ { return false }
  screen = found else return false
  (width, height) = (screen.dimensions.width, screen.dimensions.height)
  if stride < width or (height - 1) * Int(stride) + width > frame.size { return false }
  screen.draw(edit frame, stride) catch _ { return false }
  true
}
