// Reads a finished file back with the real decoder, to check it and to measure its pictures.

import ./blocks { Artwork, Rectangle }
import ./decoder
import ./format { Side }
import ./picture { Picture }

// The proofs don't rest on this. It's a last defense, since flash is hard to take back.
pub fn check(file: [u8], artwork: [Artwork], space: Size) {
  if file.size > space { panic("the packed file is larger than was planned") }
  if not keeps_logo(file, artwork) { panic("the logo didn't come back exactly") }
}

// Returns each picture's sum of squared differences.
pub fn errors(file: [u8], artwork: [Artwork]) -> List<Int> {
  var found = List<Int>()
  redraw(file, (number, drawn) => found.push(squared_error(artwork[number].picture, drawn)))
  found
}

fn keeps_logo(file: [u8], artwork: [Artwork]) -> Bool {
  side = (decoder.open(file) catch damage { unreadable(damage) }).style.side
  var kept = 0
  redraw(file, (number, drawn) => {
    art = artwork[number]
    if art.logo.all(area => has_same_blocks(area, side, art.picture, drawn)) { kept += 1 }
  })

  kept == artwork.size
}

// Draws each picture from bytes that were just packed, as a firmware would.
fn redraw(file: [u8], visit: fn(Int, Picture)) {
  screens = decoder.open(file).screens() catch damage { unreadable(damage) }
  for number, screen in screens {
    visit(number, decoder.picture_of(screen) catch damage { unreadable(damage) })
  }
}

fn unreadable(damage: decoder.Damage) -> never {
  panic("the packed file is unreadable: {damage.message}")
}

// Compares the whole of each block that the rectangle touches.
fn has_same_blocks(area: Rectangle, side: Side, original: Picture, drawn: Picture) -> Bool {
  (left, top) = (Int(area.left) / side * side, Int(area.top) / side * side)
  right = min((Int(area.left) + area.width).round_up(side), original.width)
  bottom = min((Int(area.top) + area.height).round_up(side), original.height)
  for y in top..bottom {
    row = y * original.width
    if original.pixels[row + left..row + right] != drawn.pixels[row + left..row + right] {
      return false
    }
  }

  true
}

fn squared_error(original: Picture, drawn: Picture) -> Int {
  var total = 0
  for i, pixel in original.pixels {
    for shift in [0, 8, 16] {
      difference = Int(u8.wrap(pixel >> shift)) - Int(u8.wrap(drawn.pixels[i] >> shift))
      total += difference * difference
    }
  }

  total
}
