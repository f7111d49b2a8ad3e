import random
import ./blocks { Block }
import ./format { Dimensions }
import ./model { SmallStyle }
import ./picture { Picture }

// ---- Artwork ----

type Extent = Int where 1 <= it <= 18
data Sketch { width: Extent, height: Extent, has_logo: Bool }

// Paints bands of noise of different strengths over a slope, and marks a random rectangle.
fn artwork_from(sketches: [Sketch], seed: u32) -> List<Artwork> {
  var rng = random.new(seed), artwork = List<Artwork>()
  for Sketch { width, height, has_logo } in sketches {
    var pixels = List<u32>()
    for y in 0..height {
      noise = [1, 4, 100][(y / 4 + Int(seed)) % 3]
      for x in 0..width {
        pixels.push(
          picture.pixel(u8(8 * x + rng.below(noise)), u8(255 - 8 * x), u8(5 * y + rng.below(noise)))
        )
      }
    }

    (left, top) = (rng.below(width), rng.below(height))
    area = Rectangle {
      left: u16(left),
      top: u16(top),
      width: 1 + rng.below(min(width - left, 6)),
      height: 1 + rng.below(min(height - top, 6)),
    }

    artwork.push(Artwork {
      picture: Picture { width, height, pixels },
      logo: if has_logo { [area] } else { [] },
    })
  }

  artwork
}

// Adds rows below a picture, of one gray with this many levels of grain.
fn with_margin(art: Artwork, rows: Size, grain: Size = 1) -> Artwork {
  var rng = random.new(1), pixels = copy art.picture.pixels
  width = art.picture.width
  for _ in 0..rows * width { pixels.push(0x010101 * u32(60 + rng.below(grain))) }
  Artwork { picture: Picture { width, height: art.picture.height + rows, pixels }, logo: art.logo }
}

fn with_grainy_margin(seed: u32, grain: Size) -> List<Artwork> {
  [
    with_margin(
      artwork_from([Sketch { width: 18, height: 18, has_logo: true }], seed)[0],
      60,
      grain,
    ),
  ]
}

// ---- Reading a result ----

fn least_space(
  artwork: [Artwork],
  choices: Choices = Choices {},
  erase_size: EraseSize = 1,
) -> Int {
  _ = pack(artwork, 0, choices, erase_size) catch too_small { return too_small.needed }
  panic("no file is empty")
}

fn unpack(file: [u8], number: u16) -> Picture? {
  decoder.picture_of(try decoder.open(file).screen(number))
}

// Checks the spec's four promises, going only by the file's bytes and what's drawn from them.
fn check_promises(artwork: [Artwork], space: Size, packed: Packed) {
  expect packed.file.size <= space

  archive = decoder.open(packed.file)
  side = archive.style.side
  entry_size = 3 * side * side
  entries = packed.file[14..14 + archive.entry_count * entry_size].chunks(entry_size)
    .map(entry => copy entry)
  choices = model.drawable(entries, archive.style)
  var used = Set<u32>()
  for number, art in artwork {
    screen = archive.screen(u16(number)) else panic("a picture is missing")
    drawn = unpack(packed.file, u16(number)) else panic("a picture is missing")
    expect drawn.width == art.picture.width and drawn.height == art.picture.height

    var place = 0, total = 0, run = decoder.Run {}
    for top in 0..drawn.height by side {
      for left in 0..drawn.width by side {
        wanted = block_at(art.picture, left, top, side)
        error = model.error(wanted, block_at(drawn, left, top, side).pixels, side)
        expect error == model.least_error(wanted, choices, side)
        if art.logo.any(area => touches(area, left, top, side)) { expect error == 0 }
        used.add(screen.code(place, edit run).entry)
        place += 1
        total += error
      }
    }

    expect packed.errors[number] == total
  }

  expect used.size == archive.entry_count
}

// Returns the block of a picture whose top left pixel is given, with zeros past the picture's edge.
fn block_at(image: Picture, left: Int, top: Int, side: Int) -> Block {
  width = min(side, image.width - left)
  height = min(side, image.height - top)
  var pixels = List.filled(3 * side * side, u8(0))
  for y in 0..height {
    for x in 0..width {
      pixel = image.pixels[(top + y) * image.width + left + x]
      for color in 0..3 {
        pixels[3 * (y * side + x) + color] = u8.wrap(pixel >> (16 - 8 * color))
      }
    }
  }

  Block { pixels, width, height }
}

fn touches(area: Rectangle, left: Int, top: Int, side: Int) -> Bool {
  Int(area.left) < left + side
    and left < Int(area.left) + area.width
    and Int(area.top) < top + side
    and top < Int(area.top) + area.height
}

// ---- From the least space up ----

test "every promise is kept, from the least space up" (
  first: Sketch,
  second: Sketch?,
  choices: Choices,
  spare: u8,
  seed: u32,
) {
  set_time_limit(120s)
  artwork = artwork_from(if second is some(other) { [first, other] } else { [first] }, seed)
  space = least_space(artwork, choices) + 3 * Int(spare)
  packed = pack(artwork, space, choices)
  check_promises(artwork, space, packed)

  style = decoder.open(packed.file).style
  expect style.side == (choices.side else style.side)
  expect (choices.may_flip or not style.has_flips) and (choices.may_shift or style.shift_bits == 0)
}

test "the space that's asked for is exactly enough" {
  artwork =
    artwork_from([Sketch { width: 17, height: 11, has_logo: each(false, true) }], each(1, 2, 3))
  needed = least_space(artwork)
  check_promises(artwork, needed, pack(artwork, needed))
  expect pack(artwork, needed - 1) fails TooSmall { needed }
}

test "a refusal allows for an entry that turns a grainy background into one run" {
  // The logo's two grays are equally far from the background's.
  pixels = List.filled_by(64 * 4, i => u32(if i % 64 < 32 { 0x333333 } else { 0x474747 }))
  logo = Rectangle { left: 0, top: 0, width: 64, height: 4 }
  artwork = [
    with_margin(
      Artwork { picture: Picture { width: 64, height: 4, pixels }, logo: [logo] },
      1000,
      grain: 3,
    ),
  ]
  choices = Choices { side: 4, may_flip: false, may_shift: false, may_use_runs: true }
  expect least_space(artwork, choices) == 30 + 3 * 48 + 6
}

// ---- Room to spare ----

test "with room to spare, nothing is lost and the rest isn't used" {
  artwork = artwork_from([Sketch { width: 18, height: 13, has_logo: false }], 1)
  packed = pack(artwork, 1 << 56)
  expect unpack(packed.file, 0) == artwork[0].picture
  expect packed.file.size <= 22 + 20 * 48 + 13
  expect pack(artwork, packed.file.size).file == packed.file
}

test "with runs and room to spare, the file is exact, and is found in just its own size too" {
  artwork = [
    with_margin(
      artwork_from([Sketch { width: 18, height: 13, has_logo: true }], each(1, 2, 3))[0],
      300,
    ),
  ]
  choices = Choices { may_use_runs: true }
  file = pack(artwork, 1 << 56, choices).file
  expect unpack(file, 0) == artwork[0].picture and file.size < pack(artwork, 1 << 56).file.size
  expect pack(artwork, file.size, choices).file == file
}

// ---- What repeats is stored once ----

test "a mirrored, brightened logo is stored once" {
  pixels = List.filled_by(32, i => {
    (x, y) = (i % 8, i / 8)
    u32(if x < 4 { 0x203040 + 9 * x + 2 * y } else { 0x303040 + 0x1010 + 9 * (7 - x) + 2 * y })
  })

  logo = Rectangle { left: 0, top: 0, width: 8, height: 4 }
  artwork = [Artwork { picture: Picture { width: 8, height: 4, pixels }, logo: [logo] }]
  expect least_space(artwork) == 22 + 48 + 1
  expect unpack(pack(artwork, 71).file, 0) == artwork[0].picture
  expect least_space(artwork, Choices { may_flip: false }) == 22 + 2 * 48 + 1
  expect least_space(artwork, Choices { may_shift: false }) == 22 + 2 * 48 + 1
}

test "a pattern that's cut off by the picture's edges is stored once" {
  pixels = List.filled_by(81, i => u32(0x3c0000 * (i % 9 % 4) + 0x3c00 * (i / 9 % 4)))
  image = Picture { width: 9, height: 9, pixels }
  marked = Artwork { picture: image, logo: [Rectangle { left: 0, top: 0, width: 9, height: 9 }] }
  expect pack([marked], 1000).file.size == 22 + 48
  expect least_space([marked]) == 22 + 48
  expect unpack(pack([Artwork { picture: image }], 22 + 48).file, 0) == image
}

test "a logo that lies only on the edges can share an entry with the rest of the picture" {
  pixels = List.filled_by(25, i => u32(0x3c0000 * (i % 5 % 4) + 0x3c00 * (i / 5 % 4)))
  logo: List<Rectangle> = [
    Rectangle { left: 4, top: 0, width: 1, height: 4 },
    Rectangle { left: 0, top: 4, width: 4, height: 1 },
  ]

  artwork = [Artwork { picture: Picture { width: 5, height: 5, pixels }, logo }]
  expect pack(artwork, 1000).file.size == 22 + 48
  expect least_space(artwork) == 22 + 48
}

// The picture is made from a known codebook, so a file of that size exists. Its top row has every
// entry whole, at the lowest shift, and its other blocks are cut off wherever the edges fall.
test "wherever the edges fall, what a few entries can draw needs no more space than they do" (
  small: SmallStyle,
  extra_width: Extent,
  extra_height: Extent,
  seed: u32,
) {
  set_time_limit(120s)
  (shift_bits, shift_step) = if small.shift_bits < 2 { (0, 1) } else { (2, 2) }
  style = Style { ..small.style(), shift_bits, shift_step }
  side = style.side
  var rng = random.new(seed), entries = List<List<u8>>()
  for _ in 0..1 + rng.below(3) { entries.push(model.random_pixels(edit rng, side)) }
  choices = model.drawable(entries, style)

  (width, height) = (side * entries.size + extra_width, side + extra_height)
  var pixels = List.filled(width * height, u32(0))
  for top in 0..height by side {
    for left in 0..width by side {
      block = if top == 0 and entries.get(left / side) is some(entry) {
        model.drawable([entry], style)[0]
      } else {
        choices[rng.below(choices.size)]
      }

      for i, color in block.chunks(3) {
        (x, y) = (left + i % side, top + i / side)
        if x < width and y < height {
          pixels[y * width + x] = picture.pixel(color[0], color[1], color[2])
        }
      }
    }
  }

  image = Picture { width, height, pixels }
  space = encoder.file_size(style, entries.size, [Dimensions { width, height }])
  logo: List<Rectangle> = if seed % 2 == 0 {
    [Rectangle { left: 0, top: 0, width, height }]
  } else {
    []
  }

  artwork = [Artwork { picture: image, logo }]
  expect least_space(artwork) <= space
  expect unpack(pack(artwork, space).file, 0) == image
}

// ---- With runs and without ----

test "runs keep every promise, and never make things worse" (
  first: Sketch,
  second: Sketch,
  choices: Choices,
  spare: u8,
  seed: u32,
) {
  set_time_limit(120s)
  var artwork = artwork_from([first, second], seed)
  artwork[0] = with_margin(artwork[0], 200)
  (plain, runs) =
    (Choices { ..choices, may_use_runs: false }, Choices { ..choices, may_use_runs: true })
  needed = least_space(artwork, runs)
  expect needed <= least_space(artwork, plain)
  expect pack(artwork, needed - 1, runs) fails TooSmall { needed }

  space = needed + Int(spare) * Int(spare) / 16
  packed = pack(artwork, space, runs)
  check_promises(artwork, space, packed)

  without = pack(artwork, space, plain) catch _ { return }
  expect (packed.errors.sum(), packed.file.size) <= (without.errors.sum(), without.file.size)
}

test "the bytes that runs save go to more entries" {
  sketch = Sketch { width: 18, height: 18, has_logo: each(false, true) }
  artwork = [with_margin(artwork_from([sketch], 1)[0], 1000)]
  without = pack(artwork, 900, Choices { side: 4 })
  packed = pack(artwork, 900, Choices { side: 4, may_use_runs: true })
  check_promises(artwork, 900, packed)
  expect decoder.open(packed.file).entry_count >= 2 * decoder.open(without.file).entry_count
  expect packed.errors[0] < without.errors[0] and packed.file.size > 900 - 48
}

test "without runs, known artwork still packs to the same bytes" {
  artwork = artwork_from(
    [
      Sketch { width: 18, height: 13, has_logo: true },
      Sketch { width: 16, height: 16, has_logo: false },
    ],
    1,
  )
  files = [pack(artwork, 400).file, pack(artwork, 900).file, pack(artwork, 9000).file]
  checksums = files.map(file => file.load_le32(file.size - 4))
  expect checksums == [1_157_588_341, 3_524_839_724, 4_083_728_230]
}

// ---- Padding ----

test "a padded file is whole erase blocks, fits the space, and reads as it does without its filler" (
  sketch: Sketch,
  choices: Choices,
  extra_size: u8,
  spare: u8,
  seed: u32,
) {
  set_time_limit(120s)
  artwork = [with_margin(artwork_from([sketch], seed)[0], 60)]
  erase_size = 1 + Int(extra_size)
  needed = least_space(artwork, choices, erase_size)
  expect 0 <= needed - least_space(artwork, choices) < erase_size
  expect pack(artwork, needed - 1, choices, erase_size) fails TooSmall { needed }

  space = needed + 3 * Int(spare)
  packed = pack(artwork, space, choices, erase_size)
  check_promises(artwork, space, packed)

  end = decoder.open(packed.file).size
  filler = packed.file[end..]
  expect packed.file.size % erase_size == 0
  expect filler.size < erase_size and filler.all(byte => byte == 0xff)
  expect unpack(packed.file, 0) == unpack(packed.file[..end], 0)
}

test "filler that would pass the space is made room for, with fewer entries" {
  artwork = artwork_from([Sketch { width: 18, height: 18, has_logo: true }], 1)
  choices = Choices { may_use_runs: each(false, true) }
  expect pack(artwork, 1000, choices).file.size > 768

  bare = pack(artwork, 768, choices).file
  expect pack(artwork, each(768, 1000, 1023), choices, erase_size: 256).file
    == bare + List.filled(768 - bare.size, u8(0xff))
}

test "a file whose filler fits is kept, though just the whole erase blocks would give another" {
  artwork = with_grainy_margin(seed: 1, grain: 3)
  choices = Choices { side: 4, may_use_runs: true }
  bare = pack(artwork, 474, choices).file
  expect bare != pack(artwork, 464, choices).file
  expect bare.size == 431 and pack(artwork, 474, choices, erase_size: 16).file == bare + [0xff]
}

test "runs are no worse with padding, even if the two files are made for different sizes" {
  artwork = with_grainy_margin(seed: 13, grain: 2)
  (plain, runs) = (Choices { side: 4 }, Choices { side: 4, may_use_runs: true })
  without = pack(artwork, 1098, plain, erase_size: 64)
  expect with_room_for_filler(artwork, 1098, 1088, runs).error > without.errors[0]
  expect pack(artwork, 1098, runs, erase_size: 64).errors[0] <= without.errors[0]
}
