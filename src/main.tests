// These tests run the real main on a simulated machine.
import server/scenarios {
  CommandResult, check_all_or_nothing, check_concurrent, main_host, read_file_bytes, run_command,
  write_file,
}
import file_details
import ./handmade { bmp_file, packed_header, sealed, unsealed }
import ./picture { Picture }

const plain_blocks = "--block 4 --no-flips --no-shifts"

// ---- Pictures and bytes ----

// Returns a BMP with a column of pixels in each of these grays.
fn gray_columns(levels: [u8], height: Size) -> List<u8> {
  width = levels.size
  pixels = List.filled_by(width * height, i => u32(levels[i % width]) * 0x010101)
  bmp.write(Picture { width, height, pixels }) catch _ { panic("it's small") }
}

// Returns a BMP of flat 4x4 blocks side by side, in these grays.
fn grays(levels: [u8]) -> List<u8> {
  gray_columns(levels.flat_map(level => List.filled(4, level)), height: 4)
}

// Returns a square BMP in two grays, with one bit for each pixel.
fn two_tone(side: u32, rows: Str) -> List<u8> {
  palette: List<u8> = [32, 32, 32, 0, 120, 120, 120, 0]
  bmp_file(side, side, 1, rows, palette, lists_palette_size: false)
}

// Returns a BMP one pixel high, with runs of 100, 1, 75 and 81 blocks.
fn strip() -> List<u8> {
  gray_columns("A".repeat(400) + "BBBB" + "A".repeat(300) + "a".repeat(322), height: 1)
}

// Returns a 4x4 BMP with 32 bits a pixel and no alpha channel. Only its last fourth byte may not
// be 0.
fn with_fourth_byte(last_fourth: u8) -> List<u8> {
  bmp_file(4, 4, 32, concat(["ABC\0".repeat(15), "xyz", [last_fourth]]))
}

fn erased(count: Size) -> List<u8> { List.filled(count, u8(0xff)) }

// ---- Machines, and what the tool answers ----

fn with_tool(scene: fn()) {
  scenarios.run(main, autostart: false, () => {
    write_file("a.bmp", grays([10, 30]))
    write_file("b.bmp", grays([200]))
    scene()
  })
}

// halves.bmp has two runs of 2,048 blocks, and jumble.bmp has 190 runs in 256 blocks.
fn with_run_pictures(scene: fn()) {
  jumble = "cEDEeSCS VFc3Vf4V 3eCS5S6d D56d4Ef3 cT6E4ffC 6cdEVVEV C5TDeE56 ddFf4fFF "
    + "FC34CdS5 TVE56EU6 3SU5UF5F EeE3ECTV U36VTCde FSSUFefD 5CUDUSVD E6d36SET"
  with_tool(() => {
    write_file("halves.bmp", two_tone(256, "3".repeat(4096) + "U".repeat(4096)))
    write_file("jumble.bmp", two_tone(64, jumble.split(' ').map(row => row.repeat(4)).join("")))
    write_file("strip.bmp", strip())
    scene()
  })
}

fn refusal(exit_code: u8, message: Str) -> CommandResult {
  CommandResult { exit_code, stderr: "bootpack: {message}\n" }
}

fn picture_refusal(out: Str) -> CommandResult {
  refusal(2, "{out}: --out would overwrite this BMP picture, so give the packed file its own name")
}

// ---- Packing, and the logo ----

test "packing, describing and drawing" with scenarios {
  layout = """
    bytes: 124 (96 codebook, 2 indices, 26 headers)
    entries: 2 of 4x4 pixels
    bits a block: 1 (1 index, 0 flip, 0 shift)
    """
  with_tool(() => {
    expect run_command("pack a.bmp b.bmp --space 130 -o rom {plain_blocks}")
      == CommandResult { stderr: "{layout}\npicture 0: 8x4, 28.13 dB\npicture 1: 4x4, exact\n" }
    expect run_command("info rom")
      == CommandResult { stdout: "{layout}\npicture 0: 8x4\npicture 1: 4x4\n" }
    expect run_command("draw rom 0 -o out.bmp") == CommandResult {}
    expect read_file_bytes("out.bmp") == grays([20, 20])
    expect run_command("draw rom 2 -o out.bmp")
      == refusal(2, "rom: it has no picture 2, counting from 0")
  })
}

test "one marked pixel keeps its whole block exact" with scenarios {
  with_tool(() => {
    expect run_command("pack a.bmp b.bmp -s 130 -o rom --logo 0:4,3,1,1 {plain_blocks}").exit_code
      == 0
    expect run_command("draw rom 0 -o out.bmp") == CommandResult {}
    expect read_file_bytes("out.bmp") == grays([30, 30])
  })
}

test "blocks at an edge share one entry, which is the logo's if there is one" with scenarios {
  (logo, quality) = each(("", "34.15"), ("--logo 0:7,2,1,1", "31.14"))
  with_tool(() => {
    write_file("two.bmp", gray_columns("AAAAKKKK", height: 3))
    packed = run_command("pack two.bmp {logo} --space 70 --out rom {plain_blocks}")
    expect packed.exit_code == 0 and packed.stderr.ends_with("picture 0: 8x3, {quality} dB\n")
  })
}

test "a mirrored logo at an edge takes one entry and a flip" with scenarios {
  summary = """
    bytes: 71 (48 codebook, 1 indices, 22 headers)
    entries: 1 of 4x4 pixels
    bits a block: 2 (0 index, 2 flip, 0 shift)
    picture 0: 8x3
    """
  with_tool(() => {
    write_file("mirror.bmp", gray_columns("AKU__UKA", height: 3))
    expect run_command("pack mirror.bmp --logo 0 --space 71 --no-shifts --out rom")
      == CommandResult { stderr: "{summary}, exact\n" }
    expect run_command("info rom") == CommandResult { stdout: "{summary}\n" }
    expect run_command("draw rom 1 --out drawn.bmp")
      == refusal(2, "rom: it has no picture 1, counting from 0")
    expect read_file_bytes("drawn.bmp") is none
  })
}

test "if the logo doesn't fit, the old file stays and the space it needs is given" with scenarios {
  with_tool(() => {
    write_file("rom", "old")
    expect run_command("pack a.bmp b.bmp -s 171 -o rom --logo 0 --logo 1 {plain_blocks}")
      == refusal(1, "this needs at least 172 bytes, but the space is 171")
    expect read_file_bytes("rom") == "old".bytes
    expect run_command("pack a.bmp b.bmp -s 172 -o rom --logo 0 --logo 1 {plain_blocks}").exit_code
      == 0
  })
}

// ---- Reading the input ----

test "bad input is refused, and nothing is written" with scenarios {
  with_tool(() => {
    write_file("notes", "hello")
    expect run_command("pack x -s 1K -o rom") == refusal(2, "x: no such file or folder")
    expect run_command("pack notes -s 1K -o rom") == refusal(2, "notes: it isn't a BMP picture")
    expect run_command("pack a.bmp -s 1K -o ./a.bmp")
      == refusal(2, "a.bmp: --out would overwrite this input")
    expect run_command("pack a.bmp -s 1K -o rom --logo 1")
      == refusal(2, "--logo 1: there's no such picture, counting from 0")
    expect run_command("pack a.bmp -s 1K -o rom --logo 0:5,0,4,4")
      == refusal(2, "--logo 0:5,0,4,4: it doesn't lie inside the picture, which is 8x4")
    expect run_command("info a.bmp") == refusal(2, "a.bmp: it isn't a file of packed pictures")
    for wrong in [
      "-s lots",
      "-s -1",
      "-s 1K --block 5",
      "-s 1K --logo 0:1,2",
      "-s 1K --logo 0:0,0,0,1",
    ] {
      expect run_command("pack a.bmp -o rom {wrong}").exit_code == 2
    }

    expect read_file_bytes("rom") is none
    expect run_command("pack a.bmp -s 1K -o nowhere/rom").exit_code == 3
  })
}

test "a logo that passes the picture's edge is refused, though it's within a block" with scenarios {
  with_tool(() => {
    write_file("two.bmp", gray_columns("AAAAKKKK", height: 3))
    expect run_command("pack two.bmp --logo 0:7,2,2,1 --space 1K --out rom")
      == refusal(2, "--logo 0:7,2,2,1: it doesn't lie inside the picture, which is 8x3")
    expect read_file_bytes("rom") is none
  })
}

test "a logo that may have undeclared transparency is refused, and nothing is written"
    with scenarios {
  options = "--logo 0 --space 1K --out art.rom {plain_blocks}"
  with_tool(() => {
    write_file("logo.bmp", with_fourth_byte(0x7f))
    expect run_command("pack logo.bmp {options}") == refusal(
      2,
      "logo.bmp: it may have transparent pixels that its header doesn't declare, "
        + "so flatten it onto its background, and save it with 24 bits a pixel",
    )
    expect read_file_bytes("art.rom") is none

    write_file("solid.bmp", with_fourth_byte(0))
    packed = run_command("pack solid.bmp {options}")
    expect packed.exit_code == 0 and packed.stderr.ends_with("picture 0: 4x4, exact\n")
  })
}

test "the fourth byte of a palette's color is ignored" with scenarios {
  rows = List.filled_by(16, i => u8(i % 4 is 1 | 2))
  with_tool(() => {
    write_file("palette.bmp", bmp_file(4, 4, 8, rows, concat(["ABC", [0], "xyz", [0x7f]])))
    packed = run_command("pack palette.bmp --logo 0 --space 70 --out rom {plain_blocks}")
    expect packed.exit_code == 0 and packed.stderr.ends_with("picture 0: 4x4, exact\n")
  })
}

// ---- The space ----

test "a space in bytes may have a unit" with scenarios {
  layout = """
    bytes: 70 (48 codebook, 0 indices, 22 headers)
    entries: 1 of 4x4 pixels
    bits a block: 0 (0 index, 0 flip, 0 shift)
    """
  with_tool(() => {
    for space in ["1kB", "70B"] {
      expect run_command("pack b.bmp -s {space} -o rom {plain_blocks}")
        == CommandResult { stderr: "{layout}\npicture 0: 4x4, exact\n" }
      expect run_command("info rom") == CommandResult { stdout: "{layout}\npicture 0: 4x4\n" }
    }

    expect run_command("pack b.bmp -s 0.0625KiB -o rom {plain_blocks}")
      == refusal(1, "this needs at least 70 bytes, but the space is 64")
  })
}

test "a space that may be in bits is refused, and nothing is written" with scenarios {
  refused = refusal(
    2,
    "--space must be a size in bytes, such as 98304, 96K or 96KB. "
      + "A small b may mean bits: for a megabit, write 128K (see --help)",
  )
  with_tool(() => {
    write_file("rom", "old")
    for space in ["1Mb", "1mb", "96kb", "96Kib", "1.5Mb", "1.5Mib", "1 Mb", "4096b", "70b"] {
      expect run_command("pack a.bmp --space '{space}' --out rom {plain_blocks}") == refused
      expect read_file_bytes("rom") == "old".bytes
      expect run_command("pack a.bmp -s '{space}' -o new") == refused
      expect read_file_bytes("new") is none
    }
  })
}

// ---- Runs ----

test "runs fit a logo into a space that's refused without them" with scenarios {
  layout = """
    bytes: 132 (96 codebook, 6 indices, 30 headers)
    entries: 2 of 4x4 pixels
    bits a block: 1 (1 index, 0 flip, 0 shift)
    picture 0: 256x256, 2 runs
    """
  command = "pack halves.bmp --logo 0 -o rom {plain_blocks}"
  with_run_pictures(() => {
    expect run_command("{command} -s 160")
      == refusal(1, "this needs at least 630 bytes, but the space is 160")
    for space in [100, 131] {
      expect run_command("{command} --runs -s {space}")
        == refusal(1, "this needs at least 132 bytes, but the space is {space}")
    }

    expect read_file_bytes("rom") is none
    for space in [132, 160] {
      expect run_command("{command} --runs -s {space}")
        == CommandResult { stderr: "{layout}, exact\n" }
      expect run_command("info rom") == CommandResult { stdout: "{layout}\n" }
    }
  })
}

test "one file has both kinds of picture" with scenarios {
  summary = """
    bytes: 297 (192 codebook, 71 indices, 34 headers)
    entries: 4 of 4x4 pixels
    bits a block: 2 (2 index, 0 flip, 0 shift)
    picture 0: 256x256, 2 runs, exact
    picture 1: 64x64, exact
    """
  with_run_pictures(() => {
    expect run_command(
      "pack halves.bmp jumble.bmp --logo 0 --logo 1 -s 330 --runs -o rom {plain_blocks}"
    ) == CommandResult { stderr: "{summary}\n" }
  })
}

test "where runs don't pay, the file is the one that shipped boards read" with scenarios {
  layout = """
    bytes: 278 (192 codebook, 64 indices, 22 headers)
    entries: 4 of 4x4 pixels
    bits a block: 2 (2 index, 0 flip, 0 shift)
    picture 0: 64x64
    """
  with_run_pictures(() => {
    for options in ["-o plain", "--runs -o rom"] {
      expect run_command("pack jumble.bmp -s 1K {options} {plain_blocks}")
        == CommandResult { stderr: "{layout}, exact\n" }
    }

    expect run_command("info rom") == CommandResult { stdout: "{layout}\n" }
    expect read_file_bytes("rom") == read_file_bytes("plain")
  })
}

test "runs of blocks at an edge are drawn exactly, and one run is singular" with scenarios {
  with_run_pictures(() => {
    packed = run_command("pack strip.bmp -s 200 --runs -o rom {plain_blocks}")
    expect packed.exit_code == 0 and packed.stderr.ends_with("picture 0: 1026x1, 4 runs, exact\n")
    expect run_command("draw rom 0 -o out.bmp") == CommandResult {}
    expect read_file_bytes("out.bmp") == strip()

    write_file("flat.bmp", grays(List.filled(100, u8(10))))
    expect run_command("pack a.bmp flat.bmp -s 1K --runs -o rom {plain_blocks}").exit_code == 0
    expect run_command("info rom").stdout.ends_with("picture 0: 8x4\npicture 1: 400x4, 1 run\n")
  })
}

// ---- Padding ----

test "a file is padded to the next whole erase block, and only the last line counts that"
    with scenarios {
  layout = """
    bytes: 70 (48 codebook, 0 indices, 22 headers)
    entries: 1 of 4x4 pixels
    bits a block: 0 (0 index, 0 flip, 0 shift)
    picture 0: 4x4
    """
  (sizes, length) = each(
    ("--space 64K --pad 4K", 4096),
    ("--space 700 --pad 35", 70),
    ("--space 690 --pad 69", 138),
    ("--space 70 --pad 1", 70),
    ("--space 71 --pad 71", 71),
    ("--space 1K --pad 64 --pad 100", 100),
  )
  with_tool(() => {
    write_file("a.bmp", grays([65]))
    expect run_command("pack a.bmp -s 64K -o bare {plain_blocks}")
      == CommandResult { stderr: "{layout}, exact\n" }
    bare = read_file_bytes("bare") else panic("it was just packed")

    expect run_command("pack a.bmp {sizes} --out rom {plain_blocks}")
      == CommandResult { stderr: "{layout}, exact\npadded to {length} bytes\n" }
    expect read_file_bytes("rom") == bare + erased(length - 70)
    expect run_command("info rom") == CommandResult { stdout: "{layout}\n" }
  })
}

test "a file with runs is padded, and drawn exactly" with scenarios {
  command = "pack halves.bmp --logo 0 --space 256 --runs {plain_blocks}"
  pixels = List.filled_by(256 * 256, i => {
    is_light = if i / 256 < 128 { i % 2 == 1 } else { i % 4 >= 2 }
    u32(if is_light { 0x787878 } else { 0x202020 })
  })

  with_run_pictures(() => {
    summary = run_command("{command} -o bare").stderr
    bare = read_file_bytes("bare") else panic("it was just packed")
    expect run_command("{command} --pad 64 -o rom")
      == CommandResult { stderr: "{summary}padded to 192 bytes\n" }
    expect read_file_bytes("rom") == bare + erased(60)
    expect run_command("info rom") == run_command("info bare")
    expect run_command("draw rom 0 -o out.bmp") == CommandResult {}
    expect read_file_bytes("out.bmp") == bmp.write(Picture { width: 256, height: 256, pixels })
  })
}

test "the filler never passes the space, and a refusal allows for it" with scenarios {
  command = "pack b.bmp -o rom {plain_blocks} {each("", "--runs")}"
  with_tool(() => {
    write_file("rom", "old")
    for space in [0, 63, 69, 70, 127] {
      expect run_command("{command} --pad 64 -s {space}")
        == refusal(1, "this needs at least 128 bytes, but the space is {space}")
    }

    expect run_command("{command} --pad 16M -s 1K")
      == refusal(1, "this needs at least 16777216 bytes, but the space is 1024")
    expect read_file_bytes("rom") == "old".bytes
    for space in [128, 129] {
      expect run_command("{command} --pad 64 -s {space}").exit_code == 0
      expect read_file_bytes("rom")?.size == 128
    }
  })
}

test "a space that holds the file, but not its last erase block, is refused" with scenarios {
  with_tool(() => {
    write_file("two.bmp", gray_columns("AAAAKKKK", height: 3))
    expect run_command("pack two.bmp --space 255 --pad 64 --block 8 --out rom")
      == refusal(1, "this needs at least 256 bytes, but the space is 255")
    expect read_file_bytes("rom") is none
  })
}

test "an erase block that's out of range, inexact or may be in bits is refused" with scenarios {
  refused = refusal(
    2,
    "--pad must be a whole number of bytes from 1 to 16M, such as 256, 4K or 64KB. "
      + "A small b may mean bits (see --help)",
  )
  sizes = "0 0K -1 32M 16777217 16.0000001M 1G 99999999999999999999 0.5 1.1K 4Kb 4kb 256b 1Mbit K x"
  with_tool(() => {
    for size in sizes.split(' ').list() + [""] {
      expect run_command("pack a.bmp --space 64M --pad '{size}' --out rom {plain_blocks}")
        == refused
      expect read_file_bytes("rom") is none
    }
  })
}

// ---- The output ----

test "forgetting the output's name doesn't cost the first picture" with scenarios {
  with_tool(() => {
    write_file("a.bmp", grays([65]))
    write_file("b.bmp", grays([66]))
    write_file("art.rom", "Boot screens of last week\n")
    expect run_command("pack --space 1K --out a.bmp b.bmp {plain_blocks}")
      == picture_refusal("a.bmp")
    expect read_file_bytes("a.bmp") == grays([65])

    packed = run_command("pack a.bmp --space 1K --out art.rom {plain_blocks}")
    expect packed.exit_code == 0 and packed.stderr.ends_with("picture 0: 4x4, exact\n")
    expect read_file_bytes("art.rom")?.size == 70
  })
}

test "whatever --out holds, pack replaces it unless it begins as a BMP does" (
  rest: List<u8>,
  has_room: Bool,
) with scenarios {
  start: Text = each("", "B", "BM", "bm", "MB", "BSCB")
  before = concat([start, rest])
  command = "pack a.bmp -s {if has_room { 1000 } else { 1 }} {plain_blocks}"
  with_tool(() => {
    write_file("out", before)
    outcome = run_command("{command} -o out")
    if before.starts_with("BM") {
      expect outcome == picture_refusal("out") and read_file_bytes("out") == before
    } else {
      expect outcome == run_command("{command} -o new")
      expect read_file_bytes("out") == (read_file_bytes("new") else before)
    }
  })
}

test "an output that can't be read may be a picture, so it's left alone" with scenarios {
  with_tool(() => {
    main_host().edit_disk(disk => {
      with Fs, Disk, FileInfo, FileControl = edit disk {
        // Only writing is allowed.
        file_details.chmod("b.bmp", 0x80) catch _ { panic("it's there") }
      }
    })

    expect run_command("pack a.bmp -s 1K -o b.bmp")
      == refusal(2, "can't tell whether --out is a BMP picture: b.bmp: access is denied")
    expect read_file_bytes("b.bmp") == grays([200])
  })
}

test "whatever fails, the packed file is the old one or the new one" with scenarios {
  with_tool(() => {
    expect run_command("pack b.bmp -s 1K -o rom {plain_blocks}").exit_code == 0
    check_all_or_nothing("pack a.bmp -s 1K -o rom {plain_blocks}", reads: ["info rom"])
  })
}

test "two commands at once act as if one ran after the other" with scenarios {
  other = each("pack b.bmp b.bmp -s 1K -o rom {plain_blocks}", "info rom")
  with_tool(() => {
    expect run_command("pack b.bmp -s 1K -o rom {plain_blocks}").exit_code == 0
    check_concurrent("pack a.bmp -s 1K -o rom {plain_blocks}", other)
  })
}

// ---- Damaged and huge packed files ----

test "info refuses a file that can't be drawn, for the reason that draw gives" with scenarios {
  // The second picture's last block has index 3, and there are three entries.
  entries = "ACD" + "A".repeat(45) + "P".repeat(48) + "d".repeat(48)
  bad_index = concat([
    packed_header(entries: 3, pictures: 2),
    entries,
    [12, 0, 4, 0, 0x24, 12, 0, 4, 0, 0x34],
  ])

  // One run is a step darker than an entry whose darkest value is 65.
  run: List<u8> = [0, 0, 0, 0, 1, 0, 0, 0, 12, 0, 4, 0, 12]
  entry = "AAC" + "A".repeat(45)
  bad_shift =
    concat([packed_header(entries: 1, pictures: 1, shift_bits: 1, shift_step: 66), entry, run])
  just_in_range =
    concat([packed_header(entries: 1, pictures: 1, shift_bits: 1, shift_step: 65), entry, run])
  summary = """
    bytes: 79 (48 codebook, 1 indices, 30 headers)
    entries: 1 of 4x4 pixels
    bits a block: 1 (0 index, 0 flip, 1 shift in steps of 65)
    picture 0: 12x4, 1 run
    """
  with_tool(() => {
    write_file("rom", sealed(bad_index))
    expect run_command("info rom")
      == refusal(2, "rom: a block names an entry that the codebook doesn't have")
    expect run_command("info rom") == run_command("draw rom 1 -o out.bmp")

    write_file("rom", sealed(bad_shift))
    expect run_command("info rom") == refusal(2, "rom: a block's shift takes a color out of range")
    expect run_command("info rom") == run_command("draw rom 0 -o out.bmp")

    write_file("rom", sealed(just_in_range))
    expect run_command("info rom") == CommandResult { stdout: "{summary}\n" }
  })
}

test "runs that don't cover their picture are damage, even under a good checksum" with scenarios {
  damage = refusal(2, "rom: a picture's runs cover more or fewer blocks than it has")
  width = each(1024, 1029)
  with_run_pictures(() => {
    expect run_command("pack strip.bmp -s 200 --runs -o rom {plain_blocks}").exit_code == 0
    var body = unsealed(read_file_bytes("rom") else panic("it was just packed"))
    body.store_le16(14 + 3 * 48 + 8, u16(width))
    write_file("rom", sealed(body))
    expect run_command("draw rom 0 -o out.bmp") == damage
    expect read_file_bytes("out.bmp") is none
    expect run_command("info rom") == damage
  })
}

test "info describes a tiny file of huge pictures" with scenarios {
  header = packed_header(entries: 1, pictures: 3)
  summary = """
    bytes: 78 (48 codebook, 0 indices, 30 headers)
    entries: 1 of 4x4 pixels
    bits a block: 0 (0 index, 0 flip, 0 shift)
    picture 0: 32639x32639
    picture 1: 32639x32639
    picture 2: 32639x32639
    """
  with_tool(() => {
    write_file("rom", sealed(concat([header, "A".repeat(48), List.filled(12, u8(0x7f))])))
    expect run_command("info rom") == CommandResult { stdout: "{summary}\n" }
  })
}

test "a tiny file with a picture too large for BMP is refused" with scenarios {
  header = packed_header(entries: 1, pictures: 1)
  body = concat([header, List.filled(48, u8(0)), [255, 255, 255, 255]])
  with_tool(() => {
    write_file("rom", sealed(body))
    expect run_command("draw rom 0 -o out.bmp")
      == refusal(2, "rom: the picture is too large for a BMP file")
  })
}
