// The bootpack command: its arguments, its files and its exit codes.

import cli
import io
import system
import ./blocks { Artwork }
import ./bmp
import ./decoder
import ./format { EraseSize, Side }
import ./marks { Mark }
import ./meaning
import ./packer
import ./promises
import ./report
import ./sizes { Pad, Space }
import ./styles { Choices }

// Fits boot logos and setup backgrounds into spare flash, with one codebook of pixel blocks.
data Options { command: Command }

type Command =
  | pack(pictures: Pictures, Pack)           // pack BMP pictures into one file
  | draw(file: cli.File, number: u16, Draw)  // draw a packed picture, counting from 0, as a BMP
  | info(file: cli.File)                     // show how a packed file spends its bytes

type Pictures = List<cli.File> where 1 <= it.size <= 65_535, "must be from 1 to 65,535 files"

data Pack {
  space: Space,      // the flash that's free, in bytes or as in 96K (98,304) or 1M
  out: cli.File,     // where to write the packed file
  logo: List<Mark>,  // keep picture N exact (the first is 0), or a rectangle of it
  block: Side?,      // use only blocks of this side, 4 or 8
  no_flips: Bool,    // never flip an entry
  no_shifts: Bool,   // never shift an entry's brightness
  runs: Bool,        // store a run of identical blocks once, which needs the new decoder
  pad: Pad?,         // fill up with 0xFF to whole erase blocks of this size, within the space
}

data Draw {
  out: cli.File,  // where to write the BMP
}

Options is cli.Cli { command as "COMMAND" }

Pack is cli.Cli {
  space as "-s --space SIZE",
  out as "-o --out FILE",
  logo as "--logo N[:LEFT,TOP,WIDTH,HEIGHT]",
  block as "--block SIDE",
  pad as "--pad SIZE"
}

Draw is cli.Cli { out as "-o --out FILE" }

// The ways that a run can fail. Each holds the message for the user.
type Failure = no_room(Text) | bad_input(Text) | write_failed(Text)

fn pack(files: Pictures, options: Pack) {
  // All that's written is one file, which keeps the promises for the artwork that was read.
  claim before save(_, bytes) {
    last read_artwork(_, _) returned given and promises.are_kept(bytes, given, options.space.bytes)
  }

  claim before save(_, bytes) { promises.is_padded(bytes, options.pad?.erase_size else 1) }
  claim before save(out, _) { last is_picture(out) returned false }
  claim never uses files except [files.read, save]
  claim if succeeds { save returned _ }

  for file in files { refuse_input_as_output(file, options.out) }
  refuse_bmp_as_output(options.out)
  artwork = read_artwork(files, options)
  choices = Choices {
    side: options.block,
    may_flip: not options.no_flips,
    may_shift: not options.no_shifts,
    may_use_runs: options.runs,
  }

  space = options.space.bytes
  packed = packer.pack(artwork, space, choices, options.erase_size()) catch too_small {
    fail Failure.no_room("this needs at least {too_small.needed} bytes, but the space is {space}")
  }

  // Packing may take minutes, so a picture may have been saved there since the first look.
  refuse_bmp_as_output(options.out)
  save(options.out, packed.file)
  summary = report.describe(packed.file, packed.errors) catch _ { panic("the packer has read it") }
  io.print_error(summary)
  if options.pad is not none { io.print_error("padded to {packed.file.size} bytes") }
}

// Every file is a whole number of single bytes, so without --pad nothing is added.
fn Pack.erase_size(self) -> EraseSize { @pad?.erase_size else 1 }

fn read_artwork(files: Pictures, options: Pack) -> List<Artwork> {
  var artwork = List<Artwork>()
  for file in files {
    bytes = read(file)
    picture = bmp.read(bytes) catch problem { fail bad_file(file, problem.message) }
    artwork.push(Artwork { picture })
  }

  for mark in options.logo {
    mark.apply(edit artwork) catch problem { fail Failure.bad_input("--logo {mark}: {problem}") }
  }

  artwork
}

fn draw(file: cli.File, number: u16, options: Draw) {
  refuse_input_as_output(file, options.out)
  bytes = read(file)
  found = decoder.open(bytes).screen(number) catch damage { fail bad_file(file, damage.message) }
  screen = found else fail bad_file(file, "it has no picture {number}, counting from 0")
  drawn = draw_bmp(screen) catch e {
    fail match e {
      decoder.Damage(damage) => bad_file(file, damage.message)
      bmp.Problem(problem) => bad_file(file, problem.message)
    }
  }

  save(options.out, drawn)
}

fn draw_bmp(screen: decoder.Screen) -> List<u8> {
  // A tiny file can describe a huge picture, so this comes before any memory is taken for it.
  _ = bmp.written_size(screen.dimensions.width, screen.dimensions.height)
  bmp.write(decoder.picture_of(screen))
}

fn info(file: cli.File) {
  // There's no report and no success unless the decoder can draw every picture.
  claim before io.with_stdout(_) { last read(_) returned given and meaning.is_drawable(given) }
  claim if succeeds { io.with_stdout returned _ }

  bytes = read(file)
  text = report.describe(bytes) catch damage { fail bad_file(file, damage.message) }
  io.with_stdout(add => add("{text}\n")) catch e { fail Failure.write_failed("{e.unquoted()}") }
}

fn bad_file(file: cli.File, message: Str) -> Failure { :bad_input("{file.text()}: {message}") }

fn read(file: cli.File) -> List<u8> {
  io.reader(file.path()).read_all() catch e { fail Failure.bad_input("{e.unquoted()}") }
}

fn save(file: cli.File, bytes: [u8]) {
  io.save_or_print(file.path(), add => add(bytes)) catch e {
    fail Failure.write_failed("{e.unquoted()}")
  }
}

// No command may write over a file that it reads, whatever that holds.
fn refuse_input_as_output(input: cli.File, output: cli.File) {
  is_same = io.is_same_file(input.path(), output.path()) catch e {
    fail Failure.bad_input("{e.unquoted()}")
  }

  if is_same { fail bad_file(input, "--out would overwrite this input") }
}

// `pack` may not write over any other picture either, as `--out *.bmp` would ask it to.
fn refuse_bmp_as_output(output: cli.File) {
  is_taken = is_picture(output) catch e {
    fail Failure.bad_input("can't tell whether --out is a BMP picture: {e.unquoted()}")
  }

  if is_taken {
    fail bad_file(
      output,
      "--out would overwrite this BMP picture, so give the packed file its own name",
    )
  }
}

// Only an ordinary file is opened, since reading a pipe or a device might wait, or use up its data.
fn is_picture(file: cli.File) -> Bool {
  stat = io.stat(file.path()) else return false
  if stat.kind != :file or stat.size < bmp.magic.size { return false }
  io.open(file.path()).read_exact(0, bmp.magic.size) == bmp.magic.bytes
}

fn run(command: Command) {
  match command {
    :pack(files, options) => pack(files, options)
    :draw(file, number, options) => draw(file, number, options)
    :info(file) => info(file)
  }
}

fn report_error(exit_code: u8, message: Str) -> u8 {
  io.report(exit_code, "bootpack: {system.unquoted_line(message)}")
}

fn main() -> u8 {
  options = cli.read<Options>("bootpack") catch e { return cli.report(e) }
  run(options.command) catch failure {
    return match failure {
      :no_room(message) => report_error(1, message)
      :bad_input(message) => report_error(2, message)
      :write_failed(message) => report_error(3, message)
    }
  }

  0
}
