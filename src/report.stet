// Says how a packed file spends its bytes, and how well its pictures came out.

import ./decoder
import ./format { Dimensions, Style }
import ./meaning

// `errors` has each picture's sum of squared differences, or is empty if the originals aren't at
// hand. This fails unless every picture can be drawn.
pub fn describe(file: [u8], errors: [Int] = []) -> Text fails decoder.Damage {
  claim succeeds == meaning.is_drawable(file)

  archive = decoder.open(file)
  style = archive.style
  code_bits = style.code_bits(archive.entry_count)
  var pictures = List<Text>(), codes_size = 0
  for number, screen in archive.screens() {
    screen.check()
    dimensions = screen.dimensions
    codes_size += screen.codes.size
    var line = "picture {number}: {dimensions.width}x{dimensions.height}"
    if screen.has_runs { line += ", {runs(screen.count_runs())}" }
    if errors.get(number) is some(error) { line += ", {quality(error, dimensions)}" }
    pictures.push(line)
  }

  codebook_size = archive.entry_count * style.entry_size()
  headers_size = archive.size - codebook_size - codes_size
  lines: List<Text> = [
    "bytes: {archive.size} ({codebook_size} codebook, {codes_size} indices, {headers_size} headers)",
    "entries: {archive.entry_count} of {style.side}x{style.side} pixels",
    "bits a block: {code_bits} ({format.index_bits(archive.entry_count)} index, {style.flip_bits()} flip, {shifts(style)})",
  ]

  (lines + pictures).join("\n")
}

fn runs(count: Size) -> Text {
  if count == 1 { "1 run" } else { "{count} runs" }
}

fn shifts(style: Style) -> Text {
  if style.shift_bits == 0 {
    "0 shift"
  } else {
    "{style.shift_bits} shift in steps of {style.shift_step}"
  }
}

// This is the peak signal-to-noise ratio, in which higher is better.
fn quality(error: Int, dimensions: Dimensions) -> Text {
  if error == 0 { return "exact" }
  mean = F64(error) / F64(3 * dimensions.width * dimensions.height)
  "{(10.0 * (255.0 * 255.0 / mean).log10()).to_fixed(2)} dB"
}
