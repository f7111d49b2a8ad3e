# Reviews

## 2027-01-07, of c5db73c
The pictures named here are those that `test/artwork.py WIDTH HEIGHT` paints. Times are on four cores.

### Bug: with `--runs`, a logo that can't fit takes minutes to refuse
- **Input:** at 3840x2160, `pack splash.bmp setup.bmp clouds.bmp --space 4M --logo 2 --runs --out art.rom`. That marks all of the photograph as the logo, as one wrong digit would.
- **Right answer:** exit 1 and the space that's needed, within seconds. Without `--runs`, the same command is refused in 2.8 s, and README.md says that `--runs` takes about seven times as long. It gives 130 s for really packing these pictures into 4M with runs.
- **What it did:** it printed nothing for 11 minutes 23 s, with every core busy, and then `this needs at least 25199076 bytes`. That's about 240 times as long, for a figure that's 2% less.
- **Quicker to try:** at 1920x1080 with `--space 256K`, `--logo 2` is refused in 0.6 s, or in 44 s with `--runs`. `--logo 2:480,270,960,540` is refused in 0.3 s, or in 36 s with `--runs`.

### For the owner to decide
These break no rule, and each comes from a gap that README.md or NOTES.md names or leaves.
- **More space can give worse pictures,** most of all with `--runs` and just above the least space. At 96x64, `pack setup.bmp clouds.bmp --logo 0 --runs` gives picture 1 19.65 dB in 4011 bytes of space, and 14.66 dB in 4021. Without `--runs`, it gets 33.81 dB in 5018 and 32.13 dB in 5068. The worst random case had 29 times the squared error for 7 more bytes. README.md says only that the codebook isn't claimed to be the best.
- **`--pad` can cost quality with no warning.** README.md's first example with `--space 250K --pad 64K` uses only 192K, and each picture loses 5 to 6.5 dB. This is the open question in NOTES.md.
- **`info` doesn't show that a file can be drawn.** If a block names a missing entry under a good checksum, `info` exits with 0 and `draw` with 2. `pack` never writes such a file.

### Tried, with nothing wrong
- README.md's examples, and all of the given cases.
- About 6,200 random sets of small pictures, with random logos and options, read back by a decoder written for this review. It checked the fit, the filler, the logo, unused entries, the options, the report's figures, the space that a refusal asks for, and that `--runs` is never worse.
- About 40 spellings of `--space` and `--pad`, with their limits.
- A BMP and a packed file cut short, two packed files joined, each kind given as the other, the same picture twice, and a tiny file that describes a picture of 65535x65535.
- `--out` as a link to an input or to another file, a full disk, and `pack` piped into `info`.
- The time for 300 icons of 50x50, for noise of 65535x3, and for spaces with room to keep everything exact.

## 2027-01-08, of beb9ffe
The code is the same as in the review above, so its bug is still open. This one looked where that one didn't. Times are on four cores.

### Bug: with `--runs`, icons whose size isn't a multiple of 4 take minutes to pack
- **Input:** the three sample screens at 1920x1080 and 500 icons of 30x30, with `pack splash.bmp setup.bmp clouds.bmp icon*.bmp --space 2M --runs --out art.rom`. To paint the icons, run this with `500 30` as its arguments and test/ on `PYTHONPATH`:

      import math, sys
      from artwork import save
      count, side = map(int, sys.argv[1:])
      for n in range(count):
          save(f"icon{n:04}.bmp", side, side, lambda u, v: [
              50 + n * k % 150 + 40 * math.sin((3 + n % 17) * u + (3 + n % 23) * v + k) for k in (7, 11, 13)])

- **Right answer:** a file in well under a minute. Icons of 32x32 have as many blocks and more pixels, and take 22 s. Without `--runs` the command takes 8 s, and README.md says that `--runs` takes about seven times as long.
- **What it did:** it took 2 minutes 26 s. This isn't the bug above, since there's no logo and no refusal.
- **With the icons alone,** twice as many in twice the space take four times as long:

  | Icons | `--space` | 30x30 with `--runs` | 32x32 with `--runs` | 30x30 without |
  |-|-|-|-|-|
  | 500 | 256K | 14 s | 1.5 s | 0.6 s |
  | 1,000 | 512K | 54 s | 3.8 s | 1.7 s |
  | 2,000 | 1M | 3 min 46 s | 11 s | 6.1 s |

### For the owner to decide
These break no rule.
- **Forgetting the name after `--out` destroys a picture.** In `pack --space 256K --out *.bmp`, the first picture is taken as the output. It's replaced by a packed file of the others, and `pack` exits with 0.
- **Transparency that a BMP doesn't declare is dropped with no warning.** A logo with 32 bits a pixel, a 40-byte header and alpha in each fourth byte is packed with the colors that were hidden, and is reported as `exact`. Mine came back on magenta. NOTES.md refuses only a declared alpha channel.
- **A bad `--out` is only noticed after packing.** With a missing folder, the sample screens with `--space 1M --runs` worked for 24 s, and then exited with 3.
- **Taking a choice away can give better pictures,** just above the least space. In the worst random case, which had a logo and no runs, `--no-shifts` divided the squared error by 4.5, and took one picture from 12.65 to 21.97 dB. On small sample screens, the most that I found was 1.3 times.

### Tried, with nothing wrong
- test/firmware.stet, built as a freestanding library and called from C, on about 3,400 random files with filler after them. It drew what `draw` does, touched nothing outside the picture, and refused a frame buffer that was one pixel short. Its deepest stack, as measured, was 816 bytes.
- About 40,000 damaged copies of those files with their checksums mended, given to that library, `draw` and `info`. None crashed or hung.
- The same pictures with builds from before `--pad` and before `--runs`, and with `STET_CORES` of 1, 2, 3 and 7. The bytes were the same. The old decoder ignored filler, and refused every file with runs.
- Those pictures were BMPs of every depth, five sizes of header and both orders of rows, with short palettes, gaps and bytes after the end. With room to spare, all came back exactly.
- Full screens of text, gradients, dithering, stars, faint grain and one flat color, in 64K to 1M, with and without runs. Grain in 1M with runs was stopped after a minute. Faint grain takes 37 s to pack into 2M, against 27 s for noise, which README.md calls the worst case.
- Screens of 1366x768, 1680x1050 and 15360x8640, 6,000 glyphs, 30,000 logo rectangles, and large logos that do fit.
- Four signals during packing, which left the old output alone. Odd `--logo` marks, names that aren't UTF-8, pictures from pipes, and `--out` as a folder, a hard link to an input and a dangling link.
