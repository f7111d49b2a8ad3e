# Reviews

## 2027-01-07, of c5db73c
The pictures named here are those that `test/artwork.py WIDTH HEIGHT` paints. Times are on four cores.

### Bug: with `--runs`, a logo that can't fit takes minutes to refuse
- **Input:** at 3840x2160, `pack splash.bmp setup.bmp clouds.bmp --space 4M --logo 2 --runs --out art.rom`. That marks all of the photograph as the logo, as one wrong digit would.
- **Right answer:** exit 1 and the space that's needed, within seconds. Without `--runs`, the same command is refused in 2.8 s, and README.md says that `--runs` takes about seven times as long. It gives 130 s for really packing these pictures into 4M with runs.
- **What it did:** it printed nothing for 11 minutes 23 s, with every core busy, and then `this needs at least 25199076 bytes`. That's about 240 times as long, for a figure that's 2% less.
- **Quicker to try:** at 1920x1080 with `--space 256K`, `--logo 2` is refused in 0.6 s, or in 44 s with `--runs`. `--logo 2:480,270,960,540` is refused in 0.3 s, or in 36 s with `--runs`.

### For the owner to decide
These break no rule, and each comes from a gap that README.md or NOTES.md names or leaves.
- **More space can give worse pictures,** most of all with `--runs` and just above the least space. At 96x64, `pack setup.bmp clouds.bmp --logo 0 --runs` gives picture 1 19.65 dB in 4011 bytes of space, and 14.66 dB in 4021. Without `--runs`, it gets 33.81 dB in 5018 and 32.13 dB in 5068. The worst random case had 29 times the squared error for 7 more bytes. README.md says only that the codebook isn't claimed to be the best.
- **`--pad` can cost quality with no warning.** README.md's first example with `--space 250K --pad 64K` uses only 192K, and each picture loses 5 to 6.5 dB. This is the open question in NOTES.md.
- **`info` doesn't show that a file can be drawn.** If a block names a missing entry under a good checksum, `info` exits with 0 and `draw` with 2. `pack` never writes such a file.

### Tried, with nothing wrong
- README.md's examples, and all of the given cases.
- About 6,200 random sets of small pictures, with random logos and options, read back by a decoder written for this review. It checked the fit, the filler, the logo, unused entries, the options, the report's figures, the space that a refusal asks for, and that `--runs` is never worse.
- About 40 spellings of `--space` and `--pad`, with their limits.
- A BMP and a packed file cut short, two packed files joined, each kind given as the other, the same picture twice, and a tiny file that describes a picture of 65535x65535.
- `--out` as a link to an input or to another file, a full disk, and `pack` piped into `info`.
- The time for 300 icons of 50x50, for noise of 65535x3, and for spaces with room to keep everything exact.
