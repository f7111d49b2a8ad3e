# Notes

## Rules that must always hold
1. The packed file, with its codebook, indices, headers and any filler, is never larger than the space I gave.
2. My logo comes back pixel for pixel, with the rest of each block that it touches. If it can't, I'm told so and nothing is written.
3. Every other block gets the closest entry, flip and shift that the file has, even if a worse one would lengthen a run. "Closest" is the least sum of squared differences in red, green and blue, over the pixels that show.
4. No flash is spent on an entry that no block uses.
5. The decoder needs no heap, no buffer, and at most 1,024 bytes of stack. It writes only inside its picture's part of the frame buffer, and can't be crashed or hung by damaged flash.
6. The same pictures and options always give the same bytes.
7. A size that may mean bits, which is one that ends in a small `b`, is never taken as bytes, by `--space` or by `--pad`.
8. `--runs` never makes things worse. Any space that's accepted without it is accepted with it, and the sum of squared differences over all the pictures is no larger. If that sum is equal, the file is no larger.
9. A refusal asks for the least space that the same command accepts, and every larger space is accepted too.
10. Boards that have shipped are safe. A decoder that doesn't know about runs reads any file in which no picture is stored as runs, and refuses any other. Only `--runs` stores a picture that way.
11. Only `--pad` adds filler, which makes the file a whole number of erase blocks long. The filler follows the checksum, is all 0xFF, and is less than one erase block. Every board ignores it, as it does any bytes after a file's end.
12. `pack` never replaces a BMP picture.
13. A picture with 32 bits a pixel that may be partly transparent is never packed as if it were opaque.
14. If `info` exits with 0, the decoder can draw every picture in the file.

## Other rules
These are the ones that neither SPEC.md nor README.md gives.

### Options
- If `--space` or `--pad` is given more than once, only the last is read.
- `--space` drops a fraction of a byte, as in `1.1K`, but `--pad` refuses one. Both accept `1.5K`.
- A logo rectangle has to lie wholly inside its picture.
- `--out` may not name one of the inputs. `pack` also refuses an existing file there that it can't read, since that may be a picture.

### BMP files
- A BMP may have 1, 4, 8, 24 or 32 bits a pixel. It needs a Windows header, and its colors in the usual order. It declares an alpha channel if it has 32 bits a pixel, and a header of at least 56 bytes whose alpha mask isn't 0.
- A BMP whose rows begin inside its header or its palette is refused. A palette whose size isn't listed ends where the rows begin.
- `draw` writes 24-bit BMP, and refuses a picture that would pass that format's limit of 4 GB. Such a picture isn't damaged, so `info` reports it. The time that `info` takes depends on the file's size, and not on its pictures'.

### Choosing the file
- Flips and shifts cost bits in every block, so `pack` leaves them out where those bits do more good as a wider index. A flip or a shift is available only if the file has bits for it.
- If two entries are equally close to a block, it may get either, and another version of the program may choose the other. The choice takes no account of runs.
- If there's room to keep everything exact, the smallest such file that's found is written, and the rest of the space is left alone.
- With `--pad`, a space is accepted only if its whole erase blocks would be. With `--runs` as well, the file gives way to the one without runs if that's better, by rule 8.
- A file can come out smaller than the space that a refusal asked for. Not every way for a block at an edge to share an entry is tried, nor every codebook that might give longer runs.

### Runs
- A run is as long as it can be within its picture. It carries on past a row's end, and may be a single block. A report counts it once, even if a file stores it in pieces.
- A picture with runs has a longer header. That counts in deciding whether runs make it smaller, and a report counts it among the headers.
- The search for the number of entries stops when it's within about a 64th of the most that fit, so a little space may be left.
- Fewer kinds of shift are tried if the logo's entries take more than 64K and more than an eighth of the space.
- A refusal tries at most four codebooks for each size of block, and fewer if the logo makes them slow to try. A large logo of noise, or one beside hundreds of icons, may leave time for none. It then asks for the same space as without `--runs`.

### Damaged files
- `draw` and `info` exit with 2 when they meet damage, and `draw` writes nothing. A wrong checksum refuses the whole file. Under a good checksum, damage to a picture's codes spoils only that picture: an impossible index or shift stops the decoder at that block, and runs that cover more or fewer blocks than the picture has stop it before it starts. If several pictures are damaged, `info` gives the reason for the first.
