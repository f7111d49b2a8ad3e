# Notes

## Open questions about the spec
- Does rule 14 cover a BMP with a palette? Each color there has a fourth byte too, which the format reserves, and a few programs put transparency in it. The ticket names only 32 bits a pixel, so I took it that it doesn't, and that byte is ignored.
- Does the limit of ten times as long with `--runs` cover a large logo that fits? I took it to be for refusals, and sped up the rest as far as cost little quality. Where a logo only just fits without `--runs`, it can still take 15 times as long with it, since runs leave room for thousands more entries to train.

## Rules that must always hold
1. The packed file, with its codebook, indices, headers and any filler, is never larger than the space I gave.
2. My logo comes back pixel for pixel, with the rest of each block that it touches. If it can't, I'm told so and nothing is written.
3. Every other block gets the closest entry, flip and shift that the file has. "Closest" is the least sum of squared differences in red, green and blue, over the pixels that show.
4. No flash is spent on an entry that no block uses.
5. The decoder needs no heap, no buffer, and at most 1,024 bytes of stack. It writes only inside its picture's part of the frame buffer, and can't be crashed or hung by damaged flash, which includes damaged runs.
6. The same pictures and options always give the same bytes.
7. A size that may mean bits, which is one that ends in a small `b`, is never taken as bytes, by `--space` or by `--pad`.
8. `--runs` never makes things worse. Any space that's accepted without it is accepted with it, and the sum of squared differences over all the pictures is no larger. If that sum is equal, the file is no larger. Rules 1 to 4 hold with it too, so a block never gets a worse code to lengthen a run.
9. A refusal asks for the least space that the same command accepts, and every larger space is accepted too.
10. Boards that have shipped are safe. Without `--runs`, the bytes are what they were before there were runs. A file in which no picture is stored as runs has that same layout, and a decoder from before runs refuses any other.
11. A file that's written with `--pad` is a whole number of erase blocks long. All that follows its checksum is 0xFF, and is less than one erase block.
12. Any board that can read a file without its filler can read it with it, and draws the same pixels.
13. `pack` never replaces a BMP picture.
14. A picture that may be partly transparent is never packed as if it were opaque.
15. If `info` exits with 0, the decoder can draw every picture in the file.

## Other rules
- The packer decides whether a file has flips and shifts. They cost bits in every block, so it leaves them out where those bits do more good as a wider index. A flip or a shift is available only if the file has bits for it.
- A shift never clips. One that would take any value of an entry below 0 or above 255 isn't available for that entry, so a shift never changes a hue.
- Rectangles on the command line mark the logo, and every block that one touches is exact.
- The space that a refusal asks for needn't be the least that any file could take. Not every way for a block at an edge to share an entry is tried, nor every codebook that might give longer runs, so the file can come out smaller than was asked for.
- With `--runs`, a refusal tries at most four codebooks for each size of block, and fewer if the logo makes them slow to try. A large logo of noise, or one beside hundreds of icons, may leave time for none. It then asks for the same space as without `--runs`.
- If `--space` or `--pad` is given more than once, only the last is read.
- With `--pad`, a space is accepted only if its whole erase blocks would be, and a refusal asks for a whole number of them. The file before its filler is the one without `--pad`, unless its filler would pass the space. Then the pictures are packed into the space's whole erase blocks. With `--runs`, either gives way to the file without runs if that's better, by rule 8.
- `--pad` is spelled as `--space` is, but has to come to a whole number of bytes. So `1.5K` is accepted, and `1.1K` is refused.
- A picture's width and height, and the number of pictures, are at most 65,535, since the file has 16 bits for each.
- A BMP may have 1, 4, 8, 24 or 32 bits a pixel. It needs a Windows header, and its colors in the usual order. It declares an alpha channel if it has 32 bits a pixel, and a header of at least 56 bytes whose alpha mask isn't 0.
- A BMP whose rows begin inside its header or its palette is refused. A palette whose size isn't listed ends where the rows begin.
- If two entries are equally close to a block, it may get either, and another version of the program may choose the other. The choice takes no account of runs.
- A logo rectangle has to lie wholly inside its picture.
- If there's room to keep everything exact, the smallest such file that's found is written, and the rest of the space is left alone. Only `--pad` adds filler.
- Bytes after the end of a packed file, such as erased flash, are ignored. A file with a wrong checksum is refused.
- A block with an impossible index or shift stops the drawing there. The `draw` command then writes nothing, and `info` exits with 2. If several pictures are damaged, `info` gives the reason for the first.
- A run is a longest stretch of one picture's blocks with the same entry, flip and shift. It carries on past a row's end, and may be a single block. A report counts it once, even if a file stores it in pieces.
- With `--runs`, a picture is stored as runs only if that makes it smaller, counting its longer header. The bytes saved go to more entries. The search for how many stops when it's within about a 64th of the most that fit, so a little space may be left.
- With `--runs`, fewer kinds of shift are tried if the logo's entries take more than 64K and more than an eighth of the space.
- A report counts the bytes of runs as indices, and the rest of such a picture's bytes as headers.
- Runs that cover more or fewer blocks than their picture has are damage, even under a good checksum. None of that picture is drawn, and `draw` and `info` exit with 2. The file's other pictures can still be drawn.
- `draw` writes 24-bit BMP, and refuses a picture that would pass that format's limit of 4 GB. Such a picture isn't damaged, so `info` reports it. The time that `info` takes depends on the file's size, and not on its pictures'.
- `--out` may not name one of the inputs. An existing output is replaced whole or not at all.
- `pack` looks for a picture at `--out` before it starts, and again just before it saves. A file there that can't be read may be one, so it's refused too, by rule 13.
