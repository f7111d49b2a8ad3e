# Notes

## Open questions about the spec
None.

## Rules that must always hold
1. The packed file, with its codebook, indices and headers, is never larger than the space I gave.
2. My logo comes back pixel for pixel, with the rest of each block that it touches. If it can't, I'm told so and nothing is written.
3. Every other block gets the closest entry, flip and shift that the file has. "Closest" is the least sum of squared differences in red, green and blue, over the pixels that show.
4. No flash is spent on an entry that no block uses.
5. The decoder needs no heap, no buffer, and at most 1,024 bytes of stack. It writes only inside its picture's part of the frame buffer, and can't be crashed or hung by damaged flash.
6. The same pictures and options always give the same bytes.
7. A size that may mean bits, which is one that ends in a small `b`, is never taken as bytes.

## Other rules
- The packer decides whether a file has flips and shifts. They cost bits in every block, so it leaves them out where those bits do more good as a wider index. A flip or a shift is available only if the file has bits for it.
- A shift never clips. One that would take any value of an entry below 0 or above 255 isn't available for that entry, so a shift never changes a hue.
- Rectangles on the command line mark the logo, and every block that one touches is exact.
- A refusal asks for the least space that `pack` accepts, which needn't be the least that any file could take. Not every way for a block at an edge to share an entry is tried, so the file can come out a little smaller than was asked for.
- If `--space` is given more than once, only the last is read.
- A picture's width and height, and the number of pictures, are at most 65,535, since the file has 16 bits for each.
- A BMP may have 1, 4, 8, 24 or 32 bits a pixel. It needs a Windows header, and its colors in the usual order. One that declares an alpha channel is refused unless every pixel is opaque.
- A BMP whose rows begin inside its header or its palette is refused. A palette whose size isn't listed ends where the rows begin.
- If two entries are equally close to a block, it may get either, and another version of the program may choose the other.
- A logo rectangle has to lie wholly inside its picture.
- If there's room to keep everything exact, the smallest such file that's found is written, and the rest of the space is left alone. The file is never padded.
- Bytes after the end of a packed file, such as erased flash, are ignored. A file with a wrong checksum is refused.
- A block with an impossible index or shift stops the drawing there. The `draw` command then writes nothing.
- `draw` writes 24-bit BMP, and refuses a picture that would pass that format's limit of 4 GB.
- `--out` may not name one of the inputs. An existing output is replaced whole or not at all.
