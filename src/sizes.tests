test "sizes count in powers of two" {
  expect Space.read(each("98304", "98304B", "96K", "96k", "96KB", "96kB", "96KiB"))?.bytes == 98_304
  expect Space.read("1M")?.bytes == 1 << 20 and Space.read("1.5M")?.bytes == 1_572_864
}

test "however a size is spelled, it's read exactly if it's in bytes, and never if it may be bits" {
  (number, count) = each(("0", 0), ("1", 1), ("48", 48), ("2.0", 2), ("3e1", 30))
  for gap in ["", " "] {
    for power, multiples in ["", "K k Ki ki KI", "M m Mi mi MI", "G g Gi", "T t Ti", "P p Pi"] {
      for multiple in multiples.split(' ') {
        size = "{number}{gap}{multiple}"
        for unit in ["", "B"] {
          expect Space.read("{size}{unit}")?.bytes == count * 1024.pow(power)
        }

        for unit in ["b", "b ", "b\r", "b.", "bit", "bits", "Bit", "BIT"] {
          expect Space.read("{size}{unit}") is none
        }
      }
    }
  }
}

test "an erase block is spelled as a space is" {
  expect Pad.read(each("4096", "4096B", "4K", "4k", "4KB", "4kB", "4KiB", "4 K"))?.erase_size
    == 4096
  expect Pad.read("1")?.erase_size == 1 and Pad.read("1.5K")?.erase_size == 1536
  expect Pad.read(each("16M", "16m", "16MiB", "16384K", "16777216"))?.erase_size == 16_777_216
}
