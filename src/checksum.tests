expect of("123456789") == 0xcbf4_3926

test "it's the checksum that the encoder writes" (bytes: List<u8>) {
  expect of(bytes) == crc.crc32(0, bytes)
}
