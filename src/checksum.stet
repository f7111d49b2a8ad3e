// The CRC-32 that the decoder checks. std's is faster, but has a buffer of 5 KB on the stack.

must not panic

import crc

const polynomial: u32 = 0xedb8_8320

// What each byte turns into as it's shifted out of the register.
const remainders: [u32; 256] = all_remainders()

pub fn of(bytes: [u8]) -> u32 {
  claim result == crc.crc32_of(0, bytes)

  var register = u32.max_value()
  for i, byte in bytes {
    invariant register == crc.Crc.register_after(u32.max_value(), polynomial, bytes, i)

    register = after_byte(register ^ u32(byte))
  }

  ~register
}

inline fn after_byte(register: u32) -> u32 {
  claim result == crc.Crc.shift_bits(register, polynomial, 8)

  // The upper bytes only move down, which is why 256 remainders are enough.
  proof crc.shift_byte_splits(register, polynomial)
  (register >> 8) ^ remainders[register & 255]
}

fn all_remainders() -> [u32; 256] {
  claim every byte in 0..256 { result[byte] == crc.Crc.shift_bits(u32(byte), polynomial, 8) }

  var all = [u32(0); 256]
  for byte in 0..256 {
    var register = u32(byte)
    for bit in 0..8 {
      invariant register == crc.Crc.shift_bits(u32(byte), polynomial, bit)

      register = (register >> 1) ^ (polynomial *% (register & 1))
    }

    all[byte] = register
  }

  all
}
