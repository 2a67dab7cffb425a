// A set of the bytes that could come next in a line.

// UTF-8 never uses this byte, so it can stand for the end of the line.
pub const end_of_line: u8 = 0xff

pub type ByteSet { words: [u64; 4] }

pub const no_bytes = ByteSet { words: [0; 4] }
pub const all_bytes = ByteSet { words: [~u64(0); 4] }

pub fn ByteSet.of(bytes: [u8]) -> ByteSet {
  var set = no_bytes
  for byte in bytes { set.words[byte >> 6] |= u64(1) << (byte & 63) }
  set
}

pub fn ByteSet.of_ascii(bits: [u64; 2]) -> ByteSet { ByteSet { words: [bits[0], bits[1], 0, 0] } }

pub fn ByteSet.has(self, byte: u8) -> Bool { ((@words[byte >> 6] >> (byte & 63)) & 1) == 1 }

pub fn ByteSet.union(self, other: ByteSet) -> ByteSet {
  var set = self
  for i in 0..4 { set.words[i] |= other.words[i] }
  set
}

pub fn ByteSet.intersection(self, other: ByteSet) -> ByteSet {
  var set = self
  for i in 0..4 { set.words[i] &= other.words[i] }
  set
}

pub fn ByteSet.complement(self) -> ByteSet {
  var set = self
  for i in 0..4 { set.words[i] = ~set.words[i] }
  set
}

pub fn ByteSet.for_each(self, visit: fn(u8)) {
  for index, word in @words {
    var rest = word
    while rest != 0 {
      visit(u8(64 * index + rest.trailing_zeros()))
      rest &= rest - 1
    }
  }
}
