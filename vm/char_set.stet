// A set of characters, for reading a line one character at a time.

import ./byte_set { ByteSet }

// ASCII is looked up by its bit. The others are sorted, and searched.
pub type CharSet { ascii: [u64; 2], others: List<Char> }

pub fn CharSet.of(chars: Str) -> CharSet {
  var set = CharSet { ascii: [0, 0], others: [] }
  for char in chars.chars {
    code = Int(char)
    if code < 128 { set.ascii[code >> 6] |= u64(1) << (code & 63) } else { set.others.push(char) }
  }

  set.others.sort()
  set.others.dedup()
  set
}

pub inline fn CharSet.has(self, char: Char) -> Bool {
  code = Int(char)
  if code < 128 { return ((@ascii[code >> 6] >> (code & 63)) & 1) == 1 }
  @others.get(@others.partition_point(other => other < char)) == char
}

pub fn CharSet.size(self) -> Int {
  @ascii[0].count_ones() + @ascii[1].count_ones() + @others.size
}

pub fn CharSet.has_all(self, other: CharSet) -> Bool { other.text().chars.all(char => @has(char)) }

// The set's characters, in order.
pub fn CharSet.text(self) -> Text {
  var text = ""
  ByteSet.of_ascii(@ascii).for_each(byte => text.push_char(Char(byte)))
  for char in @others { text.push_char(char) }
  text
}

// The bytes that the set's characters start with.
pub fn CharSet.first_bytes(self) -> List<u8> {
  var bytes = @others.map(char => "{char}"[0])
  for code in 0..128 {
    if @has(Char(u8(code))) { bytes.push(u8(code)) }
  }

  bytes
}

// The set's characters in UTF-8: for each run of bytes that may come before the last, the last
// ones.
pub fn CharSet.encodings(self) -> Map<List<u8>, ByteSet> {
  var encodings = Map<List<u8>, ByteSet>()
  if @ascii != [0, 0] { encodings[List<u8>()] = ByteSet.of_ascii(@ascii) }
  for char in @others {
    bytes = "{char}".into_bytes()
    edit last_bytes = encodings.get_or_insert(bytes[..bytes.size - 1], byte_set.no_bytes)
    last_bytes = last_bytes.union(ByteSet.of(bytes.last_items(1)))
  }

  encodings
}
