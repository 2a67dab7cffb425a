// Lets the tables read a run of separators of any length.
//
// A gap is a `once(repeat(…))` of single characters, such as the spaces after a word. The tables
// only follow a few passes of it, so a longer run is squeezed: its middle is replaced by one byte,
// a stand-in, that UTF-8 never has. A gap reads that as it would all that it stands for. Any other
// test that might have matched there is unknown, and the line then has to be read as it is.

import ../vm/byte_set { ByteSet, no_bytes }
import ../vm/bytecode { Code }
import ../vm/char_set { CharSet }
import ../vm/layout { Repeat }
import ../vm/line { Squeeze }
import ./unfolding

// A run with more characters than the tables follow passes is squeezed to that many.
const longest_kept_run = unfolding.max_passes

// Each different set of separators has one of these, until they run out.
const stand_ins: [u8; 6] = [0xf8, 0xf9, 0xfa, 0xfb, 0xfc, 0xfd]

// Finding the gaps takes no steps, so a repetition isn't taken for one if its body runs more
// instructions than this, or its characters have more bytes.
const max_size = 256

// The characters of some gap, and all the bytes that they're made of.
type Separators { chars: CharSet, bytes: ByteSet, stand_in: u8 }

// The stand-ins that a gap reads, and the address of its `loop_if_moved`.
pub data Gap { stand_ins: ByteSet, pass_end: u32 }

pub type Gaps {
  // Each is found by the address of its body.
  pub readonly by_body: Map<u32, Gap> = Map(),
  // The smallest sets come first.
  kinds: List<Separators> = [],
  bytes: ByteSet = no_bytes,
}

pub fn Gaps.of(code: Code) -> Gaps {
  var gaps = Gaps {}, found = List<(u32, u32, CharSet)>()
  for address in 0..code.ops.size {
    repeat = Repeat.closed_at(code.ops, address) else continue
    if code.ops[repeat.end()] is not :cut { continue }

    body = u32(repeat.body())
    spelling = chars_read(code, body) else continue
    chars = CharSet.of(spelling)
    if gaps.kinds.all(kind => kind.chars != chars)
        and stand_ins.get(gaps.kinds.size) is some(stand_in) {
      gaps.kinds.push(Separators { chars, bytes: ByteSet.of(spelling), stand_in })
      gaps.bytes = gaps.bytes.union(ByteSet.of(spelling))
    }

    found.push((body, u32(repeat.pass_end), chars))
  }

  gaps.kinds.sort_by(kind => kind.chars.size())
  for (body, pass_end, chars) in found {
    gaps.by_body[body] = Gap {
      stand_ins: gaps.stand_ins_where(kind => chars.has_all(kind.chars)),
      pass_end,
    }
  }

  gaps
}

// The characters that a repetition's body reads, if every way through it just reads one of them.
fn chars_read(code: Code, body: u32) -> Text? {
  var chars = "", pending: List<Int> = [body]
  for _ in 0..=max_size {
    address = pending.pop() else return chars
    match code.ops[address] {
      :choice(offset) | :filtered_choice(offset, _) => {
        pending.extend([address + 1, address + 1 + offset])
        continue
      }
      :call(rule) | :tail_call(rule) => pending.push(rule)
      :byte(byte) => chars.push_char(Char(byte))
      :text(index) if code.texts[index].decode_char(0)?.1 == code.texts[index].size =>
        chars.add(code.texts[index])
      :one_of(index) if code.char_sets[index].size() <= max_size =>
        chars.add(code.char_sets[index].text())
      else => return none
    }

    if chars.size > max_size { return none }

    // In a sequence, the last alternative of each part is followed directly by the next part.
    if code.ops[address + 1] is not :jump(_) | :leave | :loop_if_moved(_) { return none }
  }

  none
}

fn Gaps.stand_ins_where(self, holds: fn(Separators) -> Bool) -> ByteSet {
  var found = no_bytes
  for kind in @kinds {
    if holds(kind) { found = found.union(ByteSet.of([kind.stand_in])) }
  }

  found
}

pub fn Gaps.all_stand_ins(self) -> ByteSet { @stand_ins_where(_ => true) }

// The stand-ins that may have replaced one of these bytes.
pub fn Gaps.stand_ins_for(self, bytes: ByteSet) -> ByteSet {
  if @bytes.intersection(bytes) == no_bytes { return no_bytes }
  @stand_ins_where(kind => kind.bytes.intersection(bytes) != no_bytes)
}

// How to squeeze each of a line's long runs, in order.
pub fn Gaps.squeezes(self, text: [u8]) -> List<Squeeze> {
  if not @may_have_long_run(text) { return [] }

  var squeezes = List<Squeeze>(), at: Size = 0
  while text.decode_char(at) is some((_, size)) {
    decreases text.size - at

    var longest: Squeeze? = none
    for kind in @kinds {
      if kind.squeeze_from(text, at) is some(own) and own.end > (longest?.end else at) {
        longest = own
      }
    }

    if longest is some(squeeze) { squeezes.push(squeeze) }
    at = longest?.end else (at + size)
  }

  squeezes
}

// Most lines have no long run, and this finds that out from about one byte in five.
fn Gaps.may_have_long_run(self, text: [u8]) -> Bool {
  var start = 0, at = longest_kept_run
  while at < text.size {
    decreases (max(text.size - start, 0), at)

    if not @bytes.has(text[at]) {
      start = at + 1
      at = start + longest_kept_run
    } else if at == start {
      return true
    } else {
      at -= 1
    }
  }

  false
}

// A run keeps its first two characters and its last, since rules often test those.
fn Separators.squeeze_from(self, text: [u8], first: Size) -> Squeeze? {
  var count = 0, start = first, last = first, at = first
  while text.decode_char(at) is some((char, size)) and @chars.has(char) {
    decreases text.size - at

    if count == longest_kept_run - 2 { start = at }
    count += 1
    last = at
    at += size
  }

  if count > longest_kept_run { Squeeze { start, end: last, stand_in: @stand_in } } else { none }
}
