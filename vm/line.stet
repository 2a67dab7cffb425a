// A line as the rules read it: either just as it was typed, or in small letters.
//
// A few capitals have more bytes than their small forms, or fewer, as "İ" has two and "i" one. So a
// *position* is in the text that's read, and has to become an *offset* into the typed line before a
// rule or a caller sees it.

import unicode

import ./syllables { Syllable, is_end_to_end }

pub type Line {
  pub readonly typed: Str,
  small: Text? = none,
  // The offset for each position, including the end. It's empty if they're all the same.
  offsets: List<Size> = [],
} where offsets.is_empty() or small?.size == offsets.size - 1
  // The text that's read starts and ends where the typed line does.
  claim if @offsets.is_empty() {
    (@small?.size else @typed.size) == @typed.size
  } else {
    @offsets[0] == 0 and @offsets.last() == @typed.size
  }

pub fn Line.exact(typed: Str) -> Line { Line { typed } }

pub fn Line.ignoring_case(typed: Str) -> Line {
  claim result.typed == typed and result.text() == unicode.lower_simple(typed)

  small = unicode.lower_simple(typed)
  Line { typed, offsets: if are_aligned(typed, small) { [] } else { offsets_of(typed) }, small }
}

// Whether each character starts at the same byte in both.
fn are_aligned(one: Str, other: Str) -> Bool {
  if one.size != other.size { return false }

  for at, byte in one.bytes {
    if is_inside_char(byte) != is_inside_char(other[at]) { return false }
  }

  true
}

fn is_inside_char(byte: u8) -> Bool { byte is 0x80..=0xbf }

// A position inside a character is never used, and gets the offset of that character's start.
fn offsets_of(typed: Str) -> List<Size> {
  claim result.first() == 0 and result.last() == typed.size

  var offsets: List<Size> = [0], offset: Size = 0
  for char in typed.chars {
    invariant offsets.first() == 0 and offsets.last() == offset
    invariant offset + _rest.size == typed.size

    offsets.grow_by(unicode.lower_char(char).utf8_size() - 1, offset)
    offset += char.utf8_size()
    offsets.push(offset)
  }

  offsets
}

// The text that's read.
pub inline fn Line.text(self) -> Str {
  if @small is some(small) { small } else { @typed }
}

// Whether any position differs from its offset.
pub inline fn Line.is_resized(self) -> Bool { not @offsets.is_empty() }

pub inline fn Line.offset(self, position: Size) -> Size {
  if @is_resized() { @offsets[position] } else { position }
}

// Turns the syllables' positions into offsets.
pub inline fn Line.as_typed(self, take syllables: List<Syllable>) -> List<Syllable> {
  // Syllables that cover what was read then cover what was typed.
  claim if (old syllables).last() is some(last) and is_end_to_end(old syllables, last.end) {
    is_end_to_end(result, @offset(last.end))
  }

  claim result.size == (old syllables).size

  if not @is_resized() { return syllables }

  syllables.map(syllable => {
    (start, end) = (@offsets[syllable.start], @offsets[syllable.end])
    if start >= end { panic("a syllable has a whole character") }
    Syllable { start, end, label: syllable.label }
  })
}
