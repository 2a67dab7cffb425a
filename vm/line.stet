// A line as the rules read it: either just as it was typed, or in small letters. The tables may
// also read it with its long runs of separators squeezed (sieve/gaps.stet).
//
// A few capitals have more bytes than their small forms, or fewer, as "İ" has two and "i" one. So a
// *position* is in the text that's read, and has to become an *offset* into the typed line before a
// rule or a caller sees it.

import unicode

import ./syllables { Syllable, is_end_to_end }

pub type Line {
  pub readonly typed: Str,
  rewritten: List<u8>? = none,
  // The offset for each position, including the end. It's empty if they're all the same.
  offsets: List<Size> = [],
} where offsets.is_empty() or rewritten?.size == offsets.size - 1
  // The text that's read starts and ends where the typed line does.
  claim if @offsets.is_empty() {
    (@rewritten?.size else @typed.size) == @typed.size
  } else {
    @offsets[0] == 0 and @offsets.last() == @typed.size
  }

pub fn Line.exact(typed: Str) -> Line { Line { typed } }

pub fn Line.ignoring_case(typed: Str) -> Line {
  claim result.typed == typed and result.text() == unicode.lower_simple(typed).bytes

  small = unicode.lower_simple(typed)
  Line {
    typed,
    offsets: if are_aligned(typed, small) { [] } else { offsets_of(typed) },
    rewritten: small.into_bytes(),
  }
}

// The positions `start..end`, and the one byte that takes their place.
pub data Squeeze { start: Size, end: Size, stand_in: u8 }

// The squeezes have to be in order.
pub fn Line.squeezed(take self, squeezes: [Squeeze]) -> Line {
  from self

  claim result.typed == old @typed

  text = @text()
  var rewritten = List<u8>(), offsets: List<Size> = [0], at: Size = 0, done = 0
  while at < text.size {
    if squeezes.get(done) is some(squeeze) and squeeze.start == at {
      if not (at < squeeze.end <= text.size) { panic("a squeeze is part of the line") }
      rewritten.push(squeeze.stand_in)
      at = squeeze.end
      done += 1
    } else {
      rewritten.push(text[at])
      at += 1
    }

    offsets.push(@offset(at))
  }

  Line { typed: @typed, rewritten, offsets }
}

// Whether each character starts at the same byte in both.
fn are_aligned(one: Str, other: Str) -> Bool {
  if one.size != other.size { return false }

  for at, byte in one.bytes {
    if is_inside_char(byte) != is_inside_char(other[at]) { return false }
  }

  true
}

fn is_inside_char(byte: u8) -> Bool { byte is 0x80..=0xbf }

// A position inside a character is never used, and gets the offset of that character's start.
fn offsets_of(typed: Str) -> List<Size> {
  claim result.first() == 0 and result.last() == typed.size

  var offsets: List<Size> = [0], offset: Size = 0
  for char in typed.chars {
    invariant offsets.first() == 0 and offsets.last() == offset
    invariant offset + _rest.size == typed.size

    offsets.grow_by(unicode.lower_char(char).utf8_size() - 1, offset)
    offset += char.utf8_size()
    offsets.push(offset)
  }

  offsets
}

// The text that's read.
pub inline fn Line.text(self) -> [u8] {
  if @rewritten is some(bytes) { bytes } else { @typed.bytes }
}

// Whether positions have to be looked up, since a capital changed size or a run was squeezed.
pub inline fn Line.has_offsets(self) -> Bool { not @offsets.is_empty() }

pub inline fn Line.offset(self, position: Size) -> Size {
  if @has_offsets() { @offsets[position] } else { position }
}

// Turns the syllables' positions into offsets.
pub inline fn Line.as_typed(self, take syllables: List<Syllable>) -> List<Syllable> {
  // Syllables that cover what was read then cover what was typed.
  claim if (old syllables).last() is some(last) and is_end_to_end(old syllables, last.end) {
    is_end_to_end(result, @offset(last.end))
  }

  claim result.size == (old syllables).size

  if not @has_offsets() { return syllables }

  syllables.map(syllable => {
    (start, end) = (@offsets[syllable.start], @offsets[syllable.end])
    if start >= end { panic("a syllable has a whole character") }
    Syllable { start, end, label: syllable.label }
  })
}
