// The syllables of the reading that's being tried.

// A part of a line, as `line[start..end]`, with the label that the editors' rule gave it.
pub data Syllable { start: Size, end: Size, label: Int }

// Only the ends are kept. Each syllable starts where the one before it ended, so they can't
// overlap.
pub data Boundary { end: Size, label: Int }

pub type Boundaries {
  pub readonly marked: List<Boundary> = [],
  // A copy of what was marked at some time, which rewinding leaves alone.
  pub readonly kept: List<Boundary> = [],
  // No boundary before this one has been marked again since that time.
  unchanged: Size = 0,
}
  claim every i in 0..@marked.size { start_of(@marked, i) < @marked[i].end }
  claim every i in 0..@kept.size { start_of(@kept, i) < @kept[i].end }
  claim @unchanged <= @kept.size
    and every i in 0..min(@unchanged, @marked.size) { @kept[i] == @marked[i] }

fn start_of(marked: [Boundary], index: Size) -> Size {
  require index <= marked.size

  if index == 0 { 0 } else { marked[index - 1].end }
}

// This has room for the syllables of a usual line.
pub fn Boundaries.new() -> Boundaries {
  var marked = List<Boundary>()
  marked.reserve(32)
  Boundaries { marked }
}

pub fn Boundaries.count(self) -> Size { @marked.size }

// Rewinding to this count would leave these syllables.
pub spec fn Boundaries.had(self, count: Int, earlier: [Boundary]) -> Bool {
  count == earlier.size and earlier.is_prefix_of(@marked)
}

// Where the syllable that's being read starts.
pub fn Boundaries.last_end(self) -> Size { start_of(@marked, @marked.size) }

// Ends a syllable, and returns true, unless that syllable would be empty.
pub fn Boundaries.mark(edit self, end: Size, label: Int) -> Bool {
  claim result == (end > start_of(old @marked, old @marked.size))
  claim @marked == if result { old @marked + [Boundary { end, label }] } else { old @marked }

  if end <= start_of(@marked, @marked.size) { return false }
  @unchanged = min(@unchanged, @marked.size)
  @marked.push(Boundary { end, label })
  true
}

// Forgets the syllables that were marked since there were `count` of them.
pub fn Boundaries.rewind(edit self, count: Size) { @marked.truncate(count) }

// Only what's new is copied, so this costs no more than marking it did.
pub fn Boundaries.keep(edit self) {
  claim @kept == @marked and @marked == old @marked

  @kept.truncate(min(@unchanged, @marked.size))
  @kept.extend(@marked[@kept.size..])
  @unchanged = @marked.size
}

pub fn Boundaries.drop_kept(edit self) {
  claim @kept.is_empty() and @marked == old @marked

  @unchanged = 0
  @kept.clear()
}

pub fn Boundaries.kept_end(self) -> Size { start_of(@kept, @kept.size) }

// The last one isn't stretched over what was read after it.
pub fn Boundaries.kept_syllables(self) -> List<Syllable> {
  claim is_end_to_end(result, @kept_end())
  claim result.size == @kept.size and every i, syllable in result {
    syllable.end == @kept[i].end and syllable.label == @kept[i].label
  }

  List.filled_by(@kept.size, i => Syllable {
    start: start_of(@kept, i),
    end: @kept[i].end,
    label: @kept[i].label,
  })
}

// Divides a line that has been read to its end. The last syllable takes whatever was read after
// it, such as punctuation. Returns none if there's text, but no syllable to cover it.
pub fn Boundaries.divide(self, line_size: Size) -> List<Syllable>? {
  require start_of(@marked, @marked.size) <= line_size

  claim (result is none) == (@marked.is_empty() and line_size > 0)
  claim if result is some(syllables) { is_end_to_end(syllables, line_size) }
  claim if result is some(syllables) {
    syllables.size == @marked.size and every i, syllable in syllables {
      syllable.label == @marked[i].label
        and (i == @marked.size - 1 or syllable.end == @marked[i].end)
    }
  }

  if @marked.is_empty() and line_size > 0 { return none }
  List.filled_by(@marked.size, i => Syllable {
    start: start_of(@marked, i),
    end: if i == @marked.size - 1 { line_size } else { @marked[i].end },
    label: @marked[i].label,
  })
}

// The syllables run from the start of the line to its end, and none is empty.
pub spec fn is_end_to_end(syllables: [Syllable], line_size: Int) -> Bool {
  if syllables.is_empty() { return line_size == 0 }
  syllables[0].start == 0
    and syllables[syllables.size - 1].end == line_size
    and (every syllable in syllables { syllable.start < syllable.end })
    and every i in 1..syllables.size { syllables[i].start == syllables[i - 1].end }
}

// No byte of the line is left out or read twice, and no syllable reaches outside the line.
pub proof fn each_byte_is_read_once(syllables: [Syllable], line_size: Int, at: Int) {
  require is_end_to_end(syllables, line_size)

  claim syllables.count(syllable => syllable.start <= at < syllable.end)
    == if 0 <= at < line_size { 1 } else { 0 }
  claim line_size >= 0

  if syllables.last() is some(last) {
    each_byte_is_read_once(syllables[..syllables.size - 1], last.start, at)
  }
}
