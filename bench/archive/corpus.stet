// Makes up a poetry site's word list, meters and lines. The same seed always gives the same ones.

import random { Rng }

import ../../support/picking { pick }

// A syllable of a listed word. Its mark is `=` for long, `-` for short, or `x` for either.
pub data Part { spelling: Text, mark: u8 }

pub data Word { parts: List<Part> }

pub type Meter =
  | written(Text)
  // Each is an index into `feet`.
  | in_feet(List<Size>)
  // A `*` is a long syllable that may be two short ones.
  | resolvable(Text)

pub data Corpus { words: List<Word>, meters: List<Meter> }

// Each foot's usual form, and then its variants.
pub const feet: List<List<Text>> = [
  ["-===", "-=-=", "-==-"],
  ["=-==", "--==", "=-=-"],
  ["==-=", "-=-=", "=--="],
  ["--=-=", "==-="],
  ["-==", "-=-", "-="],
  ["=-=", "--=", "=="],
  ["==-", "==="],
]

const consonants: List<Text> = [
  "b", "p", "t", "ṭ", "s", "j", "ch", "h", "ḳh", "d", "ḍ", "z", "r", "sh", "ġh", "f", "q", "k", "g",
  "l", "m", "n", "v", "y", "bh", "th", "kh", "r", "m", "n", "k", "h", "d", "s",
]

const codas: List<Text> = ["b", "t", "s", "d", "z", "r", "sh", "f", "q", "l", "m", "n", "r", "ḳh"]

const long_vowels: List<Text> = [
  "ā", "ā", "ā", "ī", "ī", "ū", "e", "e", "o", "ai", "au", "āñ", "eñ",
]

const short_vowels: List<Text> = ["a", "a", "i", "u"]

pub fn Corpus.new(edit rng: Rng, word_count: Size, meter_count: Size) -> Corpus {
  var words = Map<Text, Word>(), meters = Set<Meter>()
  while words.size < word_count {
    word = random_word(edit rng)
    words[word.spelling()] = word
  }

  while meters.size < meter_count { meters.add(random_meter(edit rng, meters.size)) }
  Corpus { words: words.values(), meters: meters.keys() }
}

pub fn Word.spelling(self) -> Text { spell(@parts) }

pub fn spell(parts: [Part]) -> Text { parts.map(piece => piece.spelling).join("") }

// The word's weights needn't be the ones that its spelling suggests.
fn random_word(edit rng: Rng) -> Word {
  Word {
    parts: List.filled_by(1 + rng.below(3), _ => Part {
      spelling: pick(edit rng, consonants) + random_rhyme(edit rng, rng.below(3) > 0),
      mark: "==-x"[rng.below(4)],
    }),
  }
}

fn random_rhyme(edit rng: Rng, is_long: Bool) -> Text {
  if not is_long { return pick(edit rng, short_vowels) }
  if rng.below(5) < 3 { return pick(edit rng, long_vowels) }
  pick(edit rng, short_vowels) + pick(edit rng, codas)
}

fn random_meter(edit rng: Rng, index: Size) -> Meter {
  if index % 60 == 7 {
    marks = List.filled_by(13 + rng.below(3), _ => if rng.below(6) == 0 { "=" } else { "*" })
    return :resolvable(marks.join("") + "=")
  }

  loop {
    chosen: List<Size> = List.filled_by(3 + rng.below(3), _ => Size(rng.below(feet.size)))
    pattern = realize(edit rng, :in_feet(chosen))
    if pattern.size < 10 or pattern.size > 20 { continue }
    if index % 6 == 2 { return :in_feet(chosen) }
    return :written(if rng.below(5) == 0 { "x" + pattern[1..] } else { pattern })
  }
}

// One of the patterns of long and short syllables that a meter allows.
fn realize(edit rng: Rng, meter: Meter) -> Text {
  match meter {
    :in_feet(chosen) => chosen.map(foot => pick(edit rng, feet[foot])).join("")
    :written(marks) | :resolvable(marks) => marks.char_list()
      .map(mark => match mark {
        'x' => pick(edit rng, ["=", "-"])
        '*' => pick(edit rng, ["=", "=", "=", "--"])
        else => "{mark}"
      })
      .join("")
  }
}

// A line of 25 to 70 characters. Most are in one of the meters, and the others have a slip in them.
pub fn Corpus.random_line(self, edit rng: Rng) -> Text {
  loop {
    var pattern = realize(edit rng, @meters[rng.below(@meters.size)])
    slip = rng.below(100)
    if slip < 12 {
      pattern.insert(rng.below(pattern.size), pick(edit rng, ["-", "=", "---"]))
    }

    var line = "", done = 0
    while done < pattern.size {
      if done > 0 { line.add(random_gap(edit rng)) }
      if slip >= 96 and rng.below(4) == 0 { line.add("x") }
      done += @add_word(edit rng, pattern[done..], edit line)
    }

    if rng.below(12) == 0 { line.add(pick(edit rng, ["?", "!", ","])) }
    if 25 <= line.char_count() <= 70 { return line }
  }
}

fn random_gap(edit rng: Rng) -> Str {
  match rng.below(100) {
    0..=5 => "-"
    6..=9 => ", "
    10 => " - "
    11 => " '"
    else => " "
  }
}

// Adds a word that fits the start of the pattern, and returns its number of syllables.
fn Corpus.add_word(self, edit rng: Rng, pattern: Str, edit line: Text) -> Size {
  listed = @words[rng.below(@words.size)]
  if listed.fits(pattern) {
    line.add(listed.spelling())
    return listed.parts.size
  }

  count = min(1 + rng.below(3), pattern.size)
  for index in 0..count {
    if index > 0 or rng.below(6) > 0 { line.add(pick(edit rng, consonants)) }
    if index == count - 1 and rng.below(2) == 0 {
      line.add(pick(edit rng, long_vowels))  // At the end of a word, it may be long or short.
    } else {
      line.add(random_rhyme(edit rng, pattern[index] == '='))
    }
  }

  count
}

fn Word.fits(self, pattern: Str) -> Bool {
  for index, piece in @parts {
    mark = pattern.get(index) else return false
    if piece.mark != 'x' and piece.mark != mark { return false }
  }

  true
}
