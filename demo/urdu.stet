// A sample of what editors would supply: reading rules for transliterated Urdu, and some common
// meters. It's a sketch to start from, and not a full account of Urdu prosody.

import bahr {
  Expr, Rulebook, after, ahead, at_end, call, either, equal, get, not_ahead, number, once, one_of,
  optional, plus, repeat, sequence, set, syllable, text,
}

// A syllable's label is its weight.
pub const short = 1
pub const long = 2

// `=` is a long syllable, `-` a short one, and `x` either. A space separates the feet.
pub const meters: List<(Text, Text)> = [
  ("hazaj", "-=== -=== -=== -==="),
  ("hazaj musaddas", "-=== -=== -=="),
  ("hazaj akhrab", "==- -==- -==- -=="),
  ("ramal", "=-== =-== =-== =-="),
  ("ramal musaddas", "=-== =-== =-="),
  ("ramal makhbun", "x-== --== --== =="),
  ("ramal makhbun, open ending", "x-== --== --== --="),
  ("ramal mashkul", "--=- =-== --=- =-=="),
  ("khafif", "x-== -=-= =="),
  ("khafif, open ending", "x-== -=-= --="),
  ("mujtass", "-=-= --== -=-= =="),
  ("mujtass, open ending", "-=-= --== -=-= --="),
  ("muzari", "==- =-=- -==- =-="),
  ("mutaqarib", "-== -== -== -=="),
  ("rajaz", "==-= ==-= ==-= ==-="),
  ("kamil", "--=-= --=-= --=-= --=-="),
]

// Each of these may alternate with its open ending within a poem.
const families: List<Text> = ["khafif", "mujtass", "ramal makhbun"]

// The reading rules, with no meters yet.
pub fn reading_rules() -> Rulebook {
  var book = Rulebook()
  define_letters(edit book)
  define_syllables(edit book)
  book
}

fn define_letters(edit book: Rulebook) {
  // With `once`, "kh" is never read as two letters, nor "ai" as two vowels.
  clusters = texts(["chh", "ḳhv", "ḳh", "ġh", "sh", "zh", "ky"])
  aspirated = sequence([one_of("bptṭjcdḍṛkg"), text("h")])
  book.rule("consonant", once(either([clusters, aspirated, one_of("bptṭsjhdḍzrṛfqkglmnvwy")])))
  book.rule("long vowel", sequence([either([texts(["ai", "au"]), one_of("āīūeo")]), call("nasal")]))
  book.rule("short vowel", sequence([not_ahead(texts(["ai", "au"])), one_of("aiu"), call("nasal")]))
  book.rule("nasal", once(optional(text("ñ"))))
  book.rule("gap", once(repeat(separator())))
}

fn define_syllables(edit book: Rulebook) {
  book.variable("previous weight", short)
  book.variable("shortened vowels", 0)

  // A word's last consonant may be grafted onto the vowel that starts the next word.
  book.rule("onset", optional(sequence([call("consonant"), call("gap")])))

  // Inside a word, a consonant that comes before a vowel belongs with that vowel.
  book.rule("closing consonant", sequence([call("consonant"), not_ahead(one_of("aiuāīūeo"))]))

  closed = sequence([call("short vowel"), call("closing consonant")])
  book.rule("long", weighed(long, sequence([call("onset"), either([call("long vowel"), closed])])))

  // A long vowel at the end of a word may be read as short.
  shortened = sequence([
    call("long vowel"),
    either([ahead(separator()), at_end()]),
    set("shortened vowels", plus(get("shortened vowels"), number(1))),
  ])
  open = sequence([call("onset"), either([call("short vowel"), shortened])])

  // A consonant that's left over from a long syllable, as in "dard", counts as a short one.
  left_over = sequence([
    equal(get("previous weight"), number(long)),
    not_ahead(after(" ")),
    call("closing consonant"),
  ])
  book.rule("left over", weighed(short, left_over))
  book.rule("short", either([weighed(short, open), call("left over")]))
}

fn weighed(weight: Int, body: Expr) -> Expr {
  set("previous weight", syllable(weight, sequence([body, call("gap")])))
}

fn texts(spellings: [Str]) -> Expr { either(spellings.map(spelling => text(spelling))) }

fn separator() -> Expr { one_of(" -,'?!") }

pub data UnknownMark { mark: Char }

// Any meter may end with a left-over consonant that isn't counted.
pub fn meter(pattern: Str) -> Expr fails UnknownMark {
  var parts: List<Expr> = [call("gap")]
  for mark in pattern.chars {
    match mark {
      '=' => parts.push(call("long"))
      '-' => parts.push(call("short"))
      'x' => parts.push(either([call("long"), call("short")]))
      ' ' => {}
      else => fail UnknownMark { mark }
    }
  }

  sequence(parts + [optional(call("left over"))])
}

fn rulebook() -> Rulebook {
  var book = reading_rules()
  for (name, pattern) in meters { book.meter(name, meter(pattern)) }
  for name in families { book.family(name, [name, "{name}, open ending"]) }
  book
}

pub fn program() -> bahr.Program {
  var book = rulebook()
  book.ignore_case()
  book.compile()
}
