// The site's rulebook: the demo's reading rules, with a list of words, feet and meters.

import bahr {
  Expr, Rulebook, after, ahead, at_end, call, either, equal, get, if_else, number, one_of, optional,
  plus, position, sequence, set, syllable, text,
}
import ../../demo/urdu { long, short }
import ./corpus { Corpus, Meter, Word, spell }

pub fn rulebook(source: Corpus) -> Rulebook {
  var book = urdu.reading_rules()
  book.variable("listed syllables", 0)
  book.variable("variant feet", 0)
  book.rule("word start", either([
    equal(position(), number(0)),
    after(" "),
    after("-"),
    after("'"),
  ]))
  book.rule("word end", either([one_of(" -,'?!"), at_end()]))
  book.rule("listed", either(source.words.map(listed_syllable)))
  book.rule("=", of_weight(long, call("long")))
  book.rule("-", of_weight(short, call("short")))

  for index, forms in corpus.feet {
    variants = forms[1..].map(form => sequence([written(form), count("variant feet")]))
    book.rule("foot {index}", either([written(forms[0]), either(variants)]))
  }

  for index, meter in source.meters {
    book.meter("meter {index}", sequence([call("gap"), body(meter), optional(call("left over"))]))
  }

  book
}

// Reads any one syllable of the word, and yields its weight.
fn listed_syllable(word: Word) -> Expr {
  either(List.filled_by(word.parts.size, index => sequence([
    if index == 0 { call("word start") } else { after(spell(word.parts[..index])) },
    text(word.parts[index].spelling),
    ahead(sequence([text(spell(word.parts[index + 1..])), call("word end")])),
    match word.parts[index].mark {
      '=' => number(long)
      '-' => number(short)
      else => either([number(long), number(short)])
    },
  ])))
}

// A listed word is read only as the list says.
fn of_weight(weight: Int, regular: Expr) -> Expr {
  reading =
    sequence([equal(number(weight), call("listed")), count("listed syllables"), call("gap")])
  if_else(ahead(call("listed")), set("previous weight", syllable(weight, reading)), regular)
}

fn count(variable: Str) -> Expr { set(variable, plus(get(variable), number(1))) }

fn body(meter: Meter) -> Expr {
  match meter {
    :written(marks) | :resolvable(marks) => written(marks)
    :in_feet(feet) => sequence(feet.map(foot => call("foot {foot}")))
  }
}

fn written(marks: Str) -> Expr {
  sequence(marks.char_list().map(mark => match mark {
    'x' => either([call("="), call("-")])
    '*' => either([call("="), sequence([call("-"), call("-")])])
    else => call("{mark}")
  }))
}
