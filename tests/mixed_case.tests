// Compares the machine with the model on the other tests' random programs, once their rules and
// lines have been retyped in a mix of capitals and small letters.

import random { Rng }
import unicode

import ../support/picking { pick }
import ./model { Term, TooManyEvents }
import ./terms { with_leaves }
import ./trial_kinds { trials_of_each_kind }
import ./trials { Trial }

// Each has the ways to type one letter. Most have a capital that isn't the size of its small form.
const letters: List<Text> = ["aA", "āĀ", "iIİ", "kK\u{212a}", "ⱥȺ", "ßẞ", "ωΩ\u{2126}", "𐐨𐐀"]

// The alphabet has a letter in place of each of the small programs' four.
fn retyped(edit rng: Rng, literal: Str, alphabet: [Text]) -> Text {
  literal.chars
    .map(char => {
      index = "abāī".char_list().find(char)
        else return "{pick(edit rng, [char, unicode.upper_char(char)])}"
      "{pick(edit rng, alphabet[index].char_list())}"
    })
    .join("")
}

fn retyped_terms(edit rng: Rng, take terms: Map<Text, Term>, alphabet: [Text]) -> Map<Text, Term> {
  for _, edit term in terms {
    term = with_leaves(term, leaf => match leaf {
      :text(literal) => :text(retyped(edit rng, literal, alphabet))
      :after(literal) => :after(retyped(edit rng, literal, alphabet))
      :one_of(chars) => :one_of(retyped(edit rng, chars, alphabet))
      else => leaf
    })
  }

  terms
}

// Most of these ignore case.
pub fn in_mixed_case(trial: Trial, edit rng: Rng) -> Trial {
  var alphabet = letters
  rng.shuffle(edit alphabet)
  rules = retyped_terms(edit rng, trial.rules, alphabet)
  meters = retyped_terms(edit rng, trial.meters, alphabet)
  lines = trial.lines.map(line => retyped(edit rng, line, alphabet))
  Trial { rules, meters, lines, ignores_case: rng.below(6) > 0 }
}

// The limit on compiling, which is now and then a low one.
pub fn random_limit(edit rng: Rng) -> Int? {
  if rng.below(6) == 0 { rng.below(5000) } else { none }
}

test "the machine agrees with the model on rules and lines in mixed case" (seed: u32) {
  set_time_limit(120s)
  var rng = random.new(seed)
  for plain in trials_of_each_kind(edit rng) {
    trial = in_mixed_case(plain, edit rng)
    program = trial.book().compile(random_limit(edit rng))
    _ = trial.compare_with(program) catch TooManyEvents(_) { continue }
    trial.compare_giving_up(program, trial.lines[0], 1000, edit rng) catch TooManyEvents(_) {
      continue
    }
  }
}
