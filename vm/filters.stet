// Works out which next bytes each alternative could get anywhere with, so that the machine can skip
// one that's sure to fail, and needn't suspend one that it would never resume with success.

import ./byte_set { ByteSet, all_bytes, no_bytes }
import ./bytecode { Code, Filter }

// What may come of running from an instruction, by the line's next byte. With a byte that's in
// neither set, it's sure to fail where it stands, and to leave no trace.
type Prospects {
  // It may read on, cut or overflow.
  acts: ByteSet,
  // It may get to the end of its rule, and then the caller decides.
  leaves: ByteSet,
  // Whatever the byte, it may end a syllable first, which only a partial reading would show.
  may_mark: Bool = false,
}

const anything = Prospects { acts: all_bytes, leaves: no_bytes }

// Prospects start as `anything`, and each pass narrows them, so it's safe to stop after any. A pass
// sees through one more call of a rule that's defined later. This limit only affects speed.
const max_passes = 8

// Adds a filter to each choice and lookahead. The code has to consist of whole rules.
pub fn add_filters(edit code: Code) {
  prospects = analyze(code)
  for address in 0..code.ops.size {
    (:choice(offset) | :look(offset)) = code.ops[address] else continue
    index = u32(code.filters.size)
    code.filters.push(Filter {
      first: prospects[address + 1].possible(),
      second: prospects[address + 1 + offset].possible(),
      first_may_mark: prospects[address + 1].may_mark,
      second_may_mark: prospects[address + 1 + offset].may_mark,
    })

    is_choice = code.ops[address] is :choice(_)
    code.ops[address] = if is_choice {
      :filtered_choice(offset, index)
    } else {
      :filtered_look(offset, index)
    }
  }
}

fn analyze(code: Code) -> List<Prospects> {
  var prospects = List.filled(code.ops.size, anything)
  for _ in 0..max_passes {
    // Rules are taken in order, and each from its end, as most jumps go forward and most calls
    // back.
    var start = 0
    for end, op in code.ops {
      if op is not :leave { continue }
      for address in reverse start..end + 1 {
        prospects[address] = prospects_at(address, code, prospects)
      }

      start = end + 1
    }
  }

  prospects
}

fn prospects_at(address: Size, code: Code, known: [Prospects]) -> Prospects {
  next = address + 1
  match code.ops[address] {
    :byte(byte) => reads([byte])
    :text(index) => reads([code.texts[index][0]])
    :one_of(index) => reads(code.char_sets[index].first_bytes())
    :any_char
      | :add(_, _)
      | :arithmetic(_)
      | :cut
      | :count_result
      | :found
      | :recall(_)
      | :suspend => anything
    :backtrack | :dead_end => reads([])
    :leave => Prospects { acts: no_bytes, leaves: all_bytes }
    :call(rule) | :tail_call(rule) => known[rule].followed_by(known[next])
    :jump(offset) | :loop_if_moved(offset) => known[next + offset]
    :choice(offset) | :filtered_choice(offset, _) | :look(offset) | :filtered_look(offset, _) =>
      known[next].union(known[next + offset])
    :range => known[next + 1]
    :resume_range => known[address - 1]
    :end_syllable(_) => Prospects { ..known[next], may_mark: true }

    // These either fail or go on, and backtracking undoes them.
    :number(_)
      | :position
      | :get(_)
      | :set(_)
      | :push
      | :compare(_)
      | :after(_)
      | :at_end
      | :push_position
      | :fence
      | :end_look(_) => known[next]
  }
}

fn reads(first_bytes: [u8]) -> Prospects {
  Prospects { acts: ByteSet.of(first_bytes), leaves: no_bytes }
}

fn Prospects.possible(self) -> ByteSet { @acts.union(@leaves) }

fn Prospects.union(self, other: Prospects) -> Prospects {
  Prospects {
    acts: @acts.union(other.acts),
    leaves: @leaves.union(other.leaves),
    may_mark: @may_mark or other.may_mark,
  }
}

// The prospects of calling a rule that has these ones.
fn Prospects.followed_by(self, rest: Prospects) -> Prospects {
  Prospects {
    acts: @acts.union(@leaves.intersection(rest.acts)),
    leaves: @leaves.intersection(rest.leaves),
    may_mark: @may_mark or (@leaves != no_bytes and rest.may_mark),
  }
}
