// The calls that build expressions. Each one assembles its bytecode around that of its operands.

part of bahr

// An expression yields any number of results, one at a time, and each is an Int. When something
// fails, the most recent expression that has another result is resumed.
pub type Expr { code: List<Instruction>, spans: List<u32> = [] }

pub fn number(value: Int) -> Expr { single(:number(value)) }

// Yields the current position.
pub fn position() -> Expr { single(:position) }

// Reads this text, and yields the position after it.
pub fn text(literal: Str) -> Expr {
  match literal.size {
    0 => position()
    1 => single(:byte(literal[0]))
    else => Expr { code: [:text(literal)] }
  }
}

// Reads any one of these characters, and yields its code point, as `any_char` does.
pub fn one_of(chars: Str) -> Expr { Expr { code: [:one_of(chars)] } }

// Reads one character, and yields its code point, or its small form's if case is ignored.
pub fn any_char() -> Expr { single(:any_char) }

// Yields the position if it's the end of the line.
pub fn at_end() -> Expr { Expr { code: [:op(:at_end), :op(:position)] } }

// Yields the position if this text comes just before it.
pub fn after(literal: Str) -> Expr { Expr { code: [:after(literal)] } }

// Runs the parts one after another, and yields the last one's results. If a part fails, the one
// before it is resumed. With no parts, it yields the position.
pub fn sequence(parts: [Expr]) -> Expr {
  if parts.is_empty() { return position() }

  var whole = Expr { code: [] }
  for expr in parts { whole.append(expr) }
  whole
}

// Yields every result of the first alternative, then of the second, and so on. With no
// alternatives, it fails.
pub fn either(alternatives: [Expr]) -> Expr {
  last = alternatives.last() else return single(:backtrack)

  // Each alternative but the last has a choice before it and a jump after it.
  size = alternatives.sum(expr => expr.code.size + 2) - 2
  var whole = Expr { code: [] }
  for expr in alternatives[..alternatives.size - 1] {
    whole.append_joint(:choice(Offset(expr.code.size + 1)))
    whole.append(expr)
    whole.append_joint(:jump(Offset(size - whole.code.size - 1)))
  }

  whole.append(last)
  whole
}

// Yields the body's results, and then the position without running it.
pub fn optional(take body: Expr) -> Expr { either([body, position()]) }

// Runs the body as many times as it can, and then fewer, down to none. Each result is the position.
// A pass that reads nothing fails, since it could be repeated forever.
pub fn repeat(body: Expr) -> Expr {
  // The outlines and the gaps look for this shape, so vm/layout.stet has to change with it.
  shape = Repeat.around(body.code.size)
  var whole = Expr { code: [] }
  whole.append_joint(:choice(shape.exit_offset()))
  whole.append_joint(:push_position)
  whole.append(body)
  whole.append_joint(:loop_if_moved(shape.loop_offset()))
  whole.append(position())
  whole
}

// Yields the body's first result, and never resumes it.
pub fn once(body: Expr) -> Expr { joined([single(:fence), body, single(:cut)]) }

// Yields at most the first `count` of the body's results.
pub fn first(count: Size, body: Expr) -> Expr {
  // The body is kept, so that the names in it are still checked.
  if count == 0 { return joined([single(:backtrack), body]) }
  joined([single(:fence), number(count), single(:push), body, single(:count_result)])
}

// Yields the results of `then` after the condition's first result, or those of `otherwise` if it
// has none. The condition is never resumed, and what it read stays read.
pub fn if_else(condition: Expr, then: Expr, otherwise: Expr) -> Expr {
  cut = single(:cut)
  joined([single(:fence), either([sequence([condition, cut, then]), sequence([cut, otherwise])])])
}

// Yields the position if the body would have a result here. Whatever the body did is undone, and
// doesn't count toward the farthest point.
pub fn ahead(body: Expr) -> Expr { lookahead(body, true) }

// The opposite of `ahead`: yields the position if the body would have no result here.
pub fn not_ahead(body: Expr) -> Expr { lookahead(body, false) }

fn lookahead(body: Expr, is_wanted: Bool) -> Expr {
  look = single(:look(Offset(body.code.size + 1)))
  joined([look, body, single(:found), single(:end_look(is_wanted))])
}

// Runs the body, ends a syllable there, and yields the label. The syllable starts where the
// previous one ended, and it fails if it would be empty.
pub fn syllable(label: Int, take body: Expr) -> Expr {
  body.emit(:end_syllable(label))
  body
}

// Yields the results of a rule that the Rulebook defines. A rule may call itself.
pub fn call(rule: Str) -> Expr { Expr { code: [:call(rule)] } }

// Yields the value of a variable that the Rulebook declares.
pub fn get(variable: Str) -> Expr { Expr { code: [:get(variable)] } }

// Assigns each of the body's results to a variable, and yields it. Backtracking reverses that.
pub fn set(variable: Str, take body: Expr) -> Expr {
  if increment(variable, body) is some(amount) { return Expr { code: [:add(variable, amount)] } }

  body.code.push(:set(variable))
  Expr { code: body.code }
}

// The constant that the body adds to the variable, if that's all that it does.
fn increment(variable: Str, body: Expr) -> i16? {
  match body.code {
    [:get(name), :op(:push), :op(:number(amount)), :op(:arithmetic(:plus))]
        | [:op(:number(amount)), :op(:push), :get(name), :op(:arithmetic(:plus))]
      if name == variable => i16.of(amount)
    [:get(name), :op(:push), :op(:number(amount)), :op(:arithmetic(:minus))] if name == variable =>
      i16.of(-i128(amount))
    else => none
  }
}

// Counts from `low` up to `high`, including both.
pub fn range(take low: Expr, high: Expr) -> Expr {
  var whole = binary(low, high, :range)
  whole.emit(:resume_range)
  whole
}

// Arithmetic on every pair of results. If one doesn't fit in an Int, the search stops with
// `overflow`.
pub fn plus(take left: Expr, right: Expr) -> Expr { binary(left, right, :arithmetic(:plus)) }
pub fn minus(take left: Expr, right: Expr) -> Expr { binary(left, right, :arithmetic(:minus)) }
pub fn times(take left: Expr, right: Expr) -> Expr { binary(left, right, :arithmetic(:times)) }

// A comparison yields its right operand for each pair of results that it holds for.
pub fn equal(take left: Expr, right: Expr) -> Expr { binary(left, right, :compare(:equal)) }
pub fn unequal(take left: Expr, right: Expr) -> Expr { binary(left, right, :compare(:unequal)) }
pub fn less(take left: Expr, right: Expr) -> Expr { binary(left, right, :compare(:less)) }
pub fn at_most(take left: Expr, right: Expr) -> Expr { binary(left, right, :compare(:at_most)) }

// The right operand is run afresh for each result of the left one.
fn binary(take left: Expr, right: Expr, op: Op) -> Expr {
  left.emit(:push)
  left.code.extend(right.code)
  left.emit(op)
  left
}

fn single(op: Op) -> Expr { Expr { code: [:op(op)] } }

// The parts' code in a row, for parts that aren't all expressions by themselves.
fn joined(parts: [Expr]) -> Expr {
  var code = List<Instruction>()
  for expr in parts { code.extend(expr.code) }
  Expr { code }
}

// Adds an instruction that belongs with all of the code before it.
fn Expr.emit(edit self, op: Op) {
  @code.push(:op(op))
  @spans.clear()
}

fn Expr.append(edit self, operand: Expr) {
  @code.extend(operand.code)
  if operand.spans.is_empty() { @spans.push(u32(operand.code.size)) }
  @spans.extend(operand.spans)
}

fn Expr.append_joint(edit self, op: Op) {
  @code.push(:op(op))
  @spans.push(1)
}

fn Expr.into_fragment(take self) -> Fragment { Fragment { code: @code, spans: @spans } }
