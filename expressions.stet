// The calls that build expressions. Each one assembles its bytecode around that of its operands.

part of bahr

// An expression yields any number of results, one at a time, and each is an Int. When something
// fails, the most recent expression that has another result is resumed.
pub type Expr { code: List<Instruction> }

pub fn number(value: Int) -> Expr { single(:number(value)) }

// Yields the current position.
pub fn position() -> Expr { single(:position) }

// Reads exactly this text, and yields the position after it.
pub fn text(literal: Str) -> Expr {
  match literal.size {
    0 => position()
    1 => single(:byte(literal[0]))
    else => Expr { code: [:text(literal)] }
  }
}

// Runs the parts one after another, and yields the last one's results. If a part fails, the one
// before it is resumed. With no parts, it yields the position.
pub fn sequence(parts: [Expr]) -> Expr {
  if parts.is_empty() { return position() }

  var whole = Expr { code: [] }
  for expr in parts { whole.code.extend(expr.code) }
  whole
}

// Yields every result of the first alternative, then of the second, and so on. With no
// alternatives, it fails.
pub fn either(alternatives: [Expr]) -> Expr {
  last = alternatives.last() else return single(:backtrack)

  // Each alternative but the last has a choice before it and a jump after it.
  size = alternatives.sum(expr => expr.code.size + 2) - 2
  var whole = Expr { code: [] }
  for expr in alternatives[..alternatives.size - 1] {
    whole.emit(:choice(Offset(expr.code.size + 1)))
    whole.code.extend(expr.code)
    whole.emit(:jump(Offset(size - whole.code.size - 1)))
  }

  whole.code.extend(last.code)
  whole
}

// Runs the body, ends a syllable there, and yields the label. The syllable starts where the
// previous one ended, and it fails if it would be empty.
pub fn syllable(label: Int, take body: Expr) -> Expr {
  body.emit(:end_syllable(label))
  body
}

fn single(op: Op) -> Expr { Expr { code: [:op(op)] } }

fn Expr.emit(edit self, op: Op) { @code.push(:op(op)) }
