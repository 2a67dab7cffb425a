// Turns the model's terms into the machine's expressions, or into other terms.

import bahr { Expr }
import ./model { Operator, Term }

pub fn build(term: Term) -> Expr {
  match term {
    :number(value) => bahr.number(value)
    :position => bahr.position()
    :text(literal) => bahr.text(literal)
    :one_of(chars) => bahr.one_of(chars)
    :any_char => bahr.any_char()
    :at_end => bahr.at_end()
    :after(literal) => bahr.after(literal)
    :optional(body) => bahr.optional(build(body))
    :repeat(body) => bahr.repeat(build(body))
    :sequence(terms) => bahr.sequence(terms.map(build))
    :either(terms) => bahr.either(terms.map(build))
    :syllable(label, body) => bahr.syllable(label, build(body))
    :once(body) => bahr.once(build(body))
    :first(count, body) => bahr.first(count, build(body))
    :if_else(condition, then, otherwise) =>
      bahr.if_else(build(condition), build(then), build(otherwise))
    :ahead(body) => bahr.ahead(build(body))
    :not_ahead(body) => bahr.not_ahead(build(body))
    :call(name) => bahr.call(name)
    :get(name) => bahr.get(name)
    :set(name, body) => bahr.set(name, build(body))
    :binary(operator, left, right) => build_binary(operator, build(left), build(right))
  }
}

fn build_binary(operator: Operator, left: Expr, right: Expr) -> Expr {
  match operator {
    :plus => bahr.plus(left, right)
    :minus => bahr.minus(left, right)
    :times => bahr.times(left, right)
    :equal => bahr.equal(left, right)
    :unequal => bahr.unequal(left, right)
    :less => bahr.less(left, right)
    :at_most => bahr.at_most(left, right)
    :range => bahr.range(left, right)
  }
}

// Changes each of a term's parts that has no parts of its own.
pub fn with_leaves(term: Term, change: fn(Term) -> Term) -> Term {
  match term {
    :number(_)
      | :position
      | :any_char
      | :at_end
      | :call(_)
      | :get(_)
      | :text(_)
      | :after(_)
      | :one_of(_) => change(term)
    :sequence(terms) => :sequence(terms.map(inner => with_leaves(inner, change)))
    :either(terms) => :either(terms.map(inner => with_leaves(inner, change)))
    :optional(body) => :optional(with_leaves(body, change))
    :repeat(body) => :repeat(with_leaves(body, change))
    :syllable(label, body) => :syllable(label, with_leaves(body, change))
    :once(body) => :once(with_leaves(body, change))
    :first(count, body) => :first(count, with_leaves(body, change))
    :ahead(body) => :ahead(with_leaves(body, change))
    :not_ahead(body) => :not_ahead(with_leaves(body, change))
    :set(name, body) => :set(name, with_leaves(body, change))
    :binary(operator, left, right) =>
      :binary(operator, with_leaves(left, change), with_leaves(right, change))
    :if_else(condition, then, otherwise) => :if_else(
      with_leaves(condition, change),
      with_leaves(then, change),
      with_leaves(otherwise, change),
    )
  }
}
