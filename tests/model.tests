// What expressions mean, written as plainly as possible, and with none of the machine's code.
//
// An expression is evaluated to the whole list of what happens while it's resumed until it fails.
// Each result carries its own copy of the state, so there's nothing here to restore.

import unicode

pub type Operator = plus | minus | times | equal | unequal | less | at_most | range

pub type Term =
  | number(Int)
  | position
  | text(Text)
  | one_of(Text)
  | any_char
  | at_end
  | after(Text)
  | optional(Term)
  | repeat(Term)
  | sequence(List<Term>)
  | either(List<Term>)
  | syllable(Int, Term)
  | once(Term)
  | first(Size, Term)
  | if_else(Term, Term, Term)
  | ahead(Term)
  | not_ahead(Term)
  | call(Text)
  | get(Text)
  | set(Text, Term)
  | binary(Operator, Term, Term)

// Each syllable is its end and its label.
pub data State {
  at: Int = 0,
  value: Int = 0,
  syllables: List<(Int, Int)> = [],
  variables: Map<Text, Int>,
}

// `ended` has the syllables so far, each time that one is ended.
pub type Event = yielded(State) | reached(Int) | ended(List<(Int, Int)>) | overflow

// A few random programs have more results than could ever be listed.
const max_events = 40_000

pub data TooManyEvents {}

pub data Model { line: Text, rules: Map<Text, Term>, ignores_case: Bool = false }

// Two characters are the same if this is the same for both, and it's what reading one yields.
fn Model.form(self, char: Char) -> Char {
  if @ignores_case { unicode.lower_char(char) } else { char }
}

fn Model.are_same(self, one: [Char], other: [Char]) -> Bool {
  one.map(char => @form(char)) == other.map(char => @form(char))
}

pub fn Model.events(self, term: Term, state: State) -> List<Event> fails TooManyEvents {
  match term {
    :number(value) => yields(state, value)
    :position => yields(state, state.at)
    :text(literal) => {
      next = copy @line[state.at..].char_list().first_items(literal.char_count())
      end = state.at + next.sum(char => char.utf8_size())
      if @are_same(next, literal.char_list()) { moves(state, end, end) } else { [] }
    }
    :one_of(chars) =>
      @reads_char(state, char => chars.chars.any(listed => @form(listed) == @form(char)))
    :any_char => @reads_char(state, _ => true)
    :at_end => holds(state.at == @line.size, state)
    :after(literal) => {
      before = copy @line[..state.at].char_list().last_items(literal.char_count())
      holds(@are_same(before, literal.char_list()), state)
    }
    :optional(body) => @events(body, state) + yields(state, state.at)
    :repeat(body) => {
      passes = @events(body, state)
      more = for_each_result(passes, after => if after.at > state.at {
        @events(term, after)
      } else {
        []
      })

      more + yields(state, state.at)
    }
    :sequence(terms) => {
      var events = yields(state, state.at)
      for step in terms {
        events = for_each_result(events, before => @events(step, before))
      }

      events
    }
    :either(terms) => terms.flat_map(alternative => @events(alternative, state))
    :syllable(label, body) => for_each_result(@events(body, state), after => {
      if after.at == (after.syllables.last()?.0 else 0) { return [] }
      syllables = after.syllables + [(after.at, label)]
      [Event.ended(syllables)] + yields(State { ..after, syllables }, label)
    })
    :once(body) => until_result(1, @events(body, state))
    :first(count, body) => until_result(count, @events(body, state))
    :if_else(condition, then, otherwise) => {
      tried = until_result(1, @events(condition, state))
      if has_result(tried) {
        for_each_result(tried, after => @events(then, after))
      } else {
        tried + @events(otherwise, state)
      }
    }
    :ahead(body) | :not_ahead(body) => {
      tried = until_result(1, @events(body, state))
      if tried.has(:overflow) { return [:overflow] }
      holds(has_result(tried) == (term is :ahead(_)), state)
    }
    :call(name) => @events(@rules[name], state)
    :get(name) => yields(state, state.variables[name])
    :set(name, body) => for_each_result(@events(body, state), after => {
      var assigned = after
      assigned.variables[name] = after.value
      [:yielded(assigned)]
    })
    :binary(operator, left, right) => for_each_result(@events(left, state), first => {
      for_each_result(@events(right, first), second => apply(operator, first.value, second))
    })
  }
}

fn apply(operator: Operator, left: Int, state: State) -> List<Event> {
  right = state.value
  match operator {
    :plus => yields_if_it_fits(state, i128(left) + i128(right))
    :minus => yields_if_it_fits(state, i128(left) - i128(right))
    :times => yields_if_it_fits(state, i128(left) * i128(right))
    :equal => if left == right { yields(state, right) } else { [] }
    :unequal => if left != right { yields(state, right) } else { [] }
    :less => if left < right { yields(state, right) } else { [] }
    :at_most => if left <= right { yields(state, right) } else { [] }
    :range => {
      var events = List<Event>()
      for value in left..=right { events += yields(state, value) }
      events
    }
  }
}

fn yields_if_it_fits(state: State, exact: i128) -> List<Event> {
  if Int.of(exact) is some(value) { yields(state, value) } else { [:overflow] }
}

fn Model.reads_char(self, state: State, is_wanted: fn(Char) -> Bool) -> List<Event> {
  char = @line[state.at..].char_list().first() else return []
  if is_wanted(char) { moves(state, state.at + char.utf8_size(), Int(@form(char))) } else { [] }
}

fn holds(is_true: Bool, state: State) -> List<Event> {
  if is_true { yields(state, state.at) } else { [] }
}

fn yields(state: State, value: Int) -> List<Event> { [:yielded(State { ..state, value })] }

fn moves(state: State, at: Int, value: Int) -> List<Event> {
  [:reached(at), :yielded(State { ..state, at, value })]
}

// Replaces each result with the events that follow from it.
fn for_each_result(
  events: [Event],
  follow: fn(State) -> List<Event> fails TooManyEvents,
) -> List<Event> fails TooManyEvents {
  var followed = List<Event>()
  for event in events {
    followed += if event is :yielded(state) { follow(state) } else { [event] }
    if followed.size > max_events { fail TooManyEvents {} }
  }

  followed
}

// What happens if an expression isn't resumed once it has had this many results.
fn until_result(count: Size, events: [Event]) -> List<Event> {
  var kept = List<Event>()
  for event in events {
    if kept.count(earlier => earlier is :yielded(_)) < count { kept.push(event) }
  }

  kept
}

fn has_result(events: [Event]) -> Bool { events.any(event => event is :yielded(_)) }
