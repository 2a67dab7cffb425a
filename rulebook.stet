// Collects the editors' definitions by name, and compiles them.

part of bahr

pub type Rulebook {
  rules: Map<Text, Fragment> = Map(),
  meters: Map<Text, Fragment> = Map(),
  variables: Map<Text, Int> = Map(),
}

// A mistake in the editors' definitions. Each case holds the name that's at fault.
pub type RulebookError =
  | duplicate_rule(Text)
  | duplicate_meter(Text)
  | duplicate_variable(Text)
  | unknown_rule(Text)
  | unknown_variable(Text)

RulebookError is Shown {
  fn text(self) -> Text {
    match self {
      :duplicate_rule(name) => "there's already a rule named \"{name}\""
      :duplicate_meter(name) => "there's already a meter named \"{name}\""
      :duplicate_variable(name) => "there's already a variable named \"{name}\""
      :unknown_rule(name) => "there's no rule named \"{name}\""
      :unknown_variable(name) => "there's no variable named \"{name}\""
    }
  }
}

pub fn Rulebook.new() -> Rulebook { Rulebook {} }

// Defines a rule for `call`. Its code is shared by all of its callers.
pub fn Rulebook.rule(edit self, name: Str, take body: Expr) fails RulebookError {
  if @rules.has(name) { fail :duplicate_rule(name) }
  @rules[name] = body.into_fragment()
}

// Adds a meter, which fits a line whenever its body yields a result at the end of that line. Meters
// are tried in the order that they were added.
pub fn Rulebook.meter(edit self, name: Str, take body: Expr) fails RulebookError {
  if @meters.has(name) { fail :duplicate_meter(name) }
  @meters[name] = body.into_fragment()
}

// Declares a variable, which has its initial value at the start of every meter.
pub fn Rulebook.variable(edit self, name: Str, initial: Int) fails RulebookError {
  if @variables.has(name) { fail :duplicate_variable(name) }
  @variables[name] = initial
}

// Fails if any expression uses a name that isn't defined, even one that would never be run.
pub fn Rulebook.compile(self) -> Program fails RulebookError {
  // It runs the editors' rules, which may never end by themselves.
  claim terminates

  linked = linker.link(@rules, @meters, @variables) catch missing {
    match missing {
      :rule(name) => fail :unknown_rule(name)
      :variable(name) => fail :unknown_variable(name)
    }
  }

  Program {
    sieve: Network.of(linked)
      .map(merged => Sieve { tables: Tables.of(linked, merged), network: merged }),
    linked,
    shared_prefixes: prefixes.find_shared(@meters),
    meter_names: @meters.keys(),
    variables: @variables,
    variable_names_size: @variables.keys().sum(name => name.size),
  }
}
