// Collects the editors' definitions by name, and compiles them.

part of bahr

pub type Rulebook {
  rules: Map<Text, Fragment> = Map(),
  meters: Map<Text, Fragment> = Map(),
  variables: Map<Text, Int> = Map(),
  families: Map<Text, List<Text>> = Map(),
  ignores_case: Bool = false,
}

// A mistake in the editors' definitions. Each case holds the name that's at fault.
pub type RulebookError =
  | duplicate_rule(Text)
  | duplicate_meter(Text)
  | duplicate_variable(Text)
  | duplicate_family(Text)
  | unknown_rule(Text)
  | unknown_variable(Text)
  | unknown_meter(Text)
  | empty_family(Text)
  | meter_listed_twice(Text)
  | family_named_like_meter(Text)

RulebookError is Shown {
  fn text(self) -> Text {
    match self {
      :duplicate_rule(name) => "there's already a rule named \"{name}\""
      :duplicate_meter(name) => "there's already a meter named \"{name}\""
      :duplicate_variable(name) => "there's already a variable named \"{name}\""
      :duplicate_family(name) => "there's already a family named \"{name}\""
      :unknown_rule(name) => "there's no rule named \"{name}\""
      :unknown_variable(name) => "there's no variable named \"{name}\""
      :unknown_meter(name) => "there's no meter named \"{name}\""
      :empty_family(name) => "the family \"{name}\" has no meters"
      :meter_listed_twice(name) => "the meter \"{name}\" is listed twice in the families"
      :family_named_like_meter(name) => "the family \"{name}\" has the name of a meter outside it"
    }
  }
}

pub fn Rulebook.new() -> Rulebook { Rulebook {} }

// Defines a rule for `call`. Its code is shared by all of its callers.
pub fn Rulebook.rule(edit self, name: Str, take body: Expr) fails RulebookError {
  if @rules.has(name) { fail :duplicate_rule(name) }
  @rules[name] = body.into_fragment()
}

// Adds a meter, which fits a line whenever its body yields a result at the end of that line. Meters
// are tried in the order that they were added.
pub fn Rulebook.meter(edit self, name: Str, take body: Expr) fails RulebookError {
  if @meters.has(name) { fail :duplicate_meter(name) }
  @meters[name] = body.into_fragment()
}

// Declares a variable, which has its initial value at the start of every meter.
pub fn Rulebook.variable(edit self, name: Str, initial: Int) fails RulebookError {
  if @variables.has(name) { fail :duplicate_variable(name) }
  @variables[name] = initial
}

// Lists meters that may alternate within a poem. They keep the order in which they're added.
pub fn Rulebook.family(edit self, name: Str, take meters: List<Text>) fails RulebookError {
  if @families.has(name) { fail :duplicate_family(name) }
  @families[name] = meters
}

// Makes characters the same if they have the same small form, by Unicode's simple lower-case
// mapping. It covers all the rules and meters, whenever they're defined, but not their names.
pub fn Rulebook.ignore_case(edit self) { @ignores_case = true }

// Fails if any expression uses a name that isn't defined, even one that would never be run, or if
// there's a mistake in the families.
// `max_steps` limits running the rules ahead of time, in place of the built-in limit.
pub fn Rulebook.compile(self, max_steps: Int? = none) -> Program fails RulebookError {
  // It runs the editors' rules, which may never end by themselves.
  claim terminates

  // An early stop is never passed off as finished.
  claim if succeeds and result.preparation() is :finished {
    tables.Builder.add_all never failed and (@meters.is_empty() or Network.of never returned none)
  }

  // The rules and the lines are both put in small letters, or else neither is.
  claim before linker.link(_, _, _, is_lowered) { is_lowered == @ignores_case }
  claim if succeeds { result.ignores_case == @ignores_case }

  linked = linker.link(@rules, @meters, @variables, @ignores_case) catch missing {
    match missing {
      :rule(name) => fail :unknown_rule(name)
      :variable(name) => fail :unknown_variable(name)
    }
  }

  families = Families.of(@families, @meters)
  steps = max_steps else tables.default_steps(linked)
  Program {
    sieve: Network.of(linked)
      .map(network => Sieve { tables: Tables.of(linked, network, steps), network }),
    linked,
    ignores_case: @ignores_case,
    shared_prefixes: prefixes.find_shared(@meters),
    meter_names: @meters.keys(),
    families,
    variables: @variables,
    variable_names_size: @variables.keys().sum(name => name.size),
  }
}

// Whether compiling prepared all that it could. Scans give the same answers either way.
pub fn Program.preparation(self) -> Preparation {
  if @sieve is some(sieve) { return sieve.tables.preparation }
  if @meter_names.is_empty() { :finished } else { :outgrown }
}
