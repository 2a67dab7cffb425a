// Collects the editors' definitions by name, and compiles them.

part of bahr

pub type Rulebook { meters: Map<Text, List<Instruction>> = Map() }

// A mistake in the editors' definitions. Each case holds the name that's at fault.
pub type RulebookError = duplicate_meter(Text)

RulebookError is Shown {
  fn text(self) -> Text {
    match self {
      :duplicate_meter(name) => "there's already a meter named \"{name}\""
    }
  }
}

pub fn Rulebook.new() -> Rulebook { Rulebook {} }

// Adds a meter, which fits a line whenever its body yields a result at the end of that line. Meters
// are tried in the order that they were added.
pub fn Rulebook.meter(edit self, name: Str, take body: Expr) fails RulebookError {
  if @meters.has(name) { fail :duplicate_meter(name) }
  @meters[name] = body.code
}

pub fn Rulebook.compile(self) -> Program {
  linker.Linked { code, entries } = linker.link(@meters)
  Program { code, entries, meter_names: @meters.keys() }
}
