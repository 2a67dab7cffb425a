// Groups the meters that may alternate within a poem.

part of bahr

// Every meter is in one family. They're numbered in the order of their earliest meters.
type Families { names: Map<Text, ()>, of_meter: List<Size> }

// A meter that's in none of the listed families is one by itself.
fn Families.of(listed: Map<Text, List<Text>>, meters: Map<Text, Fragment>) -> Families
    fails RulebookError {
  var homes = Map<Text, Text>()
  for family, members in listed {
    if members.is_empty() { fail :empty_family(family) }
    for meter in members {
      if not meters.has(meter) { fail :unknown_meter(meter) }
      if homes.has(meter) { fail :meter_listed_twice(meter) }
      homes[meter] = family
    }

    if meters.has(family) and not members.has(family) { fail :family_named_like_meter(family) }
  }

  var names = Map<Text, ()>(), of_meter = List<Size>()
  for meter, _ in meters {
    of_meter.push(names.position_or_insert(homes.get(meter) else meter, ()))
  }

  Families { names, of_meter }
}

// For each meter, whether it's in one of these families. If none are given, every meter counts.
fn Families.meters_in(self, wanted: [Text]?) -> List<Bool> fails PoemError {
  var is_wanted = List.filled(@names.size, wanted is none)
  for name in wanted else [] {
    is_wanted[@names.position(name) else fail :unknown_family(name)] = true
  }

  @of_meter.map(family => is_wanted[family])
}
