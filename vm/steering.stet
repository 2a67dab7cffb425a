// Finds the variables that can steer a search: those whose values may decide what's read, or cause
// an overflow. The others are only counted or noted for the caller, so readings that differ in
// nothing else go on in the same ways.

import ./bytecode { Op }

// All that some code's results depend on, besides the line and the position: whether a syllable
// could end here, and the values of the variables that steer. In the midst of a rule, as at a dead
// end, those are followed by the values on the stack. They share a list, since two are slower to
// look up.
pub data Context { is_in_syllable: Bool, values: List<Int> }

// What becomes of the value that's in the register when an instruction is reached.
type Fate =
  | used
  // It's overwritten, or only handed to the machine's caller.
  | unused
  // It's the result of the rule at this address.
  | returned(u32)

// `add` moves a count by at most 2^15. One that starts within this can't overflow in 2^46 of them.
const largest_safe_count = 1 << 61

// Returns the indexes of the variables that steer. The ops have to be whole rules, and then meters.
pub fn find(ops: [Op], initial_values: [Int]) -> List<u32> {
  fates = find_fates(ops)
  used_rules = find_used_rules(ops, fates)
  var steering = Set<u32>(), assigned = Set<u32>(), counted = Set<u32>()
  for address, op in ops {
    if op is :set(variable) { assigned.add(variable) }
    if op is :add(variable, _) { counted.add(variable) }
    (:get(variable) | :add(variable, _)) = op else continue
    fate = fates[address + 1]
    if fate is :used or (fate is :returned(rule) and used_rules.has(rule)) {
      steering.add(variable)
    }
  }

  for variable in counted {
    is_small = -largest_safe_count <= initial_values[variable] <= largest_safe_count
    if assigned.has(variable) or not is_small { steering.add(variable) }
  }

  steering.keys().sorted()
}

fn find_fates(ops: [Op]) -> List<Fate> {
  var fates = List.filled(ops.size, Fate.unused), rule = 0
  for address, op in ops {
    if op is not :leave { continue }
    fates[address] = :returned(u32(rule))
    rule = address + 1
  }

  for address, op in reverse ops {
    match op {
      :push | :set(_) | :arithmetic(_) | :compare(_) | :range => fates[address] = :used
      :cut | :count_result => fates[address] = fates[address + 1]
      :jump(offset) => fates[address] = fates[address + 1 + offset]
      else => {}
    }
  }

  fates
}

// The addresses of the rules whose results are used by some caller.
fn find_used_rules(ops: [Op], fates: [Fate]) -> Set<u32> {
  var pending = List<u32>(), last_calls = Map<u32, List<u32>>(), used = Set<u32>()
  for address, op in ops {
    (:call(rule) | :tail_call(rule)) = op else continue
    match fates[address + 1] {
      :used => pending.push(rule)
      :returned(caller) => last_calls.get_or_insert(caller, []).push(rule)
      :unused => {}
    }
  }

  while pending.pop() is some(rule) {
    used.add(rule)
    if last_calls.swap_remove(rule) is some(callees) { pending.extend(callees) }
  }

  used
}
