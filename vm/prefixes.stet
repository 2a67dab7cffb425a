// Finds the meters that begin alike, so that a line needn't be tried against the same beginning
// twice. If a meter failed without getting past the code that another shares, so would the other.

import ./bytecode { Fragment, Instruction }

// The earlier meter that shares the most code with this one, and how many instructions that is.
pub data SharedPrefix { meter: Size, size: Size }

// A node of the tree of all the meters' beginnings, with the meter that added it.
type Node { id: Size, meter: Size }

pub fn find_shared(meters: Map<Text, Fragment>) -> List<SharedPrefix?> {
  var children = Map<(Size, Instruction), Node>(), shared = List<SharedPrefix?>()
  for _, body in meters {
    meter = shared.size
    var parent: Size = 0, longest: SharedPrefix? = none
    for index, instruction in body.code {
      added = Node { id: children.size + 1, meter }
      node = children.get_or_insert((parent, instruction), added)
      if node.meter < meter {
        longest = SharedPrefix { meter: node.meter, size: index + 1 }
      }

      parent = node.id
    }

    shared.push(longest)
  }

  shared
}
