// Merges all the meters' outlines into one deterministic automaton over their pieces, so that a
// reading can be followed in every meter at once.

import ../vm/bytecode { Op }
import ../vm/linker { Linked }

// The items `start..end` of some list.
pub data Span { start: u32, end: u32 }

pub fn Span.new(start: Size, end: Size) -> Span { Span { start: u32(start), end: u32(end) } }

pub fn Span.of<T: Any>(self, items: [T]) -> [T] {
  from items

  items[@start..@end]
}

// A piece that may come next, and the meters that would try it.
pub data Link { piece: u32, target: u32, meters: Span }

// No link leads to `nowhere`, so it can stand for the lack of one.
pub const nowhere: u32 = 0
pub const finished: u32 = 1
pub const origin: u32 = 2

// A node is where the meters stand after some series of pieces, and has a span of `links`. Each
// span of `meters` is in rising order.
pub data Network { nodes: List<Span>, links: List<Link>, meters: List<u32> }

// Merging can take exponential time, so it's given up after this many steps, and some more for each
// instruction. Every meter is then run in full.
const base_steps = 2_000_000
const steps_per_op = 4

// A node takes far more memory than a step, so it's also given up once it has this many, and one
// more for each instruction.
const base_nodes = 100_000

// A `recall` that an outline waits at.
data Wait { piece: u32, address: u32 }

type Builder {
  ops: [Op],
  // What each node from `finished` on waits for, sorted by piece and then by address.
  waits: Map<List<Wait>, u32> = Map(),
  // The number of the last search that passed each address.
  passed: List<u32>,
  searches: u32 = 0,
  steps: Int = 0,
}

pub fn Network.of(linked: Linked) -> Network? {
  if linked.outlines.is_empty() { return none }

  ops = linked.code.ops
  var builder = Builder { ops, passed: List.filled(ops.size, u32(0)) }
  builder.waits[List<Wait>()] = finished
  _ = builder.node_at(linked.outlines)

  var network = Network { nodes: [Span(0, 0)], links: [], meters: [] }
  while network.nodes.size - finished < builder.waits.size {
    decreases (1 << 32) - network.nodes.size  // No Map is larger.

    waits = copy builder.waits.key_at(network.nodes.size - finished)
    first_link = network.links.size
    for alike in waits.chunks_by(wait => wait.piece) {
      meters = network.add_meters(alike, linked.outlines)
      target = builder.node_at(alike.map(wait => wait.address + 1))
      network.links.push(Link { piece: alike[0].piece, target, meters })
      if builder.steps > base_steps + steps_per_op * ops.size { return none }
      if builder.waits.size > base_nodes + ops.size { return none }
    }

    network.nodes.push(Span(first_link, network.links.size))
  }

  network
}

// The node for all that can be reached from these addresses without reading a piece.
fn Builder.node_at(edit self, take pending: List<u32>) -> u32 {
  @searches += 1
  var waits = List<Wait>()
  pending.reverse()
  while pending.pop() is some(address) {
    decreases (@passed.count(search => search != @searches), pending.size)

    if replace(edit @passed[address], @searches) == @searches { continue }

    @steps += 1
    match @ops[address] {
      :recall(piece) => waits.push(Wait { piece, address })
      :suspend => {}
      :choice(offset) => pending.extend([u32(Int(address) + 1 + offset), address + 1])
      :jump(offset) => pending.push(u32(Int(address) + 1 + offset))
      else => pending.push(address + 1)
    }
  }

  waits.sort_by(wait => (wait.piece, wait.address))
  @waits.get_or_insert(waits, u32(@waits.size + finished))
}

fn Network.add_meters(edit self, waits: [Wait], outlines: [u32]) -> Span {
  start = @meters.size
  for wait in waits {
    meter = u32(outlines.partition_point(entry => entry <= wait.address) - 1)
    if @meters[start..].last() != meter { @meters.push(meter) }
  }

  Span(start, @meters.size)
}

// The links are in the order of their pieces, so the one for `outlines.ending` would be first.
pub fn Network.links_from(self, node: u32) -> [Link] { @nodes[node].of(@links) }

// The meters below `end` that are in any of these spans, in order.
pub fn Network.meters_in(self, take spans: List<Span>, end: Size) -> List<u32> {
  spans.sort_by(span => span.start)
  spans.dedup()

  var meters = List<u32>()
  for span in spans { meters.extend(span.of(@meters)) }
  meters.retain(meter => meter < end)
  meters.sort()
  meters.dedup()
  meters
}
