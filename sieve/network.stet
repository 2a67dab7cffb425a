// Merges all the meters' outlines into one deterministic automaton over their pieces, so that a
// reading can be followed in every meter at once.

import ../vm/bytecode { Op }
import ../vm/linker { Linked }

// The items `start..end` of some list.
pub data Span { start: u32, end: u32 }

pub fn Span.new(start: Size, end: Size) -> Span { Span { start: u32(start), end: u32(end) } }

pub fn Span.of<T: Any>(self, items: [T]) -> [T] {
  from items

  items[@start..@end]
}

// A piece that may come next, and the meters that would try it. A result that reads nothing leads
// to `empty_target`, since it can't be all of a pass of a `repeat`.
pub data Link { piece: u32, target: u32, empty_target: u32, meters: Span }

pub fn Link.target_after(self, length: Int) -> u32 {
  if length == 0 { @empty_target } else { @target }
}

// No meter goes on from `nowhere`, so it can stand for the lack of a link.
pub const nowhere: u32 = 0
pub const finished: u32 = 1
pub const origin: u32 = 2

// A node is where the meters stand after some series of pieces, and has a span of `links`. Each
// span of `meters` is in rising order.
pub data Network { nodes: List<Span>, links: List<Link>, meters: List<u32> }

// Merging can take exponential time, so it's given up after this many steps, and some more for each
// instruction. Every meter is then run in full.
const base_steps = 2_000_000
const steps_per_op = 4

// A node takes far more memory than a step, so it's also given up once it has this many, and one
// more for each instruction.
const base_nodes = 100_000

// Where an outline stands, and whether it's in a pass of a `repeat` that has read nothing yet. Only
// the innermost pass matters, since once that has read something, so have those around it.
data Spot { address: u32, is_pass_empty: Bool = false }

fn Spot.next(self, offset: Int = 0) -> Spot { Spot { ..self, address: u32(offset + 1 + @address) } }

// A `recall` that an outline waits at.
data Wait { piece: u32, spot: Spot }

type Builder {
  ops: [Op],
  may_be_empty: [Bool],
  // What each node from `finished` on waits for, sorted by piece and then by address.
  waits: Map<List<Wait>, u32> = Map(),
  // The number of the last search that passed each spot.
  passed: List<u32>,
  searches: u32 = 0,
  steps: Int = 0,
}

pub fn Network.of(linked: Linked) -> Network? {
  if linked.outlines.is_empty() { return none }

  ops = linked.code.ops
  var builder = Builder {
    ops,
    may_be_empty: linked.may_be_empty,
    passed: List.filled(2 * ops.size, u32(0)),
  }

  builder.waits[List<Wait>()] = finished
  _ = builder.node_at(linked.outlines.map(address => Spot { address }))

  var network = Network { nodes: [Span(0, 0)], links: [], meters: [] }
  while network.nodes.size - finished < builder.waits.size {
    decreases (1 << 32) - network.nodes.size  // No Map is larger.

    waits = copy builder.waits.key_at(network.nodes.size - finished)
    first_link = network.links.size
    for alike in waits.chunks_by(wait => wait.piece) {
      meters = network.add_meters(alike, linked.outlines)
      network.links.push(builder.link(alike, meters))
      if builder.steps > base_steps + steps_per_op * ops.size { return none }
      if builder.waits.size > base_nodes + ops.size { return none }
    }

    network.nodes.push(Span(first_link, network.links.size))
  }

  network
}

// The waits are all for one piece.
fn Builder.link(edit self, waits: [Wait], meters: Span) -> Link {
  target = @node_at(waits.map(wait => Spot { address: wait.spot.address + 1 }))
  var link = Link { piece: waits[0].piece, target, empty_target: target, meters }
  if waits.any(wait => wait.spot.is_pass_empty) {
    // If that leaves nothing to wait for, it's because every pass failed.
    node = @node_at(waits.map(wait => wait.spot.next()))
    link.empty_target = if node == finished { nowhere } else { node }
  }

  link
}

// The node for all that can be reached from these spots without reading a piece.
fn Builder.node_at(edit self, take pending: List<Spot>) -> u32 {
  @searches += 1
  var waits = List<Wait>()
  pending.reverse()
  while pending.pop() is some(spot) {
    decreases (@passed.count(search => search != @searches), pending.size)

    Spot { address, is_pass_empty } = spot
    if replace(edit @passed[2 * Int(address) + Int(is_pass_empty)], @searches) == @searches {
      continue
    }

    @steps += 1
    match @ops[address] {
      // Before a piece that always reads, an empty pass is like any other, and can share its node.
      :recall(piece) if is_pass_empty and not @may_be_empty[piece] => pending.push(Spot { address })
      :recall(piece) => waits.push(Wait { piece, spot })
      :suspend => {}
      :choice(offset) => pending.extend([spot.next(offset), spot.next()])
      :jump(offset) => pending.push(spot.next(offset))
      :push_position => pending.push(Spot { address: address + 1, is_pass_empty: true })
      :loop_if_moved(offset) => if not is_pass_empty { pending.push(spot.next(offset)) }
      else => pending.push(spot.next())
    }
  }

  waits.sort_by(wait => (wait.piece, wait.spot.address, wait.spot.is_pass_empty))
  @waits.get_or_insert(waits, u32(@waits.size + finished))
}

fn Network.add_meters(edit self, waits: [Wait], outlines: [u32]) -> Span {
  start = @meters.size
  for wait in waits {
    meter = u32(outlines.partition_point(entry => entry <= wait.spot.address) - 1)
    if @meters[start..].last() != meter { @meters.push(meter) }
  }

  Span(start, @meters.size)
}

// The links are in the order of their pieces, so the one for `outlines.ending` would be first.
pub fn Network.links_from(self, node: u32) -> [Link] { @nodes[node].of(@links) }

// One of the meters that go on from this node, which has to have a link.
pub fn Network.some_meter_at(self, node: u32) -> u32 { @meters[@links_from(node)[0].meters.start] }

// The meters below `end` that are in any of these spans, in order.
pub fn Network.meters_in(self, take spans: List<Span>, end: Size) -> List<u32> {
  spans.sort_by(span => span.start)
  spans.dedup()

  var meters = List<u32>()
  for span in spans { meters.extend(span.of(@meters)) }
  meters.retain(meter => meter < end)
  meters.sort()
  meters.dedup()
  meters
}
